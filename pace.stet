// Finds the cycle that sets the pace of a repeating process.

pub module

import ./fraction

pub type Fraction = fraction.Fraction
