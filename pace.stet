// Finds the cycle that sets the pace of a repeating process.

pub module

import ./input
import ./fraction

pub type Edge = input.Edge
pub type Fraction = fraction.Fraction
pub type GraphError = input.GraphError
