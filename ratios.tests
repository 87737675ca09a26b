const small = Ratios { least_duration: -7, most_duration: 7 }
const widest = Ratios { least_duration: -Int.max_value(), most_duration: Int.max_value() }

expect small.halfway(Fraction(-7), Fraction(2)) == Fraction(-5, 2)

// The middles are 17/12 and -17/12, whose numerators no cycle could have.
expect small.halfway(Fraction(4, 3), Fraction(3, 2)) == Fraction(7, 5)
expect small.halfway(Fraction(-3, 2), Fraction(-4, 3)) == Fraction(-3, 2)

test "a range is halved even at the limits of the totals" {
  most = Int.max_value()
  expect widest.halfway(Fraction(most - 2), Fraction(most)) == Fraction(most - 1)
  expect widest.halfway(Fraction(-most), Fraction(2 - most)) == Fraction(1 - most)
  expect widest.halfway(Fraction(1, most), Fraction(1, most - 2)) == Fraction(1, most - 1)
}
