// Guesses at the period, for graphs where each slower cycle that's found is only a little slower.
//
// On a chain whose links get slower one by one, the search would take a step for each link. Asking
// for a cycle that beats a guess halves the range that the period is in, whatever the answer. A
// guess is never returned, so a bad one only costs time.

import ./fraction { Fraction }
import ./ratios { Ratios }

// Most graphs need fewer raises than this, and guessing would slow them down.
const patience = 32

pub type Guesser {
  pub readonly possible: Ratios,
  ceiling: Fraction,  // No cycle with any rounds beats this.
  patience_left: Size = patience,
}
  claim @possible.has(@ceiling)

pub fn Guesser.new(possible: Ratios) -> Guesser {
  Guesser { possible, ceiling: Fraction(possible.most_duration) }
}

// Call this each time that the period is raised. It may return a higher one to try.
pub fn Guesser.next(edit self, period: Fraction) -> Fraction? {
  proved require @possible.has(period)
  claim never panics
  claim terminates
  claim @possible == old @possible
  claim if result is some(guess) { @possible.has(guess) and period.is_below(guess) }

  // Once patience has run out, what's tried next halves the range, however narrow that is.
  claim if old @patience_left == 0 and period.is_below(@ceiling) {
    @possible.is_halfway(result else period, period, @ceiling)
  }

  if @patience_left > 0 {
    @patience_left -= 1
    return none
  }

  if not period.is_less_than(@ceiling) { return none }
  guess = @possible.halfway(period, @ceiling)
  if period.is_less_than(guess) { guess } else { none }
}

pub fn Guesser.rule_out_above(edit self, guess: Fraction) {
  proved require @possible.has(guess)

  @ceiling = guess
}

test "guesses begin when patience runs out, and end when the range is too small to halve" {
  var guesser = Guesser.new(Ratios { least_duration: 0, most_duration: 7 })
  for _ in 0..patience { expect guesser.next(Fraction(1)) is none }
  expect guesser.next(Fraction(1)) == Fraction(4)
  guesser.rule_out_above(Fraction(4))
  expect guesser.next(Fraction(2)) == Fraction(3)
  expect guesser.next(Fraction(4)) is none
}
