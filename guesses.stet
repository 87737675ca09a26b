// Guesses at the period, for graphs where each slower cycle that's found is only a little slower.
//
// On a line whose loops get slower one by one, the search would raise the period once for each.
// Asking for a cycle that beats a guess halves the range that the period is in, whatever the
// answer. A guess is never returned, so a bad one only costs time.
//
// That range starts out far too wide. So a search that's in a hurry takes *strides* up from the
// period. Each that's beaten makes the next one longer, and the first that isn't leaves a narrow
// range to halve.

import ./fraction { Fraction }
import ./ratios { Ratios }

// Most graphs need fewer raises than this, and guessing would slow them down.
const plain_raises = 32

// If this many strides are all beaten, the search goes on to halve the range anyway.
const strides = 32

// A stride is up to this many times as long as the last raise.
const stride_growth = 8.0

// Any range of ratios is too narrow to halve after this.
const most_halvings = 200

type Countdown = Int where it >= 1

// The phases come in this order, but a search that's hurried early skips the first halving.
type Phase =
  | waiting(Countdown)   // This many more raises get no guess.
  | halving              // Each guess is the middle of the range.
  | striding(Countdown)  // This many more raises get a stride.
  | halving_for_good     // The same as `halving`, but the strides are over.

type Event = raised | hurried | guessed_too_high

fn Phase.after(self, event: Event) -> Phase {
  match (self, event) {
    (:waiting(left), :raised) if left > 1 => :waiting(left - 1)
    (:waiting(_) | :halving, :raised | :guessed_too_high) => :halving
    (:waiting(_) | :halving, :hurried) => :striding(strides)
    (:striding(left), :raised) if left > 1 => :striding(left - 1)
    (:striding(_), :raised | :guessed_too_high) => :halving_for_good
    (:striding(_), :hurried) | (:halving_for_good, _) => self
  }
}

pub type Guesser {
  pub readonly possible: Ratios,
  ceiling: Fraction,  // No cycle with any rounds beats this.
  phase: Phase = :waiting(plain_raises),
  last_period: F64 = -F64.infinity(),
}
  claim @possible.has(@ceiling)

pub fn Guesser.new(possible: Ratios) -> Guesser {
  Guesser { possible, ceiling: Fraction(possible.most_duration) }
}

// Call this each time that the period is raised. It may return a higher one to try.
pub fn Guesser.next(edit self, period: Fraction) -> Fraction? {
  proved require @possible.has(period)
  claim never panics
  claim terminates
  claim @possible == old @possible
  claim if result is some(guess) { @possible.has(guess) and period.is_below(guess) }

  // Once halving has begun, what's tried next halves the range, however narrow that is.
  claim if (old @phase) is :halving | :halving_for_good and period.is_below(@ceiling) {
    @possible.is_halfway(result else period, period, @ceiling)
  }

  raise = roughly(period) - replace(edit @last_period, roughly(period))
  guess = match @phase {
    :waiting(_) => none
    :striding(_) => @stride(period, stride_growth * raise)
    :halving | :halving_for_good => @between(period, @ceiling)
  }

  @phase = @phase.after(:raised)
  guess
}

// Returns a ratio that's a little above the period, by no more than this length if there is one.
fn Guesser.stride(self, period: Fraction, length: F64) -> Fraction? {
  proved require @possible.has(period)
  claim never panics
  claim terminates
  claim if result is some(guess) { @possible.has(guess) and period.is_below(guess) }

  var guess = try @between(period, @ceiling)
  for _ in 0..most_halvings {
    if roughly(guess) - roughly(period) <= length { break }
    guess = @between(period, guess) else break
  }

  guess
}

// Returns the middle of this range, or none if it's too narrow to halve.
fn Guesser.between(self, low: Fraction, high: Fraction) -> Fraction? {
  proved require @possible.has(low) and @possible.has(high)

  if not low.is_less_than(high) { return none }
  middle = @possible.halfway(low, high)
  if low.is_less_than(middle) { middle } else { none }
}

// This only sets a stride's length. `to_float` is more exact, but isn't proved never to panic.
fn roughly(ratio: Fraction) -> F64 { F64(ratio.numerator) / F64(ratio.denominator) }

// Has the next raises take strides, whether or not halving has begun. It only works once.
pub fn Guesser.hurry(edit self) { @phase = @phase.after(:hurried) }

// Call this when no cycle beats a guess.
pub fn Guesser.rule_out_above(edit self, guess: Fraction) {
  proved require @possible.has(guess)

  @ceiling = guess
  @phase = @phase.after(:guessed_too_high)
}

test "guesses begin after the plain raises, and end when the range is too small to halve" {
  var guesser = Guesser.new(Ratios { least_duration: 0, most_duration: 7 })
  for _ in 0..plain_raises { expect guesser.next(Fraction(1)) is none }
  expect guesser.next(Fraction(1)) == Fraction(4)
  guesser.rule_out_above(Fraction(4))
  expect guesser.next(Fraction(2)) == Fraction(3)
  expect guesser.next(Fraction(4)) is none
}

test "strides grow with the raises, and once one is too long, guesses halve what's left" {
  var guesser = Guesser.new(Ratios { least_duration: 0, most_duration: 1025 })

  // It may be hurried before halving has begun, or after.
  for _ in 0..each(1, plain_raises + 1) { _ = guesser.next(Fraction(0)) }
  guesser.hurry()
  expect guesser.next(Fraction(1)) == Fraction(9)
  expect guesser.next(Fraction(17)) == Fraction(143)
  guesser.rule_out_above(Fraction(143))
  guesser.hurry()
  expect guesser.next(Fraction(19)) == Fraction(81)
}

test "if no stride is ever too long, guesses still come to halve the range" {
  var guesser = Guesser.new(Ratios { least_duration: 0, most_duration: 1000 })
  guesser.hurry()
  for period in 0..strides { _ = guesser.next(Fraction(period)) }
  expect guesser.next(Fraction(32)) == Fraction(516)
}
