// A timetable's offsets in steps of a whole size, such as whole minutes.

part of timetable

// A number is the index of the fixed start that's at fault.
pub type StepError = step_below_one | period_off_step | start_off_step(Int)

pub StepError is Shown {
  fn text(self) -> Text {
    match self {
      :step_below_one => "the step is below 1"
      :period_off_step => "the period isn't a multiple of the step"
      :start_off_step(index) => "fixed start {index} isn't a multiple of the step"
    }
  }
}

// Each node's offset, rounded up to a multiple of the step.
pub fn Timetable.offsets_in_steps(self, step: Int) -> List<i128> fails StepError uses nothing {
  if step < 1 { fail :step_below_one }
  if @period.denominator != 1 or @period.numerator % step != 0 { fail :period_off_step }

  // The period is a whole number, so from here on a tick is one of the durations' own units.
  if @fixed_nodes.find_where(node => @offset_ticks[node] % step != 0) is some(index) {
    fail :start_off_step(index)
  }

  @offset_ticks.map(offset => steps_to_cover(offset, step) * step)
}

fn steps_to_cover(time: i128, step: Int) -> i128 {
  require step > 0

  time.div_round(step, :ceiling) else never
}
