// The time limit that scripts put on one graph. This file isn't a script itself.
import tasks

// Runs a check, and logs why if it's false, fails, panics or uses up this much CPU time. Unlike the
// clock, that doesn't count what other scripts take, and it stops a search that would take minutes.
pub fn holds_within<E: Copy + Shown>(
  limit: Duration,
  name: Str,
  check: concurrent fn() -> Bool fails E,
) -> Bool {
  is_right = tasks.isolated(tasks.Limits { cpu: :total(limit) }, check) catch problem {
    Log.line("{name}: {problem}")
    return false
  }

  if not is_right { Log.line("{name}: wrong") }
  is_right
}
