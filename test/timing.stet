// Runs a script's cases, each with a limit on its time, and carries on after one that fails.

import tasks
import ./yardstick { Yardstick }

pub type Cases { failures: Int }

pub fn Cases.new() -> Cases { Cases { failures: 0 } }

// The case fails if it panics, or takes more CPU time than the limit.
pub fn Cases.run<E: Copy>(edit self, title: Str, limit: Duration, work: fn() fails E) fails E {
  if run_within(limit, () => work()) is some(report) { @add_failure(title, "{report}") }
}

const tries = 3

// Does what `run` does, with a limit of this many times what the yardstick takes just before it, so
// the limit can be tight and still suit a slow machine. The machine's speed can change between the
// two, so a case that only ran out of time is tried again.
pub fn Cases.run_against<E: Copy>(
  edit self,
  title: Str,
  yardstick: Yardstick,
  multiple: Int,
  work: fn() fails E,
) fails E {
  for _ in 0..tries {
    report = run_within(yardstick.measure() * multiple, () => work()) else return
    if report.reason is not :cpu { return @add_failure(title, "{report}") }
  }

  @add_failure(title, "each of {tries} tries took over {multiple} times as long as the yardstick")
}

pub fn Cases.add_failure(edit self, title: Str, reason: Str) {
  Console.print("{title}: {reason}")
  @failures += 1
}

pub fn Cases.exit_code(self) -> u8 {
  if @failures > 0 { 1 } else { 0 }
}

// Returns why the work was stopped, or none if it finished.
fn run_within<E: Copy>(limit: Duration, work: fn() fails E) -> tasks.StopReport? fails E {
  tasks.isolated(
    limits: tasks.Limits { cpu: :total(limit) },
    () => work(),
  ) catch tasks.StopReport(report) {
    return report
  }

  none
}
