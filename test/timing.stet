// Runs a script's cases, each with a limit on its time, and carries on after one that fails.

import tasks

pub type Cases { failures: Int }

pub fn Cases.new() -> Cases { Cases { failures: 0 } }

// The case fails if it panics, or takes more CPU time than the limit.
pub fn Cases.run<E: Copy>(edit self, title: Str, limit: Duration, work: fn() fails E) fails E {
  tasks.isolated(
    limits: tasks.Limits { cpu: :total(limit) },
    () => work(),
  ) catch tasks.StopReport(report) {
    @add_failure(title, "{report}")
  }
}

pub fn Cases.add_failure(edit self, title: Str, reason: Str) {
  Console.print("{title}: {reason}")
  @failures += 1
}

pub fn Cases.exit_code(self) -> u8 {
  if @failures > 0 { 1 } else { 0 }
}
