// Puts a limit on the time that a script's case may take.

import tasks

// Runs a case, and prints its title if it panics or takes more CPU time than the limit.
pub fn is_within<E: Copy>(limit: Duration, title: Str, work: fn() fails E) -> Bool fails E {
  tasks.isolated(
    limits: tasks.Limits { cpu: :total(limit) },
    () => work(),
  ) catch tasks.StopReport(report) {
    Console.print("{title}: {report}")
    return false
  }

  true
}
