// Runs a script's cases within limits, checks their answers and prints how long they take.
import tasks

// A script's argument, if it has one, sets the size.
pub fn chosen_size(usual: Size) -> Size {
  argument = Env.args().first() else return usual
  Size(argument.to_int() else panic("the size is a number"))
}

data Stopped { name: Text, report: tasks.StopReport }
data WrongCounts { name: Text, expected: Text, actual: Text }

pub fn run_within<R: Copy + Owned, E: Copy>(
  limits: tasks.Limits,
  name: Str,
  work: concurrent fn() -> R fails E,
) -> R {
  start = Clock.monotonic()
  answer = tasks.isolated(limits, f: work) catch tasks.StopReport(report) {
    fail Stopped { name, report }
  }

  Console.print("{name}: {Clock.monotonic() - start}")
  answer
}

pub fn check_counts<Counts: Equal + Shown>(name: Str, expected: Counts, actual: Counts) {
  if actual != expected {
    fail WrongCounts { name, expected: "{expected}", actual: "{actual}" }
  }
}
