// How a command ends: it prints its problems on standard error, and returns an Ending.
import exec { Exec }
import net { Net }
import system
import tasks

pub table Ending | exit_code: u8 {
  succeeded      | 0
  failed         | 1
  not_started    | 2
}

// For a command that got as far as its work.
pub fn ending_after(problems: [Text]) -> Ending {
  if problems.is_empty() { :succeeded } else { :failed }
}

pub fn print_problems(problems: [Text]) {
  for problem in problems { Log.line(line_of(problem)) }
}

// Lets other tasks run while standard error is full, as it is if it shares a pipe with unread
// output.
pub fn print_problems_without_blocking(problems: [Text]) {
  if problems.is_empty() { return }

  _ = tasks.sleep(5ms)  // So on a terminal, the problems usually come after the output.
  :ok(stream) = Exec.standard_stream(:error) else return print_problems(problems)
  for problem in problems { _ = Net.write(stream, "{line_of(problem).unquoted()}\n") }
}

fn line_of(problem: Str) -> LogLine { "lull: {system.unquoted_line(problem)}" }
