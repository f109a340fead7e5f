// The command. This is the only module that reads files or prints.
import cli
import io
import system
import ./machine { Machine }
import ./report
import ./source { Mistake }

// Runs an exercise about promises and timers on a virtual clock.
type Command =
  | run(exercise: cli.File)  // print what the exercise prints

Command is cli.Cli

// Returns the exit code.
fn run_exercise(text: Str) -> u8 {
  var run = Machine(text)
  while run.advance() is :printed(line) { Console.print(line) }
  failures = run.unhandled()
  if failures.is_empty() { return 0 }
  _ = Stdout.flush()
  io.print_error(report.unhandled(text, run, failures))
  1
}

fn refuse(message: Str) -> u8 {
  _ = Stdout.flush()
  io.report(2, "what-runs-next: {system.unquoted_line(message)}")
}

fn main() -> u8 {
  command = cli.read<Command>("what-runs-next") catch e { return cli.report(e) }
  :run(exercise) = command
  text = io.read_text(exercise.path()) catch e { return refuse("{e}") }
  run_exercise(text) catch Mistake(mistake) {
    refuse("{exercise.text()}, line {mistake.site.line}: {mistake.message}")
  }
}
