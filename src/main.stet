// The command line, the files that it names, and the exit codes.
import cli
import io
import system
import ./commands
import ./source
import ./whole_number { WholeNumber }
import ./wording/narration

// Runs an exercise about promises and timers on a virtual clock.
type Command =
  // compare a prediction with the real output
  | check(exercise: cli.File, prediction: cli.FileOrDash)
  | run(exercise: cli.File)                  // print the real output
  | trace(exercise: cli.File, TraceOptions)  // show the run, turn by turn

data TraceOptions {
  until: WholeNumber?,  // run only the turns that start by this time
  why: LineNumber?,     // show only the turns that lead to this line of the output
} where until is none or why is none, "--until and --why can't be used together"

type LineNumber = WholeNumber where it.value >= 1, "has to be 1 or more"

Command is cli.Cli
TraceOptions is cli.Cli { until as "--until MS", why as "--why N" }

type Refusal { message: Text }

fn read_prediction(file: cli.FileOrDash) -> Text {
  io.reader_or_stdin(file.path()).read_all().into_text()
    else fail Refusal { message: "the prediction isn't UTF-8 text" }
}

// Returns false for a wrong prediction, or for a run that leaves a failure unhandled.
fn perform(command: Command) -> Bool {
  (:check(exercise, _) | :run(exercise) | :trace(exercise, _)) = command
  text = io.read_text(exercise.path())
  match command {
    :check(_, prediction) => commands.check(text, read_prediction(prediction))
    :run(_) => commands.run(text)
    :trace(_, options) => if options.why is some(line) {
      commands.trace_line(text, line.value)
      true
    } else {
      commands.trace_run(text, options.until?.value)
    }
  } catch source.Mistake(mistake) {
    fail Refusal { message: "{exercise.text()}, line {mistake.site.line}: {mistake.message}" }
  }
}

pub fn main() -> u8 {
  command = cli.read<Command>("what-runs-next") catch e { return cli.report(e) }
  is_success = perform(command) catch e {
    message = match e {
      Refusal(refusal) => refusal.message
      commands.NoSuchLine(missing) => narration.no_such_line(missing.lines_printed)
      io.Error(error) => "{error}"
    }

    _ = Stdout.flush()
    return io.report(2, "what-runs-next: {system.unquoted_line(message)}")
  }

  if is_success { 0 } else { 1 }
}
