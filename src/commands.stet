// What each command prints. Both print as they go, since an exercise may never end.
import io
import ./comparison { Comparison }
import ./explanation
import ./machine { Machine }
import ./report

// Returns false if a failure was left unhandled.
pub fn run(text: Str) -> Bool {
  var running = Machine(text)
  while running.advance() is :printed(line) { Console.print(line) }
  failures = running.unhandled()
  if failures.is_empty() { return true }
  _ = Stdout.flush()
  io.print_error(report.unhandled(text, running, failures))
  false
}

// Returns true if the prediction is right.
pub fn check(text: Str, prediction: Str) -> Bool {
  var running = Machine(text), compared = Comparison(comparison.prediction_lines(prediction))
  var printed: Text? = none
  while not compared.has_differed {
    printed = next_compared_line(edit running)
    compared.add_printed(printed else break)
  }

  Console.print(report.verdict(compared, printed))
  if not compared.is_right() {
    Console.print("\n{explanation.queues(text, running, has_ended: printed is none)}")
  }

  // A failure can still be handled, or happen, after the difference.
  while next_compared_line(edit running) is not none {}
  failures = running.unhandled()
  if not failures.is_empty() {
    Console.print("\n{report.unhandled(text, running, failures)}")
  }

  compared.is_right()
}

fn next_compared_line(edit running: Machine) -> Text? {
  while running.advance() is :printed(line) {
    if comparison.significant(line) is some(part) { return part }
  }

  none
}
