// What each command prints, in words that come from wording/. They all print as they go, since an
// exercise may never end.
import io
import ./comparison { Comparison }
import ./lineage { Lineage }
import ./machine { Event, Machine }
import ./waits { Waits }
import ./wording/diagnosis { Difference }
import ./wording/narration { Narrator }
import ./wording/report
import ./wording/verdict

// A few seconds of work. This isn't a limit: the exercise carries on after the warning.
const steps_before_warning = 50_000_000

// The run's unhandled failures were asked for, and the report was made from all of them.
spec fn reports_unhandled() -> Bool {
  last Machine.unhandled returned failures
    and (failures.is_empty()
      or any report.unhandled(_, listed, _) returned _ { identical(listed, failures[..]) })
}

// Returns false if a failure was left unhandled.
pub fn run(text: Str) -> Bool {
  claim before Machine.unhandled(_) { last Machine.advance returned :finished }
  claim if succeeds { reports_unhandled() }
  claim if succeeds {
    last Machine.unhandled returned failures and result == failures.is_empty()
  }

  var exercise = Machine(text)
  while next_line(edit exercise) is some(line) { Console.print(line) }
  failures = exercise.unhandled()
  if failures.is_empty() { return true }
  _ = Stdout.flush()
  io.print_error(report.unhandled(exercise, failures))
  false
}

// Returns true if the prediction is right.
pub fn check(text: Str, prediction: Str) -> Bool {
  claim before Machine.unhandled(_) { last Machine.advance returned :finished }
  claim if succeeds { reports_unhandled() }
  claim if succeeds {
    last Comparison.is_right returned is_right and result == is_right
  }

  var exercise = Machine(text), compared = Comparison(comparison.prediction_lines(prediction))
  var printed = next_compared_line(edit exercise), last_matched_turn: Int? = none
  while printed is some(line) {
    compared.add_printed(line)
    if compared.has_differed { break }
    last_matched_turn = exercise.running.id
    printed = next_compared_line(edit exercise)
  }

  Console.print(verdict.summary(compared, printed))
  if not compared.is_right() {
    print_section(verdict.state_of_run(exercise, has_ended: printed is none))
    if compared.next_predicted() is some(predicted) {
      difference = Difference(exercise, is_mid_turn: last_matched_turn == exercise.running.id)
      answer = find_later(edit exercise, difference, compared, predicted)
      print_section(diagnosis.with_heading(predicted, answer))
    }
  }

  // A failure can still be handled, or happen, after the difference.
  while next_compared_line(edit exercise) is not none {}
  failures = exercise.unhandled()
  if not failures.is_empty() { print_section(report.unhandled(exercise, failures)) }
  compared.is_right()
}

// Runs on from the difference until the predicted line is printed, and says what held it back.
fn find_later(
  edit exercise: Machine,
  difference: Difference,
  compared: Comparison,
  predicted: Str,
) -> Text {
  var position = compared.matched + 1
  while next_compared_line(edit exercise) is some(line) {
    position += 1
    if line == predicted { return difference.explain(exercise, position) }
  }

  diagnosis.never_printed(predicted, compared.predicted[..compared.matched])
}

// Prints each turn as it runs. Returns false if the run ends with a failure left unhandled.
pub fn trace_run(text: Str, until_ms: Int?) -> Bool {
  claim before Waits.oldest_first(_) { last Machine.advance returned :finished }

  // However the trace ends, it reports the failures that are unhandled after the run's last step.
  claim if succeeds { reports_unhandled() }
  claim before Machine.advance(_, _) { Machine.unhandled never called }

  // They count against a run that finished, and not against one that `until_ms` stopped first.
  claim if succeeds {
    (last Machine.advance returned :finished
        and last Machine.unhandled returned failures
        and result == failures.is_empty())
      or (until_ms is not none and result and not (last Machine.advance returned :finished))
  }

  var exercise = Machine(text, is_traced: true), narrator = Narrator.new()
  while next_event(edit exercise) is some(event) {
    if narrator.describe(exercise, event) is some(lines) { Console.print(lines) }
    if event is :noted(:turn_ended)
        and until_ms is some(ms)
        and exercise.queues.next_starts_after(ms) {
      print_section(narration.stopped(exercise, ms))
      so_far = exercise.unhandled()
      if not so_far.is_empty() {
        print_section(report.unhandled(exercise, so_far, has_ended: false))
      }

      return true
    }
  }

  print_section(report.ended(exercise))
  left = exercise.waits.oldest_first()
  if not left.is_empty() { print_section(narration.still_waiting(exercise, left)) }
  failures = exercise.unhandled()
  if not failures.is_empty() { print_section(report.unhandled(exercise, failures)) }
  failures.is_empty()
}

// The run ended without the line that was asked about.
pub data NoSuchLine { lines_printed: Int }

// Prints only the turns that lead to a line of the output. An exercise always runs the same way, so
// one run finds them and a second prints them, and no turn's text has to be kept.
pub fn trace_line(text: Str, line_number: Int) {
  (found, has_warned) = turns_back_from(text, line_number)
  var turns = found, exercise = Machine(text, is_traced: true), narrator = Narrator.new()
  while not turns.is_empty() {
    event =
      next_event(edit exercise, has_warned) else panic("the first run got as far as these turns")
    if turns.last() == exercise.turn_number {
      if narrator.describe(exercise, event) is some(lines) { Console.print(lines) }
      if event is :noted(:turn_ended) { _ = turns.pop() }
    } else {
      narrator.pass_over(event)
    }
  }
}

// Returns the turns that lead to the line, latest first, and whether finding them gave the warning.
fn turns_back_from(text: Str, line_number: Int) -> (List<Int>, Bool) {
  var exercise = Machine(text, is_traced: true), narrator = Narrator.new(), turns = Lineage.new()
  while narrator.lines_printed < line_number {
    event = next_event(edit exercise) else fail NoSuchLine { lines_printed: narrator.lines_printed }
    narrator.pass_over(event)
    if event is :noted(:turn_started) and exercise.running_origin is some(origin) {
      turns.add_turn(origin.turn_number)
    }
  }

  (turns.back_from_latest(), exercise.steps_taken > steps_before_warning)
}

fn print_section(section: Str) { Console.print("\n{section}") }

fn next_compared_line(edit exercise: Machine) -> Text? {
  while next_line(edit exercise) is some(line) {
    if comparison.significant(line) is some(part) { return part }
  }

  none
}

fn next_line(edit exercise: Machine) -> Text? {
  while next_event(edit exercise) is some(event) {
    if event is :printed(line) { return line }
  }

  none
}

// Returns none once the run has finished.
fn next_event(edit exercise: Machine, has_warned: Bool = false) -> Event? {
  var event = exercise.advance(pause_at: if has_warned { none } else { steps_before_warning })
  if event is :paused {
    _ = Stdout.flush()
    io.print_error(report.still_running(exercise))
    event = exercise.advance()
  }

  if event is :finished { none } else { event }
}
