// What each command prints, in words that come from wording/. They all print as they go, since an
// exercise may never end.
import ./comparison { Comparison }
import ./lineage { Lineage }
import ./machine { Event, Machine }
import ./runner { Runner, print_aside }
import ./waits { Waits }
import ./wording/diagnosis { Difference }
import ./wording/narration
import ./wording/report
import ./wording/verdict

// The run's unhandled failures were asked for, and the report was made from all of them.
spec fn reports_unhandled() -> Bool {
  last Machine.unhandled returned failures
    and (failures.is_empty()
      or any report.unhandled(_, listed, _) returned _ { identical(listed, failures[..]) })
}

// Returns false if a failure was left unhandled.
pub fn run(text: Str) -> Bool {
  claim before Machine.unhandled(_) { last Machine.advance returned :finished }
  claim if succeeds { reports_unhandled() }
  claim if succeeds {
    last Machine.unhandled returned failures and result == failures.is_empty()
  }

  var exercise = Runner(text)
  while exercise.next_raw_line() is some(line) { Console.print(line) }
  report_unhandled(exercise, print_aside)
}

// Returns true if the prediction is right.
pub fn check(text: Str, prediction: Str) -> Bool {
  claim before Machine.unhandled(_) { last Machine.advance returned :finished }
  claim if succeeds { reports_unhandled() }
  claim if succeeds {
    last Comparison.is_right returned is_right and result == is_right
  }

  var exercise = Runner(text), compared = Comparison(comparison.prediction_lines(prediction))
  var printed = exercise.next_line(), last_matched_turn: Int? = none
  while printed is some(line) {
    compared.add_printed(line)
    if compared.has_differed { break }
    last_matched_turn = exercise.machine.running.turn.number
    printed = exercise.next_line()
  }

  Console.print(verdict.summary(compared, printed))
  if not compared.is_right() {
    print_section(verdict.state_of_run(exercise.machine, has_ended: printed is none))
    if compared.next_predicted() is some(predicted) {
      difference = Difference(
        exercise.machine,
        is_mid_turn: last_matched_turn == exercise.machine.running.turn.number,
      )
      answer = find_later(edit exercise, difference, compared, predicted)
      print_section(diagnosis.with_heading(predicted, answer))
    }
  }

  // A failure can still be handled, or happen, after the difference.
  while exercise.next_line() is not none {}
  _ = report_unhandled(exercise, print_section)
  compared.is_right()
}

// Runs on from the difference until the predicted line is printed, and says what held it back.
fn find_later(
  edit exercise: Runner,
  difference: Difference,
  compared: Comparison,
  predicted: Str,
) -> Text {
  while exercise.next_line() is some(line) {
    if line == predicted {
      return difference.explain(exercise.machine, exercise.lines_printed)
    }
  }

  diagnosis.never_printed(predicted, compared.predicted[..compared.matched])
}

// Prints each turn as it runs. Returns false if the run ends with a failure left unhandled.
pub fn trace_run(text: Str, until_ms: Int?) -> Bool {
  claim before Waits.oldest_first(_) { last Machine.advance returned :finished }

  // However the trace ends, it reports the failures that are unhandled after the run's last step.
  claim if succeeds { reports_unhandled() }
  claim before Machine.advance(_, _) { Machine.unhandled never called }

  // They count against a run that finished, and not against one that `until_ms` stopped first.
  claim if succeeds {
    (last Machine.advance returned :finished
        and last Machine.unhandled returned failures
        and result == failures.is_empty())
      or (until_ms is not none and result and not (last Machine.advance returned :finished))
  }

  var exercise = Runner(text, is_traced: true)
  if print_turns(edit exercise, until_ms) is :stopped(ms) {
    print_section(narration.stopped(exercise.machine, ms))
    _ = report_unhandled(exercise, print_section, has_ended: false)
    return true
  }

  print_section(report.ended(exercise.machine))
  left = exercise.machine.tracing.waits.oldest_first()
  if not left.is_empty() {
    print_section(narration.still_waiting(exercise.machine, left))
  }

  report_unhandled(exercise, print_section)
}

type Ending = finished | stopped(until_ms: Int)

// Stops before any turn that would start after `until_ms`.
fn print_turns(edit exercise: Runner, until_ms: Int?) -> Ending {
  while exercise.next_event() is some(event) {
    print_event(exercise, event)
    if event is :noted(:turn_ended)
        and until_ms is some(ms)
        and exercise.machine.queues.next_starts_after(ms) {
      return :stopped(ms)
    }
  }

  :finished
}

// The run ended without the line that was asked about.
pub data NoSuchLine { lines_printed: Int }

// Prints only the turns that lead to a line of the output. An exercise always runs the same way, so
// one run finds them and a second prints them, and no turn's text has to be kept.
pub fn trace_line(text: Str, line_number: Int) {
  var exercise = Runner(text, is_traced: true)
  var turns = turns_back_from(edit exercise, line_number)
  exercise.restart()
  while not turns.is_empty() {
    event = exercise.next_event() else panic("the first run got as far as these turns")
    if turns.last() == exercise.machine.running.turn.number {
      print_event(exercise, event)
      if event is :noted(:turn_ended) { _ = turns.pop() }
    }
  }
}

// Runs until the line is printed, and returns the turns that lead to it, latest first.
fn turns_back_from(edit exercise: Runner, line_number: Int) -> List<Int> {
  var turns = Lineage.new()
  while exercise.lines_printed < line_number {
    event = exercise.next_event() else fail NoSuchLine { lines_printed: exercise.lines_printed }
    if event is :noted(:turn_started) and exercise.machine.running.origin is some(origin) {
      turns.add_turn(origin.during.number)
    }
  }

  turns.back_from_latest()
}

// Returns false if there was a failure to report.
fn report_unhandled(exercise: Runner, print: fn(Str), has_ended: Bool = true) -> Bool {
  failures = exercise.machine.unhandled()
  if not failures.is_empty() {
    print(report.unhandled(exercise.machine, failures, has_ended))
  }

  failures.is_empty()
}

fn print_event(exercise: Runner, event: Event) {
  if narration.describe(exercise.machine, event, exercise.lines_printed) is some(lines) {
    Console.print(lines)
  }
}

fn print_section(section: Str) { Console.print("\n{section}") }
