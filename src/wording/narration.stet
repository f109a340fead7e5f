// What `trace` says of each turn, and of how the trace ends.
import ../machine { Event, Machine, Note }
import ../waits { Wait }
import ./excerpt { code_at }
import ./explanation
import ./layout { indented, quoted }

// What a trace says about the event that `run` has just returned. If that's a line, `lines_printed`
// includes it.
pub fn describe(run: Machine, event: Event, lines_printed: Int) -> Text? {
  match event {
    :printed(line) => "  Prints output line {lines_printed}: {quoted(line)}"
    :noted(note) => describe_note(run, note)
    :paused | :finished => none
  }
}

fn describe_note(run: Machine, note: Note) -> Text {
  match note {
    :turn_started => {
      gap = if run.running.turn.number == 1 { "" } else { "\n" }
      entry = indented(started(run), 2)
      "{gap}Turn {run.running.turn.number}, at {run.queues.now_ms} ms: {entry}{lateness(run)}"
    }
    :waited(site) => "  Waits at {code_at(run, site)}"
    :blocked(ms, call) => "  Blocks for {ms} ms at {code_at(run, call)}"
    :cleared(timer) => "  Clears the timer from line {timer.line}."
    :ignored(call) => "  Ignores a late call at {code_at(run, call)}"
    :turn_ended => "  Leaves {run.queues.ready.size} in the promise queue, and {run.queues.timers.size} in the timer queue."
  }
}

// The turn that has just started, as it was in its queue.
fn started(run: Machine) -> Text {
  label = run.running.turn.label
  origin = run.running.origin else return explanation.name(label)
  explanation.with_carried(run, explanation.entry(run, label, origin, :by_number), run.carried())
}

// A further line for the turn that has just started, if it's a late timer's.
fn lateness(run: Machine) -> Text {
  due_ms = run.running.origin?.due_ms() else return ""
  late_ms = run.queues.now_ms - due_ms
  if late_ms > 0 { "\n  Starts {late_ms} ms late: it was due at {due_ms} ms." } else { "" }
}

pub fn still_waiting(run: Machine, left: [Wait]) -> Text {
  lines = left.map(wait => "  since turn {wait.turn_number}, {code_at(run, wait.site)}")
  "Still waiting for a promise that never settled:\n{lines.join("\n")}"
}

pub fn stopped(run: Machine, until_ms: Int) -> Text {
  "Stopped after {until_ms} ms.\n\n{explanation.queues(run, :by_number)}"
}

// The count has no commas, so that it can be given to `--why`.
pub fn no_such_line(lines_printed: Int) -> Text {
  noun = if lines_printed == 1 { "line" } else { "lines" }
  "the exercise ended without that line, after printing {lines_printed} {noun}"
}
