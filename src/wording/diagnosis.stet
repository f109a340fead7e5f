// Says why the line that the learner predicted didn't come next. That's only known once the
// exercise has run on past the difference, and printed the line.
import ../job { JobId, Origin, Turn }
import ../machine { Machine }
import ./explanation { name }
import ./layout { indented, quoted }

pub fn with_heading(predicted: Str, answer: Str) -> Text {
  "Why not {quoted(predicted)}?\n  {indented(answer, 2)}"
}

// What was where at the first difference.
pub type Difference {
  running: Turn,
  is_mid_turn: Bool,  // The line before the difference came from this turn too.
  due_ms: Int?,       // When that turn was due, if it's a timer's. The clock may be past that.
  places: Map<JobId, Place>,
}

// Positions count from 1, as they're shown.
type Place = running | ready(position: Int) | timer(position: Int, due_ms: Int)

pub fn Difference.new(run: Machine, is_mid_turn: Bool) -> Difference {
  var places = Map<JobId, Place>()
  places[run.running.turn.job] = :running
  for index, job in run.queues.ready { places[job.id] = :ready(index + 1) }
  var position = 0
  for (key, job) in run.queues.timers.pairs() {
    position += 1
    places[job.id] = :timer(position, key.due_ms)
  }

  Difference {
    running: run.running.turn,
    is_mid_turn,
    due_ms: run.running.origin?.due_ms(),
    places,
  }
}

table Rule        | wording: Str {
  in_order        | "Code runs straight on until it waits. Calling an async function or making a promise puts nothing off."
  not_interrupted | "A running function is interrupted only where it waits, so what's running now finishes first."
  oldest_first    | "Promise callbacks run in the order that they joined the queue."
  promises_first  | "All ready promise callbacks run before the next timer."
  earliest_first  | "Timers fire in the order that they're due, and not the order that they were set."
  creation_order  | "Timers that are due at the same time fire in the order that they were created."
  not_queued      | "Nothing can run until it has joined a queue and reached the front."
}

// The rule that keeps a later turn from printing at the difference.
fn Difference.rule(self, later: Turn, origin: Origin?) -> Rule {
  place = @places.get(later.job) else return :not_queued
  is_under_way = @is_mid_turn or origin?.during.job == @running.job
  match place {
    :running => :in_order
    :ready(_) | :timer(_, _) if is_under_way => :not_interrupted
    :ready(_) => :oldest_first
    :timer(_, _) if @running.label.kind is not :timer(_) => :promises_first
    :timer(_, due_ms) => if due_ms == @due_ms { :creation_order } else { :earliest_first }
  }
}

// `run` has just printed the predicted line, as line `position` of its output.
pub fn Difference.explain(self, run: Machine, position: Int) -> Text {
  later = run.running.turn
  var lines: List<Text> = [
    "It's printed later, as line {position} of the output, at {run.queues.now_ms} ms.",
  ]
  if @place_name(later) is some(place) {
    lines.push("It comes from {place}.")
  } else {
    origin =
      run.running.origin else panic("the main script is running at any difference before it ends")
    lines.push("It comes from a turn that isn't in either queue yet:")
    lines.push("  {indented(explanation.entry(run, later.label, origin), 2)}")
    if @place_name(origin.during) is some(place) { lines.push("So it has to wait for {place}.") }
  }

  rule = @rule(later, run.running.origin)
  lines.push(rule.wording)
  if rule is :not_queued {
    lines.push("To see the turns that lead to it, use trace with --why {position}.")
  }

  lines.join("\n")
}

fn Difference.place_name(self, turn: Turn) -> Text? {
  match try @places.get(turn.job) {
    :running => "{name(turn.label)}, which is running now"
    :ready(position) => "{name(turn.label)}, which is number {position} in the promise queue"
    :timer(position, _) => "{name(turn.label)}, which is number {position} in the timer queue"
  }
}

// `earlier` has the lines before the difference.
pub fn never_printed(predicted: Str, earlier: [Text]) -> Text {
  if earlier.find_last_where(line => line == predicted) is some(index) {
    return "It was printed as line {index + 1} of the output, and isn't printed again."
  }

  // A prediction doesn't say which code the learner had in mind, so any cause would be a guess.
  """
    The exercise never prints that line.
    Check its spelling, whether its code prints a different value, and whether its code ever runs.
    """
}
