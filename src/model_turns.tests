// The turns of the model's run, and how an explanation should describe them.

pub data Site { line: Int, code: Text }

// An explanation puts code on one line.
pub fn Site.new(line: Int, code: Str) -> Site { Site { line, code: cut(code.replace("\n", " ")) } }

fn cut(text: Str) -> Text {
  if text.size > 64 { "{text[..63]}…" } else { text }
}

pub fn Site.quoted(self) -> Text { "line {@line}: {@code}" }

pub fn Site.inline_code(self) -> Text { "`{@code}` on line {@line}" }

pub type Queue = promises | timers

pub table Role | queue: Queue? | title: Str                         | remark: Str? {
  script       | none          | "the main script"                  | none
  timer        | :timers       | "the timer from"                   | none
  callback     | :promises     | "the callback from"                | none
  after_await  | :promises     | "the code after the await on"      | none
  built_in     | :promises     | "a built-in step from"             | none
  skipped      | :promises     | "the skipped callback from"        | "It isn't for that outcome, so its turn only passes the outcome on."
  link         | :promises     | "the link for the promise from"    | "A promise takes a turn to start following another one."
  handover     | :promises     | "the handover to the promise from" | "A promise takes a turn to get the outcome of the one that it follows."
}

pub data Origin { time: Int, by: Text, by_number: Int, cause: Text }

pub data Turn {
  role: Role,
  site: Site,
  number: Int = 0,        // Turns are numbered as they join a queue.
  lines_before: Int = 0,  // How many lines had been printed by then.
  due: Int = 0,           // It runs then or later. Only a timer is due after it was queued.
  origin: Origin? = none,
  chain_number: Int? = none,  // Only a 0 ms timer has one.
  carries: Text? = none,
}

pub fn Turn.name(self) -> Text {
  if @role is :script { @role.title } else { "{@role.title} line {@site.line}" }
}

pub fn Turn.description(self) -> List<Text> {
  origin = @origin else return [@name()]
  var lines: List<Text> = [
    "{@name()}: {@site.code}",
    "Queued at {origin.time} ms by {origin.by},",
    "because {origin.cause}.",
  ]
  if @chain_number is some(number) and @due > origin.time {
    lines.push("It's number {number} in a chain of 0 ms timers, so it waits 4 ms.")
  }

  if @role.remark is some(remark) { lines.push(remark) }
  lines
}

fn Turn.entry(self) -> List<Text> {
  var lines = @description()
  if @carries is some(value) { lines.push("It carries: {cut(value)}") }
  lines
}

// A turn that has run, when it started, a sentence for each thing that it did, and the queues and
// the unhandled failures after it.
pub data Taken {
  turn: Turn,
  start: Int,
  deeds: List<Text> = [],
  ready_left: List<Turn> = [],
  timers_left: List<Turn> = [],
  failures_left: List<Text> = [],
}

// Where the turn that queued this one is in the run, counting from 0.
pub fn Turn.queuer(self, run: [Taken]) -> Int? {
  run.find_where(taken => @origin?.by_number == taken.turn.number)
}

// A trace names the turn that queued this one by its place in the run.
fn Turn.traced(self, run: [Taken]) -> Turn {
  origin = @origin else return self
  at = @queuer(run) else panic("only a turn that has run can queue another")
  Turn { ..self, origin: Origin { ..origin, by: "turn {at + 1}" } }
}

// How a trace shows each turn.
pub fn sections(run: [Taken]) -> List<Text> {
  List.filled_by(run.size, at => {
    turn = run[at].turn.traced(run)
    start = run[at].start
    var lines = turn.entry()
    if turn.role is :timer and start != turn.due {
      lines.push("Starts {start - turn.due} ms late: it was due at {turn.due} ms.")
    }

    "Turn {at + 1}, at {start} ms: {(lines + run[at].deeds).join("\n  ")}"
  })
}

// How a trace shows both queues after the last of these turns.
pub fn queues_left(run: [Taken]) -> Text {
  latest = run[run.size - 1]
  """
    {listing("Promise queue", latest.ready_left.map(turn => turn.traced(run)))}

    {listing("Timer queue", latest.timers_left.map(turn => turn.traced(run)))}
    """
}

// What a trace that stops after this turn says about failures, or none if none is unhandled.
pub fn Taken.failures_so_far(self) -> Text? {
  if @failures_left.is_empty() { return none }
  count = @failures_left.size.with_noun("failure is", "failures are")
  "{count} unhandled so far:\n{@failures_left.join("\n")}"
}

// What's where as a line is printed. Each queue is in the order that it will run.
pub data Snapshot { now: Int, running: Turn, reached: Site, ready: List<Turn>, timers: List<Turn> }

pub fn Snapshot.description(self) -> Text {
  """
    Running now, at {@now} ms:
      {@running.description().join("\n  ")}
      It has reached {@reached.quoted()}

    {listing("Promise queue", @ready)}

    {listing("Timer queue", @timers)}
    """
}

// Names the turn with this number and says where it is, unless it's nowhere yet.
pub fn Snapshot.place_of(self, number: Int) -> Text? {
  if @running.number == number { return "{@running.name()}, which is running now" }
  for (queue, turns) in [("promise", @ready), ("timer", @timers)] {
    at = turns.find_where(turn => turn.number == number) else continue
    return "{turns[at].name()}, which is number {at + 1} in the {queue} queue"
  }

  none
}

fn listing(title: Str, turns: [Turn]) -> Text {
  if turns.is_empty() { return "{title}: empty" }
  var text = "{title}, with the next to run first:"
  for index, turn in turns {
    marker = "  {index + 1}. "
    due = if turn.role is :timer { "due at {turn.due} ms, " } else { "" }
    text.add("\n{marker}{due}{turn.entry().join("\n{" ".repeat(marker.size)}")}")
  }

  text
}
