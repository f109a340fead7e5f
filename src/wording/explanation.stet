// Describes both queues, and what put each entry there.
import ../job { Cause, Job, Label, Origin }
import ../machine { Machine }
import ../source { Span }
import ../value { Value }
import ./excerpt
import ./layout { indented }

// How an entry names the turn that queued it.
pub type Naming = by_code | by_number

pub fn queues(run: Machine, naming: Naming) -> Text {
  var ready = List<Text>(), timers = List<Text>()
  for job in run.queues.ready { ready.push(queued(run, job, naming)) }
  for (key, job) in run.queues.timers.pairs() {
    timers.push("due at {key.due_ms} ms, {queued(run, job, naming)}")
  }

  [numbered("Promise queue", ready), numbered("Timer queue", timers)].join("\n\n")
}

fn numbered(title: Str, entries: [Text]) -> Text {
  if entries.is_empty() { return "{title}: empty" }
  var lines: List<Text> = ["{title}, with the next to run first:"]
  for index, each in entries {
    marker = "  {index + 1}. "
    lines.push(marker + indented(each, marker.size))
  }

  lines.join("\n")
}

fn queued(run: Machine, job: Job, naming: Naming) -> Text {
  with_carried(run, entry(run, job.label, job.origin, naming), job.frame.carried())
}

// The values tell apart entries that come from the same code, as in a loop.
pub fn with_carried(run: Machine, take described: Text, carried: [Value]) -> Text {
  if carried.all(each => each is :undefined) { return described }
  "{described}\nIt carries: {excerpt.of_values(run, carried)}"
}

pub fn entry(run: Machine, label: Label, origin: Origin, naming: Naming = :by_code) -> Text {
  queuer = match naming {
    :by_code => name(origin.during.label)
    :by_number => "turn {origin.during.number}"
  }

  var lines: List<Text> = [
    "{name(label)}: {excerpt.of_code(run, label.site)}",
    "Queued at {origin.time_ms} ms by {queuer},",
    "because {reason(run, label, origin.cause)}.",
  ]
  if origin.cause.delay() is some(delay) and delay.is_slowed() {
    lines.push(
      "It's number {delay.chain_number} in a chain of 0 ms timers, so it waits {delay.real_ms()} ms."
    )
  }

  if remark(label) is some(note) { lines.push(note) }
  lines.join("\n")
}

pub fn name(label: Label) -> Text {
  line = label.site.line
  match label.kind {
    :script => "the main script"
    :timer(_) => "the timer from line {line}"
    :callback => "the callback from line {line}"
    :continuation => "the code after the await on line {line}"
    :library_step(_) => "a built-in step from line {line}"
    :skipped_callback(_) => "the skipped callback from line {line}"
    :link => "the link for the promise from line {line}"
    :handover => "the handover to the promise from line {line}"
  }
}

// Explains the turns that run none of the learner's code.
fn remark(label: Label) -> Text? {
  match label.kind {
    :script | :timer(_) | :callback | :continuation | :library_step(_) => none
    :skipped_callback(:for_other_outcome) =>
      "It isn't for that outcome, so its turn only passes the outcome on."
    :skipped_callback(:not_a_function) =>
      "It wasn't given a function for that outcome, so its turn only passes the outcome on."
    :link => "A promise takes a turn to start following another one."
    :handover => "A promise takes a turn to get the outcome of the one that it follows."
  }
}

fn reason(run: Machine, label: Label, cause: Cause) -> Text {
  match cause {
    :timer_set(delay) => "that set a timer for {delay.asked_ms} ms"
    :interval_repeats(delay) =>
      "an interval sets its next timer, for {delay.asked_ms} ms, each time it fires"
    :microtask_queued => "that called queueMicrotask"
    :settled(promise, state, some(call)) if call != promise =>
      "{code(run, call)} {state} {promise_name(run, label, promise)}"
    :settled(promise, state, _) => "{promise_name(run, label, promise)} was {state}"
    :already_settled(promise, state) => "{promise_name(run, label, promise)} was already {state}"
    :plain_value_awaited => "await always waits for a turn, even if it isn't given a promise"
    :resolved_with(leader) => "it was resolved with {promise_name(run, label, leader)}"
  }
}

// The entry's own code stands for the promise that it returns, so that can't name another one.
fn promise_name(run: Machine, label: Label, promise: Span) -> Text {
  if promise != label.site { return "the promise from {code(run, promise)}" }
  if label.kind is :library_step(is_own_promise: true) {
    "a promise that it made for its own use"
  } else {
    "another promise from the same code"
  }
}

fn code(run: Machine, site: Span) -> Text { "`{excerpt.of_code(run, site)}` on line {site.line}" }
