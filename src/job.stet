// What waits in a queue.
import ./delay { Delay }
import ./frame { Frame }
import ./source { Span }
import ./value { PromiseId, Value }

pub data Job {
  id: JobId,
  label: Label,
  origin: Origin,
  frame: Frame,  // The job's turn lasts until this returns, throws or waits.
}

// Tells a job from every other of its run, so that one seen in a queue is known when it runs. It
// doesn't say in what order they run.
pub data JobId { serial: Int }

// A job that has started. Turns are numbered in the order that they start, from 1.
pub data Turn { number: Int, job: JobId, label: Label }

// What put a job in its queue. It's recorded at that moment, and never worked out afterward.
pub data Origin { time_ms: Int, during: Turn, cause: Cause }

// It's none unless the job is a timer's.
pub fn Origin.due_ms(self) -> Int? { @cause.delay().map(delay => @time_ms + delay.real_ms()) }

// A promise is known by the code that made it.
pub type Cause =
  | timer_set(Delay)
  | interval_repeats(Delay)
  | microtask_queued
  | settled(promise: Span, State, by_call: Span?)
  | already_settled(promise: Span, State)
  | plain_value_awaited
  | resolved_with(leader: Span)

// It's none unless the job is a timer's.
pub fn Cause.delay(self) -> Delay? {
  if self is :timer_set(delay) | :interval_repeats(delay) { delay } else { none }
}

pub type State = fulfilled | rejected

// How a job is described to a learner. `site` is the code that asked for it.
pub data Label { kind: Kind, site: Span }

pub type Kind =
  | script
  | timer(id: Int)
  | callback
  | continuation  // The rest of a function, after an `await`.
  // A callback that a built-in function, such as `.finally`, made for itself. The promise that it
  // waits for is its own if the same call made that too.
  | library_step(is_own_promise: Bool)
  | skipped_callback(Skip)  // A `.then` or a `.catch` only passes the outcome on.
  | link                    // A promise starts to follow the one that it was resolved with.
  | handover                // It takes that one's outcome.

// Why a callback is skipped.
pub type Skip = for_other_outcome | not_a_function

// What becomes a job when a promise settles.
pub data Waiter { label: Label, reaction: Reaction }

pub type Reaction = callbacks(Callbacks) | resume(Frame)

// What was given for each outcome, which may not be a function. It's none for an outcome that the
// call isn't for, as a `.catch` isn't for success.
pub data Callbacks {
  on_fulfilled: Value? = none,
  on_rejected: Value? = none,
  result: PromiseId,  // The next promise in the chain.
}
