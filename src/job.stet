// What waits in a queue.
import ./frame { Frame }
import ./source { Span }
import ./value { PromiseId, Value }

pub data Job {
  label: Label,
  frame: Frame,  // The job's turn lasts until this returns, throws or waits.
}

// How a job is described to a learner. `site` is the code that asked for it.
pub data Label { kind: Kind, site: Span }

pub type Kind =
  | script
  | timer(id: Int)
  | callback
  | continuation      // The rest of a function, after an `await`.
  | library_step      // A callback that a built-in function, such as `.finally`, made for itself.
  | skipped_callback  // A `.then` passes a failure on, or a `.catch` passes a value on.
  | link              // A promise starts to follow the one that it was resolved with.
  | handover          // It takes that one's outcome.

// What becomes a job when a promise settles.
pub data Waiter { label: Label, reaction: Reaction }

pub type Reaction = callbacks(Callbacks) | resume(Frame)

pub data Callbacks {
  on_fulfilled: Value? = none,
  on_rejected: Value? = none,
  result: PromiseId,  // The next promise in the chain.
}
