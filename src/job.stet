// What waits in a queue.
import ./frame { Frame }
import ./source { Span }

pub data Job {
  label: Label,
  frame: Frame,  // The job's turn lasts until this returns, throws or waits.
}

// How a job is described to a learner. `site` is the code that asked for it.
pub data Label { kind: Kind, site: Span }

pub type Kind = script | timer(id: Int)
