// The values that an exercise computes with.
import ./source { Span }

pub data PromiseId { number: Int }

pub type Value =
  | undefined
  | null
  | bool(Bool)
  | number(F64)
  | string(Frozen<Text>)
  | promise(PromiseId)

// A value that was thrown, or that a promise was rejected with. It keeps the place and the time at
// which that first happened as it's passed along a chain of promises.
pub data Failure { reason: Value, site: Span, time_ms: Int }

pub type Outcome = fulfilled(Value) | rejected(Failure)

pub fn string(take text: Text) -> Value { :string(Frozen.of(text)) }
