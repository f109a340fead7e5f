// The values that an exercise computes with.
import ./rope { Rope }
import ./source { Span }

pub data PromiseId { number: Int }

// Where something is in the heap.
pub data Address { number: Int }

pub type Value =
  | undefined
  | null
  | bool(Bool)
  | number(F64)
  | string(Rope)
  | array(Address)
  | object(Address)
  | function(Address)
  | promise(PromiseId)

// A value that was thrown, or that a promise was rejected with. It keeps the place and the time at
// which that happened, as it passes through `await` and along a chain of promises.
pub data Failure {
  reason: Value,
  site: Span,
  time_ms: Int,
  number: Int,  // How many failures came before it.
}

pub type Outcome = fulfilled(Value) | rejected(Failure)

pub fn string(text: Str) -> Value { :string(Rope(text)) }

// The integer that a key spells, which may be negative. "01" and "+1" are other keys than 1.
pub fn key_as_integer(key: Str) -> Int? {
  number = try key.to_int()
  if "{number}" == key { number } else { none }
}

// Why an operation has no result.
pub type Fault =
  | error(name: Text, message: Text)  // JavaScript throws here, and the exercise can catch that.
  | unsupported(feature: Text)        // JavaScript would go on, in a way that isn't modeled.

pub fn type_error(take message: Text) -> Fault { :error("TypeError", message) }
