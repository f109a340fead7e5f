// JavaScript's operators and properties, as far as the language has them.
import ./conversion { concatenate, property_name }
import ./display
import ./heap { Heap }
import ./object { Object }
import ./rope { Rope }
import ./syntax { Operator, Prefix, ShortCircuit }
import ./value { Fault, Value, key_as_integer, string, type_error }

// In JavaScript every object has these, or they change how it behaves. One with a `then` would
// count as a promise.
const special_properties = """
  __defineGetter__ __defineSetter__ __lookupGetter__ __lookupSetter__ __proto__ constructor
  hasOwnProperty isPrototypeOf propertyIsEnumerable then toLocaleString toString valueOf
  """

pub fn is_truthy(tested: Value) -> Bool {
  match tested {
    :undefined | :null => false
    :bool(truth) => truth
    :number(number) => number != 0.0 and not number.is_nan()
    :string(text) => not text.is_empty()
    :array(_) | :object(_) | :function(_) | :promise(_) => true
  }
}

// Whether the left side is the answer, so that the right side isn't evaluated.
pub fn stops_at(operator: ShortCircuit, left: Value) -> Bool {
  match operator {
    :either => is_truthy(left)
    :both => not is_truthy(left)
    :fallback => left is not (:undefined | :null)
  }
}

fn is_arithmetic(operand: Value) -> Bool { operand is :undefined | :null | :bool(_) | :number(_) }

pub fn to_number(operand: Value) -> F64 {
  match operand {
    :undefined => F64.nan()
    :null | :bool(false) => 0.0
    :bool(true) => 1.0
    :number(number) => number
    else => fail Fault.unsupported("using {kind_name(operand)} as a number")
  }
}

// Arithmetic also takes a promise, so that a forgotten `await` gives NaN as it does in JavaScript.
pub fn to_operand(operand: Value) -> F64 {
  if operand is :promise(_) { F64.nan() } else { to_number(operand) }
}

fn type_name(operand: Value) -> Text {
  match operand {
    :undefined => "undefined"
    :bool(_) => "boolean"
    :number(_) => "number"
    :string(_) => "string"
    :function(_) => "function"
    :null | :array(_) | :object(_) | :promise(_) => "object"
  }
}

fn kind_name(operand: Value) -> Text {
  match operand {
    :array(_) => "an array"
    :object(_) => "an object"
    :promise(_) => "a promise"
    else => "a {type_name(operand)}"
  }
}

pub fn unary(prefix: Prefix, operand: Value) -> Value {
  match prefix {
    :invert => :bool(not is_truthy(operand))
    :negate => :number(-to_operand(operand))
    :type_of => string(type_name(operand))
  }
}

pub fn binary(edit heap: Heap, operator: Operator, left: Value, right: Value) -> Value {
  match operator {
    :equal => :bool(left == right)
    :not_equal => :bool(left != right)
    :less => :bool(is_less(left, right))
    :greater => :bool(is_less(right, left))
    :at_most => :bool(is_at_most(left, right))
    :at_least => :bool(is_at_most(right, left))
    :add => sum(edit heap, left, right)
    :subtract => :number(to_operand(left) - to_operand(right))
    :multiply => :number(to_operand(left) * to_operand(right))
    :divide => :number(to_operand(left) / to_operand(right))
    :remainder => :number(to_operand(left) % to_operand(right))
  }
}

fn sum(edit heap: Heap, left: Value, right: Value) -> Value {
  if is_arithmetic(left) and is_arithmetic(right) {
    return :number(to_number(left) + to_number(right))
  }

  heap.add_string(concatenate(heap, [left, right]))
}

fn is_less(left: Value, right: Value) -> Bool {
  if (left, right) is (:string(a), :string(b)) { return comes_before(a, b) }
  not is_promise_and_number(left, right) and to_number(left) < to_number(right)
}

// This isn't the opposite of `is_less`, since NaN makes both false.
fn is_at_most(left: Value, right: Value) -> Bool {
  if (left, right) is (:string(a), :string(b)) { return not comes_before(b, a) }
  not is_promise_and_number(left, right) and to_number(left) <= to_number(right)
}

// Beside a number, a promise counts as NaN. Beside a string or an object, JavaScript would compare
// its text.
fn is_promise_and_number(left: Value, right: Value) -> Bool {
  (left, right) is (:promise(_), :number(_)) | (:number(_), :promise(_))
}

// JavaScript compares UTF-16. That has the order of UTF-8, except that U+E000 to U+FFFF come last.
fn comes_before(a: Rope, b: Rope) -> Bool {
  (in_a, in_b) = a.first_difference(b) else return a.tally().bytes < b.tally().bytes
  utf16_rank(in_a) < utf16_rank(in_b)
}

// Those characters, and no others, start with one of these two bytes.
fn utf16_rank(byte: u8) -> Int {
  if byte is 0xEE | 0xEF { Int(byte) + 256 } else { byte }
}

pub fn property(heap: Heap, owner: Value, key: Value) -> Value {
  name = property_name(heap, key)
  match owner {
    :undefined | :null =>
      fail type_error("Cannot read properties of {display.printed(heap, owner)} (reading '{name}')")
    :object(address) => object_property(heap.object(address), name)
    :array(address) if name == "length" => :number(F64(heap.array(address).size))
    :array(address) if key_as_integer(name) is some(index) =>
      heap.array(address).get(index) else :undefined
    :string(text) if name == "length" => :number(F64(text.tally().utf16_units))
    :promise(_) if not is_promise_property(name) => :undefined
    else => fail Fault.unsupported("`.{name}` of {kind_name(owner)}")
  }
}

fn object_property(object: Object, name: Str) -> Value {
  if object.properties.get(name) is some(found) { return found }
  if is_special(object, name) { fail Fault.unsupported("`.{name}` of an object") }
  :undefined
}

fn is_special(object: Object, name: Str) -> Bool {
  special_properties.words().has(name) or (object.is_error and name == "stack")
}

// Whether a promise has it in JavaScript.
fn is_promise_property(name: Str) -> Bool {
  special_properties.words().has(name) or name is "catch" | "finally"
}

pub fn set_property(edit heap: Heap, owner: Value, key: Value, new_value: Value) {
  name = property_name(heap, key)
  heap.count_key(name)
  match owner {
    :undefined | :null =>
      fail type_error("Cannot set properties of {display.printed(heap, owner)} (setting '{name}')")
    :object(address) => {
      edit object = heap.object(address)
      if is_special(object, name) { fail Fault.unsupported("setting `.{name}` of an object") }
      if object.is_error and name is "name" | "message" and new_value is not :string(_) {
        fail Fault.unsupported("an error whose {name} isn't a string")
      }

      object.set(if key is :string(text) { text } else { Rope(name) }, new_value)
    }
    :array(address) if key_as_integer(name) is some(index) and index >= 0 => {
      edit items = heap.array(address)
      if index > items.size { fail Fault.unsupported("leaving a gap in an array") }
      if index == items.size { items.push_back(new_value) } else { items[index] = new_value }
    }
    else => fail Fault.unsupported("setting `.{name}` of {kind_name(owner)}")
  }
}

// The array that `for … of` or `[a, b] =` goes through.
pub fn array_of(heap: Heap, items: Value) -> value.Address {
  match items {
    :array(address) => address
    :string(_) => fail Fault.unsupported("going through the characters of a string")
    else => fail type_error("{display.printed(heap, items)} is not iterable")
  }
}
