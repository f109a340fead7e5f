// What a value becomes when an exercise uses it as a string. How it's printed is in display.stet.
import ./display { error_text }
import ./heap { Heap }
import ./rope { Builder, Rope }
import ./value { Address, Fault, Value }

// The name of the property that `owner[key]` stands for.
pub fn property_name(heap: Heap, key: Value) -> Text {
  var made = Builder()
  append_value(heap, key, edit made) catch TooDeep(_) { fail too_deep() }
  made.text()
}

// What a template or `+` makes of its parts.
pub fn concatenate(heap: Heap, parts: [Value]) -> Builder {
  var made = Builder()
  for part in parts {
    append_value(heap, part, edit made) catch TooDeep(_) { fail too_deep() }
  }

  made
}

// What `array.join(separator)` gives. The array itself doesn't count toward the limit on nesting.
pub fn join_array(heap: Heap, array: Address, separator: Rope?) -> Builder {
  var made = Builder()
  append_items(heap, array, separator, edit made) catch TooDeep(_) { fail too_deep() }
  made
}

fn too_deep() -> Fault {
  :unsupported("making a string of an array that holds itself, or is nested so deeply,")
}

fn append_value(heap: Heap, part: Value, edit made: Builder) {
  max_depth 1000

  match part {
    :undefined | :null | :bool(_) => made.add_text(display.printed(heap, part))
    :string(text) => made.add(text)
    // This drops the sign of -0, as JavaScript does here.
    :number(number) => made.add_text("{number}")
    :array(address) => append_items(heap, address, none, edit made)
    :object(address) if heap.object(address).is_error => made.add(error_text(heap.object(address)))
    :object(_) => made.add_text("[object Object]")
    :function(_) => fail Fault.unsupported("making a string of a function")
    :promise(_) => made.add_text("[object Promise]")
  }
}

// With no separator, they have commas between them. A call for each nested array would be slower.
inline fn append_items(heap: Heap, array: Address, separator: Rope?, edit made: Builder) {
  for index, item in heap.array(array) {
    if index > 0 {
      if separator is some(text) { made.add(text) } else { made.add_text(",") }
    }

    if item is not (:undefined | :null) { append_value(heap, item, edit made) }
  }
}
