// Turns values into text.
import ./heap { Heap, Object }
import ./rope { Builder, Rope }
import ./value { Address, Fault, Outcome, Value }

// As in Node.js, what's nested more deeply than this is only named. That also ends a cycle.
const deepest_shown = 2

const longest_array = 4_294_967_295  // In JavaScript.

// How console.log shows a value.
pub fn printed(heap: Heap, shown: Value) -> Text {
  if shown is :string(text) { text.text() } else { inspected(heap, shown, 0) }
}

fn inspected(heap: Heap, shown: Value, depth: Int) -> Text {
  match shown {
    :undefined => "undefined"
    :null => "null"
    :bool(truth) => "{truth}"
    :number(number) => if number == 0.0 and 1.0 / number < 0.0 { "-0" } else { "{number}" }
    :string(text) => quoted(text.text())
    :array(address) => inspected_array(heap, heap.array(address), depth)
    :object(address) => inspected_object(heap, heap.object(address), depth)
    :function(_) => "[Function]"
    :promise(id) => inspected_promise(heap, heap.promises.by_id[id].outcome, depth)
  }
}

fn inspected_array(heap: Heap, items: Deque<Value>, depth: Int) -> Text {
  if items.is_empty() { return "[]" }
  if depth > deepest_shown { return "[Array]" }
  "[ {items.map(item => inspected(heap, item, depth + 1)).join(", ")} ]"
}

fn inspected_object(heap: Heap, object: Object, depth: Int) -> Text {
  if object.is_error { return error_text(object).text() }
  if object.properties.is_empty() { return "\{}" }
  if depth > deepest_shown { return "[Object]" }
  parts = object.properties.keys()
    .sorted_by(key => key_rank(key))
    .map(key => "{key_text(key)}: {inspected(heap, object.properties[key], depth + 1)}")
  "\{ {parts.join(", ")} }"
}

// As in JavaScript, keys that could be an array's indexes come first, from the lowest up.
fn key_rank(key: Str) -> Int {
  if value.whole_number(key) is some(index) and 0 <= index < longest_array { return index }
  longest_array
}

fn inspected_promise(heap: Heap, outcome: Outcome?, depth: Int) -> Text {
  if depth > deepest_shown { return "[Promise]" }
  state = match outcome {
    none => "<pending>"
    some(:fulfilled(result)) => inspected(heap, result, depth + 1)
    some(:rejected(failure)) => "<rejected> {inspected(heap, failure.reason, depth + 1)}"
  }

  "Promise \{ {state} }"
}

fn key_text(key: Str) -> Text {
  is_name = key.get(0) is some(first)
    and not first.is_digit()
    and key.bytes.all(byte => byte.is_letter() or byte.is_digit() or byte == '_')
  if is_name { key } else { quoted(key) }
}

fn quoted(text: Str) -> Text {
  escaped = text.replace("\\", "\\\\").replace("\n", "\\n").replace("\t", "\\t")
  if escaped.has('\'') and not escaped.has('"') { return "\"{escaped}\"" }
  "'{escaped.replace("'", "\\'")}'"
}

// An error's name and message are always strings, since nothing else can be assigned to them.
fn error_text(error: Object) -> Rope {
  (:string(name), :string(message)) = (error.properties["name"], error.properties["message"])
    else panic("an error's name and message are strings")
  var made = Builder()
  made.add(name)
  if not name.is_empty() and not message.is_empty() { made.add_text(": ") }
  made.add(message)
  made.rope()
}

// What a value becomes when it's used as a key.
pub fn converted(heap: Heap, shown: Value) -> Text {
  var made = Builder()
  convert(heap, shown, edit made)
  made.text()
}

// What values become in a template, or when they're added as strings.
pub fn concatenated(heap: Heap, parts: [Value]) -> Builder {
  var made = Builder()
  for part in parts { convert(heap, part, edit made) }
  made
}

pub fn convert(heap: Heap, shown: Value, edit made: Builder) {
  convert_within(heap, shown, edit made) catch TooDeep(_) {
    fail Fault.unsupported("making a string of an array that holds itself, or is nested so deeply,")
  }
}

fn convert_within(heap: Heap, shown: Value, edit made: Builder) {
  max_depth 1000

  match shown {
    :undefined | :null | :bool(_) => made.add_text(printed(heap, shown))
    :string(text) => made.add(text)
    // This drops the sign of -0, as JavaScript does here.
    :number(number) => made.add_text("{number}")
    :array(address) => for index, item in heap.array(address) {
      if index > 0 { made.add_text(",") }
      convert_item(heap, item, edit made)
    }
    :object(address) if heap.object(address).is_error => made.add(error_text(heap.object(address)))
    :object(_) => made.add_text("[object Object]")
    :function(_) => fail Fault.unsupported("making a string of a function")
    :promise(_) => made.add_text("[object Promise]")
  }
}

fn convert_item(heap: Heap, item: Value, edit made: Builder) {
  if item is not (:undefined | :null) { convert_within(heap, item, edit made) }
}
