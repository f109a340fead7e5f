// How a value is shown to a reader. What it becomes inside an exercise is in conversion.stet.
import ./heap { Heap }
import ./object { Object }
import ./rope { Builder, Rope }
import ./value { Outcome, Value }

// As in Node.js, what's nested more deeply than this is only named. That also ends a cycle.
const deepest_shown = 2

// How console.log shows a value.
pub fn printed(heap: Heap, shown: Value) -> Text {
  var text = ""
  write(heap, shown, piece => text.add(piece))
  text
}

// Passes that text on in short pieces, and looks no further ahead. So a caller that needs only the
// start can fail once it has that, and the rest of the value costs nothing.
pub fn write<E>(heap: Heap, shown: Value, add: fn(Str) fails E) {
  if shown is :string(text) { text.each_piece(add) } else { inspect(heap, shown, 0, add) }
}

fn inspect<E>(heap: Heap, shown: Value, depth: Int, add: fn(Str) fails E) {
  match shown {
    :undefined => add("undefined")
    :null => add("null")
    :bool(truth) => add("{truth}")
    :number(number) => add(if number == 0.0 and 1.0 / number < 0.0 { "-0" } else { "{number}" })
    :string(text) => quote(text, add)
    :array(address) => inspect_array(heap, heap.array(address), depth, add)
    :object(address) => inspect_object(heap, heap.object(address), depth, add)
    :function(_) => add("[Function]")
    :promise(id) => inspect_promise(heap, heap.promises.by_id[id].outcome, depth, add)
  }
}

fn inspect_array<E>(heap: Heap, items: Deque<Value>, depth: Int, add: fn(Str) fails E) {
  if items.is_empty() { return add("[]") }
  if depth > deepest_shown { return add("[Array]") }
  for index, item in items {
    add(if index == 0 { "[ " } else { ", " })
    inspect(heap, item, depth + 1, add)
  }

  add(" ]")
}

fn inspect_object<E>(heap: Heap, object: Object, depth: Int, add: fn(Str) fails E) {
  if object.is_error { return error_text(object).each_piece(add) }
  if object.properties.is_empty() { return add("\{}") }
  if depth > deepest_shown { return add("[Object]") }
  var separator: Str = "\{ "
  object.each_key(key => {
    add(replace(edit separator, ", "))
    if key.needs_quotes { quote(key.text, add) } else { key.text.each_piece(add) }
    add(": ")
    inspect(heap, object.properties[key.text.text()], depth + 1, add)
  })

  add(" }")
}

fn inspect_promise<E>(heap: Heap, outcome: Outcome?, depth: Int, add: fn(Str) fails E) {
  if depth > deepest_shown { return add("[Promise]") }
  add("Promise \{ ")
  match outcome {
    none => add("<pending>")
    some(:fulfilled(result)) => inspect(heap, result, depth + 1, add)
    some(:rejected(failure)) => {
      add("<rejected> ")
      inspect(heap, failure.reason, depth + 1, add)
    }
  }

  add(" }")
}

fn quote<E>(text: Rope, add: fn(Str) fails E) {
  is_double = text.tally().has_single_quote and not text.tally().has_double_quote
  mark = if is_double { "\"" } else { "'" }
  add(mark)
  text.each_piece(piece => {
    escaped = piece.replace("\\", "\\\\").replace("\n", "\\n").replace("\t", "\\t")
    add(if is_double { escaped } else { escaped.replace("'", "\\'") })
  })

  add(mark)
}

// An error's name and message are always strings, since nothing else can be assigned to them.
pub fn error_text(error: Object) -> Rope {
  (:string(name), :string(message)) = (error.properties["name"], error.properties["message"])
    else panic("an error's name and message are strings")
  var made = Builder()
  made.add(name)
  if not name.is_empty() and not message.is_empty() { made.add_text(": ") }
  made.add(message)
  made.rope()
}
