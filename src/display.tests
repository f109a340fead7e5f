import ./conversion { property_name }
import ./value { string }

test "a string is quoted only inside something else" {
  var heap = Heap.new()
  list = heap.add_array([string("a"), string("it's\n"), :number(1.5), :null])
  expect printed(heap, string("a")) == "a"
  expect printed(heap, list) == `[ 'a', "it's\n", 1.5, null ]`
  expect property_name(heap, list) == "a,it's\n,1.5,"
}

test "objects and errors" {
  var heap = Heap.new()
  error = heap.add_error("Error", Builder("boom"))
  var made = Object()
  made.set(Rope("reason"), error)
  made.set(Rope("two words"), :bool(true))
  object: Value = :object(heap.add(:object(made)))
  expect printed(heap, object) == `{ reason: Error: boom, 'two words': true }`
  expect property_name(heap, object) == "[object Object]"
    and property_name(heap, error) == "Error: boom"
}

test "an array that holds itself doesn't hang the printer" {
  var heap = Heap.new()
  address = heap.add(:array(Deque()))
  heap.array(address).push_back(:array(address))
  expect printed(heap, :array(address)) == "[ [ [ [Array] ] ] ]"
  expect property_name(heap, :array(address)) fails :unsupported(_)
}

test "a printed number reads back as the same one, and only minus zero differs as a string" (
  drawn: F64,
) {
  empty = Heap.new()
  for number in [drawn, drawn * 0.0, drawn * -0.0] {
    if not number.is_finite() { continue }
    text = printed(empty, :number(number))
    expect text.to_float()?.bits() == number.bits()
    expect property_name(empty, :number(number)) == (if number == 0.0 { "0" } else { text })
  }
}

test "an error's name and message have a colon between them just if it has both" {
  var heap = Heap.new()
  parts: [Str; 2] = [each("", "Error"), each("", "boom")]
  error = heap.add_error(parts[0], Builder(parts[1]))
  expect property_name(heap, error) == parts.filter(part => not part.is_empty()).join(": ")
}

test "a long string is quoted by all that's in it, wherever that is" {
  ends: [Str; 2] = [each("", "'", "\"", "\\\n"), each("", "'", "\"", "\t")]
  middle = "a".repeat(5000)
  var heap = Heap.new()
  long = heap.add_array([string("{ends[0]}{middle}{ends[1]}")])
  short = heap.add_array([string("{ends[0]}a{ends[1]}")])
  expect printed(heap, long) == printed(heap, short).replace("a", middle)
}
