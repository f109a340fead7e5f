import ./value { string }

test "a string is quoted only inside something else" {
  var heap = Heap.new()
  list = heap.add_array([string("a"), string("it's\n"), :number(1.5), :null])
  expect printed(heap, string("a")) == "a"
  expect printed(heap, list) == `[ 'a', "it's\n", 1.5, null ]`
  expect converted(heap, list) == "a,it's\n,1.5,"
}

test "objects and errors" {
  var heap = Heap.new()
  error = heap.add_error("Error", "boom")
  properties: Map<Text, Value> = Map.of_pairs([("reason", error), ("two words", :bool(true))])
  object: Value = :object(heap.add(:object(Object { properties })))
  expect printed(heap, object) == `{ reason: Error: boom, 'two words': true }`
  expect converted(heap, object) == "[object Object]" and converted(heap, error) == "Error: boom"
}

test "an array that holds itself doesn't hang the printer" {
  var heap = Heap.new()
  address = heap.add(:array(Deque()))
  heap.array(address).push_back(:array(address))
  expect printed(heap, :array(address)) == "[ [ [ [Array] ] ] ]"
  expect converted(heap, :array(address)) fails :unsupported(_)
}
