test "a variable is found in the nearest scope that declares it" {
  var heap = Heap.new()
  outer = heap.add_scope(Map.of_pairs([("a", :hoisted), ("b", :hoisted)]), none)
  inner = heap.add_scope(Map.of_pairs([("a", :changeable)]), outer)
  heap.initialize(inner, "a", :number(1.0))
  heap.assign(inner, "b", :number(2.0))
  expect heap.read(inner, "a") == :number(1.0) and heap.read(outer, "a") == :undefined
  expect heap.read(outer, "b") == :number(2.0)
  expect heap.read(inner, "c") fails :error("ReferenceError", "c is not defined")
}

test "a constant can't be used before its declaration, or changed after it" {
  var heap = Heap.new()
  scope = heap.add_scope(Map.of_pairs([("a", :constant)]), none)
  expect heap.read(scope, "a") fails :error("ReferenceError", _)
  heap.initialize(scope, "a", :null)
  expect heap.assign(scope, "a", :undefined) fails :error("TypeError", _)
}
