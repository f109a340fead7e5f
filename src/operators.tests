fn computed(left: Value, operator: Operator, right: Value) -> Text {
  empty = Heap.new()
  display.printed(empty, binary(empty, operator, left, right))
}

test computed {
  :number(0.1), :add, :number(0.2)               => "0.30000000000000004"
  string("n"), :add, :number(1.0)                => "n1"
  :null, :add, :bool(true)                       => "1"
  :undefined, :add, :number(1.0)                 => "NaN"
  :number(-7.0), :remainder, :number(2.0)        => "-1"
  :number(1.0), :divide, :number(0.0)            => "Infinity"
  string("10"), :less, string("9")               => "true"
  :number(2.0), :at_least, :number(2.0)          => "true"
  :undefined, :at_most, :number(1.0)             => "false"
  string("a"), :equal, string("a")               => "true"
  :number(F64.nan()), :equal, :number(F64.nan()) => "false"
  :null, :not_equal, :undefined                  => "true"
}

test "a string isn't silently used as a number" {
  expect binary(Heap.new(), :multiply, string("2"), :number(2.0)) fails :unsupported(_)
}

test "an array grows at its end, and has nothing past it" {
  var heap = Heap.new()
  list = heap.add_array([])
  set_property(edit heap, list, :number(0.0), :null)
  expect property(heap, list, string("length")) == :number(1.0)
  expect property(heap, list, :number(0.0)) == :null
  expect property(heap, list, :number(1.0)) == :undefined
  expect set_property(edit heap, list, :number(1e9), :null) fails :unsupported(_)
}

test "a property that JavaScript has and the language lacks is refused, and isn't undefined" {
  var heap = Heap.new()
  object: Value = :object(heap.add(:object(Object {})))
  expect property(heap, object, string("missing")) == :undefined
  expect property(heap, string("a"), string("trim")) fails :unsupported("`.trim` of a string")
  expect set_property(edit heap, object, string("then"), :null) fails :unsupported(_)
  expect property(heap, :undefined, string("a")) fails :error("TypeError", _)
}
