fn computed(left: Value, operator: Operator, right: Value) -> Text {
  var heap = Heap.new()
  result = binary(edit heap, operator, left, right)
  display.printed(heap, result)
}

test computed {
  :number(0.1), :add, :number(0.2)               => "0.30000000000000004"
  string("n"), :add, :number(1.0)                => "n1"
  :null, :add, :bool(true)                       => "1"
  :undefined, :add, :number(1.0)                 => "NaN"
  :number(-7.0), :remainder, :number(2.0)        => "-1"
  :number(1.0), :divide, :number(0.0)            => "Infinity"
  string("10"), :less, string("9")               => "true"
  :number(2.0), :at_least, :number(2.0)          => "true"
  :undefined, :at_most, :number(1.0)             => "false"
  string("a"), :equal, string("a")               => "true"
  :number(F64.nan()), :equal, :number(F64.nan()) => "false"
  :null, :not_equal, :undefined                  => "true"
}

test "a string isn't silently used as a number" {
  var heap = Heap.new()
  expect binary(edit heap, :multiply, string("2"), :number(2.0)) fails :unsupported(_)
}

test "an array grows at its end, and has nothing past it" {
  var heap = Heap.new()
  list = heap.add_array([])
  set_property(edit heap, list, :number(0.0), :null)
  expect property(heap, list, string("length")) == :number(1.0)
  expect property(heap, list, :number(0.0)) == :null
  expect property(heap, list, :number(1.0)) == :undefined
  expect set_property(edit heap, list, :number(1e9), :null) fails :unsupported(_)
}

test "a property that JavaScript has and the language lacks is refused, and isn't undefined" {
  var heap = Heap.new()
  object: Value = :object(heap.add(:object(Object())))
  expect property(heap, object, string("missing")) == :undefined
  expect property(heap, string("a"), string("trim")) fails :unsupported("`.trim` of a string")
  expect set_property(edit heap, object, string("then"), :null) fails :unsupported(_)
  expect property(heap, :undefined, string("a")) fails :error("TypeError", _)
}

// An index is a key that JavaScript treats as a position. Those come first here, in order.
table SampleKey | text: Str    | is_index: Bool {
  zero          | "0"          | true
  two           | "2"          | true
  ten           | "10"         | true
  highest       | "4294967294" | true
  too_high      | "4294967295" | false
  padded        | "02"         | false
  signed        | "+2"         | false
  minus_zero    | "-0"         | false
  negative      | "-1"         | false
  fraction      | "1.5"        | false
  words         | "b c"        | false
}

test "an object lists its indexes in order, and then its other keys as they were first set" (
  keys: List<SampleKey>,
) {
  var heap = Heap.new(), first_set = List<SampleKey>()
  object: Value = :object(heap.add(:object(Object())))
  for key in keys {
    set_property(edit heap, object, string(key.text), :null)
    first_set.push_unique(key)
  }

  indexes = SampleKey.all.filter(key => key.is_index and keys.has(key))
  listed = (indexes + first_set.filter(key => not key.is_index)).map(key => "'{key.text}': null")
  expected = if keys.is_empty() { "\{}" } else { "\{ {listed.join(", ")} }" }
  expect display.printed(heap, object) == expected
}

test "only an index reads or changes an item of an array" {
  key = each(SampleKey.all)
  if key.is_index { return }
  var heap = Heap.new()
  list = heap.add_array([:null, :null, :null])
  found = property(heap, list, string(key.text)) catch :unsupported(_) { Value.undefined }
  expect found == :undefined
  expect set_property(edit heap, list, string(key.text), :bool(true)) fails :unsupported(_)
}

fn utf16(text: Str) -> List<Int> {
  text.char_list().flat_map(each => {
    above = Int(each) - 0x10000
    units: List<Int> = if above < 0 {
      [Int(each)]
    } else {
      [0xD800 + above / 1024, 0xDC00 + above % 1024]
    }

    units
  })
}

fn edge_character() -> Text {
  each("", "a", "\u{D7FF}", "\u{E000}", "\u{FFFF}", "\u{10000}", "\u{10FFFF}")
}

test "strings are in the order of their UTF-16 units" {
  a = edge_character() + edge_character()
  b = edge_character() + edge_character()
  expect computed(string(a), :less, string(b)) == "{utf16(a) < utf16(b)}"
  expect computed(string(a), :at_most, string(b)) == "{utf16(a) <= utf16(b)}"
}
