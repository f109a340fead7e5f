table Filler | text: Str {
  letter     | "a"
  urdu       | "آ"
  private    | "\u{E000}"
  emoji      | "😀"
  single     | "'"
  double     | "\""
}

// How many times a filler is repeated. With these, pieces are often just full, or just too full.
table Amount | times: Size {
  nothing    | 0
  one        | 1
  quarter    | piece_bytes / 4
  half       | piece_bytes / 2
  nearly_all | piece_bytes - 1
  several    | 3 * piece_bytes + 1
}

// Each step makes another string, from new text and those that were made before it.
type Part = text(Filler, Amount) | earlier(back: u8)
type Parts = List<Part> where it.size <= 3
type Steps = List<Parts> where it.size <= 8

fn is_balanced(node: Node) -> Bool {
  match node.shape {
    :piece(text) => text.size <= piece_bytes and node.height == 0
    :pair(left, right) => (left.height - right.height).abs() <= 1
      and node.height == max(left.height, right.height) + 1
      and is_balanced(left.value)
      and is_balanced(right.value)
  }
}

fn expect_same(made: Rope, plain: Str) {
  expect made.text() == plain and made.is_empty() == plain.is_empty()
  expect made.tally().bytes == plain.size
  expect made.tally().utf16_units
    == plain.char_list().sum(each => if Int(each) > 0xFFFF { 2 } else { 1 })
  expect made.tally().has_single_quote == plain.has('\'')
  expect made.tally().has_double_quote == plain.has('"')
  expect made == Rope(plain) and is_balanced(made.root.value)
}

fn plain_difference(a: Str, b: Str) -> (u8, u8)? {
  for at in 0..min(a.size, b.size) {
    if a[at] != b[at] { return (a[at], b[at]) }
  }

  none
}

test "a string is its parts in order, and making it changes no other" (steps: Steps) {
  var strings: List<(Rope, Text)> = [(Rope(""), "")]
  for parts in steps {
    var builder = Builder(), plain = ""
    for part in parts {
      match part {
        :text(filler, amount) => {
          builder.add_text(filler.text.repeat(amount.times))
          plain.add(filler.text.repeat(amount.times))
        }
        :earlier(back) => {
          (earlier, text) = strings[strings.size - 1 - Int(back) % strings.size]
          builder.add(earlier)
          plain.add(text)
        }
      }
    }

    strings.push((builder.rope(), plain))
    expect builder.text() == plain
  }

  for (made, plain) in strings {
    expect_same(made, plain)
    for (other, other_plain) in strings {
      expect (made == other) == (plain == other_plain)
      expect made.first_difference(other) == plain_difference(plain, other_plain)
    }
  }
}

test "a string stays balanced, whichever end it grows at" {
  ends = each("front", "back", "both")
  size = each(7, piece_bytes, 5 * piece_bytes)
  var made = Rope(""), plain = ""
  for count in 0..300 {
    added = "{count}".pad_start(size)
    is_at_front = ends == "front" or (ends == "both" and count % 3 == 0)
    var builder = Builder(if is_at_front { added } else { "" })
    builder.add(made)
    if is_at_front {
      plain.insert(0, added)
    } else {
      builder.add_text(added)
      plain.add(added)
    }

    made = builder.rope()
    expect is_balanced(made.root.value)
  }

  expect made.text() == plain
}

test "strings of one length differ if any one byte does, however they're cut into pieces" {
  size = 4 * piece_bytes
  at = each(0, piece_bytes - 1, piece_bytes, size / 2 + 1, size - 1)
  var builder = Builder("{"a".repeat(at)}b")
  builder.add(Rope("a".repeat(size - at - 1)))
  plain = Rope("a".repeat(size))
  expect builder.rope() != plain and builder.rope().first_difference(plain) == ('b', 'a')
}
