// An exercise's strings. A long one is a balanced tree of short pieces, which it shares with the
// strings that it was made from, so adding to it copies only one piece and the path to that.

const piece_bytes = 1024

// About what's made anew when a long string is joined to another.
const bytes_per_join = 2 * piece_bytes

pub type Rope { root: Frozen<Node> }

type Node { tally: Tally, height: Size, shape: Shape }
  // No piece is long and no tree is lopsided, so the path to a piece is short.
  claim match @shape {
    :piece(text) => text.size <= piece_bytes and @height == 0
    :pair(left, right) =>
      @height == max(left.height, right.height) + 1 and -1 <= left.height - right.height <= 1
  }

type Shape = piece(Text) | pair(Frozen<Node>, Frozen<Node>)

spec fn bytes_of(node: Node) -> [u8] {
  match node.shape {
    :piece(text) => text.bytes
    :pair(left, right) => bytes_of(left.value) + bytes_of(right.value)
  }
}

spec fn is_joined(whole: Frozen<Node>, left: Frozen<Node>, right: Frozen<Node>) -> Bool {
  bytes_of(whole.value) == bytes_of(left.value) + bytes_of(right.value)
}

// What's known of a string without going through it.
pub data Tally { bytes: Size, utf16_units: Size, has_single_quote: Bool, has_double_quote: Bool }

fn Tally.new(text: Str) -> Tally {
  Tally {
    bytes: text.size,
    utf16_units: utf16_length(text),
    has_single_quote: text.has('\''),
    has_double_quote: text.has('"'),
  }
}

// Each character has one byte that doesn't continue another, and one of four bytes is two units.
fn utf16_length(text: Str) -> Size {
  if text.is_ascii() { return text.size }
  text.bytes.count(byte => byte is not 0x80..=0xBF) + text.bytes.count(byte => byte >= 0xF0)
}

fn Tally.plus(self, other: Tally) -> Tally {
  Tally {
    bytes: Size.of(@bytes + other.bytes)
      else panic("a string is longer than any memory could hold"),
    utf16_units: @utf16_units + other.utf16_units,
    has_single_quote: @has_single_quote or other.has_single_quote,
    has_double_quote: @has_double_quote or other.has_double_quote,
  }
}

pub fn Rope.new(text: Str) -> Rope { Rope { root: tree_of(text) } }

fn tree_of(text: Str) -> Frozen<Node> {
  claim bytes_of(result.value) == text.bytes

  if text.size <= piece_bytes {
    return Frozen.of(Node { tally: Tally(text), height: 0, shape: :piece(text) })
  }

  front = text.first_bytes(text.size / 2)
  joined(tree_of(front), tree_of(text[front.size..]))
}

fn pair(take left: Frozen<Node>, take right: Frozen<Node>) -> Frozen<Node> {
  proved require -1 <= left.height - right.height <= 1
  claim is_joined(result, old left, old right)

  tally = left.tally.plus(right.tally)
  Frozen.of(Node { tally, height: max(left.height, right.height) + 1, shape: :pair(left, right) })
}

// A lone piece goes all the way down to its neighbor, so that short ones are merged.
fn joined(left: Frozen<Node>, right: Frozen<Node>) -> Frozen<Node> {
  claim is_joined(result, left, right)
  claim 0 <= result.height - max(left.height, right.height) <= 1

  match (left.shape, right.shape) {
    (:piece(front), :piece(back)) if front.size + back.size <= piece_bytes => Frozen.of(Node {
      tally: left.tally.plus(right.tally),
      height: 0,
      shape: :piece(front + back),
    })
    (:pair(outer, inner), _) if left.height > right.height + 1 or right.height == 0 =>
      balanced(outer, joined(inner, right))
    (_, :pair(inner, outer)) if right.height > left.height + 1 or left.height == 0 =>
      balanced(joined(left, inner), outer)
    else => pair(left, right)
  }
}

// Pairs two trees, with the rotations of an AVL tree.
fn balanced(take left: Frozen<Node>, take right: Frozen<Node>) -> Frozen<Node> {
  proved require -2 <= left.height - right.height <= 2
  claim is_joined(result, old left, old right)

  if left.height > right.height + 1 and left.shape is :pair(outer, inner) {
    if inner.height > outer.height and inner.shape is :pair(first, second) {
      return pair(pair(outer, first), pair(second, right))
    }

    return pair(outer, pair(inner, right))
  }

  if right.height > left.height + 1 and right.shape is :pair(inner, outer) {
    if inner.height > outer.height and inner.shape is :pair(first, second) {
      return pair(pair(left, first), pair(second, outer))
    }

    return pair(pair(left, inner), outer)
  }

  pair(left, right)
}

pub fn Rope.tally(self) -> Tally { @root.tally }

pub fn Rope.is_empty(self) -> Bool { @root.tally.bytes == 0 }

pub Rope is Shown {
  // This goes through the whole string.
  fn text(self) -> Text {
    var whole = ""
    @each_piece(text => whole.add(text))
    whole
  }
}

// The pieces come in order, and each is short.
pub fn Rope.each_piece<E>(self, visit: fn(Str) fails E) { visit_pieces(@root.value, visit) }

fn visit_pieces<E>(node: Node, visit: fn(Str) fails E) {
  match node.shape {
    :piece(text) => visit(text)
    :pair(left, right) => {
      visit_pieces(left.value, visit)
      visit_pieces(right.value, visit)
    }
  }
}

// The first bytes that differ, or none if one string starts with the other.
pub fn Rope.first_difference(self, other: Rope) -> (u8, u8)? {
  var at = 0
  while at < min(@root.tally.bytes, other.root.tally.bytes) {
    ours = rest_of_piece(@root.value, at)
    theirs = rest_of_piece(other.root.value, at)
    size = min(ours.size, theirs.size)
    if ours[..size] != theirs[..size] {
      for index in 0..size {
        if ours[index] != theirs[index] { return (ours[index], theirs[index]) }
      }
    }

    at += size
  }

  none
}

fn rest_of_piece(node: Node, at: Size) -> [u8] {
  match node.shape {
    :piece(text) => text.bytes[at..]
    :pair(left, _) if at < left.tally.bytes => rest_of_piece(left.value, at)
    :pair(left, right) => rest_of_piece(right.value, at - left.tally.bytes)
  }
}

// The same text can be in different pieces. Comparing the trees first is quick where they're
// shared.
Rope is Equal {
  fn equals(self, other: Self) -> Bool {
    @root == other.root or (@root.tally == other.root.tally and @first_difference(other) is none)
  }
}

// Puts a string together from its parts. It copies the short ones, and shares the long ones.
pub type Builder {
  front: Frozen<Node>? = none,
  back: Text = "",
  pub readonly new_bytes: Int = 0,  // About how much memory the string doesn't share.
}

spec fn Builder.content(self) -> [u8] {
  if @front is some(front) { bytes_of(front.value) + @back.bytes } else { @back.bytes }
}

pub fn Builder.new(take start: Text = "") -> Builder {
  Builder { new_bytes: start.size, back: start }
}

pub fn Builder.add_text(edit self, text: Str) {
  claim @content() == (old self).content() + text.bytes

  @back.add(text)
  @new_bytes += text.size
}

pub fn Builder.add(edit self, part: Rope) {
  claim @content() == (old self).content() + bytes_of(part.root.value)

  if part.root.shape is :piece(text) { return @add_text(text) }
  @front = if @front is none and @back.is_empty() {
    part.root
  } else {
    joined(@rope().root, part.root)
  }

  @back.clear()
  @new_bytes += bytes_per_join
}

pub fn Builder.rope(self) -> Rope {
  claim bytes_of(result.root.value) == @content()

  front = @front else return Rope(@back)
  Rope { root: if @back.is_empty() { front } else { joined(front, tree_of(@back)) } }
}

pub fn Builder.text(take self) -> Text {
  if @front is none { @back } else { @rope().text() }
}
