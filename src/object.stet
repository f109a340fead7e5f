// An object's properties, and the order that JavaScript lists them in. That's worked out as each is
// added, so that showing the first few doesn't go through them all.
import sorted { SortedSet }
import ./rope { Rope }
import ./value { Value }

const longest_array = 4_294_967_295  // In JavaScript.

pub type Object {
  pub readonly properties: Map<Text, Value> = Map(),
  pub readonly is_error: Bool,
  // The keys that could be an array's indexes come first, from the lowest up.
  indexes: SortedSet<Int> = SortedSet.new(),
  others: List<Key> = [],  // In the order that they were first set.
}

// A key is kept twice. `properties` needs it as one Text, to look it up. Showing it needs a Rope,
// which comes in short pieces and knows which quotes it holds, so a long key isn't read whole.
pub data Key { text: Rope, needs_quotes: Bool }

pub fn Object.new(is_error: Bool = false) -> Object { Object { is_error } }

pub fn Object.set(edit self, key: Rope, new_value: Value) {
  if @properties.put(key.text(), new_value) is not none { return }
  name = @properties.key_at(@properties.size - 1)
  if value.key_as_integer(name) is some(index) and 0 <= index < longest_array {
    _ = @indexes.add(index)
  } else {
    @others.push(Key { text: key, needs_quotes: not is_name(name) })
  }
}

pub fn Object.each_key<E>(self, visit: fn(Key) fails E) {
  for index in @indexes.iter() { visit(Key { text: Rope("{index}"), needs_quotes: true }) }
  for key in @others { visit(key) }
}

fn is_name(key: Str) -> Bool {
  key.get(0) is some(first)
    and not first.is_digit()
    and key.bytes.all(byte => byte.is_letter() or byte.is_digit() or byte == '_')
}
