#!/bin/sh
# The size of a value or a piece of code doesn't slow down showing its first 64 columns. Each case
# takes well under a second, and would take minutes if the whole of it were gone through.
set -eu

# `trace` and `check` each have 20,000 lines with this text.
expect_shown() {
  timeout 20 "$PROGRAM" trace exercise.js > traced || { echo "trace is too slow, or failed: $1"; exit 1; }
  code=0
  echo wrong | timeout 20 "$PROGRAM" check exercise.js - > checked || code=$?
  [ "$code" = 1 ] || { echo "check is too slow, or failed: $1"; exit 1; }
  for shown in traced checked; do
    [ "$(grep -cF -- "$1" $shown)" = 20000 ] || { echo "expected $1, but got: $(head $shown)"; exit 1; }
  done
}

# Each line has the arguments of a timer, and then how they're shown.
while IFS='|' read -r carried shown; do
  cat > exercise.js <<END
const doubled = text => { while (text.length < 8000000) text += text; return text }
const long = doubled("abc ")
const list = []
while (list.length < 200000) list.push(list.length)
const filled = keys => { const made = {}; for (const key of keys) made[key] = 0; return made }
const handled = promise => { promise.catch(() => {}); return promise }
const [a, b] = [$carried]
for (let i = 0; i < 20000; i++) setTimeout(() => {}, 1, a, b)
console.log("queued")
END
  expect_shown "It carries: $shown"
done <<'END'
list|[ 0, 1, 2, 3, 4, 5, 6, 7, 8, 9, 10, 11, 12, 13, 14, 15, 16, 17,…
1, list|1, [ 0, 1, 2, 3, 4, 5, 6, 7, 8, 9, 10, 11, 12, 13, 14, 15, 16, …
{ all: [list] }|{ all: [ [ 0, 1, 2, 3, 4, 5, 6, 7, 8, 9, 10, 11, 12, 13, 14, 15…
Promise.resolve(list)|Promise { [ 0, 1, 2, 3, 4, 5, 6, 7, 8, 9, 10, 11, 12, 13, 14, 1…
long|abc abc abc abc abc abc abc abc abc abc abc abc abc abc abc abc…
doubled("字")|字字字字字字字字字字字字字字字字字字字字字字字字字字字字字字字…
[long]|[ 'abc abc abc abc abc abc abc abc abc abc abc abc abc abc abc …
[long + "'"]|[ "abc abc abc abc abc abc abc abc abc abc abc abc abc abc abc …
["'" + long + '"']|[ '\'abc abc abc abc abc abc abc abc abc abc abc abc abc abc ab…
new Error(long)|Error: abc abc abc abc abc abc abc abc abc abc abc abc abc abc …
handled(Promise.reject(long))|Promise { <rejected> 'abc abc abc abc abc abc abc abc abc abc a…
filled(list.map(n => 200000 - n))|{ '1': 0, '2': 0, '3': 0, '4': 0, '5': 0, '6': 0, '7': 0, '8': …
filled(list.map(n => "k" + n))|{ k0: 0, k1: 0, k2: 0, k3: 0, k4: 0, k5: 0, k6: 0, k7: 0, k8: 0…
filled([long])|{ 'abc abc abc abc abc abc abc abc abc abc abc abc abc abc abc …
filled([doubled("abcd")])|{ abcdabcdabcdabcdabcdabcdabcdabcdabcdabcdabcdabcdabcdabcdabcda…
END

# The code that's quoted has a long string in it, of one word or of many.
for item in 'abcd' 'ab, '; do
  {
    printf 'for (let i = 0; i < 20000; i++) setTimeout(() => "'
    yes "$item" | head -n 1000000 | tr -d '\n'
    printf '", 1)\nconsole.log("queued")\n'
  } > exercise.js
  expect_shown "setTimeout(() => \"$(yes "$item" | head -n 12 | tr -d '\n' | head -c 45)…"
done

# 30,000 turns each carry a list that grows to that length.
cat > exercise.js <<'END'
async function add(users, id) {
  users.push({ id, name: "user " + id })
  return users
}
let users = []
for (let id = 0; id < 30000; id++) users = await add(users, id)
console.log(users.length)
END
timeout 20 "$PROGRAM" trace exercise.js > out
[ "$(grep -cFx "  It carries: [ { id: 0, name: 'user 0' }, { id: 1, name: 'user 1' }, { id: 2…" out)" = 29998 ]

# One turn carries a list of lists of lists, which has a billion numbers when it's written out.
cat > exercise.js <<'END'
const row = [], page = [], book = []
for (let i = 0; i < 1000; i++) { row.push(i); page.push(row); book.push(page) }
console.log((await book).length)
END
timeout 20 "$PROGRAM" trace exercise.js > out
grep -Fx '  It carries: [ [ [ 0, 1, 2, 3, 4, 5, 6, 7, 8, 9, 10, 11, 12, 13, 14, 15, 16,…' out
