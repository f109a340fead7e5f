#!/bin/sh
# A string's length doesn't slow down adding to it or reading its length, wherever it's kept. Each
# exercise takes about a second at most, and would take minutes if each pass went through the string.
set -eu

# Takes what exercise.js should print, and a name for it in a complaint.
expect_output() {
  printed=$(timeout 20 "$PROGRAM" run exercise.js) || { echo "too slow, or failed: $2"; exit 1; }
  [ "$printed" = "$1" ] || { echo "expected $1, but got $printed: $2"; exit 1; }
}

# Each line has a pass, which runs 100,000 times on a string of 8 million characters, and then an
# expression for the length that it leaves.
while IFS='|' read -r pass length; do
  cat > exercise.js <<END
let long = "é"
while (long.length < 8000000) long += long
let s = long, last = ""
const box = { s }, list = [s], error = new Error(s), versions = []
const add = (text, more) => text + more
for (let i = 0; i < 100000; i++) { $pass }
console.log($length - long.length)
END
  expect_output 100000 "$pass"
done <<'END'
s += "x"|s.length
s = s + i % 10|s.length
s = "x" + s|s.length
s = i % 2 ? s + "x" : "x" + s|s.length
s = `${s}x`|s.length
s = [s, "x"].join("")|s.length
s = ["", "x"].join("") + [s].join()|s.length
s = [s] + "x"|s.length
s = add(s, "x")|s.length
s = await add(s, "x")|s.length
s = new Error(s + "x").message|s.length
box.s += "x"|box.s.length
list[0] += "x"|list[0].length
error.message += "x"|error.message.length
s += "x"; last = `${error}`|s.length
s += "x"; versions.push(s)|versions[99999].length
last = s + "a"; s += "x"|last.length
last = s + s; s += "x"|s.length
if (s.length === long.length + i) s += "x"|s.length
if (s && s !== "" && s > "a" && s !== last) s += "x"|s.length
END

# A loop that watches a string's length.
echo 'let s = ""; while (s.length < 1000000) s += "x"; console.log(s.length)' > exercise.js
expect_output 1000000 'a watched length'

# Adding to a string leaves its earlier versions as they were.
cat > exercise.js <<'END'
let s = "", early
while (s.length < 1000000) { s += "x"; if (s.length === 3) early = s }
const a = s + "a", b = s + "b"
console.log(s.length, early, early + "y", a === b, a === s + "a")
let log = "", ticks = 0
const id = setInterval(() => {
  log += "tick "
  if (++ticks === 500000) { clearInterval(id); console.log(log.length, Date.now()) }
}, 10)
END
expect_output '1000000 xxx xxxy false true
2500000 5000000' 'earlier versions'

# Doubling takes no memory, since the halves are shared. It ends at a size that nothing could hold.
echo 'let log = ""; setInterval(() => { log += log + "tick" }, 10)' > exercise.js
code=0
timeout 20 "$PROGRAM" run exercise.js 2> err || code=$?
[ "$code" = 101 ]
grep -F 'a string is longer than any memory could hold' err
