#!/bin/sh
# Exercises that are far larger than a mentor would write finish, and none overflows the stack.
set -eu

expect_output() {
  timeout 60 "$PROGRAM" run exercise.js > out
  [ "$(cat out)" = "$1" ] || { echo "expected $1, but got: $(head -n 3 out)"; exit 1; }
}

# One expression with 100,000 links.
{ echo 'Promise.resolve(0)'; yes '.then(n => n + 1)' | head -n 100000; echo '.then(console.log)'; } > exercise.js
expect_output 100000

# 100,000 requests that are in flight together.
cat > exercise.js <<'END'
const requests = []
for (let i = 0; i < 100000; i++) requests.push(request("r", i * 7919 % 1000, i))
const replies = await Promise.all(requests)
console.log(replies[99999], Date.now())
END
expect_output '99999 999'

# A loop that polls 250,000 times.
cat > exercise.js <<'END'
let done = false
setTimeout(() => { done = true }, 1000000)
while (!done) await sleep(0)
console.log(Date.now())
END
expect_output 1000000

# A long array that's used as a queue.
cat > exercise.js <<'END'
const queue = []
for (let i = 0; i < 500000; i++) queue.push(1)
let total = 0
while (queue.length) total += queue.shift()
console.log(total)
END
expect_output 500000

# A long array that grows by its index, while its length is watched.
echo 'const all = []; while (all.length < 500000) all[all.length] = 1; console.log(all.length)' > exercise.js
expect_output 500000

# The last of 100,000 lines is wrong, and then the first, with every other timer in the queue.
echo 'for (let i = 1; i <= 100000; i++) setTimeout(console.log, 5, i)' > exercise.js
seq 100000 | timeout 60 "$PROGRAM" check exercise.js -
seq 99999 | timeout 60 "$PROGRAM" check exercise.js - > out && exit 1
grep -F 'The first difference is at line 100000 of the output' out
echo 100000 | timeout 60 "$PROGRAM" check exercise.js - > out && exit 1
grep -F 'which is number 99999 in the timer queue' out

# A trace of 200,001 turns, each queued by the one before, which leaves 100,000 waits.
cat > exercise.js <<'END'
for (let i = 1; i <= 100000; i++) {
  new Promise(() => {}).then(console.log)
  await sleep(1)
  console.log(i)
}
END
timeout 60 "$PROGRAM" trace exercise.js > whole
[ "$(grep -c '^Turn ' whole)" = 200001 ]
seq -f '  since turn %.0f, line 2: .then(console.log)' 1 2 199999 > expected
grep '^  since ' whole | cmp expected -
timeout 60 "$PROGRAM" trace exercise.js --why 100000 > out
echo >> out
sed '/^The exercise ended/,$d' whole | cmp out -
timeout 60 "$PROGRAM" trace exercise.js --until 99999 > out
[ "$(grep -c '^Turn ' out)" = 199999 ]

# 100,000 timers are all late, and each makes the rest later by the longest block that's allowed.
cat > exercise.js <<'END'
for (let i = 1; i <= 100000; i++) setTimeout(block, i, 2147483647)
while (Date.now() < 1000000) block(10)
END
timeout 60 "$PROGRAM" trace exercise.js > out
[ "$(grep -c '^  Blocks for ' out)" = 200000 ]
[ "$(grep -c '^  Starts .* ms late' out)" = 100000 ]
grep -Fx 'The exercise ended at 214748365700000 ms, with nothing left to run.' out

# Slow promise callbacks that never let up are stopped by --until.
echo 'while (true) { block(1); await 0 }' > exercise.js
timeout 60 "$PROGRAM" trace exercise.js --until 100000 > out
[ "$(grep -c '^Turn ' out)" = 100001 ]
