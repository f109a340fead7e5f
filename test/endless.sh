#!/bin/sh
# An exercise whose promise callbacks starve its timer never ends. The learner still gets the
# explanation, and then a warning that says what's going on.
set -eu

# Runs the program until it has given its whole warning, with what it prints in the files out and
# err. Takes the seconds to allow, and then the program's arguments.
run_until_warning() {
  seconds=$1
  shift
  : > err
  timeout "$seconds" "$PROGRAM" "$@" > out 2> err &
  pid=$!
  while ! grep -q Waiting err && kill -0 "$pid"; do sleep 0.2; done
  kill "$pid"
}

cat > starve.js <<'END'
setTimeout(() => console.log("timer"))
const spin = () => { Promise.resolve().then(spin) }
spin()
console.log("end")
END
echo timer > guess
run_until_warning 100 check starve.js guess

grep -F 'It printed:    "end"' out
cat > expected <<'END'
This exercise has taken 50,000,000 steps, and may never end. Press Ctrl-C to stop it.
  It's running the callback from line 2, and the clock is at 0 ms.
END
head -n 2 err | diff expected -
grep -F 'and 1 in the timer queue.' err

# The warning comes just as soon if each turn adds to a string.
echo 'let log = ""; setInterval(() => { log += "tick " }, 10)' > log.js
run_until_warning 60 run log.js
grep -F 'has taken 50,000,000 steps, and may never end' err

# `trace --why` runs an exercise twice, but gives the warning only once.
echo 'for (var i = 0; i < 4000000; i++) {} console.log("end")' > slow.js
timeout 100 "$PROGRAM" trace slow.js --why 1 > out 2> err
grep -F 'Prints output line 1: "end"' out
[ "$(grep -c 'may never end' err)" = 1 ]
