// Timers, chains of 0 ms timers, and `block`.
import ./helpers { any_value, outcome, run_to_end }
import ./machine { Machine }

test "timers wait for the script, and fire in order of time and then of creation" {
  expect outcome(`
    const show = name => console.log(name, Date.now())
    setTimeout(show, 30, "long")
    setTimeout(() => setTimeout(show, 20, "nested"), 10)
    setTimeout(show, 1, "one")
    setTimeout(show, 0, "zero")
    setTimeout(show, -5, "negative")
    setTimeout(show, 0.9, "fraction")
    setTimeout(show, undefined, "missing")
    show("script")
    `)
    == "script 0 | zero 0 | negative 0 | fraction 0 | missing 0 | one 1 | long 30 | nested 30"
}

test "a timer can be cleared until it fires" {
  expect outcome(`
    const first = setTimeout(() => { clearTimeout(first); clearTimeout(second) }, 5)
    const second = setTimeout(() => console.log("second"), 5)
    setTimeout(() => console.log("third"), 5)
    clearTimeout(undefined)
    clearTimeout(99)
    `)
    == "third"
}

test "an interval repeats until it's cleared, and each repeat is a new timer" {
  expect outcome(`
    const id = setInterval(() => {
      console.log("tick", Date.now())
      if (Date.now() === 30) clearInterval(id)
    }, 10)
    setTimeout(() => console.log("timeout"), 20)
    `)
    == "tick 10 | timeout | tick 20 | tick 30"
}

test "a timer needs a function, and a delay that JavaScript can keep" {
  expect outcome(`setTimeout(console.log("now"), 5)`)
    == "now | unhandled on line 1: TypeError: the callback must be a function, but is undefined"
  expect outcome(`setTimeout(() => console.log(Date.now()), 2147483647)`) == "2147483647"
  expect outcome(`setTimeout(() => {}, 2147483648)`)
    .starts_with("mistake on line 1: a delay of more")
}

test "a loop that polls with sleep(0) lets the timer that it waits for fire" {
  expect outcome(`
    let done = false
    setTimeout(() => { done = true }, 10)
    while (!done) await sleep(0)
    console.log("done", Date.now())
    `)
    == "done 12"
}

test "an interval of 0 ms slows down at its sixth round, and loses a tie with an older timer" {
  expect outcome(`
    const id = setInterval(() => console.log("tick", Date.now()), 0)
    setTimeout(() => console.log("tie", Date.now()), 4)
    setTimeout(() => clearInterval(id), 10)
    `)
    == "tick 0 | tick 0 | tick 0 | tick 0 | tick 0 | tie 4 | tick 4 | tick 8"
}

test "timers of 0 ms that are set together share a number, and a longer timer ends a chain" {
  expect outcome(`
    for (let i = 1; i <= 7; i++) setTimeout(() => { if (i === 7) console.log("side by side", Date.now()) }, 0)
    await sleep(0)
    await request("a", 0)
    await sleep(-1)
    await sleep(0.5)
    await new Promise(resolve => setTimeout(resolve))
    console.log("five", Date.now())
    await failingRequest("b", 0).catch(() => {})
    console.log("six", Date.now())
    await sleep(1)
    await sleep(0)
    console.log("afresh", Date.now())
    `)
    == "side by side 0 | five 0 | six 4 | afresh 5"
}

// Ways to keep setting timers for DELAY until `done` is true.
table Poller | code: Str {
  sleeping   | "while (!done) await sleep(DELAY)"
  requesting | "while (!done) await request('a', DELAY)"
  retrying   | "while (!done) await failingRequest('a', DELAY).catch(() => \{})"
  nested     | "const f = () => done || setTimeout(f, DELAY); f()"
  repeating  | "const id = setInterval(() => done && clearInterval(id), DELAY)"
  renewing   | "const f = () => \{ const id = setInterval(() => \{ clearInterval(id); done || f() }, DELAY) }; f()"
  deferring  | "const f = () => done || queueMicrotask(() => setTimeout(f, DELAY)); f()"
  throwing   | "const f = () => \{ done || setTimeout(f, DELAY); throw 1 }; setTimeout(f, DELAY)"
  clearing   | "while (!done) \{ clearTimeout(setTimeout(() => \{}, 1)); await sleep(DELAY) }"
  racing     | "while (!done) await Promise.race([sleep(1), sleep(DELAY)])"
}

// Each of these counts as 0 ms.
table NoDelay | code: Str {
  zero        | "0"
  missing     | "undefined"
  null        | "null"
  negative    | "-3"
  fraction    | "0.9"
  not_number  | "0 / 0"
}

type Polls = List<(Poller, NoDelay)> where it.size <= 4
type Deadline = Int where 1 <= it <= 30

fn expect_timer_fires_during(polls: [(Poller, NoDelay)], deadline_ms: Int) {
  var text = "let done = false;\n"
  for (poller, delay) in polls {
    text.add("(async () => \{ {poller.code.replace("DELAY", delay.code)} })();\n")
  }

  text.add("setTimeout(() => \{ done = true; console.log(Date.now()) }, {deadline_ms})")
  var run = Machine(text), output = List<Text>()
  run_to_end(edit run, line => output.push(line))
  expect output == ["{deadline_ms}"]
}

test "no way of polling with 0 ms timers keeps a later timer from firing on time" {
  expect_timer_fires_during([(each(Poller.all), each(NoDelay.all))], deadline_ms: 10)
}

test "several polls at once with 0 ms timers don't keep a later timer from firing on time" (
  polls: Polls,
  deadline_ms: Deadline,
) {
  expect_timer_fires_during(polls, deadline_ms)
}

test "block moves the clock, and a timer whose time goes by fires late" {
  expect outcome(`
    setTimeout(() => console.log("timer at", Date.now()), 10)
    console.log("before", Date.now())
    block(50)
    console.log("after", Date.now())
    `)
    == "before 0 | after 50 | timer at 50"
}

test "a new timer counts from after a block, and one that isn't due yet is still on time" {
  expect outcome(`
    setTimeout(() => console.log("on time", Date.now()), 100)
    console.log(block(), Date.now())
    block(-5)
    block(2.9)
    console.log(Date.now())
    await sleep(10)
    console.log("slept", Date.now())
    `)
    == "undefined 0 | 2 | slept 12 | on time 100"
}

test "an interval's repeat counts from the end of its slow callback" {
  expect outcome(`
    let ticks = 0
    const id = setInterval(() => {
      console.log("tick", Date.now())
      block(25)
      if (++ticks === 3) clearInterval(id)
    }, 10)
    `)
    == "tick 10 | tick 45 | tick 80"
}

test "late timers wait for promise callbacks, keep their order, and can still be cleared" {
  expect outcome(`
    const log = name => console.log(name, Date.now())
    setTimeout(log, 20, "second")
    setTimeout(log, 10, "first")
    const cleared = setTimeout(log, 5, "cleared")
    block(50)
    setTimeout(log, 0, "new")
    queueMicrotask(() => { log("promise"); clearTimeout(cleared) })
    `)
    == "promise 50 | first 50 | second 50 | new 50"
}

test "block reads its time as a timer reads its delay, and refuses the same values" {
  passed =
    each(any_value(), "true", "-3", "0.9", "0 / 0", "1 / 0", "-1 / 0", "2147483647.9", "2147483648")
  expect outcome("block({passed}); console.log(Date.now())")
    == outcome("setTimeout(() => console.log(Date.now()), {passed})")
}

test "a block that's too long stops the run where it's reached" {
  expect outcome("console.log('start')\nblock(2147483648)\nconsole.log('end')")
    == "start | mistake on line 2: a delay of more than 2,147,483,647 ms isn't part of the exercise language"
}

test "block takes no timer's id, and leaves a chain of 0 ms timers as it was" {
  expect outcome("block(0); block(5); console.log(setTimeout(() => 0))") == "1"
  expect outcome(
    "for (let i = 0; i < 6; i++) \{ block(10); await sleep(0) } console.log(Date.now())"
  ) == "64"
}
