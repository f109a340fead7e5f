// These tests run `trace` through the real main, on a simulated machine.
import server/scenarios { CommandResult, run_command }
import ../helpers { with_exercise }

fn expect_trace(exercise: Str, shown: Str, options: Str = "", exit_code: u8 = 0) {
  with_exercise(exercise, () => {
    expect run_command("trace a.js {options}") == CommandResult { exit_code, stdout: "{shown}\n" }
  })
}

// Looks only at the lines of the trace that begin with `start`, and not at their indent.
fn expect_lines(exercise: Str, start: Str, expected: Str) {
  with_exercise(exercise, () => {
    result = run_command("trace a.js")
    expect result.stderr == ""
    lines = result.stdout.lines().map(line => "{line.trim()}")
    expect lines.filter(line => line.starts_with(start)).join("\n") == expected
  })
}

test "each turn is shown in the order that it ran, and not the order that it was queued"
    with scenarios {
  exercise = `
    console.log("start")
    setTimeout(() => console.log("timeout"), 0)
    Promise.resolve().then(() => console.log("promise"))
    console.log("end")
    `
  shown = `
    Turn 1, at 0 ms: the main script
      Prints output line 1: "start"
      Prints output line 2: "end"
      Leaves 1 in the promise queue, and 1 in the timer queue.

    Turn 2, at 0 ms: the callback from line 3: .then(() => console.log("promise"))
      Queued at 0 ms by turn 1,
      because the promise from `Promise.resolve()` on line 3 was already fulfilled.
      Prints output line 3: "promise"
      Leaves 0 in the promise queue, and 1 in the timer queue.

    Turn 3, at 0 ms: the timer from line 2: setTimeout(() => console.log("timeout"), 0)
      Queued at 0 ms by turn 1,
      because that set a timer for 0 ms.
      Prints output line 4: "timeout"
      Leaves 0 in the promise queue, and 0 in the timer queue.

    The exercise ended at 0 ms, with nothing left to run.
    `
  expect_trace(exercise, shown)
}

test "a turn carries its values as they are when it starts" with scenarios {
  exercise = `
    const items = [1]
    setTimeout(list => list.push(3), 10, items, "Sana")
    items.push(2)
    `
  expect_lines(exercise, "It carries", "It carries: [ 1, 2 ], Sana")
}

test "a value of 64 columns is carried whole, and one of 65 is cut" with scenarios {
  exercise = `
    const g = Promise.withResolvers()
    let s = "x"
    while (s.length < 64) s += s
    setTimeout(g.resolve, 1, s)
    setTimeout(g.reject, 2, s + "y")
    setTimeout(() => g.reject("late"), 3)
    `
  shown = `
    Turn 1, at 0 ms: the main script
      Leaves 0 in the promise queue, and 3 in the timer queue.

    Turn 2, at 1 ms: the timer from line 4: setTimeout(g.resolve, 1, s)
      Queued at 0 ms by turn 1,
      because that set a timer for 1 ms.
      It carries: xxxxxxxxxxxxxxxxxxxxxxxxxxxxxxxxxxxxxxxxxxxxxxxxxxxxxxxxxxxxxxxx
      Leaves 0 in the promise queue, and 2 in the timer queue.

    Turn 3, at 2 ms: the timer from line 5: setTimeout(g.reject, 2, s + "y")
      Queued at 0 ms by turn 1,
      because that set a timer for 2 ms.
      It carries: xxxxxxxxxxxxxxxxxxxxxxxxxxxxxxxxxxxxxxxxxxxxxxxxxxxxxxxxxxxxxxx…
      Leaves 0 in the promise queue, and 1 in the timer queue.

    Turn 4, at 3 ms: the timer from line 6: setTimeout(() => g.reject("late"), 3)
      Queued at 0 ms by turn 1,
      because that set a timer for 3 ms.
      Ignores a late call at line 6: g.reject("late")
      Leaves 0 in the promise queue, and 0 in the timer queue.

    The exercise ended at 3 ms, with nothing left to run.
    `
  expect_trace(exercise, shown)
}

test "output is trimmed and numbered as in check, and isn't cut" with scenarios {
  long = "x".repeat(100)
  exercise = "console.log(' a \\n\\n\\tb'); console.log(); await 0; console.log('{long}')"
  expect_lines(
    exercise,
    "Prints",
    """
      Prints output line 1: "a"
      Prints output line 2: "b"
      Prints output line 3: "{long}"
      """,
  )
}

test "an empty exercise has one turn" with scenarios {
  expect_trace(
    "",
    `
      Turn 1, at 0 ms: the main script
        Leaves 0 in the promise queue, and 0 in the timer queue.

      The exercise ended at 0 ms, with nothing left to run.
      `,
  )
}

test "a mistake leaves the trace as far as it got, and exits with 2" with scenarios {
  with_exercise("console.log('a')\nconsole.log('%d', 1)", () => {
    expect run_command("trace a.js") == CommandResult {
      exit_code: 2,
      stdout: "Turn 1, at 0 ms: the main script\n  Prints output line 1: \"a\"\n",
      stderr: "what-runs-next: a.js, line 2: the format `%d` isn't part of the exercise language\n",
    }
  })
}

test "a turn shows where it waits, what it clears and each call that it ignores" with scenarios {
  exercise = `
    const payment = new Promise((resolve, reject) => {
      const limit = setTimeout(() => reject(new Error("timed out")), 100)
      setTimeout(() => {
        resolve("paid")
        clearTimeout(limit)
        clearTimeout(limit)
        resolve("paid twice")
      }, 40)
    })
    console.log(await payment)
    `
  shown = `
    Turn 1, at 0 ms: the main script
      Waits at line 10: await payment
      Leaves 0 in the promise queue, and 2 in the timer queue.

    Turn 2, at 40 ms: the timer from line 3: setTimeout(() => { resolve("paid") clearTimeout(limit) clearTim…
      Queued at 0 ms by turn 1,
      because that set a timer for 40 ms.
      Clears the timer from line 2.
      Ignores a late call at line 7: resolve("paid twice")
      Leaves 1 in the promise queue, and 0 in the timer queue.

    Turn 3, at 40 ms: the code after the await on line 10: await payment
      Queued at 40 ms by turn 2,
      because `resolve("paid")` on line 4 fulfilled the promise from `new Promise((resolve, reject) => { const limit = setTimeout(() …` on line 1.
      It carries: paid
      Prints output line 1: "paid"
      Leaves 0 in the promise queue, and 0 in the timer queue.

    The exercise ended at 40 ms, with nothing left to run.
    `
  expect_trace(exercise, shown)
}

test "a function that's put aside is shown before its caller carries on" with scenarios {
  exercise = `
    async function inner() { await 1 }
    async function outer() { await inner() }
    await outer()
    `
  expect_lines(
    exercise,
    "Waits",
    `
      Waits at line 1: await 1
      Waits at line 2: await inner()
      Waits at line 3: await outer()
      `,
  )
}

test "clearing is shown only if it takes a timer out or stops the running interval" with scenarios {
  exercise = `
    const fired = setTimeout(() => clearTimeout(fired), 1)
    const own = setInterval(() => { clearInterval(own); clearInterval(own) }, 2)
    const repeat = setInterval(async () => { await 0; clearInterval(repeat) }, 3)
    const queued = setTimeout(() => {}, 99)
    setTimeout(clearTimeout, 4, queued)
    setTimeout(() => [fired, own, repeat, queued, 77, null].forEach(id => clearTimeout(id)), 5)
    `
  expect_lines(
    exercise,
    "Clears",
    `
      Clears the timer from line 2.
      Clears the timer from line 3.
      Clears the timer from line 4.
      `,
  )
}

const gate = "const g = Promise.withResolvers(); g.promise.catch(() => 0)"

// Code that has `resolve` or `reject` called, without a call of either being written.
fn indirect_answer() -> Text {
  answer = each("g.resolve", "g.reject")
  each(
    "setTimeout({answer})",
    "queueMicrotask({answer})",
    "Promise.resolve().then({answer})",
    "Promise.resolve().finally({answer})",
    "[1].forEach({answer})",
    "new Promise({answer})",
  )
}

test "a late call is shown only if it's written, whatever made the first" with scenarios {
  indirect = indirect_answer()
  late = each("g.resolve(2)", "g.reject(2)")
  exercise = "{gate}; {indirect}; {indirect}; await sleep(5);\n[1].forEach(() => {late})"
  expect_lines(exercise, "Ignores", "Ignores a late call at line 2: {late}")
}

test "a call is late even if the promise only follows another, or its function threw"
    with scenarios {
  exercise = `
    new Promise((resolve, reject) => { resolve(sleep(5)); reject("pending") })
    let kept
    new Promise(resolve => { kept = resolve; throw 1 }).catch(() => kept("thrown"))
    new Promise(resolve => { resolve(); throw 2 })
    `
  expect_lines(
    exercise,
    "Ignores",
    `
      Ignores a late call at line 1: reject("pending")
      Ignores a late call at line 3: kept("thrown")
      `,
  )
}

test "the waits that never ended are listed, and then the unhandled failures" with scenarios {
  exercise = `
    function loadConfig() {
      return new Promise(resolve => { setTimeout(() => console.log("config read"), 5) })
    }
    async function start(name) {
      await loadConfig()
      console.log("started", name)
    }
    start("shop").then(() => console.log("ready")).catch(() => console.log("broken"))
    failingRequest("/ping", 5)
    `
  shown = `
    Turn 1, at 0 ms: the main script
      Waits at line 5: await loadConfig()
      Leaves 0 in the promise queue, and 2 in the timer queue.

    Turn 2, at 5 ms: the timer from line 2: setTimeout(() => console.log("config read"), 5)
      Queued at 0 ms by turn 1,
      because that set a timer for 5 ms.
      Prints output line 1: "config read"
      Leaves 0 in the promise queue, and 1 in the timer queue.

    Turn 3, at 5 ms: the timer from line 9: failingRequest("/ping", 5)
      Queued at 0 ms by turn 1,
      because that set a timer for 5 ms.
      It carries: Error: /ping failed
      Leaves 0 in the promise queue, and 0 in the timer queue.

    The exercise ended at 5 ms, with nothing left to run.

    Still waiting for a promise that never settled:
      since turn 1, line 5: await loadConfig()
      since turn 1, line 8: .then(() => console.log("ready"))
      since turn 1, line 8: .catch(() => console.log("broken"))

    1 failure was left unhandled:
      Error: /ping failed
        It failed at 5 ms, on line 9: failingRequest("/ping", 5)
        Nothing handles the promise from line 9: failingRequest("/ping", 5)
    `
  expect_trace(exercise, shown, exit_code: 1)
}

test "only a wait that's written is listed, and only if its own promise never settled"
    with scenarios {
  exercise = `
    const never = new Promise(() => {})
    Promise.all([never, never]); Promise.any([never]); Promise.allSettled([never])
    Promise.race([never, 1]).then(() => never)
    Promise.resolve().finally(() => never).then()
    new Promise(resolve => resolve(never)).finally(5)
    for (const ms of [1, 2]) { await sleep(ms); never.finally(() => {}) }
    await Promise.race([])
    `
  expect_lines(
    exercise,
    "since",
    `
      since turn 1, line 4: .then()
      since turn 1, line 5: .finally(5)
      since turn 9, line 6: never.finally(() => {})
      since turn 11, line 6: never.finally(() => {})
      since turn 11, line 7: await Promise.race([])
      `,
  )
}

test "a wait is still listed after its promise has been freed" with scenarios {
  exercise = `
    (async () => { await new Promise(() => {}) })().catch(() => {})
    for (let i = 0; i < 20000; i++) [i]
    `
  expect_lines(
    exercise,
    "since",
    `
      since turn 1, line 1: await new Promise(() => {})
      since turn 1, line 1: .catch(() => {})
      `,
  )
}

test "a finally that throws for want of stack isn't waiting" with scenarios {
  exercise = `
    const never = new Promise(() => {})
    function dive() { try { dive() } catch (e) { never.finally() } }
    dive()
    `
  expect_lines(exercise, "since", "since turn 1, line 2: never.finally()")
}

test "a turn shows each block, and says how late its timer is" with scenarios {
  exercise = `
    setTimeout(n => { console.log("hi", n); block(5) }, 10, "Sana")
    console.log("before")
    block(50)
    block(0)
    `
  shown = `
    Turn 1, at 0 ms: the main script
      Prints output line 1: "before"
      Blocks for 50 ms at line 3: block(50)
      Blocks for 0 ms at line 4: block(0)
      Leaves 0 in the promise queue, and 1 in the timer queue.

    Turn 2, at 50 ms: the timer from line 1: setTimeout(n => { console.log("hi", n); block(5) }, 10, "Sana")
      Queued at 0 ms by turn 1,
      because that set a timer for 10 ms.
      It carries: Sana
      Starts 40 ms late: it was due at 10 ms.
      Prints output line 2: "hi Sana"
      Blocks for 5 ms at line 1: block(5)
      Leaves 0 in the promise queue, and 0 in the timer queue.

    The exercise ended at 55 ms, with nothing left to run.
    `
  expect_trace(exercise, shown)
}

test "a block is shown with the time that it took, whatever called it" with scenarios {
  exercise = `
    block(); block(-5); block(
      2.9)
    ;[3].forEach(block)
    Promise.resolve(4).then(block)
    setTimeout(block, 1, 6)
    `
  expect_lines(
    exercise,
    "Blocks",
    `
      Blocks for 0 ms at line 1: block()
      Blocks for 0 ms at line 1: block(-5)
      Blocks for 2 ms at line 1: block( 2.9)
      Blocks for 3 ms at line 3: [3].forEach(block)
      Blocks for 4 ms at line 4: .then(block)
      Blocks for 6 ms at line 5: setTimeout(block, 1, 6)
      `,
  )
}

test "a timer is late only if it starts after it's really due" with scenarios {
  exercise = `
    for (let i = 0; i < 5; i++) await sleep(0)
    let slowed = sleep(0); block(4); await slowed
    slowed = sleep(0); block(5); await slowed
    queueMicrotask(() => {}); block(1)
    `
  expect_lines(exercise, "Starts", "Starts 1 ms late: it was due at 8 ms.")
}

test "--until stops an endless interval, and shows the queues and the failures so far"
    with scenarios {
  exercise = `
    let n = 0
    setInterval(() => console.log("tick", ++n), 10)
    failingRequest("/ping", 15)
    `
  shown = `
    Turn 1, at 0 ms: the main script
      Leaves 0 in the promise queue, and 2 in the timer queue.

    Turn 2, at 10 ms: the timer from line 2: setInterval(() => console.log("tick", ++n), 10)
      Queued at 0 ms by turn 1,
      because that set a timer for 10 ms.
      Prints output line 1: "tick 1"
      Leaves 0 in the promise queue, and 2 in the timer queue.

    Turn 3, at 15 ms: the timer from line 3: failingRequest("/ping", 15)
      Queued at 0 ms by turn 1,
      because that set a timer for 15 ms.
      It carries: Error: /ping failed
      Leaves 0 in the promise queue, and 1 in the timer queue.

    Turn 4, at 20 ms: the timer from line 2: setInterval(() => console.log("tick", ++n), 10)
      Queued at 10 ms by turn 2,
      because an interval sets its next timer, for 10 ms, each time it fires.
      Prints output line 2: "tick 2"
      Leaves 0 in the promise queue, and 1 in the timer queue.

    Stopped after 20 ms.

    Promise queue: empty

    Timer queue, with the next to run first:
      1. due at 30 ms, the timer from line 2: setInterval(() => console.log("tick", ++n), 10)
         Queued at 20 ms by turn 4,
         because an interval sets its next timer, for 10 ms, each time it fires.

    1 failure is unhandled so far:
      Error: /ping failed
        It failed at 15 ms, on line 3: failingRequest("/ping", 15)
        Nothing handles the promise from line 3: failingRequest("/ping", 15)
    `
  expect_trace(exercise, shown, options: "--until 20")
}

test "--until shows the throw that kept an interval from being cleared" with scenarios {
  exercise = `
    const spinner = setInterval(() => console.log("loading"), 100)
    const users = request("users", 250, ["Sana"])
    users.forEach(u => console.log(u))
    clearInterval(spinner)
    `
  shown = `
    Turn 1, at 0 ms: the main script
      Leaves 0 in the promise queue, and 2 in the timer queue.

    Turn 2, at 100 ms: the timer from line 1: setInterval(() => console.log("loading"), 100)
      Queued at 0 ms by turn 1,
      because that set a timer for 100 ms.
      Prints output line 1: "loading"
      Leaves 0 in the promise queue, and 2 in the timer queue.

    Stopped after 100 ms.

    Promise queue: empty

    Timer queue, with the next to run first:
      1. due at 200 ms, the timer from line 1: setInterval(() => console.log("loading"), 100)
         Queued at 100 ms by turn 2,
         because an interval sets its next timer, for 100 ms, each time it fires.
      2. due at 250 ms, the timer from line 2: request("users", 250, ["Sana"])
         Queued at 0 ms by turn 1,
         because that set a timer for 250 ms.
         It carries: [ 'Sana' ]

    1 failure is unhandled so far:
      TypeError: undefined is not a function
        It failed at 0 ms, on line 3: users.forEach(u => console.log(u))
        Nothing caught it.
    `
  expect_trace(exercise, shown, options: "--until 100")
}

test "--until lists a rejection that a later turn handles, and the whole trace doesn't"
    with scenarios {
  exercise = `
    const early = Promise.reject(new Error("early"))
    setTimeout(() => { throw new Error("boom") }, 5)
    setTimeout(() => early.catch(() => 0), 20)
    `
  stopped = `
    Turn 1, at 0 ms: the main script
      Leaves 0 in the promise queue, and 2 in the timer queue.

    Turn 2, at 5 ms: the timer from line 2: setTimeout(() => { throw new Error("boom") }, 5)
      Queued at 0 ms by turn 1,
      because that set a timer for 5 ms.
      Leaves 0 in the promise queue, and 1 in the timer queue.

    Stopped after 10 ms.

    Promise queue: empty

    Timer queue, with the next to run first:
      1. due at 20 ms, the timer from line 3: setTimeout(() => early.catch(() => 0), 20)
         Queued at 0 ms by turn 1,
         because that set a timer for 20 ms.

    2 failures are unhandled so far:
      Error: early
        It failed at 0 ms, on line 1: Promise.reject(new Error("early"))
        Nothing handles the promise from line 1: Promise.reject(new Error("early"))
      Error: boom
        It failed at 5 ms, on line 2: throw new Error("boom")
        Nothing caught it.
    `
  expect_trace(exercise, stopped, options: "--until 10")

  whole = `
    Turn 1, at 0 ms: the main script
      Leaves 0 in the promise queue, and 2 in the timer queue.

    Turn 2, at 5 ms: the timer from line 2: setTimeout(() => { throw new Error("boom") }, 5)
      Queued at 0 ms by turn 1,
      because that set a timer for 5 ms.
      Leaves 0 in the promise queue, and 1 in the timer queue.

    Turn 3, at 20 ms: the timer from line 3: setTimeout(() => early.catch(() => 0), 20)
      Queued at 0 ms by turn 1,
      because that set a timer for 20 ms.
      Leaves 1 in the promise queue, and 0 in the timer queue.

    Turn 4, at 20 ms: the callback from line 3: early.catch(() => 0)
      Queued at 20 ms by turn 3,
      because the promise from `Promise.reject(new Error("early"))` on line 1 was already rejected.
      It carries: Error: early
      Leaves 0 in the promise queue, and 0 in the timer queue.

    The exercise ended at 20 ms, with nothing left to run.

    1 failure was left unhandled:
      Error: boom
        It failed at 5 ms, on line 2: throw new Error("boom")
        Nothing caught it.
    `
  expect_trace(exercise, whole, options: "--until 20", exit_code: 1)
}

test "--until ends as usual if no later timer remains" with scenarios {
  exercise = `
    const h = setInterval(() => {
      console.log("  a\n\nb")
      clearInterval(h)
    }, 5)
    Promise.resolve(1).catch(() => 0)
    await null
    `
  shown = `
    Turn 1, at 0 ms: the main script
      Waits at line 6: await null
      Leaves 2 in the promise queue, and 1 in the timer queue.

    Turn 2, at 0 ms: the skipped callback from line 5: .catch(() => 0)
      Queued at 0 ms by turn 1,
      because the promise from `Promise.resolve(1)` on line 5 was already fulfilled.
      It isn't for that outcome, so its turn only passes the outcome on.
      It carries: 1
      Leaves 1 in the promise queue, and 1 in the timer queue.

    Turn 3, at 0 ms: the code after the await on line 6: await null
      Queued at 0 ms by turn 1,
      because await always waits for a turn, even if it isn't given a promise.
      It carries: null
      Leaves 0 in the promise queue, and 1 in the timer queue.

    Turn 4, at 5 ms: the timer from line 1: setInterval(() => { console.log(" a\n\nb") clearInterval(h) }, …
      Queued at 0 ms by turn 1,
      because that set a timer for 5 ms.
      Prints output line 1: "a"
      Prints output line 2: "b"
      Clears the timer from line 1.
      Leaves 0 in the promise queue, and 0 in the timer queue.

    The exercise ended at 5 ms, with nothing left to run.
    `
  expect_trace(exercise, shown, options: "--until 1000")
}

test "--until doesn't run a later turn, and lists no waits" with scenarios {
  shown = `
    Turn 1, at 0 ms: the main script
      Waits at line 1: await sleep(8)
      Leaves 0 in the promise queue, and 1 in the timer queue.

    Stopped after 7 ms.

    Promise queue: empty

    Timer queue, with the next to run first:
      1. due at 8 ms, the timer from line 1: sleep(8)
         Queued at 0 ms by turn 1,
         because that set a timer for 8 ms.
    `
  expect_trace("await sleep(8); console.log('%d', 1)", shown, options: "--until 7")
}

test "--until leaves out a promise callback that a block has put off" with scenarios {
  exercise = `
    block(30)
    queueMicrotask(() => console.log("saved"))
    console.log("sorted")
    `
  shown = `
    Turn 1, at 0 ms: the main script
      Blocks for 30 ms at line 1: block(30)
      Prints output line 1: "sorted"
      Leaves 1 in the promise queue, and 0 in the timer queue.

    Stopped after 20 ms.

    Promise queue, with the next to run first:
      1. the callback from line 2: queueMicrotask(() => console.log("saved"))
         Queued at 30 ms by turn 1,
         because that called queueMicrotask.

    Timer queue: empty
    `
  expect_trace(exercise, shown, options: "--until 20")
}

test "--until goes by when a late timer starts, and not when it was due" with scenarios {
  shown = `
    Turn 1, at 0 ms: the main script
      Blocks for 30 ms at line 1: block(30)
      Leaves 0 in the promise queue, and 1 in the timer queue.

    Stopped after 29 ms.

    Promise queue: empty

    Timer queue, with the next to run first:
      1. due at 10 ms, the timer from line 1: sleep(10)
         Queued at 0 ms by turn 1,
         because that set a timer for 10 ms.
    `
  expect_trace("sleep(10); block(30)", shown, options: "--until 29")
}

test "--until ends as usual if the last turn starts in time, however late it ends" with scenarios {
  with_exercise("setTimeout(() => \{ block(30); throw 1 }, 10); block(20)", () => {
    expect run_command("trace a.js --until 20") == run_command("trace a.js")
  })
}

test "--why shows only the turns that lead to the line" with scenarios {
  exercise = `
    async function load(id) {
      const user = await request("/user", 20, { id })
      return request("/orders", 10, [7, 8])
    }
    load(1).then(orders => console.log("orders", orders.length)).finally(() => console.log("spinner off"))
    request("/banner", 30).then(name => console.log(name))
    console.log("loading")
    `
  shown = `
    Turn 1, at 0 ms: the main script
      Waits at line 2: await request("/user", 20, { id })
      Prints output line 1: "loading"
      Leaves 0 in the promise queue, and 2 in the timer queue.

    Turn 2, at 20 ms: the timer from line 2: request("/user", 20, { id })
      Queued at 0 ms by turn 1,
      because that set a timer for 20 ms.
      It carries: { id: 1 }
      Leaves 1 in the promise queue, and 1 in the timer queue.

    Turn 3, at 20 ms: the code after the await on line 2: await request("/user", 20, { id })
      Queued at 20 ms by turn 2,
      because the promise from `request("/user", 20, { id })` on line 2 was fulfilled.
      It carries: { id: 1 }
      Leaves 1 in the promise queue, and 2 in the timer queue.

    Turn 7, at 30 ms: the timer from line 3: request("/orders", 10, [7, 8])
      Queued at 20 ms by turn 3,
      because that set a timer for 10 ms.
      It carries: [ 7, 8 ]
      Leaves 1 in the promise queue, and 0 in the timer queue.

    Turn 8, at 30 ms: the handover to the promise from line 5: load(1)
      Queued at 30 ms by turn 7,
      because the promise from `request("/orders", 10, [7, 8])` on line 3 was fulfilled.
      A promise takes a turn to get the outcome of the one that it follows.
      It carries: [ 7, 8 ]
      Leaves 1 in the promise queue, and 0 in the timer queue.

    Turn 9, at 30 ms: the callback from line 5: .then(orders => console.log("orders", orders.length))
      Queued at 30 ms by turn 8,
      because the promise from `load(1)` on line 5 was fulfilled.
      It carries: [ 7, 8 ]
      Prints output line 3: "orders 2"
      Leaves 1 in the promise queue, and 0 in the timer queue.
    `
  expect_trace(exercise, shown, options: "--why 3")
}

test "--why stops an endless exercise once the printing turn is over" with scenarios {
  exercise = `
    setInterval(() => console.log("tick"), 0)
    `
  shown = `
    Turn 1, at 0 ms: the main script
      Leaves 0 in the promise queue, and 1 in the timer queue.

    Turn 2, at 0 ms: the timer from line 1: setInterval(() => console.log("tick"), 0)
      Queued at 0 ms by turn 1,
      because that set a timer for 0 ms.
      Prints output line 1: "tick"
      Leaves 0 in the promise queue, and 1 in the timer queue.

    Turn 3, at 0 ms: the timer from line 1: setInterval(() => console.log("tick"), 0)
      Queued at 0 ms by turn 2,
      because an interval sets its next timer, for 0 ms, each time it fires.
      Prints output line 2: "tick"
      Leaves 0 in the promise queue, and 1 in the timer queue.

    Turn 4, at 0 ms: the timer from line 1: setInterval(() => console.log("tick"), 0)
      Queued at 0 ms by turn 3,
      because an interval sets its next timer, for 0 ms, each time it fires.
      Prints output line 3: "tick"
      Leaves 0 in the promise queue, and 1 in the timer queue.

    Turn 5, at 0 ms: the timer from line 1: setInterval(() => console.log("tick"), 0)
      Queued at 0 ms by turn 4,
      because an interval sets its next timer, for 0 ms, each time it fires.
      Prints output line 4: "tick"
      Leaves 0 in the promise queue, and 1 in the timer queue.

    Turn 6, at 0 ms: the timer from line 1: setInterval(() => console.log("tick"), 0)
      Queued at 0 ms by turn 5,
      because an interval sets its next timer, for 0 ms, each time it fires.
      Prints output line 5: "tick"
      Leaves 0 in the promise queue, and 1 in the timer queue.

    Turn 7, at 4 ms: the timer from line 1: setInterval(() => console.log("tick"), 0)
      Queued at 0 ms by turn 6,
      because an interval sets its next timer, for 0 ms, each time it fires.
      It's number 6 in a chain of 0 ms timers, so it waits 4 ms.
      Prints output line 6: "tick"
      Leaves 0 in the promise queue, and 1 in the timer queue.
    `
  expect_trace(exercise, shown, options: "--why 6")
}

test "--why says how many lines were printed, if its line wasn't" with scenarios {
  two_queues = `
    console.log("start")
    setTimeout(() => console.log("timeout"), 0)
    Promise.resolve().then(() => console.log("promise"))
    console.log("end")
    `
  (exercise, count) =
    each((two_queues, "4 lines"), (`console.log("\n\n\n\na")`, "1 line"), ("throw 1", "0 lines"))
  with_exercise(exercise, () => {
    expect run_command("trace a.js --why 5") == CommandResult {
      exit_code: 2,
      stderr: "what-runs-next: the exercise ended without that line, after printing {count}\n",
    }
  })
}

test "--why counts no blank line in a turn that it leaves out, and runs no later turn"
    with scenarios {
  exercise = `
    queueMicrotask(() => console.log("a\n \nb"))
    await 0
    console.log("c\nd")
    queueMicrotask(() => console.log("%d", 1))
    throw 1
    `
  shown = `
    Turn 1, at 0 ms: the main script
      Waits at line 2: await 0
      Leaves 2 in the promise queue, and 0 in the timer queue.

    Turn 3, at 0 ms: the code after the await on line 2: await 0
      Queued at 0 ms by turn 1,
      because await always waits for a turn, even if it isn't given a promise.
      It carries: 0
      Prints output line 3: "c"
      Prints output line 4: "d"
      Leaves 1 in the promise queue, and 0 in the timer queue.
    `
  expect_trace(exercise, shown, options: "--why 3")
}

test "--why counts no blank line in a turn that it shows, and lists no failure" with scenarios {
  exercise = `
    queueMicrotask(() => console.log("a\n \nb"))
    setTimeout(console.log, 5, "c")
    console.log()
    throw new Error("x")
    `
  shown = `
    Turn 1, at 0 ms: the main script
      Leaves 1 in the promise queue, and 1 in the timer queue.

    Turn 3, at 5 ms: the timer from line 2: setTimeout(console.log, 5, "c")
      Queued at 0 ms by turn 1,
      because that set a timer for 5 ms.
      It carries: c
      Prints output line 3: "c"
      Leaves 0 in the promise queue, and 0 in the timer queue.
    `
  expect_trace(exercise, shown, options: "--why 3")
}

test "--why shows its turns if a mistake comes after the line, and none if it comes before"
    with scenarios {
  with_exercise("await 0; console.log('a'); console.log('%d', 1)", () => {
    whole = run_command("trace a.js")
    expect whole.exit_code == 2
    expect run_command("trace a.js --why 1") == whole
    expect run_command("trace a.js --why 2") == CommandResult { ..whole, stdout: "" }
  })
}
