import server/scenarios
import ../helpers { expect_wrong, why_not, with_exercise }

test "check names the rule that the learner missed" with scenarios {
  mixed = `
    const log = console.log
    setTimeout(log, 20, "late")
    setTimeout(() => { log("first timer"); queueMicrotask(() => log("inner")); log("more") }, 10)
    setTimeout(log, 10, "second timer")
    Promise.resolve("a").then(log)
    Promise.resolve("b").then(log)
    new Promise(() => log("executor"))
    log("end")
    `
  with_exercise("", () => {
    expect why_not(mixed, "end") == `
      It's printed later, as line 2 of the output, at 0 ms.
      It comes from the main script, which is running now.
      Code runs straight on until it waits. Calling an async function or making a promise puts nothing off.
      `
    expect why_not(mixed, "a") == `
      It's printed later, as line 3 of the output, at 0 ms.
      It comes from the callback from line 5, which is number 1 in the promise queue.
      A running function is interrupted only where it waits, so what's running now finishes first.
      `
    expect why_not(mixed, "executor\nend\nb") == `
      It's printed later, as line 4 of the output, at 0 ms.
      It comes from the callback from line 6, which is number 1 in the promise queue.
      Promise callbacks run in the order that they joined the queue.
      `
    expect why_not(mixed, "executor\nend\na\nfirst timer") == `
      It's printed later, as line 5 of the output, at 10 ms.
      It comes from the timer from line 3, which is number 1 in the timer queue.
      All ready promise callbacks run before the next timer.
      `
    expect why_not(mixed, "executor\nend\na\nb\nlate") == `
      It's printed later, as line 9 of the output, at 20 ms.
      It comes from the timer from line 2, which is number 2 in the timer queue.
      Timers fire in the order that they're due, and not the order that they were set.
      `
    expect why_not(mixed, "executor\nend\na\nb\nsecond timer") == `
      It's printed later, as line 8 of the output, at 10 ms.
      It comes from the timer from line 4, which is number 1 in the timer queue.
      Timers that are due at the same time fire in the order that they were created.
      `
    expect why_not(mixed, "executor\nend\na\nb\nfirst timer\nsecond timer")
      .ends_with("so what's running now finishes first.")
  })
}

test "two timers tie if they're due together, whatever the clock says" with scenarios {
  (before, during) = each((0, 0), (40, 0), (0, 40), (25, 25))
  exercise = """
    setTimeout(console.log, 50, "later")
    setTimeout(() => \{ block({during}); console.log("first") }, 10)
    setTimeout(console.log, 10, "tied")
    block({before + 10})
    """
  with_exercise("", () => {
    expect why_not(exercise, "tied")
      .ends_with("Timers that are due at the same time fire in the order that they were created.")
    expect why_not(exercise, "later")
      .ends_with("Timers fire in the order that they're due, and not the order that they were set.")
  })
}

test "two timers tie if they're due together, even if their delays differ" with scenarios {
  exercise = `
    setTimeout(console.log, 30, "long")
    await sleep(10)
    setTimeout(console.log, 20, "short")
    `
  answer = `
    The first difference is at line 1 of the output.
      You predicted: "short"
      It printed:    "long"

    Running now, at 30 ms:
      the timer from line 1: setTimeout(console.log, 30, "long")
      Queued at 0 ms by the main script,
      because that set a timer for 30 ms.
      It has reached line 1: setTimeout(console.log, 30, "long")

    Promise queue: empty

    Timer queue, with the next to run first:
      1. due at 30 ms, the timer from line 3: setTimeout(console.log, 20, "short")
         Queued at 10 ms by the code after the await on line 2,
         because that set a timer for 20 ms.
         It carries: short

    Why not "short"?
      It's printed later, as line 2 of the output, at 30 ms.
      It comes from the timer from line 3, which is number 1 in the timer queue.
      Timers that are due at the same time fire in the order that they were created.
    `
  expect_wrong(exercise, "short\nlong\n", answer)
}

test "check says what a line that isn't queued yet is waiting for" with scenarios {
  with_exercise("", () => {
    exercise = "request('reply', 30)\n  .then(console.log)\nconsole.log('end')"
    expect why_not(exercise, "reply") == `
      It's printed later, as line 2 of the output, at 30 ms.
      It comes from a turn that isn't in either queue yet:
      the callback from line 2: .then(console.log)
      Queued at 30 ms by the timer from line 1,
      because the promise from `request('reply', 30)` on line 1 was fulfilled.
      So it has to wait for the timer from line 1, which is number 1 in the timer queue.
      Nothing can run until it has joined a queue and reached the front.
      To see the turns that lead to it, use trace with --why 2.
      `
    expect why_not(exercise, "Reply").starts_with("The exercise never prints that line.")
    expect why_not(exercise, "end\nreply\nend")
      == "It was printed as line 1 of the output, and isn't printed again."
  })
}

test "no cause is guessed for a line whose code prints a different value" with scenarios {
  exercise = `
    let balance = 1000

    async function withdraw(name, amount) {
      const seen = balance
      console.log(`${name} sees ${seen}`)
      await request("/approve", 50)
      balance = seen - amount
    }

    await Promise.all([withdraw("Ayesha", 300), withdraw("Bilal", 200)])
    console.log(`balance is ${balance}`)
    `
  expect_wrong(
    exercise,
    "Ayesha sees 1000\nBilal sees 700\nbalance is 500\n",
    `
      The first difference is at line 2 of the output, after "Ayesha sees 1000".
        You predicted: "Bilal sees 700"
        It printed:    "Bilal sees 1000"

      Running now, at 0 ms:
        the main script
        It has reached line 5: console.log(`${name} sees ${seen}`)

      Promise queue: empty

      Timer queue, with the next to run first:
        1. due at 50 ms, the timer from line 6: request("/approve", 50)
           Queued at 0 ms by the main script,
           because that set a timer for 50 ms.
           It carries: /approve

      Why not "Bilal sees 700"?
        The exercise never prints that line.
        Check its spelling, whether its code prints a different value, and whether its code ever runs.
      `,
  )
}

test "no cause is guessed for a line whose loop variable has moved on" with scenarios {
  exercise = `
    for (var i = 0; i < 3; i++) setTimeout(() => console.log(i), 0)
    `
  expect_wrong(
    exercise,
    "0\n1\n2\n",
    `
      The first difference is at line 1 of the output.
        You predicted: "0"
        It printed:    "3"

      Running now, at 0 ms:
        the timer from line 1: setTimeout(() => console.log(i), 0)
        Queued at 0 ms by the main script,
        because that set a timer for 0 ms.
        It has reached line 1: console.log(i)

      Promise queue: empty

      Timer queue, with the next to run first:
        1. due at 0 ms, the timer from line 1: setTimeout(() => console.log(i), 0)
           Queued at 0 ms by the main script,
           because that set a timer for 0 ms.
        2. due at 0 ms, the timer from line 1: setTimeout(() => console.log(i), 0)
           Queued at 0 ms by the main script,
           because that set a timer for 0 ms.

      Why not "0"?
        The exercise never prints that line.
        Check its spelling, whether its code prints a different value, and whether its code ever runs.
      `,
  )
}

test "no cause is guessed for a line in a catch that never runs" with scenarios {
  exercise = `
    async function save(order) {
      await failingRequest(order, 20)
      console.log("saved", order)
    }

    try {
      save("order 7")
      console.log("all done")
    } catch (error) {
      console.log("caught", error.message)
    }
    `
  expect_wrong(
    exercise,
    "caught order 7 failed\n",
    `
      The first difference is at line 1 of the output.
        You predicted: "caught order 7 failed"
        It printed:    "all done"

      Running now, at 0 ms:
        the main script
        It has reached line 8: console.log("all done")

      Promise queue: empty

      Timer queue, with the next to run first:
        1. due at 20 ms, the timer from line 2: failingRequest(order, 20)
           Queued at 0 ms by the main script,
           because that set a timer for 20 ms.
           It carries: Error: order 7 failed

      Why not "caught order 7 failed"?
        The exercise never prints that line.
        Check its spelling, whether its code prints a different value, and whether its code ever runs.

      1 failure was left unhandled:
        Error: order 7 failed
          It failed at 20 ms, on line 2: failingRequest(order, 20)
          Nothing handles the promise from line 7: save("order 7")
      `,
  )
}

test "no cause is guessed for a line whose timer is cleared" with scenarios {
  exercise = `
    const id = setTimeout(() => console.log("late"), 10)
    clearTimeout(id)
    console.log("cleared")
    `
  expect_wrong(
    exercise,
    "cleared\nlate\n",
    `
      The first difference is at line 2 of the output, after "cleared".
        You predicted: "late"
        It printed:    nothing more

      The exercise ended at 0 ms, with nothing left to run.

      Promise queue: empty

      Timer queue: empty

      Why not "late"?
        The exercise never prints that line.
        Check its spelling, whether its code prints a different value, and whether its code ever runs.
      `,
  )
}

test "a line that was printed earlier isn't called never printed" with scenarios {
  exercise = `
    console.log("once")
    Promise.resolve().then(() => console.log("then"))
    `
  expect_wrong(
    exercise,
    "once\nonce\nthen\n",
    `
      The first difference is at line 2 of the output, after "once".
        You predicted: "once"
        It printed:    "then"

      Running now, at 0 ms:
        the callback from line 2: .then(() => console.log("then"))
        Queued at 0 ms by the main script,
        because the promise from `Promise.resolve()` on line 2 was already fulfilled.
        It has reached line 2: console.log("then")

      Promise queue: empty

      Timer queue: empty

      Why not "once"?
        It was printed as line 1 of the output, and isn't printed again.
      `,
  )
}

test "a line that's printed later isn't called never printed" with scenarios {
  exercise = `
    let n = 0
    setTimeout(() => console.log("n is", n), 5)
    console.log("n is", n)
    n = 1
    `
  expect_wrong(
    exercise,
    "n is 1\nn is 0\n",
    `
      The first difference is at line 1 of the output.
        You predicted: "n is 1"
        It printed:    "n is 0"

      Running now, at 0 ms:
        the main script
        It has reached line 3: console.log("n is", n)

      Promise queue: empty

      Timer queue, with the next to run first:
        1. due at 5 ms, the timer from line 2: setTimeout(() => console.log("n is", n), 5)
           Queued at 0 ms by the main script,
           because that set a timer for 5 ms.

      Why not "n is 1"?
        It's printed later, as line 2 of the output, at 5 ms.
        It comes from the timer from line 2, which is number 1 in the timer queue.
        A running function is interrupted only where it waits, so what's running now finishes first.
      `,
  )
}
