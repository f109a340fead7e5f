// Which failures are left unhandled, where each is put down to, and how they're reported.
import server/scenarios { CommandResult, run_command }
import ./helpers { outcome, run_to_end, with_exercise }
import ./machine { Machine }

test "a throw that nothing catches ends the script, and is reported" {
  expect outcome("console.log(1)\nthrow new Error('boom')\nconsole.log(2)")
    == "1 | unhandled on line 2: Error: boom"
}

test "a throw ends only its own turn, and a try can't catch it from a timer" {
  expect outcome(`
    let count = 0
    try {
      const id = setInterval(() => { if (++count === 2) clearInterval(id); throw count }, 1)
    } catch { console.log("caught") }
    setTimeout(() => console.log("after"), 5)
    throw "script"
    `)
    == "after | unhandled on line 6: script | unhandled on line 3: 1 | unhandled on line 3: 2"
}

test "a failure is reported for each chain that ends without handling it" {
  expect outcome(`
    const shared = Promise.reject("shared"), late = Promise.reject("late")
    shared.catch(() => {})
    shared.then(() => {})
    Promise.resolve().then(() => { throw "own" }, () => console.log("not its own"))
    queueMicrotask(() => { throw "microtask" })
    setTimeout(() => late.catch(console.log), 1000)
    `)
    == "late | unhandled on line 1: shared | unhandled on line 4: own | unhandled on line 5: microtask"
}

test "an item that can't be taken apart is put down to the loop, and not to its last pass" {
  expect outcome(`
    for (const [name, ms] of [["a", 5], undefined]) {
      console.log(name)
    }
    `)
    == "a | unhandled on line 1: TypeError: undefined is not iterable"
}

test "whatever fails is put down to its own line, though code on another ran just before" {
  failing = each(
    "[][five()].a",
    "five()()",
    "[five()].forEach(5)",
    "new Promise(five())",
    "setTimeout(five())",
    "const c = 1; c = five()",
    "let early = [five(), early]",
    "const [a] = five()",
    "(([a]) => a)(five())",
    "(async ([a]) => a)(five())",
    "[[], 5].forEach(([a]) => five())",
    "Promise.resolve().then(five).then(([a]) => a)",
    "for (const a of five()) \{}",
    "for (const [a] of [five()]) \{}",
    "for (const [a] of [[], 5]) five()",
    "for (const [a] of [[], 5]) await slow",
    "try \{ fail() } catch ([a]) \{}",
    "try \{ await slow.then(fail) } catch ([a]) \{}",
    "try \{ null.a } finally \{ five() }",
  )
  expect outcome("const five = () => 5, fail = () => \{ throw 5 }, slow = sleep(1);\n{failing}")
    .starts_with("unhandled on line 2: ")
}

test "code whose promise has a catch is never named as the promise that nothing handles" {
  callback = each(
    "async () => \{ throw 1 }",
    "async () => \{ await sleep(1); throw 1 }",
    "async () => Promise.reject(1)",
    "() => \{ Promise.reject(1) }",
    "fail",
  )
  call = each(
    "new Promise(F)",
    "done.then(F)",
    "failed.catch(F)",
    "done.finally(F)",
    "failed.finally(F)",
    "Promise.all([1, 2].map(F))",
    "Promise.any([1, 2].filter(F))",
    "request('a', 1, F)",
  ).replace("F", callback)
  var run = Machine("""
    const done = sleep(0), failed = failingRequest("a", 0), fail = async () => \{ throw 1 }
    {call}.catch(() => \{})
    """)
  run_to_end(edit run, _ => {})
  for unhandled in run.unhandled() {
    site = unhandled.promise_site else panic("nothing is thrown outside a promise")
    expect run.text[site.start..site.end] != call
  }
}

test "run reports each unhandled failure, and exits with 1" with scenarios {
  with_exercise(
    "console.log('a')\nPromise.reject(7)\n  .then(console.log)\nthrow   new Error('boom')",
    () => {
      stderr = """
        2 failures were left unhandled:
          7
            It failed at 0 ms, on line 2: Promise.reject(7)
            Nothing handles the promise from line 3: .then(console.log)
          Error: boom
            It failed at 0 ms, on line 4: throw new Error('boom')
            Nothing caught it.

        """
      expect run_command("run a.js") == CommandResult { exit_code: 1, stdout: "a\n", stderr }
    },
  )
}

test "a failure keeps its time, its line and its place in the list through a finally"
    with scenarios {
  exercise = `
    failingRequest("/users", 5)
      .finally(() => sleep(20))
    failingRequest("/orders", 10)
    `
  with_exercise(exercise, () => {
    stderr = """
      2 failures were left unhandled:
        Error: /users failed
          It failed at 5 ms, on line 1: failingRequest("/users", 5)
          Nothing handles the promise from line 2: .finally(() => sleep(20))
        Error: /orders failed
          It failed at 10 ms, on line 3: failingRequest("/orders", 10)
          Nothing handles the promise from line 3: failingRequest("/orders", 10)

      """
    expect run_command("run a.js") == CommandResult { exit_code: 1, stderr }
  })
}

test "a failure is listed for its uncaught throw, and then for each promise, oldest first"
    with scenarios {
  exercise = `
    const failed = Promise.reject(7), older = Promise.withResolvers()
    failed.then(() => {})
    older.resolve(failed)
    await failed
    `
  with_exercise(exercise, () => {
    expect run_command("run a.js").stderr
        .lines()
        .filter(line => line.contains("Nothing"))
        .join("\n")
      == `
            Nothing caught it.
            Nothing handles the promise from line 1: Promise.withResolvers()
            Nothing handles the promise from line 2: failed.then(() => {})
        `
  })
}

test "the failure of an async executor isn't put down to the new promise, which has a catch"
    with scenarios {
  exercise = `
    new Promise(
      async resolve => resolve(await failingRequest("/users", 5)),
    ).catch(() => console.log("caught"))
    `
  with_exercise(exercise, () => {
    stderr = """
      1 failure was left unhandled:
        Error: /users failed
          It failed at 5 ms, on line 2: failingRequest("/users", 5)
          Nothing handles the promise from line 2: async resolve => resolve(await failingRequest("/users", 5))

      """
    expect run_command("run a.js") == CommandResult { exit_code: 1, stderr }
  })
}

test "a failure is still reported after a property of its promise has been read" with scenarios {
  with_exercise("const user = failingRequest('user', 5)\nconsole.log(user.name)", () => {
    stderr = """
      1 failure was left unhandled:
        Error: user failed
          It failed at 5 ms, on line 1: failingRequest('user', 5)
          Nothing handles the promise from line 1: failingRequest('user', 5)

      """
    expect run_command("run a.js") == CommandResult { exit_code: 1, stdout: "undefined\n", stderr }
  })
}

test "check reports what's unhandled at the end, whether or not the prediction is right"
    with scenarios {
  exercise = `
    const handled = Promise.reject("handled later")
    console.log("a")
    await sleep(10)
    handled.catch(() => {})
    failingRequest("/users", 5)
    `
  with_exercise(exercise, () => {
    ending = """

      1 failure was left unhandled:
        Error: /users failed
          It failed at 15 ms, on line 5: failingRequest("/users", 5)
          Nothing handles the promise from line 5: failingRequest("/users", 5)

      """
    right = run_command("check a.js -", input: "a")
    expect right.exit_code == 0 and right.stdout.ends_with(ending)
    wrong = run_command("check a.js -", input: "b")
    expect wrong.exit_code == 1 and wrong.stdout.ends_with(ending)
  })
}
