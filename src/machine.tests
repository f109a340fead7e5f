import tasks
import ./generated
import ./helpers { outcome, run_to_end }
import ./model { Model }
import ./report

test "a throw that nothing catches ends the script, and is reported" {
  expect outcome("console.log(1)\nthrow new Error('boom')\nconsole.log(2)")
    == "1 | unhandled on line 2: Error: boom"
}

test "a throw ends only its own turn, and a try can't catch it from a timer" {
  expect outcome(`
    let count = 0
    try {
      const id = setInterval(() => { if (++count === 2) clearInterval(id); throw count }, 1)
    } catch { console.log("caught") }
    setTimeout(() => console.log("after"), 5)
    throw "script"
    `)
    == "after | unhandled on line 6: script | unhandled on line 3: 1 | unhandled on line 3: 2"
}

test "a failure is reported for each chain that ends without handling it" {
  expect outcome(`
    const shared = Promise.reject("shared"), late = Promise.reject("late")
    shared.catch(() => {})
    shared.then(() => {})
    Promise.resolve().then(() => { throw "own" }, () => console.log("not its own"))
    queueMicrotask(() => { throw "microtask" })
    setTimeout(() => late.catch(console.log), 1000)
    `)
    == "late | unhandled on line 1: shared | unhandled on line 4: own | unhandled on line 5: microtask"
}

test "generated exercises print, and leave unhandled, what a plain model does" (seed: u64) {
  exercise = generated.exercise(seed)
  var run = Machine(generated.text_of(exercise)), output = List<Text>()
  run_to_end(edit run, line => output.push(line))
  expected = Model(exercise)
  expect output == expected.output
  failures = run.unhandled()
  reported: Text? = if failures.is_empty() { none } else { report.unhandled(run, failures) }
  expect reported == expected.unhandled_report()
}

test "a long exercise holds only what it can reach, and its unhandled failures" {
  var run = Machine(`
    Promise.reject(new Error("early"))
    for (let i = 0; i < 5000; i++) await sleep(1).then(() => [i])
    console.log(Date.now())
    `)
  expect run.advance() == :printed("5000") and run.held() <= first_collection
  run.collect_garbage()
  expect run.held() < 50
  expect run.unhandled().map(each => run.show(each.failure.reason)) == ["Error: early"]
}

test "a run that isn't traced keeps nothing for a wait that can never end" {
  var run = Machine("await new Promise(() => 0)")
  expect run.advance() is :finished
  expect run.waits.by_promise.is_empty()
}

test "code whose promise has a catch is never named as the promise that nothing handles" {
  callback = each(
    "async () => \{ throw 1 }",
    "async () => \{ await sleep(1); throw 1 }",
    "async () => Promise.reject(1)",
    "() => \{ Promise.reject(1) }",
    "fail",
  )
  call = each(
    "new Promise(F)",
    "done.then(F)",
    "failed.catch(F)",
    "done.finally(F)",
    "failed.finally(F)",
    "Promise.all([1, 2].map(F))",
    "Promise.any([1, 2].filter(F))",
    "request('a', 1, F)",
  ).replace("F", callback)
  var run = Machine("""
    const done = sleep(0), failed = failingRequest("a", 0), fail = async () => \{ throw 1 }
    {call}.catch(() => \{})
    """)
  run_to_end(edit run, _ => {})
  for unhandled in run.unhandled() {
    site = unhandled.promise_site else panic("nothing is thrown outside a promise")
    expect run.text[site.start..site.end] != call
  }
}

test "an item that can't be taken apart is put down to the loop, and not to its last pass" {
  expect outcome(`
    for (const [name, ms] of [["a", 5], undefined]) {
      console.log(name)
    }
    `)
    == "a | unhandled on line 1: TypeError: undefined is not iterable"
}

test "whatever fails is put down to its own line, though code on another ran just before" {
  failing = each(
    "[][five()].a",
    "five()()",
    "[five()].forEach(5)",
    "new Promise(five())",
    "setTimeout(five())",
    "const c = 1; c = five()",
    "let early = [five(), early]",
    "const [a] = five()",
    "(([a]) => a)(five())",
    "(async ([a]) => a)(five())",
    "[[], 5].forEach(([a]) => five())",
    "Promise.resolve().then(five).then(([a]) => a)",
    "for (const a of five()) \{}",
    "for (const [a] of [five()]) \{}",
    "for (const [a] of [[], 5]) five()",
    "for (const [a] of [[], 5]) await slow",
    "try \{ fail() } catch ([a]) \{}",
    "try \{ await slow.then(fail) } catch ([a]) \{}",
    "try \{ null.a } finally \{ five() }",
  )
  expect outcome("const five = () => 5, fail = () => \{ throw 5 }, slow = sleep(1);\n{failing}")
    .starts_with("unhandled on line 2: ")
}

// Strings share their pieces, so only the real memory says how much text is held.
fn expect_to_run_within(memory: Int, text: Str) {
  is_finished = tasks.isolated(limits: tasks.Limits { memory }, () => {
    var run = Machine(text)
    run.advance() is :finished and run.unhandled().is_empty()
  })

  expect is_finished
}

test "the old versions of a string that grows are freed" {
  expect_to_run_within(5_000_000, `
    let log = ""
    for (let i = 1; i <= 20000; i++) {
      const longer = log + "one more line of the log\n"
      log = longer
    }
    `)
}

test "text that can't be reached doesn't pile up, however it was made" {
  making = each(
    "const made = long + i",
    "let made = long; made += i",
    "const made = `$\{long}$\{i}`",
    "const made = [i, i].join(long)",
    "const made = new Error(long)",
    "const made = \{}; made[long] = i",
    "try \{ long() } catch (made) \{}",
    "const made = lines + i",
    "const made = lines.join()",
    "const made = [i, i].join(lines)",
    "const made = new Error(lines)",
  )
  expect_to_run_within(10_000_000, """
    let long = "a"
    while (long.length < 100000) long += long
    const lines = []
    while (lines.length < 500) lines.push("{"a".repeat(250)}")
    for (let i = 1; i <= 200; i++) \{ {making} }
    """)
}
