import tasks
import ./generated
import ./helpers { is_refusal, outcome, run_to_end }
import ./model { Model }
import ./report

test "a throw that nothing catches ends the script, and is reported" {
  expect outcome("console.log(1)\nthrow new Error('boom')\nconsole.log(2)")
    == "1 | unhandled on line 2: Error: boom"
}

test "a throw ends only its own turn, and a try can't catch it from a timer" {
  expect outcome(`
    let count = 0
    try {
      const id = setInterval(() => { if (++count === 2) clearInterval(id); throw count }, 1)
    } catch { console.log("caught") }
    setTimeout(() => console.log("after"), 5)
    throw "script"
    `)
    == "after | unhandled on line 6: script | unhandled on line 3: 1 | unhandled on line 3: 2"
}

test "every ready promise callback runs before the next timer" {
  expect outcome(`
    const log = console.log
    setTimeout(() => { log("timer 1"); Promise.resolve("between").then(log) })
    setTimeout(() => log("timer 2"))
    Promise.resolve().then(() => log("a1")).then(() => log("a2"))
    queueMicrotask(() => { log("b1"); queueMicrotask(() => log("b2")) })
    log("script")
    `)
    == "script | a1 | b1 | a2 | b2 | timer 1 | between | timer 2"
}

test "only the first resolve or reject counts, even if that leaves the promise pending" {
  expect outcome(`
    const outer = Promise.withResolvers(), inner = Promise.withResolvers()
    outer.promise.then(console.log, () => console.log("failed"))
    outer.resolve(inner.promise)
    outer.resolve("second")
    outer.reject("third")
    console.log(outer.promise)
    setTimeout(() => { inner.resolve("first"); inner.reject("late"); console.log(inner.promise) })
    `)
    == `Promise { <pending> } | Promise { 'first' } | first`
}

test "returning a promise from a callback takes two more turns" {
  expect outcome(`
    const say = n => () => console.log(n)
    Promise.resolve().then(() => { console.log(0); return Promise.resolve(4) }).then(console.log)
    Promise.resolve().then(say(1)).then(say(2)).then(say(3)).then(say(5)).then(say(6))
    `)
    == "0 | 1 | 2 | 3 | 4 | 5 | 6"
}

test "a link with no callback for the outcome passes it on, and takes a turn" {
  expect outcome(`
    Promise.reject("failure").then(() => console.log("skipped")).catch(console.log)
    Promise.resolve("value").catch(() => console.log("skipped")).then("ignored").then(console.log)
    Promise.resolve("direct").then(console.log)
    `)
    == "direct | failure | value"
}

test "a failure is reported for each chain that ends without handling it" {
  expect outcome(`
    const shared = Promise.reject("shared"), late = Promise.reject("late")
    shared.catch(() => {})
    shared.then(() => {})
    Promise.resolve().then(() => { throw "own" }, () => console.log("not its own"))
    queueMicrotask(() => { throw "microtask" })
    setTimeout(() => late.catch(console.log), 1000)
    `)
    == "late | unhandled on line 1: shared | unhandled on line 4: own | unhandled on line 5: microtask"
}

test "a promise that's resolved with itself is rejected" {
  expect outcome(`const p = Promise.resolve().then(() => p)`)
    == "unhandled on line 1: TypeError: Chaining cycle detected for promise"
}

test "a promise that's resolved with itself fails at the return, and not at a finally after it" {
  expect outcome(`
    const p = Promise.resolve().then(() => {
      try { return p }
      finally { console.log("cleanup") }
    })
    `)
    == "cleanup | unhandled on line 2: TypeError: Chaining cycle detected for promise"
}

test "an async function runs at once, as far as its first await" {
  expect outcome(`
    async function first() { console.log("first starts"); await second(); console.log("first ends") }
    const second = async () => console.log("second")
    setTimeout(() => console.log("timer"))
    console.log(first())
    Promise.resolve().then(() => console.log("then"))
    console.log("script ends")
    `)
    == `first starts | second | Promise { <pending> } | script ends | first ends | then | timer`
}

test "a function that doesn't wait isn't interrupted, even after it settles a promise" {
  expect outcome(`
    const ready = Promise.withResolvers()
    ready.promise.then(() => console.log("callback"))
    setTimeout(() => console.log("timer"))
    async function busy() {
      ready.resolve()
      for (let i = 0; i < 1000; i++) {}
      console.log("busy ends at", Date.now())
    }
    busy()
    `)
    == "busy ends at 0 | callback | timer"
}

test "an update is lost if a function waits between reading and writing" {
  expect outcome(`
    let total = 0
    async function add(amount) { total += await amount }
    add(1); add(2)
    setTimeout(() => console.log(total))
    `)
    == "2"
}

test "await takes one turn, and returning a promise from an async function takes three" {
  expect outcome(`
    const say = text => () => console.log(text)
    ;(async () => Promise.resolve())().then(say("returned"))
    ;(async () => await Promise.resolve())().then(say("awaited"))
    ;(async () => {})().then(say("plain"))
    Promise.resolve().then(say(1)).then(say(2)).then(say(3))
    `)
    == "plain | 1 | awaited | 2 | returned | 3"
}

test "a try catches a rejection only if it waits for it" {
  expect outcome(`
    async function broken(name) { throw name }
    async function main() {
      try { broken("forgotten") } catch (e) { console.log("caught", e) }
      try { await broken("awaited") } catch (e) { console.log("caught", e) } finally { await 0 }
      try { return broken("returned") } catch (e) { console.log("caught", e) }
    }
    main()
    `)
    == "caught awaited | unhandled on line 1: forgotten | unhandled on line 1: returned"
}

test "the main script can wait too" {
  expect outcome(`
    queueMicrotask(() => console.log("microtask"))
    for (const n of [1, 2]) console.log(await n)
    await Promise.reject("boom")
    console.log("never")
    `)
    == "microtask | 1 | 2 | unhandled on line 3: boom"
}

test "a new promise runs its function at once, and settles once" {
  expect outcome(`
    new Promise((resolve, reject) => {
      console.log("inside")
      resolve("first"); resolve("second"); reject("third")
      console.log("still inside")
      throw "fourth"
    }).then(console.log)
    new Promise(() => { throw "thrown" }).catch(console.log)
    console.log("after")
    `)
    == "inside | still inside | after | first | thrown"
  expect outcome(`new Promise(1)`)
    == "unhandled on line 1: TypeError: a new promise needs a function"
}

test "finally runs either way, and passes the outcome on three turns later" {
  expect outcome(`
    const say = text => () => console.log(text)
    Promise.resolve("value").finally(say("cleanup")).then(console.log)
    Promise.resolve().then(say(1)).then(say(2)).then(say(3)).then(say(4))
    `)
    == "cleanup | 1 | 2 | 3 | value | 4"
  expect outcome(
    `Promise.reject("kept").finally(() => sleep(5)).catch(e => console.log(e, Date.now()))`
  ) == "kept 5"
  expect outcome(`Promise.resolve().finally(() => { throw "own" })`) == "unhandled on line 1: own"
}

test "pretend requests answer on the virtual clock" {
  expect outcome(`
    const show = reply => console.log(reply, Date.now())
    request("slow", 300).then(show)
    request("/user", 100, { id: 7 }).then(show)
    failingRequest("/orders", 100).catch(error => show(error.message))
    failingRequest("/stock", 50)
    await sleep(3600000)
    show("an hour")
    `)
    == `{ id: 7 } 100 | /orders failed 100 | slow 300 | an hour 3600000 | unhandled on line 5: Error: /stock failed`
}

test "forEach doesn't wait for an async callback, and for-of does" {
  expect outcome(`
    const show = async ms => { await sleep(ms); console.log(ms) }
    ;[20, 10].forEach(show)
    console.log("forEach done")
    for (const ms of [40, 30]) await show(ms)
    console.log("loop done", Date.now())
    `)
    == "forEach done | 10 | 20 | 40 | 30 | loop done 70"
}

test "all keeps the order of its items, and fails with the first failure" {
  expect outcome(
    `console.log(await Promise.all([request("a", 20), request("b", 10), 3]), Date.now())`
  ) == "[ 'a', 'b', 3 ] 20"
  expect outcome(`
    Promise.all([failingRequest("a", 20), failingRequest("b", 10)]).catch(e => console.log(e.message))
    `)
    == "b failed"
  expect outcome(`Promise.all(5).catch(e => console.log(e.name))`) == "TypeError"
}

test "race takes the first outcome, any the first success, and allSettled every outcome" {
  expect outcome(`
    const start = () => [request("slow", 20), failingRequest("fast", 10)]
    Promise.race(start()).catch(e => console.log("race", e.message))
    Promise.any(start()).then(reply => console.log("any", reply))
    Promise.allSettled(start()).then(results => console.log(results.map(each => each.status)))
    Promise.any([Promise.reject(1), Promise.reject(2)]).catch(e => console.log(e.name, e.errors))
    `)
    == "AggregateError [ 1, 2 ] | race fast failed | any slow | [ 'fulfilled', 'rejected' ]"
}

test "with no items, all settles at once and race never does, and with some they take a turn" {
  expect outcome(`
    console.log(Promise.all([]), Promise.race([]))
    Promise.all([1]).then(() => console.log("all"))
    Promise.resolve().then(() => console.log(1)).then(() => console.log(2))
    `)
    == `Promise { [] } Promise { <pending> } | 1 | all | 2`
}

test "generated exercises print, and leave unhandled, what a plain model does" (seed: u64) {
  exercise = generated.exercise(seed)
  var run = Machine(generated.text_of(exercise)), output = List<Text>()
  run_to_end(edit run, line => output.push(line))
  expected = Model(exercise)
  expect output == expected.output
  failures = run.unhandled()
  reported: Text? = if failures.is_empty() { none } else { report.unhandled(run, failures) }
  expect reported == expected.unhandled_report()
}

test "a long exercise holds only what it can reach, and its unhandled failures" {
  var run = Machine(`
    Promise.reject(new Error("early"))
    for (let i = 0; i < 5000; i++) await sleep(1).then(() => [i])
    console.log(Date.now())
    `)
  expect run.advance() == :printed("5000") and run.held() <= first_collection
  run.collect_garbage()
  expect run.held() < 50
  expect run.unhandled().map(each => run.show(each.failure.reason)) == ["Error: early"]
}

test "a run that isn't traced keeps nothing for a wait that can never end" {
  var run = Machine("await new Promise(() => 0)")
  expect run.advance() is :finished
  expect run.waits.by_promise.is_empty()
}

test "code whose promise has a catch is never named as the promise that nothing handles" {
  callback = each(
    "async () => \{ throw 1 }",
    "async () => \{ await sleep(1); throw 1 }",
    "async () => Promise.reject(1)",
    "() => \{ Promise.reject(1) }",
    "fail",
  )
  call = each(
    "new Promise(F)",
    "done.then(F)",
    "failed.catch(F)",
    "done.finally(F)",
    "failed.finally(F)",
    "Promise.all([1, 2].map(F))",
    "Promise.any([1, 2].filter(F))",
    "request('a', 1, F)",
  ).replace("F", callback)
  var run = Machine("""
    const done = sleep(0), failed = failingRequest("a", 0), fail = async () => \{ throw 1 }
    {call}.catch(() => \{})
    """)
  run_to_end(edit run, _ => {})
  for unhandled in run.unhandled() {
    site = unhandled.promise_site else panic("nothing is thrown outside a promise")
    expect run.text[site.start..site.end] != call
  }
}

test "an item that can't be taken apart is put down to the loop, and not to its last pass" {
  expect outcome(`
    for (const [name, ms] of [["a", 5], undefined]) {
      console.log(name)
    }
    `)
    == "a | unhandled on line 1: TypeError: undefined is not iterable"
}

test "whatever fails is put down to its own line, though code on another ran just before" {
  failing = each(
    "[][five()].a",
    "five()()",
    "[five()].forEach(5)",
    "new Promise(five())",
    "setTimeout(five())",
    "const c = 1; c = five()",
    "let early = [five(), early]",
    "const [a] = five()",
    "(([a]) => a)(five())",
    "(async ([a]) => a)(five())",
    "[[], 5].forEach(([a]) => five())",
    "Promise.resolve().then(five).then(([a]) => a)",
    "for (const a of five()) \{}",
    "for (const [a] of [five()]) \{}",
    "for (const [a] of [[], 5]) five()",
    "for (const [a] of [[], 5]) await slow",
    "try \{ fail() } catch ([a]) \{}",
    "try \{ await slow.then(fail) } catch ([a]) \{}",
    "try \{ null.a } finally \{ five() }",
  )
  expect outcome("const five = () => 5, fail = () => \{ throw 5 }, slow = sleep(1);\n{failing}")
    .starts_with("unhandled on line 2: ")
}

// Strings share their pieces, so only the real memory says how much text is held.
fn expect_to_run_within(memory: Int, text: Str) {
  is_finished = tasks.isolated(limits: tasks.Limits { memory }, () => {
    var run = Machine(text)
    run.advance() is :finished and run.unhandled().is_empty()
  })

  expect is_finished
}

test "the old versions of a string that grows are freed" {
  expect_to_run_within(5_000_000, `
    let log = ""
    for (let i = 1; i <= 20000; i++) {
      const longer = log + "one more line of the log\n"
      log = longer
    }
    `)
}

test "text that can't be reached doesn't pile up, however it was made" {
  making = each(
    "const made = long + i",
    "let made = long; made += i",
    "const made = `$\{long}$\{i}`",
    "const made = [i, i].join(long)",
    "const made = new Error(long)",
    "const made = \{}; made[long] = i",
    "try \{ long() } catch (made) \{}",
    "const made = lines + i",
    "const made = lines.join()",
    "const made = [i, i].join(lines)",
    "const made = new Error(lines)",
  )
  expect_to_run_within(10_000_000, """
    let long = "a"
    while (long.length < 100000) long += long
    const lines = []
    while (lines.length < 500) lines.push("{"a".repeat(250)}")
    for (let i = 1; i <= 200; i++) \{ {making} }
    """)
}

test "a property of a promise is undefined, before and after it settles" {
  expect outcome(`
    async function getUser() { await sleep(10); return { name: "Sana" } }
    const user = getUser()
    console.log("Hello", user.name, user.length, user[0])
    console.log("Hello", (await user).name)
    console.log("Hello", user.name)
    `)
    == "Hello undefined undefined undefined | Hello Sana | Hello undefined"
}

test "a promise has none of its result's methods, and counts as NaN" {
  expect outcome(`
    const users = request("users", 5, ["Sana"])
    try { users.map(u => u) } catch (e) { console.log(e.name) }
    const balance = request("balance", 5, 700)
    console.log(balance - 100, 2 * balance, balance > 100, 100 >= balance)
    `)
    == "TypeError | NaN NaN false false"
}

// A promise in each state, whose result has something for a careless read to find.
table Unawaited | code: Str                                        | left_unhandled: Str {
  pending       | "request('a', 5, \{ name: 'Sana' })"             | ""
  endless       | "Promise.race([])"                               | ""
  of_object     | "Promise.resolve(\{ name: 'Sana', map: sleep })" | ""
  of_array      | "Promise.resolve(['Sana'])"                      | ""
  of_number     | "Promise.resolve(700)"                           | ""
  following     | "(async () => Promise.resolve('Sana'))()"        | ""
  failing       | "failingRequest('a', 5)"                         | " | unhandled on line 1: Error: a failed"
  failed        | "Promise.reject(new Error('b'))"                 | " | unhandled on line 1: Error: b"
}

// The code runs at once, and again when the promise has had time to settle. It has to give the same
// both times, and leave any failure unhandled.
fn expect_without_await(code: Str, expected: Str) {
  promise = each(Unawaited.all)
  expect outcome("""
    const made = {promise.code}
    function show(p) \{ try \{ console.log({code}) } catch (e) \{ console.log(e.name) } }
    show(made); await sleep(9); show(made)
    """)
    == "{expected} | {expected}{promise.left_unhandled}"
}

test "whatever a promise lacks is undefined, and reading it doesn't handle a failure" {
  read = each(
    "p.name",
    "p.length",
    "p.message",
    "p.stack",
    "p.value",
    "p.map",
    "p.push",
    "p.resolve",
    "p[0]",
    "p[-1]",
    "p['01']",
    "p[null]",
    "p[p]",
  )
  expect_without_await("{read}, typeof {read}", "undefined undefined")
}

test "going on from what a promise lacks throws a TypeError that can be caught" {
  expect_without_await(each("p.map(n => n)", "p.join()", "p[0]()", "p.name.length"), "TypeError")
}

test "a promise is NaN on either side of -, *, / and %" {
  operator = each("-", "*", "/", "%")
  expect_without_await(
    "p {operator} 2, 2 {operator} p, p {operator} p, null {operator} p, p {operator}= 2",
    "NaN NaN NaN NaN NaN",
  )
}

test "a promise is NaN when it's negated, or counted up or down" {
  expect_without_await(each("-p", "p++", "p--", "++p", "--p", "[p++, p][1]"), "NaN")
}

test "adding to a promise makes text, without its result" {
  expect_without_await("p + 1, p += 1", "[object Promise]1 [object Promise]1")
}

test "a promise is neither above, below nor level with any number" {
  operator = each("<", "<=", ">", ">=")
  number = each("0", "700", "1 / 0", "0 / 0")
  expect_without_await("p {operator} {number}, {number} {operator} p", "false false")
}

test "any other use of a promise as an object or a number is refused" {
  use = each(
    "p.name = 1",
    "p[0] = 1",
    "p.count++",
    "p.constructor",
    "p.toString()",
    "p[['then']]",
    "p[['catch']]",
    "p[['finally']]",
    "p * '2'",
    "p < 'a'",
    "p <= p",
    "p > null",
    "[] >= p",
    "setTimeout(() => \{}, p)",
    "sleep(p)",
  )
  expect is_refusal(outcome("const p = Promise.resolve(1); {use}"))
}
