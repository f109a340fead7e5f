// When promise callbacks and async functions run, and what they get.
import server/scenarios { CommandResult, run_command }
import ./helpers { outcome, with_exercise }

test "every ready promise callback runs before the next timer" {
  expect outcome(`
    const log = console.log
    setTimeout(() => { log("timer 1"); Promise.resolve("between").then(log) })
    setTimeout(() => log("timer 2"))
    Promise.resolve().then(() => log("a1")).then(() => log("a2"))
    queueMicrotask(() => { log("b1"); queueMicrotask(() => log("b2")) })
    log("script")
    `)
    == "script | a1 | b1 | a2 | b2 | timer 1 | between | timer 2"
}

test "a new promise runs its function at once, and settles once" {
  expect outcome(`
    new Promise((resolve, reject) => {
      console.log("inside")
      resolve("first"); resolve("second"); reject("third")
      console.log("still inside")
      throw "fourth"
    }).then(console.log)
    new Promise(() => { throw "thrown" }).catch(console.log)
    console.log("after")
    `)
    == "inside | still inside | after | first | thrown"
  expect outcome(`new Promise(1)`)
    == "unhandled on line 1: TypeError: a new promise needs a function"
}

test "only the first resolve or reject counts, even if that leaves the promise pending" {
  expect outcome(`
    const outer = Promise.withResolvers(), inner = Promise.withResolvers()
    outer.promise.then(console.log, () => console.log("failed"))
    outer.resolve(inner.promise)
    outer.resolve("second")
    outer.reject("third")
    console.log(outer.promise)
    setTimeout(() => { inner.resolve("first"); inner.reject("late"); console.log(inner.promise) })
    `)
    == `Promise { <pending> } | Promise { 'first' } | first`
}

test "returning a promise from a callback takes two more turns" {
  expect outcome(`
    const say = n => () => console.log(n)
    Promise.resolve().then(() => { console.log(0); return Promise.resolve(4) }).then(console.log)
    Promise.resolve().then(say(1)).then(say(2)).then(say(3)).then(say(5)).then(say(6))
    `)
    == "0 | 1 | 2 | 3 | 4 | 5 | 6"
}

test "a link with no callback for the outcome passes it on, and takes a turn" {
  expect outcome(`
    Promise.reject("failure").then(() => console.log("skipped")).catch(console.log)
    Promise.resolve("value").catch(() => console.log("skipped")).then("ignored").then(console.log)
    Promise.resolve("direct").then(console.log)
    `)
    == "direct | failure | value"
}

test "a promise that's resolved with itself is rejected" {
  expect outcome(`const p = Promise.resolve().then(() => p)`)
    == "unhandled on line 1: TypeError: Chaining cycle detected for promise"
}

test "a promise that's resolved with itself fails at the return, and not at a finally after it" {
  expect outcome(`
    const p = Promise.resolve().then(() => {
      try { return p }
      finally { console.log("cleanup") }
    })
    `)
    == "cleanup | unhandled on line 2: TypeError: Chaining cycle detected for promise"
}

test "an async function runs at once, as far as its first await" {
  expect outcome(`
    async function first() { console.log("first starts"); await second(); console.log("first ends") }
    const second = async () => console.log("second")
    setTimeout(() => console.log("timer"))
    console.log(first())
    Promise.resolve().then(() => console.log("then"))
    console.log("script ends")
    `)
    == `first starts | second | Promise { <pending> } | script ends | first ends | then | timer`
}

test "a function that doesn't wait isn't interrupted, even after it settles a promise" {
  expect outcome(`
    const ready = Promise.withResolvers()
    ready.promise.then(() => console.log("callback"))
    setTimeout(() => console.log("timer"))
    async function busy() {
      ready.resolve()
      for (let i = 0; i < 1000; i++) {}
      console.log("busy ends at", Date.now())
    }
    busy()
    `)
    == "busy ends at 0 | callback | timer"
}

test "an update is lost if a function waits between reading and writing" {
  expect outcome(`
    let total = 0
    async function add(amount) { total += await amount }
    add(1); add(2)
    setTimeout(() => console.log(total))
    `)
    == "2"
}

test "await takes one turn, and returning a promise from an async function takes three" {
  expect outcome(`
    const say = text => () => console.log(text)
    ;(async () => Promise.resolve())().then(say("returned"))
    ;(async () => await Promise.resolve())().then(say("awaited"))
    ;(async () => {})().then(say("plain"))
    Promise.resolve().then(say(1)).then(say(2)).then(say(3))
    `)
    == "plain | 1 | awaited | 2 | returned | 3"
}

test "a try catches a rejection only if it waits for it" {
  expect outcome(`
    async function broken(name) { throw name }
    async function main() {
      try { broken("forgotten") } catch (e) { console.log("caught", e) }
      try { await broken("awaited") } catch (e) { console.log("caught", e) } finally { await 0 }
      try { return broken("returned") } catch (e) { console.log("caught", e) }
    }
    main()
    `)
    == "caught awaited | unhandled on line 1: forgotten | unhandled on line 1: returned"
}

test "the main script can wait too" {
  expect outcome(`
    queueMicrotask(() => console.log("microtask"))
    for (const n of [1, 2]) console.log(await n)
    await Promise.reject("boom")
    console.log("never")
    `)
    == "microtask | 1 | 2 | unhandled on line 3: boom"
}

test "forEach doesn't wait for an async callback, and for-of does" {
  expect outcome(`
    const show = async ms => { await sleep(ms); console.log(ms) }
    ;[20, 10].forEach(show)
    console.log("forEach done")
    for (const ms of [40, 30]) await show(ms)
    console.log("loop done", Date.now())
    `)
    == "forEach done | 10 | 20 | 40 | 30 | loop done 70"
}

test "finally runs either way, and passes the outcome on three turns later" {
  expect outcome(`
    const say = text => () => console.log(text)
    Promise.resolve("value").finally(say("cleanup")).then(console.log)
    Promise.resolve().then(say(1)).then(say(2)).then(say(3)).then(say(4))
    `)
    == "cleanup | 1 | 2 | 3 | value | 4"
  expect outcome(
    `Promise.reject("kept").finally(() => sleep(5)).catch(e => console.log(e, Date.now()))`
  ) == "kept 5"
  expect outcome(`Promise.resolve().finally(() => { throw "own" })`) == "unhandled on line 1: own"
}

test "pretend requests answer on the virtual clock" {
  expect outcome(`
    const show = reply => console.log(reply, Date.now())
    request("slow", 300).then(show)
    request("/user", 100, { id: 7 }).then(show)
    failingRequest("/orders", 100).catch(error => show(error.message))
    failingRequest("/stock", 50)
    await sleep(3600000)
    show("an hour")
    `)
    == `{ id: 7 } 100 | /orders failed 100 | slow 300 | an hour 3600000 | unhandled on line 5: Error: /stock failed`
}

test "all keeps the order of its items, and fails with the first failure" {
  expect outcome(
    `console.log(await Promise.all([request("a", 20), request("b", 10), 3]), Date.now())`
  ) == "[ 'a', 'b', 3 ] 20"
  expect outcome(`
    Promise.all([failingRequest("a", 20), failingRequest("b", 10)]).catch(e => console.log(e.message))
    `)
    == "b failed"
  expect outcome(`Promise.all(5).catch(e => console.log(e.name))`) == "TypeError"
}

test "race takes the first outcome, any the first success, and allSettled every outcome" {
  expect outcome(`
    const start = () => [request("slow", 20), failingRequest("fast", 10)]
    Promise.race(start()).catch(e => console.log("race", e.message))
    Promise.any(start()).then(reply => console.log("any", reply))
    Promise.allSettled(start()).then(results => console.log(results.map(each => each.status)))
    Promise.any([Promise.reject(1), Promise.reject(2)]).catch(e => console.log(e.name, e.errors))
    `)
    == "AggregateError [ 1, 2 ] | race fast failed | any slow | [ 'fulfilled', 'rejected' ]"
}

test "all, any, race and allSettled each settle as soon as their outcome is known" with scenarios {
  exercise = `
    const start = () => [request("slow", 20), failingRequest("fast", 10)]
    Promise.all(start()).catch(e => console.log("all", e.message, Date.now()))
    Promise.any(start()).then(v => console.log("any", v, Date.now()))
    Promise.race(start()).catch(e => console.log("race", e.message, Date.now()))
    Promise.allSettled(start()).then(all => console.log(all.map(each => each.status)))
    `
  output = `
    all fast failed 10
    race fast failed 10
    any slow 20
    [ 'fulfilled', 'rejected' ]
    `
  with_exercise(exercise, () => {
    expect run_command("run a.js") == CommandResult { stdout: "{output}\n" }
  })
}

test "with no items, all settles at once and race never does, and with some they take a turn" {
  expect outcome(`
    console.log(Promise.all([]), Promise.race([]))
    Promise.all([1]).then(() => console.log("all"))
    Promise.resolve().then(() => console.log(1)).then(() => console.log(2))
    `)
    == `Promise { [] } Promise { <pending> } | 1 | all | 2`
}
