// A callback that's skipped takes one turn, and its entry in the queue gives the true reason.
import server/scenarios { CommandResult, run_command }
import ./helpers { expect_wrong, with_exercise }
import ./machine { Machine }
import ./wording/explanation { next_entry, shown }

test "a callback that was called and not passed is said not to be a function" with scenarios {
  exercise = `
    Promise.resolve()
      .then(console.log("saved"))
      .then(() => console.log("emailed"))
    console.log("end")
    `
  expect_wrong(
    exercise,
    "saved\nemailed\nend\n",
    `
      The first difference is at line 2 of the output, after "saved".
        You predicted: "emailed"
        It printed:    "end"

      Running now, at 0 ms:
        the main script
        It has reached line 4: console.log("end")

      Promise queue, with the next to run first:
        1. the skipped callback from line 2: .then(console.log("saved"))
           Queued at 0 ms by the main script,
           because the promise from `Promise.resolve()` on line 1 was already fulfilled.
           It wasn't given a function for that outcome, so its turn only passes the outcome on.

      Timer queue: empty

      Why not "emailed"?
        It's printed later, as line 3 of the output, at 0 ms.
        It comes from a turn that isn't in either queue yet:
          the callback from line 3: .then(() => console.log("emailed"))
          Queued at 0 ms by the skipped callback from line 2,
          because the promise from `.then(console.log("saved"))` on line 2 was fulfilled.
        So it has to wait for the skipped callback from line 2, which is number 1 in the promise queue.
        Nothing can run until it has joined a queue and reached the front.
        To see the turns that lead to it, use trace with --why 3.
      `,
  )
}

test "a number or a promise is said not to be a function, further down a chain too" with scenarios {
  exercise = `
    Promise.resolve(1)
      .then(2)
      .then(Promise.resolve(3))
      .then(v => console.log(v))
    Promise.resolve().then(() => console.log("other"))
    `
  expect_wrong(
    exercise,
    "1\nother\n",
    `
      The first difference is at line 1 of the output.
        You predicted: "1"
        It printed:    "other"

      Running now, at 0 ms:
        the callback from line 5: .then(() => console.log("other"))
        Queued at 0 ms by the main script,
        because the promise from `Promise.resolve()` on line 5 was already fulfilled.
        It has reached line 5: console.log("other")

      Promise queue, with the next to run first:
        1. the skipped callback from line 3: .then(Promise.resolve(3))
           Queued at 0 ms by the skipped callback from line 2,
           because the promise from `.then(2)` on line 2 was fulfilled.
           It wasn't given a function for that outcome, so its turn only passes the outcome on.
           It carries: 1

      Timer queue: empty

      Why not "1"?
        It's printed later, as line 2 of the output, at 0 ms.
        It comes from a turn that isn't in either queue yet:
          the callback from line 4: .then(v => console.log(v))
          Queued at 0 ms by the skipped callback from line 3,
          because the promise from `.then(Promise.resolve(3))` on line 3 was fulfilled.
        So it has to wait for the skipped callback from line 3, which is number 1 in the promise queue.
        Nothing can run until it has joined a queue and reached the front.
        To see the turns that lead to it, use trace with --why 2.
      `,
  )
}

test "a catch that's given no function for a failure says so" with scenarios {
  exercise = `
    Promise.reject(new Error("x")).catch(console.log("oops"))
    console.log("end")
    `
  expect_wrong(
    exercise,
    "oops\n",
    `
      The first difference is at line 2 of the output, after "oops".
        You predicted: nothing more
        It printed:    "end"

      Running now, at 0 ms:
        the main script
        It has reached line 2: console.log("end")

      Promise queue, with the next to run first:
        1. the skipped callback from line 1: .catch(console.log("oops"))
           Queued at 0 ms by the main script,
           because the promise from `Promise.reject(new Error("x"))` on line 1 was already rejected.
           It wasn't given a function for that outcome, so its turn only passes the outcome on.
           It carries: Error: x

      Timer queue: empty

      1 failure was left unhandled:
        Error: x
          It failed at 0 ms, on line 1: Promise.reject(new Error("x"))
          Nothing handles the promise from line 1: .catch(console.log("oops"))
      `,
  )
}

test "a callback that's only for the other outcome says so, whatever it was given" with scenarios {
  exercise = `
    const good = Promise.resolve()
    const bad = Promise.reject("no")
    const f = () => {}
    good.catch(f)
    good.catch(5)
    bad.then(f).catch(f)
    bad.then(5).catch(f)
    bad.then().catch(f)
    console.log("end")
    `
  expect_wrong(
    exercise,
    "",
    `
      The first difference is at line 1 of the output.
        You predicted: nothing more
        It printed:    "end"

      Running now, at 0 ms:
        the main script
        It has reached line 9: console.log("end")

      Promise queue, with the next to run first:
        1. the skipped callback from line 4: good.catch(f)
           Queued at 0 ms by the main script,
           because the promise from `Promise.resolve()` on line 1 was already fulfilled.
           It isn't for that outcome, so its turn only passes the outcome on.
        2. the skipped callback from line 5: good.catch(5)
           Queued at 0 ms by the main script,
           because the promise from `Promise.resolve()` on line 1 was already fulfilled.
           It isn't for that outcome, so its turn only passes the outcome on.
        3. the skipped callback from line 6: bad.then(f)
           Queued at 0 ms by the main script,
           because the promise from `Promise.reject("no")` on line 2 was already rejected.
           It isn't for that outcome, so its turn only passes the outcome on.
           It carries: no
        4. the skipped callback from line 7: bad.then(5)
           Queued at 0 ms by the main script,
           because the promise from `Promise.reject("no")` on line 2 was already rejected.
           It isn't for that outcome, so its turn only passes the outcome on.
           It carries: no
        5. the skipped callback from line 8: bad.then()
           Queued at 0 ms by the main script,
           because the promise from `Promise.reject("no")` on line 2 was already rejected.
           It isn't for that outcome, so its turn only passes the outcome on.
           It carries: no

      Timer queue: empty
      `,
  )
}

test "a missing, null or undefined callback is said not to be a function" with scenarios {
  exercise = `
    const good = Promise.resolve()
    const bad = Promise.reject("no")
    const f = () => {}
    good.then()
    good.then(null, f)
    good.then(f(), f)
    bad.then(f, undefined).catch(f)
    bad.catch().catch(f)
    console.log("end")
    `
  expect_wrong(
    exercise,
    "",
    `
      The first difference is at line 1 of the output.
        You predicted: nothing more
        It printed:    "end"

      Running now, at 0 ms:
        the main script
        It has reached line 9: console.log("end")

      Promise queue, with the next to run first:
        1. the skipped callback from line 4: good.then()
           Queued at 0 ms by the main script,
           because the promise from `Promise.resolve()` on line 1 was already fulfilled.
           It wasn't given a function for that outcome, so its turn only passes the outcome on.
        2. the skipped callback from line 5: good.then(null, f)
           Queued at 0 ms by the main script,
           because the promise from `Promise.resolve()` on line 1 was already fulfilled.
           It wasn't given a function for that outcome, so its turn only passes the outcome on.
        3. the skipped callback from line 6: good.then(f(), f)
           Queued at 0 ms by the main script,
           because the promise from `Promise.resolve()` on line 1 was already fulfilled.
           It wasn't given a function for that outcome, so its turn only passes the outcome on.
        4. the skipped callback from line 7: bad.then(f, undefined)
           Queued at 0 ms by the main script,
           because the promise from `Promise.reject("no")` on line 2 was already rejected.
           It wasn't given a function for that outcome, so its turn only passes the outcome on.
           It carries: no
        5. the skipped callback from line 8: bad.catch()
           Queued at 0 ms by the main script,
           because the promise from `Promise.reject("no")` on line 2 was already rejected.
           It wasn't given a function for that outcome, so its turn only passes the outcome on.
           It carries: no

      Timer queue: empty
      `,
  )
}

test "a callback that isn't a function takes a turn, and passes the outcome on" with scenarios {
  exercise = `
    Promise.resolve("kept").then(7).then(v => console.log(v))
    Promise.reject("failed").catch(null).catch(e => console.log(e))
    Promise.resolve()
      .then(() => console.log("turn 1"))
      .then(() => console.log("turn 2"))
    `
  with_exercise(exercise, () => {
    expect run_command("run a.js") == CommandResult { stdout: "turn 1\nkept\nfailed\nturn 2\n" }
  })
}

// What a link in a chain may be given. Only the first two are functions.
table Argument | code: Str {
  returning    | "() => 'returned'"
  throwing     | "() => \{ throw 'thrown' }"
  number       | "5"
  string       | "'text'"
  object       | "\{}"
  promise      | "Promise.resolve('other')"
  null         | "null"
  undefined    | "undefined"
  called       | "(() => \{})()"
}

type Arguments = List<Argument> where it.size <= 3

data Link { is_catch: Bool, arguments: Arguments }

// What travels down a chain.
data Passed { is_failure: Bool, carried: Text }

fn Link.code(self) -> Text {
  ".{if @is_catch { "catch" } else { "then" }}({@arguments.map(each => each.code).join(", ")})"
}

// What comes out of the link by JavaScript's rules, or none if it has no function to call.
fn Link.result(self, passed: Passed) -> Passed? {
  if @is_catch and not passed.is_failure { return none }
  match try @arguments.get(if passed.is_failure and not @is_catch { 1 } else { 0 }) {
    :returning => Passed { is_failure: false, carried: "returned" }
    :throwing => Passed { is_failure: true, carried: "thrown" }
    else => none
  }
}

fn Link.reason_to_skip(self, passed: Passed) -> Str {
  is_for_other_outcome = if @is_catch {
    not passed.is_failure
  } else {
    passed.is_failure and @arguments.size < 2
  }

  if is_for_other_outcome {
    "It isn't for that outcome, so its turn only passes the outcome on."
  } else {
    "It wasn't given a function for that outcome, so its turn only passes the outcome on."
  }
}

// The script prints between every two turns of the chain, so each link has to be alone in the queue
// at one line, with the outcome that the links before it gave.
fn expect_true_entries(starts_rejected: Bool, links: [Link]) {
  var run = Machine("""
    Promise.{if starts_rejected { "reject" } else { "resolve" }}("start")
    {links.map(link => link.code()).join("\n")}
    while (true) \{ console.log(); await 0 }
    """)
  var passed = Passed { is_failure: starts_rejected, carried: "start" }
  for index, link in links {
    expect run.advance() is :printed(_) and run.queues.ready.size == 1
    lines = next_entry(run).lines()
    expect lines[2].ends_with(if passed.is_failure { " rejected." } else { " fulfilled." })
    carries = "It carries: {passed.carried}"
    if link.result(passed) is some(next) {
      expect lines[0].starts_with("the callback from line {index + 2}:")
      expect lines[3..].join("\n") == carries
      passed = next
    } else {
      expect lines[0].starts_with("the skipped callback from line {index + 2}:")
      expect lines[3..].join("\n") == "{link.reason_to_skip(passed)}\n{carries}"
    }
  }

  expect run.advance() is :printed(_) and run.queues.ready.is_empty()
}

test "each link of a chain takes one turn, and gives the true reason if it's skipped" (
  starts_rejected: Bool,
  links: List<Link>,
) {
  expect_true_entries(starts_rejected, links)
}

test "the reason for a skip is true for any arguments, and the outcome goes on unchanged" {
  arguments = [each(Argument.all), each(Argument.all)]
  for is_catch in [false, true] {
    for starts_rejected in [false, true] {
      for count in 0..=2 {
        link = Link { is_catch, arguments: copy arguments[..count] }
        expect_true_entries(starts_rejected, [link, link])
      }
    }
  }
}

test "a finally that isn't given a function is a built-in step, and isn't called skipped" {
  expect shown("Promise.reject(1).finally(5)\nconsole.log('here')").cut_text("\n\n").1 == `
    Promise queue, with the next to run first:
      1. a built-in step from line 1: .finally(5)
         Queued at 0 ms by the main script,
         because the promise from `Promise.reject(1)` on line 1 was already rejected.
         It carries: 1

    Timer queue: empty
    `
}
