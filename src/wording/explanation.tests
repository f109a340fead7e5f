import server/scenarios
import ../generated
import ../helpers { expect_wrong }
import ../job { JobId }
import ./verdict

// The queues at the moment that the exercise prints "here".
pub fn shown(text: Str) -> Text {
  var run = Machine(text)
  while run.advance() is :printed(line) {
    if line == "here" { return verdict.state_of_run(run, has_ended: false) }
  }

  verdict.state_of_run(run, has_ended: true)
}

// How the entry at the front of the promise queue is shown.
pub fn next_entry(run: Machine) -> Text { queued(run, run.queues.ready[0], :by_code) }

test "both queues are shown in order, with what put each entry there" {
  expect shown(`
    const gate = Promise.withResolvers()
    setTimeout(() => {}, 50)
    gate.promise.then(() => {})
    async function load() { await request("/users", 20) }
    setTimeout(() => {
      load()
      gate.resolve()
      queueMicrotask(() => {})
      console.log("here")
    }, 10)
    `)
    == `
      Running now, at 10 ms:
        the timer from line 5: setTimeout(() => { load() gate.resolve() queueMicrotask(() => {…
        Queued at 0 ms by the main script,
        because that set a timer for 10 ms.
        It has reached line 9: console.log("here")

      Promise queue, with the next to run first:
        1. the callback from line 3: gate.promise.then(() => {})
           Queued at 10 ms by the timer from line 5,
           because `gate.resolve()` on line 7 fulfilled the promise from `Promise.withResolvers()` on line 1.
        2. the callback from line 8: queueMicrotask(() => {})
           Queued at 10 ms by the timer from line 5,
           because that called queueMicrotask.

      Timer queue, with the next to run first:
        1. due at 30 ms, the timer from line 4: request("/users", 20)
           Queued at 10 ms by the timer from line 5,
           because that set a timer for 20 ms.
           It carries: /users
        2. due at 50 ms, the timer from line 2: setTimeout(() => {}, 50)
           Queued at 0 ms by the main script,
           because that set a timer for 50 ms.
      `
}

test "the turns that run none of the learner's code are shown too" {
  expect shown(`
    const leader = Promise.resolve()
    new Promise(resolve => resolve(leader))
    queueMicrotask(() => {
      Promise.reject().then(() => {})
      Promise.all([1])
      ;(async () => await 0)()
      new Promise(done => done(leader))
      console.log("here")
    })
    `)
      .cut_text("\n\n").1
    == `
      Promise queue, with the next to run first:
        1. the handover to the promise from line 2: new Promise(resolve => resolve(leader))
           Queued at 0 ms by the link for the promise from line 2,
           because the promise from `Promise.resolve()` on line 1 was already fulfilled.
           A promise takes a turn to get the outcome of the one that it follows.
        2. the skipped callback from line 4: .then(() => {})
           Queued at 0 ms by the callback from line 3,
           because the promise from `Promise.reject()` on line 4 was already rejected.
           It isn't for that outcome, so its turn only passes the outcome on.
        3. a built-in step from line 5: Promise.all([1])
           Queued at 0 ms by the callback from line 3,
           because a promise that it made for its own use was already fulfilled.
           It carries: 1
        4. the code after the await on line 6: await 0
           Queued at 0 ms by the callback from line 3,
           because await always waits for a turn, even if it isn't given a promise.
           It carries: 0
        5. the link for the promise from line 7: new Promise(done => done(leader))
           Queued at 0 ms by the callback from line 3,
           because it was resolved with the promise from `Promise.resolve()` on line 1.
           A promise takes a turn to start following another one.

      Timer queue: empty
      `
}

test "entries from the same code are told apart by what they carry" {
  lines = shown(`
    for (const city of ["Karachi", "Lahore"]) request(city, 5)
    for (const n of [1, 2]) Promise.reject(new Error(n)).then(() => {})
    console.log("here")
    `)
    .lines()
    .filter_map(line => line.trim().strip_prefix("It carries: "))
    .join(" | ")
  expect lines == "Error: 1 | Error: 2 | Karachi | Lahore"
}

test "a cleared timer isn't shown, and an interval is shown as its next timer" {
  expect shown(`
    clearTimeout(setTimeout(() => {}, 99))
    setInterval(() => {}, 10)
    setTimeout(console.log, 15, "here")
    `)
    .ends_with(`
      Timer queue, with the next to run first:
        1. due at 20 ms, the timer from line 2: setInterval(() => {}, 10)
           Queued at 10 ms by the timer from line 2,
           because an interval sets its next timer, for 10 ms, each time it fires.
      `)
}

test "check shows a timer that's overdue, with the time that it was due" with scenarios {
  exercise = `
    setTimeout(() => console.log("timer"), 10)
    console.log("before")
    block(50)
    console.log("after")
    `
  answer = `
    The first difference is at line 2 of the output, after "before".
      You predicted: "timer"
      It printed:    "after"

    Running now, at 50 ms:
      the main script
      It has reached line 4: console.log("after")

    Promise queue: empty

    Timer queue, with the next to run first:
      1. due at 10 ms, the timer from line 1: setTimeout(() => console.log("timer"), 10)
         Queued at 0 ms by the main script,
         because that set a timer for 10 ms.

    Why not "timer"?
      It's printed later, as line 3 of the output, at 50 ms.
      It comes from the timer from line 1, which is number 1 in the timer queue.
      A running function is interrupted only where it waits, so what's running now finishes first.
    `
  expect_wrong(exercise, "before\ntimer\nafter\n", answer)
}

test "a slowed timer in the queue has its real due time, and says why" with scenarios {
  exercise = `
    function again(n) {
      if (n === 6) console.log("sixth")
      else setTimeout(again, 0, n + 1)
    }
    again(0)
    setTimeout(() => console.log("timeout"), 2)
    `
  expect_wrong(
    exercise,
    "sixth\ntimeout\n",
    `
      The first difference is at line 1 of the output.
        You predicted: "sixth"
        It printed:    "timeout"

      Running now, at 2 ms:
        the timer from line 6: setTimeout(() => console.log("timeout"), 2)
        Queued at 0 ms by the main script,
        because that set a timer for 2 ms.
        It has reached line 6: console.log("timeout")

      Promise queue: empty

      Timer queue, with the next to run first:
        1. due at 4 ms, the timer from line 3: setTimeout(again, 0, n + 1)
           Queued at 0 ms by the timer from line 3,
           because that set a timer for 0 ms.
           It's number 6 in a chain of 0 ms timers, so it waits 4 ms.
           It carries: 6

      Why not "sixth"?
        It's printed later, as line 2 of the output, at 4 ms.
        It comes from the timer from line 3, which is number 1 in the timer queue.
        Timers fire in the order that they're due, and not the order that they were set.
      `,
  )
}

test "a slowed repeat says why as it runs, even if it has cleared its interval" with scenarios {
  exercise = `
    let n = 0
    const id = setInterval(() => { if (++n === 7) stop() }, 0)
    function stop() { clearInterval(id); console.log("seventh") }
    `
  expect_wrong(
    exercise,
    "",
    `
      The first difference is at line 1 of the output.
        You predicted: nothing more
        It printed:    "seventh"

      Running now, at 8 ms:
        the timer from line 2: setInterval(() => { if (++n === 7) stop() }, 0)
        Queued at 4 ms by the timer from line 2,
        because an interval sets its next timer, for 0 ms, each time it fires.
        It's number 7 in a chain of 0 ms timers, so it waits 4 ms.
        It has reached line 3: console.log("seventh")

      Promise queue: empty

      Timer queue: empty
      `,
  )
}

test "both queues are empty once the exercise has ended" {
  expect shown("await sleep(5)") == `
    The exercise ended at 5 ms, with nothing left to run.

    Promise queue: empty

    Timer queue: empty
    `
}

test "the turns in the queues go on to run in the order that they're shown" (seed: u64) {
  var run = Machine(generated.text_of(generated.exercise(seed)))
  var turns = List<JobId>(), snapshots = List<List<JobId>>()
  while run.advance() is :printed(_) {
    turns.push_unique(run.running.turn.job)
    ready = run.queues.ready.map(job => job.id)
    snapshots.push([run.running.turn.job] + ready + run.queues.timers.values().map(job => job.id))
  }

  // Only the turns that print can be seen to run.
  for snapshot in snapshots {
    expect snapshot.filter(turn => turns.has(turn)) == turns.filter(turn => snapshot.has(turn))
  }
}

// Why each turn after the first joined its queue, in the order that they run.
fn reasons(text: Str) -> List<Text> {
  var run = Machine(text), by_turn = Map<JobId, Text>()
  while run.advance(pause_at: run.steps_taken + 1) is not :finished {
    origin = run.running.origin else continue
    _ = by_turn.get_or_insert_by(
      run.running.turn.job,
      () => reason(run, run.running.turn.label, origin.cause),
    )
  }

  by_turn.values()
}

test "a repeated finally doesn't call the previous round's promise its own" {
  round = `
    a promise that it made for its own use was already fulfilled
    it was resolved with another promise from the same code
    another promise from the same code was already fulfilled
    `
  expect reasons(`
    let p = Promise.resolve()
    for (let i = 0; i < 2; i++) p = p.finally(() => {})
    `)
      .join("\n")
    == """
      the promise from `Promise.resolve()` on line 1 was already fulfilled
      {round}
      another promise from the same code was fulfilled
      {round}
      """
}

test "a repeated Promise.all doesn't call the previous round's promise its own" {
  expect reasons("let p = 1\nfor (let i = 0; i < 2; i++) p = Promise.all([p])") == [
    "a promise that it made for its own use was already fulfilled",
    "another promise from the same code was fulfilled",
  ]
}

test "a finally doesn't call a promise its own when its callback got that from the same code" {
  expect reasons(`
    const retry = left => Promise.resolve().finally(() => left && retry(left - 1))
    retry(1)
    `)
      .count(each => each.contains("its own use"))
    == 1
}

// The built-in functions that wait, each with two operands. One makes a promise of its own for each
// operand that it has to wait for, unless that's a promise already.
table BuiltIn   | code: Str {
  all_succeed   | "(a, b) => Promise.all([a, b])"
  all_settled   | "(a, b) => Promise.allSettled([a, b])"
  first_success | "(a, b) => Promise.any([a, b])"
  race          | "(a, b) => Promise.race([a, b])"
  cleanup       | "(a, b) => Promise.resolve(a).finally(() => b)"
  async_cleanup | "(a, b) => Promise.resolve(a).finally(async () => b)"
}

table Operand | code: Str {
  plain       | "1"
  previous    | "p"
  failed      | "Promise.reject()"
  slow        | "sleep(5)"
}

data Round { built_in: BuiltIn, a: Operand, b: Operand }

type Rounds = List<Round> where it.size <= 6

fn Round.own_promises(self) -> Int {
  match @built_in {
    :all_succeed | :all_settled | :first_success | :race => [@a, @b].count(each => each is :plain)
    :cleanup => if @b is :plain { 1 } else { 0 }
    :async_cleanup => 1  // It calls the function, and nothing else can get that call's promise.
  }
}

// Which turns are said to have waited for a promise of their own. The rounds either share the code
// of each built-in function's call, or each have a copy.
fn own_use_by_turn(rounds: [Round], shares_code: Bool) -> List<Bool> {
  var text = "let p = Promise.resolve();\n"
  for each in BuiltIn.all { text.add("const {each.name} = {each.code};\n") }
  for round in rounds {
    function = if shares_code { round.built_in.name } else { round.built_in.code }
    text.add("p = ({function})({round.a.code}, {round.b.code});\n")
  }

  reasons(text).map(each => each.contains("its own use"))
}

fn expect_true_own_use(rounds: [Round]) {
  said = own_use_by_turn(rounds, shares_code: true)
  expect said.count(is_own => is_own) == rounds.sum(round => round.own_promises())
  expect said == own_use_by_turn(rounds, shares_code: false)
}

test "a built-in step calls a promise its own just when its call made it" (rounds: Rounds) {
  expect_true_own_use(rounds)
}

test "each built-in function tells its own promises from those of its last call" {
  round = Round { built_in: each(BuiltIn.all), a: each(Operand.all), b: each(Operand.all) }
  expect_true_own_use([round, round])
}
