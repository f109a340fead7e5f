import tasks
import ./machine { Machine }

test "a long exercise holds only what it can reach, and its unhandled failures" {
  var run = Machine(`
    Promise.reject(new Error("early"))
    for (let i = 0; i < 5000; i++) await sleep(1).then(() => [i])
    console.log(Date.now())
    `)
  expect run.advance() == :printed("5000") and run.held() <= 10_000
  run.collect_garbage()
  expect run.held() < 50
  expect run.unhandled().map(each => run.show(each.failure.reason)) == ["Error: early"]
}

test "a run that isn't traced keeps nothing for a wait that can never end" {
  var run = Machine("await new Promise(() => 0)")
  expect run.advance() is :finished
  expect run.tracing.waits.by_promise.is_empty()
}

// Strings share their pieces, so only the real memory says how much text is held.
fn expect_to_run_within(memory: Int, text: Str) {
  is_finished = tasks.isolated(limits: tasks.Limits { memory }, () => {
    var run = Machine(text)
    run.advance() is :finished and run.unhandled().is_empty()
  })

  expect is_finished
}

test "the old versions of a string that grows are freed" {
  expect_to_run_within(5_000_000, `
    let log = ""
    for (let i = 1; i <= 20000; i++) {
      const longer = log + "one more line of the log\n"
      log = longer
    }
    `)
}

test "text that can't be reached doesn't pile up, however it was made" {
  making = each(
    "const made = long + i",
    "let made = long; made += i",
    "const made = `$\{long}$\{i}`",
    "const made = [i, i].join(long)",
    "const made = new Error(long)",
    "const made = \{}; made[long] = i",
    "try \{ long() } catch (made) \{}",
    "const made = lines + i",
    "const made = lines.join()",
    "const made = [i, i].join(lines)",
    "const made = new Error(lines)",
  )
  expect_to_run_within(10_000_000, """
    let long = "a"
    while (long.length < 100000) long += long
    const lines = []
    while (lines.length < 500) lines.push("{"a".repeat(250)}")
    for (let i = 1; i <= 200; i++) \{ {making} }
    """)
}
