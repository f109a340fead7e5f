// Compares what the program does with what model.tests says, on generated exercises.
import sim
import server/scenarios { CommandResult, run_command }
import ./generated { Action, Body }
import ./helpers { run_to_end, why_not, with_exercise }
import ./machine { Machine }
import ./model as plain { Model }
import ./model_turns { Snapshot, Taken, Turn, queues_left }
import ./wording/report
import ./wording/verdict

test "generated exercises print, and leave unhandled, what a plain model does" (seed: u64) {
  exercise = generated.exercise(seed)
  var run = Machine(generated.text_of(exercise)), output = List<Text>()
  run_to_end(edit run, line => output.push(line))
  expected = Model(exercise)
  expect output == expected.output
  failures = run.unhandled()
  reported: Text? = if failures.is_empty() { none } else { report.unhandled(run, failures) }
  expect reported == expected.unhandled_report()
}

test "at every line, each entry is shown, with what a plain model says put it there" (seed: u64) {
  exercise = generated.exercise(seed)
  var run = Machine(generated.text_of(exercise))
  for snapshot in Model(exercise).snapshots {
    expect run.advance() is :printed(_)
    expect verdict.state_of_run(run, has_ended: false) == snapshot.description()
  }

  expect run.advance() is :finished
}

fn quoted_or_end(line: Text?) -> Text { line.map(each => "\"{each}\"") else "nothing more" }

// Checks all that's said about a prediction, apart from the answer to "Why not".
fn expect_true_verdict(model: Model, predicted: [Text]) {
  var at = 0
  while at < predicted.size and model.output.get(at) == predicted[at] { at += 1 }
  is_right = predicted == model.output[..]
  after = if at > 0 { ", after \"{predicted[at - 1]}\"" } else { "" }
  verdict = if is_right {
    "Your prediction is right: {at.with_noun("line", "lines")} of output, in that order."
  } else {
    """
      The first difference is at line {at + 1} of the output{after}.
        You predicted: {quoted_or_end(predicted.get(at))}
        It printed:    {quoted_or_end(model.output.get(at))}

      {model.queues_at(at)}
      """
  }

  result = run_command("check a.js -", input: predicted.join("\n"))
  expect result.exit_code == (if is_right { 0 } else { 1 }) and result.stderr == ""
  sections = result.stdout.trim_suffix("\n")
    .split_text("\n\n")
    .filter(each => not each.starts_with("Why not"))
  expect sections.join("\n\n")
    == verdict + (model.unhandled_report().map(listed => "\n\n{listed}") else "")
}

test "run and check give the model's output, first difference, queues and failures" (seed: u64)
    with scenarios {
  set_time_limit(120s)
  exercise = generated.exercise(seed)
  model = Model(exercise)
  output = model.output
  with_exercise(generated.text_of(exercise), () => {
    failures = model.unhandled_report()
    expect run_command("run a.js") == CommandResult {
      exit_code: if failures is none { 0 } else { 1 },
      stdout: "{output.join("\n")}\n",
      stderr: failures.map(each => "{each}\n") else "",
    }

    at = Sim.below(output.size)
    other = output[Sim.below(output.size)]
    expect_true_verdict(model, output)
    expect_true_verdict(model, output[..at])
    expect_true_verdict(model, output + [other])
    expect_true_verdict(model, output[..at] + output[at + 1..])
    expect_true_verdict(model, output[..at] + [other] + output[at + 1..])
  })
}

// Whether `rule` really is what puts the turn `later` after the turn `running`. A sentence that
// isn't listed here counts as untrue.
fn is_true_cause(
  rule: Str,
  running: Turn,
  later: Turn,
  is_queued: Bool,
  is_mid_turn: Bool,
) -> Bool {
  queues = (running.role.queue, later.role.queue)
  match rule {
    "Code runs straight on until it waits. Calling an async function or making a promise puts nothing off." =>
      later.number == running.number
    "A running function is interrupted only where it waits, so what's running now finishes first." =>
      is_queued
        and later.number != running.number
        and (is_mid_turn or later.origin?.by_number == running.number)
    "Promise callbacks run in the order that they joined the queue." =>
      is_queued and queues is (some(:promises), some(:promises)) and running.number < later.number
    "All ready promise callbacks run before the next timer." =>
      is_queued and queues is (some(:promises), some(:timers))
    "Timers fire in the order that they're due, and not the order that they were set." =>
      is_queued and queues is (some(:timers), some(:timers)) and running.due < later.due
    "Timers that are due at the same time fire in the order that they were created." => is_queued
      and queues is (some(:timers), some(:timers))
      and running.due == later.due
      and running.number < later.number
    "Nothing can run until it has joined a queue and reached the front." => not is_queued
    else => false
  }
}

// Where a turn is at the difference, or else what will queue it.
fn whereabouts(later: Turn, snapshot: Snapshot) -> Text {
  if snapshot.place_of(later.number) is some(place) { return "It comes from {place}." }
  var lines: List<Text> = ["It comes from a turn that isn't in either queue yet:"]
  lines.append(later.description())
  origin = later.origin else panic("only the script has no origin, and it runs first")
  if snapshot.place_of(origin.by_number) is some(place) {
    lines.push("So it has to wait for {place}.")
  }

  lines.join("\n")
}

// The model prints the predicted line at index `found`, which is after the difference at `at`.
fn expect_true_of_later_line(answer: Str, model: Model, at: Int, found: Int) {
  running = model.snapshots[at].running
  later = model.snapshots[found].running
  is_queued = later.lines_before <= at
  var lines = answer.lines()
  if not is_queued {
    expect lines.pop() == "To see the turns that lead to it, use trace with --why {found + 1}."
  }

  expect lines[0]
    == "It's printed later, as line {found + 1} of the output, at {model.snapshots[found].now} ms."
  expect lines[1..lines.size - 1].join("\n") == whereabouts(later, model.snapshots[at])
  is_mid_turn = model.snapshots.get(at - 1)?.running.number == running.number
  expect is_true_cause(lines[lines.size - 1], running, later, is_queued, is_mid_turn)
}

// Predicts the first `at` lines rightly, and then `guess`.
fn expect_true_answer(exercise: Body, model: Model, at: Int, guess: Str) {
  if model.output.get(at) == guess { return }
  answer = why_not(generated.text_of(exercise), "{model.output[..at].join("\n")}\n{guess}")
  if model.output[at..].find_where(line => line == guess) is some(ahead) {
    expect_true_of_later_line(answer, model, at, at + ahead)
  } else if model.output.find_last_where(line => line == guess) is some(index) {
    expect answer == "It was printed as line {index + 1} of the output, and isn't printed again."
  } else {
    expect answer == `
      The exercise never prints that line.
      Check its spelling, whether its code prints a different value, and whether its code ever runs.
      `
  }
}

test "the answer to a wrong prediction is true of the model's run" (seed: u64) with scenarios {
  set_time_limit(120s)
  exercise = generated.exercise(seed)
  model = Model(exercise)
  with_exercise("", () => {
    for at, snapshot in model.snapshots {
      // The next turn's first line is the likeliest mistake, and brings out the rules about queues.
      next = at
        + (model.snapshots[at..].find_where(each => each.running.number != snapshot.running.number)
          else 0)

      // This line's code may print it, or print another time, or never run.
      invented =
        "{1 + Sim.below(exercise[exercise.size - 1].line)} at {Sim.below(3) * 5} with undefined"
      any_line = model.output[Sim.below(model.output.size)]
      guesses: List<Text> = [model.output[next], any_line, invented]
      expect_true_answer(exercise, model, at, sim.one_of(guesses))
    }
  })
}

fn small_action() -> Action {
  each(Action.print(1), Action.print(2), Action.wait(:sleep(0)))
}

test "the answer to a wrong prediction is true wherever a line is repeated, or is missing"
    with scenarios {
  exercise =
    generated.flat_exercise([small_action(), small_action(), small_action(), small_action()])
  model = Model(exercise)
  with_exercise("", () => {
    for at in 0..=model.output.size {
      for guess in ["1 at 0 with undefined", "2 at 0 with undefined", "1 at"] {
        expect_true_answer(exercise, model, at, guess)
      }
    }
  })
}

fn whole_trace(model: Model) -> CommandResult {
  var parts = model_turns.sections(model.taken)
  parts.push("The exercise ended at {model.now} ms, with nothing left to run.")
  if model.waiting_report() is some(listed) { parts.push(listed) }
  failures = model.unhandled_report()
  if failures is some(listed) { parts.push(listed) }
  CommandResult {
    exit_code: if failures is none { 0 } else { 1 },
    stdout: "{parts.join("\n\n")}\n",
  }
}

test "a trace is the model's run" (seed: u64) with scenarios {
  set_time_limit(120s)
  exercise = generated.exercise(seed)
  with_exercise(generated.text_of(exercise), () => {
    expect run_command("trace a.js") == whole_trace(Model(exercise))
  })
}

fn stopped_trace(shown: [Taken], ms: Int) -> CommandResult {
  var parts = model_turns.sections(shown) + ["Stopped after {ms} ms.", queues_left(shown)]
  if shown.last()?.failures_so_far() is some(listed) { parts.push(listed) }
  CommandResult { stdout: "{parts.join("\n\n")}\n" }
}

test "--until shows the model's turns up to that time, unchanged, and its failures then" (seed: u64)
    with scenarios {
  set_time_limit(120s)
  exercise = generated.exercise(seed)
  model = Model(exercise)
  with_exercise(generated.text_of(exercise), () => {
    for ms in 0..=model.now + 1 {
      shown = model.taken.filter(taken => taken.start <= ms)
      expected = if shown.size == model.taken.size {
        whole_trace(model)
      } else {
        stopped_trace(shown, ms)
      }

      expect run_command("trace a.js --until {ms}") == expected
    }
  })
}

test "--why shows the model's turns that lead to each line, unchanged" (seed: u64) with scenarios {
  set_time_limit(120s)
  exercise = generated.exercise(seed)
  model = Model(exercise)
  every_turn = model_turns.sections(model.taken)
  with_exercise(generated.text_of(exercise), () => {
    for index, snapshot in model.snapshots {
      var shown = List<Text>()
      var next = model.taken.find_where(taken => taken.turn.number == snapshot.running.number)
      while next is some(at) {
        shown.insert(0, every_turn[at])
        next = model.taken[at].turn.queuer(model.taken)
      }

      expect run_command("trace a.js --why {index + 1}")
        == CommandResult { stdout: "{shown.join("\n\n")}\n" }
    }
  })
}
