// What several files of tests share.
import server/scenarios { CommandResult, run_command, write_file }
import ./machine { Machine }
import ./main

// An exercise that takes this many is taken to be endless, and fails its test.
const most_steps = 200_000

// Everything that an exercise prints, and then each failure that it leaves unhandled, with " | "
// between them.
pub fn outcome(text: Str) -> Text {
  var parts = List<Text>()
  {
    var run = Machine(text)
    run_to_end(edit run, line => parts.push(line))
    for unhandled in run.unhandled() {
      failure = unhandled.failure
      parts.push("unhandled on line {failure.site.line}: {run.show(failure.reason)}")
    }
  } catch mistake {
    parts.push("mistake on line {mistake.site.line}: {mistake.message}")
  }

  parts.join(" | ")
}

// Collects garbage after each of the first steps, so that every test also shows that nothing is
// freed while it's in use.
pub fn run_to_end(edit run: Machine, on_line: fn(Str)) {
  loop {
    match run.advance(
      pause_at: if run.steps_taken < 2000 { run.steps_taken + 1 } else { most_steps }
    ) {
      :printed(line) => on_line(line)
      :noted(_) => panic("this run isn't traced")
      :paused if run.steps_taken == most_steps => panic("the exercise seems to be endless")
      :paused => run.collect_garbage()
      :finished => return
    }
  }
}

// In `scene`, a command runs the real main on a simulated machine, which has the exercise as a.js.
pub fn with_exercise(text: Str, scene: fn()) {
  scenarios.run(main.main, autostart: false, files: [("a.js", text)], scene)
}

// The code of a value of each kind. Only the last is a function.
pub fn any_value() -> Text {
  each(
    "undefined",
    "null",
    "false",
    "7",
    "'1'",
    "[]",
    "\{}",
    "\{ cause: 1 }",
    "sleep(1)",
    "() => 1",
  )
}

pub fn is_refusal(result: Str) -> Bool { result.ends_with("isn't part of the exercise language") }

// What check says about the predicted line, without the heading or any later section.
pub fn why_not(exercise: Str, prediction: Str) -> Text {
  write_file("a.js", exercise)
  output = run_command("check a.js -", input: prediction).stdout
  answer = output.cut_text("?\n").1 else panic("there's no explanation in {output}")
  answer.cut_text("\n\n").0.lines().map(line => line.trim()).join("\n")
}

// Expects check to exit with 1, and to give `answer` as its whole output.
pub fn expect_wrong(exercise: Str, prediction: Str, answer: Str) {
  with_exercise(exercise, () => {
    expect run_command("check a.js -", input: prediction)
      == CommandResult { exit_code: 1, stdout: "{answer}\n" }
  })
}
