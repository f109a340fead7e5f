import ./generated
import ./helpers { run_to_end }
import ./model { Model }
import ./report

test "generated exercises print, and leave unhandled, what a plain model does" (seed: u64) {
  exercise = generated.exercise(seed)
  var run = Machine(generated.text_of(exercise)), output = List<Text>()
  run_to_end(edit run, line => output.push(line))
  expected = Model(exercise)
  expect output == expected.output
  failures = run.unhandled()
  reported: Text? = if failures.is_empty() { none } else { report.unhandled(run, failures) }
  expect reported == expected.unhandled_report()
}
