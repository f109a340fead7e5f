import ./machine { Machine }

// Everything that an exercise prints, and then each failure that it leaves unhandled, with " | "
// between them.
pub fn outcome(text: Str) -> Text {
  var parts = List<Text>()
  {
    var run = Machine(text)
    while next_line(edit run) is some(line) { parts.push(line) }
    for unhandled in run.unhandled() {
      failure = unhandled.failure
      parts.push("unhandled on line {failure.site.line}: {run.show(failure.reason)}")
    }
  } catch mistake {
    parts.push("mistake on line {mistake.site.line}: {mistake.message}")
  }

  parts.join(" | ")
}

// Collects garbage after each of the first steps, so that every test also shows that nothing is
// freed while it's in use.
pub fn next_line(edit run: Machine) -> Text? {
  loop {
    match run.advance(pause_at: if run.steps_taken < 2000 { run.steps_taken + 1 } else { none }) {
      :printed(line) => return line
      :noted(_) => panic("this run isn't traced")
      :paused => run.collect_garbage()
      :finished => return none
    }
  }
}
