import ./machine { Machine }

// Everything that an exercise prints, and then each failure that it leaves unhandled, with " | "
// between them.
pub fn outcome(text: Str) -> Text {
  var parts = List<Text>()
  {
    var run = Machine(text)
    while run.advance() is :printed(line) { parts.push(line) }
    for unhandled in run.unhandled() {
      failure = unhandled.failure
      parts.push("unhandled on line {failure.site.line}: {run.show(failure.reason)}")
    }
  } catch mistake {
    parts.push("mistake on line {mistake.site.line}: {mistake.message}")
  }

  parts.join(" | ")
}
