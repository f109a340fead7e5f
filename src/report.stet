// The wording of what the command tells its user.
import printf
import unicode
import ./machine { Machine }
import ./source { Span }
import ./value { Failure }

const excerpt_columns = 64

// A piece of the exercise, cut down to fit on one line.
pub fn excerpt(text: Str, site: Span) -> Text {
  one_line = text[site.start..site.end].words().list().join(" ")
  unicode.truncate(printf.replace_control_chars(one_line), excerpt_columns)
}

pub fn unhandled(text: Str, run: Machine, failures: [Failure]) -> Text {
  var lines: List<Text> = [
    "{failures.size.with_noun("failure was", "failures were")} left unhandled:",
  ]
  for failure in failures {
    lines.push("  {printf.replace_control_chars(run.show(failure.reason))}")
    lines.push(
      "    from line {failure.site.line}, at {failure.time_ms} ms: {excerpt(text, failure.site)}"
    )
  }

  lines.join("\n")
}
