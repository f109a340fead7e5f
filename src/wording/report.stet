// The wording of what the command tells its user.
import printf
import unicode
import ../comparison { Comparison }
import ../machine { Machine, Unhandled }
import ../source { Span }
import ../value { Value }

const excerpt_columns = 64

// This much of a line usually fills those columns. Some characters take none, so it may not.
const first_look_bytes = 128

// Stops the writing of a line whose rest would be cut off.
type Enough {}

// A piece of the exercise, cut down to fit on one line.
pub fn excerpt(run: Machine, site: Span) -> Text {
  code = run.text[site.start..site.end]
  var size = first_look_bytes
  loop {
    line = code.first_bytes(size).words().list().join(" ")
    if size >= code.size or overflows(line) { return shortened(line) }
    size *= 2
  }
}

// Values with commas between them, cut down in the same way.
pub fn values_excerpt(run: Machine, values: [Value]) -> Text {
  var line = "", size = first_look_bytes
  for index, each in values {
    if index > 0 { line.add(", ") }
    run.write(each, piece => {
      line.add(piece)
      while line.size >= size {
        if overflows(line.first_bytes(size)) { fail Enough {} }
        size *= 2
      }
    }) catch Enough(_) {
      return shortened(line.first_bytes(size))
    }
  }

  shortened(line)
}

// Whether a line that starts like this is cut, at a place that the rest of it can't change. The
// last character is left out, since what follows may join it and change its width.
fn overflows(start: Str) -> Bool {
  safe = printf.replace_control_chars(start)
  unicode.display_width(safe[..unicode.grapheme_start(safe, safe.size - 1)]) > excerpt_columns
}

fn shortened(line: Str) -> Text {
  unicode.truncate(printf.replace_control_chars(line), excerpt_columns)
}

pub fn code_at(run: Machine, site: Span) -> Text { "line {site.line}: {excerpt(run, site)}" }

// `printed` is the real line at the difference, or none if the output had ended.
pub fn verdict(compared: Comparison, printed: Text?) -> Text {
  if compared.is_right() {
    return "Your prediction is right: {compared.matched.with_noun("line", "lines")} of output, in that order."
  }

  after = compared.predicted.get(compared.matched - 1).map(line => ", after {quoted(line)}") else ""
  """
    The first difference is at line {compared.matched + 1} of the output{after}.
      You predicted: {quoted_or_end(compared.next_predicted())}
      It printed:    {quoted_or_end(printed)}
    """
}

pub fn quoted(line: Str) -> Text { "\"{printf.replace_control_chars(line)}\"" }

fn quoted_or_end(line: Text?) -> Text { line.map(quoted) else "nothing more" }

pub fn unhandled(run: Machine, failures: [Unhandled], has_ended: Bool = true) -> Text {
  heading = if has_ended {
    "{failures.size.with_noun("failure was", "failures were")} left unhandled:"
  } else {
    "{failures.size.with_noun("failure is", "failures are")} unhandled so far:"
  }

  var lines: List<Text> = [heading]
  for each in failures {
    lines.push("  {printf.replace_control_chars(run.show(each.failure.reason))}")
    lines.push("    It failed at {each.failure.time_ms} ms, on {code_at(run, each.failure.site)}")
    lines.push(match each.promise_site {
      some(site) => "    Nothing handles the promise from {code_at(run, site)}"
      none => "    Nothing caught it."
    })
  }

  lines.join("\n")
}
