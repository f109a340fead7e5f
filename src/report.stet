// The wording of what the command tells its user.
import printf
import unicode
import ./machine { Machine, Unhandled }
import ./source { Span }

const excerpt_columns = 64

// A piece of the exercise, cut down to fit on one line.
pub fn excerpt(text: Str, site: Span) -> Text {
  one_line = text[site.start..site.end].words().list().join(" ")
  unicode.truncate(printf.replace_control_chars(one_line), excerpt_columns)
}

fn code_at(text: Str, site: Span) -> Text { "line {site.line}: {excerpt(text, site)}" }

pub fn unhandled(text: Str, run: Machine, failures: [Unhandled]) -> Text {
  count = failures.size.with_noun("failure was", "failures were")
  var lines: List<Text> = ["{count} left unhandled:"]
  for each in failures {
    lines.push("  {printf.replace_control_chars(run.show(each.failure.reason))}")
    lines.push("    It failed at {each.failure.time_ms} ms, on {code_at(text, each.failure.site)}")
    lines.push(match each.promise_site {
      some(site) => "    Nothing handles the promise from {code_at(text, site)}"
      none => "    Nothing caught it."
    })
  }

  lines.join("\n")
}
