// The wording of what the command tells its user.
import printf
import ../comparison { Comparison }
import ../machine { Machine, Unhandled }
import ./excerpt { code_at }

// `printed` is the real line at the difference, or none if the output had ended.
pub fn verdict(compared: Comparison, printed: Text?) -> Text {
  if compared.is_right() {
    return "Your prediction is right: {compared.matched.with_noun("line", "lines")} of output, in that order."
  }

  after = compared.predicted.get(compared.matched - 1).map(line => ", after {quoted(line)}") else ""
  """
    The first difference is at line {compared.matched + 1} of the output{after}.
      You predicted: {quoted_or_end(compared.next_predicted())}
      It printed:    {quoted_or_end(printed)}
    """
}

pub fn quoted(line: Str) -> Text { "\"{printf.replace_control_chars(line)}\"" }

fn quoted_or_end(line: Text?) -> Text { line.map(quoted) else "nothing more" }

pub fn unhandled(run: Machine, failures: [Unhandled], has_ended: Bool = true) -> Text {
  heading = if has_ended {
    "{failures.size.with_noun("failure was", "failures were")} left unhandled:"
  } else {
    "{failures.size.with_noun("failure is", "failures are")} unhandled so far:"
  }

  var lines: List<Text> = [heading]
  for each in failures {
    lines.push("  {printf.replace_control_chars(run.show(each.failure.reason))}")
    lines.push("    It failed at {each.failure.time_ms} ms, on {code_at(run, each.failure.site)}")
    lines.push(match each.promise_site {
      some(site) => "    Nothing handles the promise from {code_at(run, site)}"
      none => "    Nothing caught it."
    })
  }

  lines.join("\n")
}
