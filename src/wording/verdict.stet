// What `check` says of a prediction, and of where the run stands at the first difference.
import ../comparison { Comparison }
import ../machine { Machine }
import ./excerpt { code_at }
import ./explanation { entry, name }
import ./layout { indented, quoted }
import ./report

// `printed` is the real line at the difference, or none if the output had ended.
pub fn summary(compared: Comparison, printed: Text?) -> Text {
  if compared.is_right() {
    return "Your prediction is right: {compared.matched.with_noun("line", "lines")} of output, in that order."
  }

  after = compared.predicted.get(compared.matched - 1).map(line => ", after {quoted(line)}") else ""
  """
    The first difference is at line {compared.matched + 1} of the output{after}.
      You predicted: {quoted_or_end(compared.next_predicted())}
      It printed:    {quoted_or_end(printed)}
    """
}

fn quoted_or_end(line: Text?) -> Text { line.map(quoted) else "nothing more" }

pub fn state_of_run(run: Machine, has_ended: Bool) -> Text {
  present = if has_ended { report.ended(run) } else { running(run) }
  "{present}\n\n{explanation.queues(run, :by_code)}"
}

fn running(run: Machine) -> Text {
  label = run.running.turn.label
  described = run.running.origin.map(origin => entry(run, label, origin)) else name(label)
  """
    Running now, at {run.queues.now_ms} ms:
      {indented(described, 2)}
      It has reached {code_at(run, run.site)}
    """
}
