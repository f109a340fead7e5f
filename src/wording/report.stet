// What's said of a run as a whole: that it ended, that it may never end, and what it left
// unhandled.
import printf
import ../machine { Machine, Unhandled }
import ./excerpt { code_at }
import ./explanation { name }

pub fn ended(run: Machine) -> Text {
  "The exercise ended at {run.queues.now_ms} ms, with nothing left to run."
}

pub fn still_running(run: Machine) -> Text {
  """
    This exercise has taken {run.steps_taken.with_commas()} steps, and may never end. Press Ctrl-C to stop it.
      It's running {name(run.running.turn.label)}, and the clock is at {run.queues.now_ms} ms.
      Waiting: {run.queues.ready.size} in the promise queue, and {run.queues.timers.size} in the timer queue.
    """
}

pub fn unhandled(run: Machine, failures: [Unhandled], has_ended: Bool = true) -> Text {
  heading = if has_ended {
    "{failures.size.with_noun("failure was", "failures were")} left unhandled:"
  } else {
    "{failures.size.with_noun("failure is", "failures are")} unhandled so far:"
  }

  var lines: List<Text> = [heading]
  for each in failures {
    lines.push("  {printf.replace_control_chars(run.show(each.failure.reason))}")
    lines.push("    It failed at {each.failure.time_ms} ms, on {code_at(run, each.failure.site)}")
    lines.push(match each.promise_site {
      some(site) => "    Nothing handles the promise from {code_at(run, site)}"
      none => "    Nothing caught it."
    })
  }

  lines.join("\n")
}
