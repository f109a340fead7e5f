// Runs an exercise for a command. It alone numbers the lines of the output, so that a number from
// `check` means the same line to `trace --why`, and it warns of a run that may never end.
import io
import ./comparison
import ./machine { Event, Machine }
import ./wording/report

// A few seconds of work. This isn't a limit: the exercise carries on after the warning.
const steps_before_warning = 50_000_000

pub type Runner {
  pub readonly machine: Machine,
  pub readonly lines_printed: Int = 0,  // This is also the number of the latest line.
  has_warned: Bool = false,
}

pub fn Runner.new(text: Str, is_traced: Bool = false) -> Runner {
  Runner { machine: Machine(text, is_traced) }
}

// Goes back to the start of the exercise. A warning that has been given isn't given again.
pub fn Runner.restart(edit self) {
  @machine = Machine(@machine.text, @machine.tracing.is_on)
  @lines_printed = 0
}

// Returns none once the run has finished. A line is trimmed and counted, or skipped if it's blank.
pub fn Runner.next_event(edit self) -> Event? {
  loop {
    event = try @next_raw_event()
    :printed(line) = event else return event
    if comparison.significant(line) is some(part) {
      @lines_printed += 1
      return :printed(part)
    }
  }
}

pub fn Runner.next_line(edit self) -> Text? {
  loop {
    if (try @next_event()) is :printed(line) { return line }
  }
}

// The next line just as it was printed, even if it's blank. It isn't counted.
pub fn Runner.next_raw_line(edit self) -> Text? {
  loop {
    if (try @next_raw_event()) is :printed(line) { return line }
  }
}

fn Runner.next_raw_event(edit self) -> Event? {
  var event = @machine.advance(pause_at: if @has_warned { none } else { steps_before_warning })
  if event is :paused {
    print_aside(report.still_running(@machine))
    @has_warned = true
    event = @machine.advance()
  }

  if event is :finished { none } else { event }
}

// Prints to standard error, after all the output so far.
pub fn print_aside(text: Str) {
  _ = Stdout.flush()
  io.print_error(text)
}
