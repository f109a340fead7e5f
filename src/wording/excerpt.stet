// Cuts code or values down to fit on one line, and reads no more of them than that needs.
import printf
import unicode
import ../machine { Machine }
import ../source { Span }
import ../value { Value }

const excerpt_columns = 64

// This much of a line usually fills those columns. Some characters take none, so it may not.
const first_look_bytes = 128

type LineStart { text: Text, is_whole: Bool }

// Stops the writing of values, once there's as much of their line as was asked for.
type Enough {}

pub fn of_code(run: Machine, site: Span) -> Text {
  cut_to_fit(bytes => start_of_code(run.text[site.start..site.end], bytes))
}

pub fn code_at(run: Machine, site: Span) -> Text { "line {site.line}: {of_code(run, site)}" }

pub fn of_values(run: Machine, values: [Value]) -> Text {
  cut_to_fit(bytes => start_of_values(run, values, bytes))
}

fn start_of_code(code: Str, bytes: Int) -> LineStart {
  LineStart { text: code.first_bytes(bytes).words().list().join(" "), is_whole: bytes >= code.size }
}

fn start_of_values(run: Machine, values: [Value], bytes: Int) -> LineStart {
  var line = ""
  for index, each in values {
    if index > 0 { line.add(", ") }
    run.write(each, piece => {
      line.add(piece)
      if line.size >= bytes { fail Enough {} }
    }) catch Enough(_) {
      line.truncate(line.first_bytes(bytes).size)
      return LineStart { text: line, is_whole: false }
    }
  }

  LineStart { text: line, is_whole: true }
}

// Looks at more and more bytes of a line, until the rest can't change where it's cut.
fn cut_to_fit(look_at: fn(Int) -> LineStart) -> Text {
  var bytes = first_look_bytes
  loop {
    start = look_at(bytes)
    if start.is_whole or overflows(start.text) { return shortened(start.text) }
    bytes *= 2
  }
}

// Whether a line that starts like this is cut, at a place that the rest of it can't change. The
// last character is left out, since what follows may join it and change its width.
fn overflows(start: Str) -> Bool {
  safe = printf.replace_control_chars(start)
  unicode.display_width(safe[..unicode.grapheme_start(safe, safe.size - 1)]) > excerpt_columns
}

fn shortened(line: Str) -> Text {
  unicode.truncate(printf.replace_control_chars(line), excerpt_columns)
}
