// Cuts code or values down to fit on one line, and reads no more of them than that needs.
import printf
import unicode
import ../machine { Machine }
import ../source { Span }
import ../value { Value }

const excerpt_columns = 64

// This much of a line usually fills those columns. Some characters take none, so it may not.
const first_look_bytes = 128

// Stops the writing of a line whose rest would be cut off.
type Enough {}

pub fn of_code(run: Machine, site: Span) -> Text {
  cut_to_fit(add => write_words(run.text[site.start..site.end], add))
}

pub fn code_at(run: Machine, site: Span) -> Text { "line {site.line}: {of_code(run, site)}" }

pub fn of_values(run: Machine, values: [Value]) -> Text {
  cut_to_fit(add => {
    for index, each in values {
      if index > 0 { add(", ") }
      run.write(each, add)
    }
  })
}

// Leaves one space between words. A long word is written in pieces, since finding its end would
// mean reading all of it.
fn write_words<E>(code: Str, add: fn(Str) fails E) {
  var rest = code.trim()
  while rest.first_bytes(first_look_bytes).words().first() is some(piece) {
    add(piece)
    after = rest[piece.size..]
    rest = after.trim_start()
    if rest.size < after.size { add(" ") }
  }
}

// `write` passes on a line in short pieces, and is stopped once the rest would be cut off.
fn cut_to_fit(write: fn(fn(Str) fails Enough) fails Enough) -> Text {
  var line = "", look_bytes = first_look_bytes
  write(piece => {
    line.add(piece)
    while line.size >= look_bytes {
      if overflows(line.first_bytes(look_bytes)) { fail Enough {} }
      look_bytes *= 2
    }
  }) catch Enough(_) {
    return shortened(line.first_bytes(look_bytes))
  }

  shortened(line)
}

// Whether a line that starts like this is cut, at a place that the rest of it can't change. The
// last character is left out, since what follows may join it and change its width.
fn overflows(start: Str) -> Bool {
  safe = printf.replace_control_chars(start)
  unicode.display_width(safe[..unicode.grapheme_start(safe, safe.size - 1)]) > excerpt_columns
}

fn shortened(line: Str) -> Text {
  unicode.truncate(printf.replace_control_chars(line), excerpt_columns)
}
