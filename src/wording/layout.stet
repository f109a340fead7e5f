// Quoting and indenting, for all of the wording.
import printf

pub fn quoted(line: Str) -> Text { "\"{printf.replace_control_chars(line)}\"" }

// Indents every line but the first.
pub fn indented(lines: Str, columns: Size) -> Text {
  lines.replace("\n", "\n{" ".repeat(columns)}")
}
