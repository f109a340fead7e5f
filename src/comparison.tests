fn compared(predicted: Str, printed: Str) -> (Bool, Int) {
  var comparison = Comparison(prediction_lines(predicted))
  for line in prediction_lines(printed) { comparison.add_printed(line) }
  (comparison.is_right(), comparison.matched)
}

test compared {
  "a\nb", "a\nb"       => (true, 2)
  "", ""               => (true, 0)
  "a\nb\nc", "a\nx\nc" => (false, 1)
  "a\nb", "a\nx\nb"    => (false, 1)
  "a", "a\na"          => (false, 1)
  "a\na", "a"          => (false, 1)
  "A", "a"             => (false, 0)
}

test "a prediction can come from any editor" {
  expect prediction_lines("\u{FEFF}  a  b \r\n\r\n\u{A0}سلام\n") == ["a  b", "سلام"]
}
