import ../value { string }

// Characters that take no columns or two, that join their neighbors, or that are replaced.
table Sample | text: Str {
  letter     | "a"
  space      | " "
  urdu       | "آ"
  wide       | "字"
  accent     | "\u{301}"
  unseen     | "\u{200B}"
  joiner     | "\u{200D}"
  person     | "👩"
  joined     | "👩\u{200D}"
  skin_tone  | "\u{1F3FD}"
  heart      | "\u{2764}"
  as_emoji   | "\u{FE0F}"
  flag_half  | "\u{1F1F5}"
  tab        | "\t"
  escape     | "\u{1B}"
}

type Times = Int where 0 <= it <= 70
type Runs = List<(Sample, Times)> where it.size <= 8

fn text_of(runs: [(Sample, Times)]) -> Text {
  runs.map(((sample, times)) => sample.text.repeat(times)).join("")
}

fn cut_plainly(whole: Str) -> Text { unicode.truncate(printf.replace_control_chars(whole), 64) }

fn expect_cut_as_if_whole(first: Str, second: Str) {
  code = "/*{first} {second}*/"
  run = Machine(code)
  expect of_values(run, [string(first)]) == cut_plainly(first)
  expect of_values(run, [string(first), string(second)]) == cut_plainly("{first}, {second}")
  expect of_code(run, Span { line: 1, start: 0, end: code.size })
    == cut_plainly(code.words().list().join(" "))
}

test "an excerpt is what cutting the whole text would give" (first: Runs, second: Runs) {
  expect_cut_as_if_whole(text_of(first), text_of(second))
}

test "an excerpt is cut as the whole text would be, whichever two characters meet at its end" {
  meeting = each(Sample.all).text + each(Sample.all).text
  for columns in 60..=65 {
    // These take no columns, and put the meeting where the first look at the text stops.
    for accents in 26..=34 {
      start = "a{"\u{301}".repeat(accents)}{"a".repeat(columns - 1)}"
      expect_cut_as_if_whole("{start}{meeting}", "b")
    }
  }
}

test "characters that take no columns are all shown, however many there are" {
  many = "a{"\u{301}".repeat(5000)}b"
  expect of_values(Machine(""), [string(many)]) == many
}
