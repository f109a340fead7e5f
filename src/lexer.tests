fn spellings(text: Str) -> Text { tokenize(text).map(token => token.spelling).join(" ").trim() }

fn kinds(text: Str) -> List<Kind> { tokenize(text).map(token => token.kind) }

fn complaint(text: Str) -> Text {
  _ = tokenize(text) catch mistake { return "line {mistake.site.line}: {mistake.message}" }
  "none"
}

test spellings {
  "a.then(x=>x+1)"          => "a . then ( x => x + 1 )"
  "a!==b<=c++"              => "a !== b <= c ++"
  "a // one\n/* two\n */ b" => "a b"
  "\u{FEFF}a\r\n"           => "a"
}

test "numbers and strings hold their values" {
  expect kinds("1_000 2.5 1e3") == [:number(1000.0), :number(2.5), :number(1000.0), :end]
  expect kinds(`"a\n\"" 'سلام'`) == [:string("a\n\""), :string("سلام"), :end]
}

test "a template is cut around its expressions, which can have braces of their own" {
  expect kinds("`a$\{ \{} }b$\{x}c`") == [
    :template_start("a"),
    :symbol,
    :symbol,
    :template_middle("b"),
    :word,
    :template_end("c"),
    :end,
  ]
}

test "a token knows its line, and whether it's the first there" {
  tokens = tokenize("a b\n\n  c")
  expect tokens.map(token => token.span.line) == [1, 1, 3, 3]
  expect tokens.map(token => token.starts_line) == [false, false, true, false]
}

test complaint {
  "\n'open\n'" => "line 2: this string is never closed"
  "`open"      => "line 1: this string is never closed"
  "/* open"    => "line 1: this comment is never closed"
  "100ms"      => "line 1: `100ms` isn't a decimal number"
  "010"        => "line 1: `010` isn't a decimal number"
  "“hello”"    => "line 1: `“` isn't part of the exercise language"
  `"\x41"`     => "line 1: the escape `\\x` isn't part of the exercise language"
}
