// Splits the text of an exercise into tokens.
import scan
import unicode
import ./source { Mistake, Span, unsupported }

pub type Kind =
  | word  // A name or a keyword.
  | symbol
  | number(F64)
  | string(Text)
  | template_start(Text)   // `text${
  | template_middle(Text)  // }text${
  | template_end(Text)     // }text`
  | end

pub data Token {
  kind: Kind,
  spelling: Text,
  span: Span,
  starts_line: Bool,  // A statement can end here without a semicolon.
}

const digits = ascii_set("0123456789_")
const word_bytes = ascii_set_where(c => c is 'a'..='z' | 'A'..='Z' | '0'..='9' | '_' | '$')

// A symbol comes before any that it starts with. Some are only here to be refused by name.
const symbols = """
  === !== ... == != <= >= => && || ?? ?. ++ -- += -= *= /= %= **
  ( ) [ ] \{ } , ; : . ? ! = < > + - * / %
  """

type Brace = plain | in_template

type Lexer { input: scan.Scanner, lines: scan.LineIndex, open_braces: List<Brace> = [] }

// The last token is always `:end`.
pub fn tokenize(text: Str) -> List<Token> {
  var lexer = Lexer {
    input: scan.new(text, scan.Comments { line: "//", open: "/*", close: "*/" }),
    lines: scan.LineIndex.new(text),
  }

  if other_line_ending(text) is some(at) {
    site = Span { line: lexer.lines.line_at(at), start: at, end: at }
    fail unsupported(site, "a line ending other than LF or CR LF")
  }

  _ = lexer.input.eat("\u{FEFF}")
  var tokens = List<Token>()
  loop {
    token = lexer.next_token()
    is_last = token.kind is :end
    tokens.push(token)
    if is_last { return tokens }
  }
}

// JavaScript ends a line, and so a comment, at each of these too.
fn other_line_ending(text: Str) -> Size? {
  for (at, each) in unicode.char_indices(text) {
    if each is '\u{2028}' | '\u{2029}' or (each == '\r' and text.get(at + 1) != '\n') { return at }
  }

  none
}

fn Lexer.next_token(edit self) -> Token {
  previous_end = @input.offset()
  _ = @input.skip_to_token()
  starts_line = @input.text_since(previous_end).has('\n')
  start = @input.offset()
  kind = @read_kind(start)
  Token { kind, spelling: @input.text_since(start), span: @span_since(start), starts_line }
}

fn Lexer.read_kind(edit self, start: Size) -> Kind {
  first = @input.peek_byte() else return :end
  if first.is_digit() { return :number(@read_number(start)) }
  if not @input.eat_while(word_bytes).is_empty() { return :word }
  if @input.eat("\"") { return :string(@read_string(start, '"')) }
  if @input.eat("'") { return :string(@read_string(start, '\'')) }
  if @input.eat("/*") { fail @mistake(start, "this comment is never closed") }

  if @input.eat("`") {
    (text, is_last) = @read_template_text(start)
    return if is_last { :string(text) } else { :template_start(text) }
  }

  if first == '{' { @open_braces.push(:plain) }
  if first == '}' and @open_braces.pop() == :in_template {
    _ = @input.eat("}")
    (text, is_last) = @read_template_text(start)
    return if is_last { :template_end(text) } else { :template_middle(text) }
  }

  for symbol in symbols.words() {
    if @input.eat(symbol) { return :symbol }
  }

  _ = @input.next()
  fail unsupported(@span_since(start), "`{@input.text_since(start)}`")
}

fn Lexer.read_number(edit self, start: Size) -> F64 {
  @input.skip_while(digits)
  if @input.eat(".") { @input.skip_while(digits) }
  if @input.eat("e") or @input.eat("E") { _ = @input.eat("-") or @input.eat("+") }
  @input.skip_while(word_bytes)
  written = @input.text_since(start)

  // JavaScript reads a number such as 010 as octal.
  is_octal = written.size > 1 and written[0] == '0' and digits.has(written[1])
  if not is_octal
      and has_separators_between_digits(written)
      and written.replace("_", "").to_float() is some(number) {
    return number
  }

  fail @mistake(start, "`{written}` isn't a decimal number")
}

fn has_separators_between_digits(number: Str) -> Bool {
  for at, byte in number.bytes {
    if byte == '_' and not [at - 1, at + 1].all(side => number.get(side)?.is_digit() == true) {
      return false
    }
  }

  true
}

fn Lexer.read_string(edit self, start: Size, quote: Char) -> Text {
  var text = ""
  while @input.next() is some(next) and next != '\n' {
    if next == quote { return text }
    text.push_char(if next == '\\' { @read_escape() } else { next })
  }

  fail @mistake(start, "this string is never closed")
}

// Reads up to the next `${` or the closing backtick, and says whether it was the backtick.
fn Lexer.read_template_text(edit self, start: Size) -> (Text, Bool) {
  var text = ""
  while not @input.eat("$\{") {
    match @input.next() else fail @mistake(start, "this string is never closed") {
      '`' => return (text, true)
      '\\' => text.push_char(@read_escape())
      '\r' => {}  // A file's line endings don't change its strings.
      other => text.push_char(other)
    }
  }

  @open_braces.push(:in_template)
  (text, false)
}

// The backslash has been read.
fn Lexer.read_escape(edit self) -> Char {
  start = @input.offset() - 1
  match @input.next() {
    some('n') => '\n'
    some('t') => '\t'
    some(escaped) if escaped is '\\' | '"' | '\'' | '`' | '$' => escaped
    else => fail unsupported(@span_since(start), "the escape `{@input.text_since(start)}`")
  }
}

fn Lexer.span_since(self, start: Size) -> Span {
  Span { line: @lines.line_at(start), start, end: @input.offset() }
}

fn Lexer.mistake(self, start: Size, message: Str) -> Mistake {
  Mistake { site: @span_since(start), message }
}
