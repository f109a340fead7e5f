// Reads the text of an exercise, which is a small part of JavaScript.
part expressions, statements, functions

import ./lexer { Token }
import ./rope { Rope }
import ./source { Mistake, Span, unsupported }
import ./syntax {
  Binding, Block, Loop, Pattern, Change, Form, Node, NodeId, Operator, Prefix, Program,
  ShortCircuit, Target,
}
import ./value

const keywords = """
  async await break catch const continue else false finally for function if let new null return
  throw true try typeof undefined var while
  """

// JavaScript has these, so they get a better message than "unexpected".
const left_out = """
  == != ... ?. ** arguments case class debugger default delete do enum export extends import in
  instanceof super switch this void with yield
  """

// These only appear before a dot, and `console.log` is read as one name.
const namespaces = "console Date Promise"

type Parser {
  tokens: List<Token>,
  position: Size = 0,
  program: Program = Program {},
  scopes: List<Scope> = [],
  context: Context = Context {},
  declared_names: Set<Text> = Set(),
  used_names: Map<Text, Span> = Map(),  // With the first use of each.
  uncalled: List<NodeId> = [],          // Names such as `Promise.all`, until their call is read.
}

// What the code that's being read is allowed to do.
type Context { can_break: Bool = false, can_return: Bool = false, can_wait: Bool = true }

// A block that is still being read.
type Scope {
  declared: Map<Text, Binding> = Map(),
  holds_vars: Bool = false,
  passing_vars: Set<Text> = Set(),  // They're declared in this block, and held by one around it.
}

// Starts a program from an object of functions, and returns those by name.
pub fn parse_library(text: Str) -> (Program, Map<Text, NodeId>) {
  var parser = Parser { tokens: lexer.tokenize(text) }
  root = parser.expression()
  :apply(:object(names), functions) =
    parser.program.nodes[root].form else panic("the library is one object")
  var by_name = Map<Text, NodeId>()
  for index, name in names { by_name[name.text()] = functions[index] }
  (Program { ..parser.program, library_size: parser.program.nodes.size }, by_name)
}

// Adds an exercise to the library, and returns the whole program and its main script. `built_in`
// has the names that need no declaration.
pub fn parse(text: Str, take library: Program, built_in: [Text]) -> (Program, NodeId) {
  var parser = Parser { tokens: lexer.tokenize(text), program: library }
  script = parser.script() catch TooDeep(_) {
    fail Mistake { site: parser.peek().span, message: "this is nested too deeply" }
  }

  // A typing mistake would otherwise become a failure that the exercise could catch and hide.
  for name, site in parser.used_names {
    if not parser.declared_names.has(name) and not built_in.has(name) {
      fail Mistake { site, message: "`{name}` isn't declared, and isn't built in" }
    }
  }

  if parser.uncalled.first() is some(id) {
    Node { form: :variable(name), site } =
      parser.program.nodes[id] else panic("only names are listed")
    fail unsupported(site, "using `{name}` without calling it")
  }

  (parser.program, script)
}

fn is_listed(word: Str, list: Str) -> Bool { list.words().any(listed => listed == word) }

fn Parser.add(edit self, take form: Form, site: Span) -> NodeId {
  @program.nodes.push(Node { form, site })
  NodeId.at(@program.nodes, @program.nodes.size - 1)
}

// The `:end` token stands for everything past the end.
fn Parser.peek(self, ahead: Size = 0) -> read Token {
  @tokens[min(@position + ahead, @tokens.size - 1)]
}

fn Parser.is_at(self, spelling: Str) -> Bool { @peek().spelling == spelling }

fn Parser.advance(edit self) -> ignorable Token {
  token = copy @peek()
  @position += 1
  token
}

fn Parser.eat(edit self, spelling: Str) -> Bool {
  if not @is_at(spelling) { return false }
  @advance()
  true
}

// For a keyword that JavaScript needs on the same line as what follows it.
fn Parser.eat_within_line(edit self, keyword: Str) -> Bool {
  if @is_at(keyword) and @peek(1).starts_line {
    fail Mistake { site: @peek().span, message: "a line can't end after `{keyword}`" }
  }

  @eat(keyword)
}

fn Parser.skip(edit self, spelling: Str) {
  if not @eat(spelling) { fail @expected("`{spelling}`") }
}

// From `first` to the end of the last token that was read.
fn Parser.span_from(self, first: Span) -> Span {
  Span { ..first, end: @tokens[@position - 1].span.end }
}

fn Parser.expected(self, wanted: Str) -> Mistake {
  token = @peek()
  if is_listed(token.spelling, left_out) { return unsupported(token.span, "`{token.spelling}`") }
  found = match token.kind {
    :end => "the end of the exercise"
    :string(_) | :template_start(_) => "a string"
    :template_middle(_) | :template_end(_) => "`}`"
    :word | :symbol | :number(_) => "`{token.spelling}`"
  }

  Mistake { site: token.span, message: "expected {wanted}, but found {found}" }
}

fn Parser.is_at_name(self) -> Bool {
  token = @peek()
  token.kind is :word
    and not [keywords, left_out, namespaces].any(list => is_listed(token.spelling, list))
}

fn Parser.name(edit self) -> Text {
  if not @is_at_name() { fail @expected("a name") }
  @advance().spelling
}

// Any word can name a property, as `catch` does.
fn Parser.property_name(edit self) -> Text {
  if @peek().kind is not :word { fail @expected("a name") }
  @advance().spelling
}

// After an item of a list. The last one needs no comma.
fn Parser.skip_comma(edit self, closer: Str) {
  if not @is_at(closer) and not @eat(",") { fail @expected("`,` or `{closer}`") }
}
