part of parser

fn Parser.script(edit self) -> NodeId {
  first = @peek().span
  @scopes.push(Scope { holds_vars: true })
  var statements = List<NodeId>()
  while @peek().kind is not :end { statements.push(@statement_or_declaration()) }
  @close_scope([], statements, first)
}

// Reads statements in braces, and closes the scope that the caller opened for their parameters.
fn Parser.block_with(edit self, parameters: [Pattern]) -> NodeId {
  max_depth 1000

  first = @peek().span
  @skip("\{")
  var statements = List<NodeId>()
  while not @eat("}") {
    if @peek().kind is :end {
      fail Mistake { site: first, message: "this `\{` is never closed" }
    }

    statements.push(@statement_or_declaration())
  }

  @close_scope(parameters, statements, first)
}

fn Parser.block(edit self) -> NodeId {
  @scopes.push(Scope {})
  @block_with([])
}

fn Parser.close_scope(
  edit self,
  parameters: [Pattern],
  statements: [NodeId],
  site: Span,
) -> NodeId {
  scope = @scopes.pop() else panic("a scope is opened before it's closed")
  @add(:block(Block { parameters, declared: scope.declared, statements }), site)
}

// Several statements, or none, that stand for one.
fn Parser.sequence(edit self, statements: [NodeId]) -> NodeId {
  if statements is [only] { return only }
  @add(:block(Block { statements }), @peek().span)
}

fn Parser.statement_or_declaration(edit self) -> NodeId {
  if @is_at_function() { return @function_declaration() }
  binding = declared_binding(@peek().spelling) else return @statement()
  declaration = @declaration(binding)
  @end_statement()
  declaration
}

table declared_binding(keyword: Str) -> Binding? {
  "let"   => :changeable
  "const" => :constant
  "var"   => :hoisted
  else    => none
}

fn Parser.declaration(edit self, binding: Binding) -> NodeId {
  @advance()
  var parts = List<NodeId>()
  loop {
    first = @peek().span
    pattern = @pattern(binding)

    if @is_at("=") or binding is :constant or pattern is :items(_) {
      @skip("=")
      initial = @expression()
      parts.push(@add(:apply(:initialize(pattern), [initial]), @span_from(first)))
    } else if binding is :changeable {
      initial = @add(:literal(:undefined), first)
      parts.push(@add(:apply(:initialize(pattern), [initial]), first))
    }

    if not @eat(",") { return @sequence(parts) }
  }
}

// Reads `name` or `[first, second]`.
fn Parser.pattern(edit self, binding: Binding) -> Pattern {
  site = @peek().span
  if not @eat("[") {
    name = @name()
    @declare(name, binding, site)
    return :name(name)
  }

  var names = List<Text>()
  while names.is_empty() or not @eat("]") {
    name = @name()
    @declare(name, binding, site)
    names.push(name)
    @skip_comma("]")
  }

  :items(names)
}

fn Parser.declare(edit self, name: Str, binding: Binding, site: Span) {
  @declared_names.add(name)
  if binding is :hoisted { return @declare_var(name, site) }
  edit scope = @scopes[@scopes.size - 1]
  if scope.declared.has(name) or scope.passing_vars.has(name) { fail already_declared(name, site) }
  scope.declared[name] = binding
}

// A `var` belongs to its whole function, and can be declared again.
fn Parser.declare_var(edit self, name: Str, site: Span) {
  for depth in reverse 0..@scopes.size {
    edit scope = @scopes[depth]
    if scope.holds_vars and scope.declared.get(name) is not some(:changeable | :constant) {
      if not scope.declared.has(name) { scope.declared[name] = :hoisted }
      return
    }

    if scope.declared.has(name) { fail already_declared(name, site) }
    _ = scope.passing_vars.add(name)
  }
}

fn already_declared(name: Str, site: Span) -> Mistake {
  Mistake { site, message: "`{name}` is already declared" }
}

fn Parser.statement(edit self) -> NodeId {
  max_depth 1000

  first = @peek().span
  if @is_at("\{") { return @block() }
  if @eat(";") { return @sequence([]) }
  if @eat("if") { return @if_statement(first) }
  if @eat("while") { return @while_loop(first) }
  if @eat("for") { return @for_loop(first) }
  if @eat("try") { return @try_statement(first) }
  if @is_at("var") { return @statement_or_declaration() }
  if @peek().spelling is "let" | "const" or @is_at_function() {
    fail Mistake { site: first, message: "a declaration here needs braces around it" }
  }

  simple = @simple_statement()
  @end_statement()
  simple
}

fn Parser.simple_statement(edit self) -> NodeId {
  first = @peek().span
  if @is_at("break") or @is_at("continue") {
    keyword = @advance().spelling
    if not @context.can_break {
      fail Mistake { site: first, message: "`{keyword}` can only be used in a loop" }
    }

    return @add(:apply(if keyword == "break" { :end_loop } else { :end_pass }, []), first)
  }

  if @eat("return") {
    if not @context.can_return {
      fail Mistake { site: first, message: "`return` can only be used in a function" }
    }

    returned = if @can_end_statement() { @add(:literal(:undefined), first) } else { @expression() }
    return @add(:apply(:leave, [returned]), @span_from(first))
  }

  if @eat_within_line("throw") {
    reason = @expression()
    return @add(:apply(:throw, [reason]), @span_from(first))
  }

  @expression_statement()
}

fn Parser.expression_statement(edit self) -> NodeId {
  first = @peek().span
  expression = @expression()
  @add(:apply(:discard, [expression]), @span_from(first))
}

fn Parser.can_end_statement(self) -> Bool {
  @is_at(";") or @is_at("}") or @peek().starts_line or @peek().kind is :end
}

fn Parser.end_statement(edit self) {
  if not @can_end_statement() { fail @expected("`;` or a new line") }
  _ = @eat(";")
}

fn Parser.condition(edit self) -> NodeId {
  @skip("(")
  condition = @expression()
  @skip(")")
  condition
}

fn Parser.if_statement(edit self, first: Span) -> NodeId {
  condition = @condition()
  if_true = @statement()
  if_false = if @eat("else") { @statement() } else { @sequence([]) }
  @add(:choice(condition, if_true, if_false), first)
}

fn Parser.while_loop(edit self, first: Span) -> NodeId {
  condition = @condition()
  body = @loop_body()
  update = @sequence([])
  @add(:repeat(Loop { condition, body, update }), first)
}

fn Parser.loop_body(edit self) -> NodeId {
  could_break = replace(edit @context.can_break, true)
  body = @statement()
  @context.can_break = could_break
  body
}

fn Parser.for_loop(edit self, first: Span) -> NodeId {
  @skip("(")
  @scopes.push(Scope {})
  binding = declared_binding(@peek().spelling)
  if binding is some(kind) and @peek(@past_pattern(1)).spelling == "of" {
    return @for_of(kind, first)
  }

  setup = if binding is some(kind) { @declaration(kind) } else { @statement_before(";") }

  @skip(";")
  condition = if @is_at(";") { @add(:literal(:bool(true)), first) } else { @expression() }
  @skip(";")
  update = @statement_before(")")
  @skip(")")
  body = @loop_body()
  each = Loop { condition, body, update, renews_variables: binding == :changeable }
  repeat = @add(:repeat(each), first)
  @close_scope([], [setup, repeat], first)
}

// A part of a `for` that can be left empty.
fn Parser.statement_before(edit self, closer: Str) -> NodeId {
  if @is_at(closer) { @sequence([]) } else { @expression_statement() }
}

// Looks ahead, for the token after the pattern that starts `ahead` tokens from here.
fn Parser.past_pattern(self, ahead: Size) -> Size {
  if @peek(ahead).spelling != "[" { return ahead + 1 }
  var inside = ahead + 1
  while @peek(inside).kind is :word or @peek(inside).spelling == "," { inside += 1 }
  inside + 1
}

fn Parser.for_of(edit self, binding: Binding, first: Span) -> NodeId {
  @advance()
  item = @pattern(binding)

  @skip("of")
  listed = @expression()
  @skip(")")
  head = @span_from(first)

  // The loop's variables hide any outer ones from its list too, though they have no values yet.
  declared = @scopes[@scopes.size - 1].declared
  items = @add(:block(Block { declared, statements: [listed] }), head)
  statement = @loop_body()
  body = @close_scope([item], [statement], head)
  @add(:for_of(items, body), head)
}

fn Parser.try_statement(edit self, first: Span) -> NodeId {
  var statement = @block()
  if not @is_at("catch") and not @is_at("finally") { fail @expected("`catch` or `finally`") }
  if @is_at("catch") {
    keyword = @advance().span
    @scopes.push(Scope {})
    var parameters = List<Pattern>()
    if @eat("(") {
      parameters.push(@pattern(:changeable))
      @skip(")")
    }

    head = @span_from(keyword)
    handler = @block_with(parameters)
    @program.nodes[handler].site = head
    statement = @add(:try_catch(statement, handler), first)
  }

  if @eat("finally") {
    finalizer = @block()
    statement = @add(:try_finally(statement, finalizer), first)
  }

  statement
}
