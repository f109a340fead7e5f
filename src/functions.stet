part of parser

// Looks past what could be parameters, for the `=>`.
fn Parser.is_at_arrow(self) -> Bool {
  if not @is_at("(") { return @peek(1).spelling == "=>" }
  var ahead: Size = 1
  while @peek(ahead).kind is :word or @peek(ahead).spelling is "," | "[" | "]" { ahead += 1 }
  @peek(ahead).spelling == ")" and @peek(ahead + 1).spelling == "=>"
}

fn Parser.arrow(edit self) -> NodeId {
  first = @peek().span
  outer = @open_function()
  parameters: List<Pattern> = if @is_at("(") { @parameters() } else { [@pattern(:hoisted)] }
  @skip("=>")
  body = if @is_at("\{") { @block_with(parameters) } else { @expression_body(parameters) }
  @close_function(outer, body, first)
}

fn Parser.expression_body(edit self, parameters: [Pattern]) -> NodeId {
  first = @peek().span
  returned = @expression()
  statement = @add(:apply(:leave, [returned]), @span_from(first))
  @close_scope(parameters, [statement], first)
}

// The function exists from the start of its block, so nothing is left to run here.
fn Parser.function_declaration(edit self) -> NodeId {
  first = @peek().span
  @skip("function")
  name = @name()
  function = @function_after_name(first)
  @declare(name, :function(function), first)
  @sequence([])
}

fn Parser.function_expression(edit self) -> NodeId {
  first = @peek().span
  @skip("function")
  if @is_at("(") { return @function_after_name(first) }

  // Only the function can see its own name, so that gets a block to itself.
  name = @name()
  @scopes.push(Scope {})
  function = @function_after_name(first)
  @declare(name, :function(function), first)
  itself = @add(:variable(name), first)
  @close_scope([], [itself], first)
}

fn Parser.function_after_name(edit self, first: Span) -> NodeId {
  outer = @open_function()
  parameters = @parameters()
  body = @block_with(parameters)
  @close_function(outer, body, first)
}

fn Parser.parameters(edit self) -> List<Pattern> {
  @skip("(")
  var parameters = List<Pattern>()
  while not @eat(")") {
    parameters.push(@pattern(:hoisted))
    @skip_comma(")")
  }

  parameters
}

// Returns the context around the function, for `close_function` to put back.
fn Parser.open_function(edit self) -> Context {
  @scopes.push(Scope { holds_vars: true })
  replace(edit @context, Context { can_return: true })
}

fn Parser.close_function(edit self, outer: Context, body: NodeId, first: Span) -> NodeId {
  @context = outer
  @add(:function(body), @span_from(first))
}
