part of parser

fn Parser.past_async(self) -> Size {
  if @is_at("async") { 1 } else { 0 }
}

fn Parser.is_at_function(self) -> Bool { @peek(@past_async()).spelling == "function" }

// Looks past what could be parameters, for the `=>`.
fn Parser.is_at_arrow(self) -> Bool {
  var ahead = @past_async()
  if @peek(ahead).spelling != "(" { return @peek(ahead + 1).spelling == "=>" }
  ahead += 1
  while @peek(ahead).kind is :word or @peek(ahead).spelling is "," | "[" | "]" { ahead += 1 }
  @peek(ahead).spelling == ")" and @peek(ahead + 1).spelling == "=>"
}

fn Parser.arrow(edit self) -> NodeId {
  first = @peek().span
  outer = @open_function(@eat_within_line("async"))
  parameters: List<Pattern> = if @is_at("(") { @parameters() } else { [@pattern(:parameter)] }
  if @peek().starts_line {
    fail Mistake { site: @peek().span, message: "a line can't start with `=>`" }
  }

  @skip("=>")
  body = if @is_at("\{") { @block_with(parameters) } else { @expression_body(parameters) }
  @close_function(outer, body, first)
}

fn Parser.expression_body(edit self, parameters: [Pattern]) -> NodeId {
  first = @peek().span
  returned = @expression()
  statement = @add(:apply(:leave, [returned]), @span_from(first))
  @close_scope(parameters, [statement], first)
}

// The function exists from the start of its block, so nothing is left to run here.
fn Parser.function_declaration(edit self) -> NodeId {
  first = @peek().span
  is_async = @eat_within_line("async")
  @skip("function")
  name = @name()
  function = @function_after_name(is_async, first)
  @declare(name, :function(function), first)
  @sequence([])
}

fn Parser.function_expression(edit self) -> NodeId {
  first = @peek().span
  is_async = @eat_within_line("async")
  @skip("function")
  if @is_at("(") { return @function_after_name(is_async, first) }

  // Only the function can see its own name, so that gets a block to itself.
  name = @name()
  @scopes.push(Scope {})
  function = @function_after_name(is_async, first)
  @declare(name, :constant, first)
  named = @add(:apply(:initialize(:name(name)), [function]), first)
  itself = @add(:variable(name), first)
  @close_scope([], [named, itself], first)
}

fn Parser.function_after_name(edit self, is_async: Bool, first: Span) -> NodeId {
  outer = @open_function(is_async)
  parameters = @parameters()
  body = @block_with(parameters)
  @close_function(outer, body, first)
}

fn Parser.parameters(edit self) -> List<Pattern> {
  @skip("(")
  var parameters = List<Pattern>()
  while not @eat(")") {
    parameters.push(@pattern(:parameter))
    @skip_comma(")")
  }

  parameters
}

// Returns the context around the function, for `close_function` to put back.
fn Parser.open_function(edit self, is_async: Bool) -> Context {
  @scopes.push(Scope { holds_vars: true })
  replace(edit @context, Context { can_return: true, can_wait: is_async })
}

fn Parser.close_function(edit self, outer: Context, body: NodeId, first: Span) -> NodeId {
  inner = replace(edit @context, outer)
  @add(:function(body, is_async: inner.can_wait), @span_from(first))
}
