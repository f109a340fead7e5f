part of parser

fn Parser.expression(edit self) -> NodeId {
  max_depth 1000

  if @is_at_arrow() { return @arrow() }
  first = @peek().span
  left = @binary(0)
  if @eat("?") {
    if_true = @expression()
    @skip(":")
    if_false = @expression()
    return @add(:choice(left, if_true, if_false), @span_from(first))
  }

  change = assignment_change(@peek().spelling) else return left
  @advance()
  operand = @expression()
  @assignment(left, change, operand, first)
}

table assignment_change(symbol: Str) -> Change? {
  "="  => :replace
  "+=" => :combine(:add)
  "-=" => :combine(:subtract)
  "*=" => :combine(:multiply)
  "/=" => :combine(:divide)
  "%=" => :combine(:remainder)
  else => none
}

fn Parser.assignment(
  edit self,
  place: NodeId,
  change: Change,
  operand: NodeId,
  first: Span,
) -> NodeId {
  site = @span_from(first)
  var operands = List<NodeId>()
  target: Target = match @program.nodes[place].form {
    :variable(name) => :variable(name)
    :apply(:property, owner_and_key) => {
      operands.extend(owner_and_key)
      :property
    }
    else => fail Mistake { site, message: "only a variable or a property can be assigned to" }
  }

  if change is not :replace {
    operands.push(if target is :property { @add(:assigned_property, site) } else { place })
  }

  operands.push(operand)
  @add(:apply(:assign(target, change), operands), site)
}

// Reads operators that bind more tightly than `above`.
fn Parser.binary(edit self, above: Int) -> NodeId {
  first = @peek().span
  var left = @unary(), last_short_circuit: ShortCircuit? = none
  loop {
    if Operator.all.first_where(each => @is_at(each.symbol)) is some(operator)
        and operator.precedence > above {
      @advance()
      right = @binary(operator.precedence)
      left = @add(:apply(:binary(operator), [left, right]), @span_from(first))
    } else if ShortCircuit.all.first_where(each => @is_at(each.symbol)) is some(operator)
        and operator.precedence > above {
      site = @advance().span
      if last_short_circuit is some(last) and (last is :fallback) != (operator is :fallback) {
        fail Mistake { site, message: "`??` needs parentheses to be mixed with `||` or `&&`" }
      }

      // An `&&` after a `??` is left for this loop to refuse.
      last_short_circuit = operator
      right = @binary(
        if operator is :fallback { ShortCircuit.both.precedence } else { operator.precedence }
      )
      left = @add(:short_circuit(operator, left, right), @span_from(first))
    } else {
      return left
    }
  }
}

fn Parser.unary(edit self) -> NodeId {
  max_depth 1000

  first = @peek().span
  if Prefix.all.first_where(each => @is_at(each.symbol)) is some(prefix) {
    @advance()
    operand = @unary()
    if prefix is :type_of {
      @allow_method(operand)
      edit form = @program.nodes[operand].form
      if form is :variable(name) { form = :optional_variable(name) }
    }

    return @add(:apply(:unary(prefix), [operand]), @span_from(first))
  }

  if @eat("await") {
    if not @context.can_wait {
      fail Mistake { site: first, message: "a function has to be `async` to use `await`" }
    }

    operand = @unary()
    return @add(:apply(:wait, [operand]), @span_from(first))
  }

  if @eat_increment() is some(amount) {
    place = @unary()
    return @assignment(place, :combine(:subtract), amount, first)
  }

  operand = @chain()
  if not @peek().starts_line and @eat_increment() is some(amount) {
    return @assignment(operand, :combine_after(:subtract), amount, first)
  }

  operand
}

// Returns what `++` or `--` subtracts. Adding would join strings.
fn Parser.eat_increment(edit self) -> NodeId? {
  site = @peek().span
  amount = if @eat("++") { -1.0 } else if @eat("--") { 1.0 } else { return none }
  @add(:literal(:number(amount)), site)
}

// Each call in a chain gets a site of its own, such as `.then(show)`, since that's how an
// explanation points at it.
fn Parser.chain(edit self) -> NodeId {
  var first = @peek().span
  var node = @primary()
  loop {
    if @eat("(") {
      @allow_method(node)
      arguments = @expressions_until(")")
      node = @add(:apply(:call, [node] + arguments), @span_from(first))
      first = @peek().span
    } else if @eat(".") {
      name = @property_name()
      key = @add(:literal(value.string(name)), @span_from(first))
      node = @add(:apply(:property, [node, key]), @span_from(first))
    } else if @eat("[") {
      key = @expression()
      @skip("]")
      node = @add(:apply(:property, [node, key]), @span_from(first))
    } else if @peek().spelling.starts_with("`") {
      // JavaScript would call the value, even from the next line.
      fail unsupported(@peek().span, "a template straight after a value")
    } else {
      return node
    }
  }
}

// A method needs its `this`, so it's refused anywhere that would make it a value of the exercise's.
// `node` has just been read.
fn Parser.allow_method(edit self, node: NodeId) {
  if @uncalled.last() == node { _ = @uncalled.pop() }
  if edit @program.nodes[node].form is :apply(operation, _) and operation is :property {
    operation = :method
  }
}

fn Parser.expressions_until(edit self, closer: Str) -> List<NodeId> {
  var items = List<NodeId>()
  while not @eat(closer) {
    items.push(@expression())
    @skip_comma(closer)
  }

  items
}

fn Parser.primary(edit self) -> NodeId {
  if @is_at_function() { return @function_expression() }
  if @eat("(") {
    inner = @expression()
    @skip(")")
    return inner
  }

  first = @peek().span
  form: Form = if literal(@peek()) is some(constant) {
    @advance()
    :literal(constant)
  } else if @peek().kind is :template_start(_) {
    @template()
  } else if @eat("[") {
    :apply(:array, @expressions_until("]"))
  } else if @eat("\{") {
    @object()
  } else {
    name = @variable_name()
    @use(name, @span_from(first))
  }

  node = @add(form, @span_from(first))
  if @program.nodes[node].form is :variable(name) and name.starts_with("Promise.") {
    @uncalled.push(node)
  }

  node
}

fn literal(token: Token) -> value.Value? {
  match token.kind {
    :number(number) => :number(number)
    :string(text) => value.string(text)
    else => match token.spelling {
      "true" => :bool(true)
      "false" => :bool(false)
      "null" => :null
      "undefined" => :undefined
      else => none
    }
  }
}

fn Parser.use(edit self, name: Str, site: Span) -> Form {
  if not @used_names.has(name) { @used_names[name] = site }
  :variable(name)
}

// `new Promise` and `Promise.all` are each the name of one built-in function.
fn Parser.variable_name(edit self) -> Text {
  if @eat("new") {
    class_name = @property_name()
    if not @is_at("(") { fail @expected("`(`") }
    return "new {class_name}"
  }

  if is_listed(@peek().spelling, namespaces) {
    namespace = @advance().spelling
    @skip(".")
    return "{namespace}.{@property_name()}"
  }

  if not @is_at_name() { fail @expected("a value") }
  @name()
}

fn Parser.template(edit self) -> Form {
  var parts = List<NodeId>()
  loop {
    token = @advance()
    (:template_start(text) | :template_middle(text) | :template_end(text)) =
      token.kind else panic("the token was checked before it was read")
    parts.push(@add(:literal(value.string(text)), token.span))
    if token.kind is :template_end(_) { return :apply(:template, parts) }
    parts.push(@expression())
    if @peek().kind is not (:template_middle(_) | :template_end(_)) { fail @expected("`}`") }
  }
}

// The `{` has been read.
fn Parser.object(edit self) -> Form {
  var keys = List<Rope>(), values = List<NodeId>()
  while not @eat("}") {
    if @peek(1).spelling == ":" {
      keys.push(Rope(@key()))
      @skip(":")
      values.push(@expression())
    } else {
      // `{ name }` is short for `{ name: name }`.
      site = @peek().span
      name = @name()
      keys.push(Rope(name))
      values.push(@add(@use(name, site), site))
    }

    @skip_comma("}")
  }

  :apply(:object(keys), values)
}

fn Parser.key(edit self) -> Text {
  :string(text) = copy @peek().kind else return @property_name()
  @advance()
  text
}
