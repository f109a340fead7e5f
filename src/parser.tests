// Shows how an expression was grouped.
fn outline(program: Program, id: NodeId) -> Text {
  match program.nodes[id].form {
    :literal(:number(number)) => "{number}"
    :literal(:string(text)) => "'{text.value}'"
    :literal(_) => "constant"
    :variable(name) => name
    :assigned_property => "old"
    :choice(condition, if_true, if_false) => group(program, "?", [condition, if_true, if_false])
    :short_circuit(operator, left, right) => group(program, operator.symbol, [left, right])
    :apply(:binary(operator), operands) => group(program, operator.symbol, operands)
    :apply(:unary(prefix), operands) => group(program, prefix.symbol, operands)
    :apply(:assign(_, _), operands) => group(program, "assign", operands)
    :apply(:object(keys), operands) => group(program, keys.join(","), operands)
    :apply(operation, operands) => group(program, "{operation}", operands)
  }
}

fn group(program: Program, label: Str, ids: [NodeId]) -> Text {
  "({label} {ids.map(id => outline(program, id)).join(" ")})"
}

fn grouping(text: Str) -> Text {
  var parser = Parser { tokens: lexer.tokenize(text) }
  root = parser.expression() catch Mistake(mistake) { return mistake.message }
  outline(parser.program, root)
}

test grouping {
  "1 + 2 * 3 - 4"                    => "(- (+ 1 (* 2 3)) 4)"
  "a || b && !c === d"               => "(|| a (&& b (=== (! c) d)))"
  "a ? b : c ? d : e"                => "(? a b (? c d e))"
  "-(a + b)"                         => "(- (+ a b))"
  "a.catch(b, c,)[0]"                => "(property (call (property a 'catch') b c) 0)"
  "new Promise(f).then(console.log)" => "(call (property (call new Promise f) 'then') console.log)"
  "a = b += 1"                       => "(assign (assign b 1))"
  "a.b++"                            => "(assign a 'b' old -1)"
  "\{ a, 'b c': [1, null] }"         => "(a,b c a (array 1 constant))"
  "`x$\{a}y$\{b}`"                   => "(template 'x' a 'y' b '')"
  "f(1 2)"                           => "expected `,` or `)`, but found `2`"
  "(a == b)"                         => "`==` isn't part of the exercise language"
  "1 +"                              => "expected a value, but found the end of the exercise"
  "f() = 1"                          => "only a variable or a property can be assigned to"
}

test "each call in a chain has its own site" {
  text = "Promise.resolve(1)\n  .then(show)"
  var parser = Parser { tokens: lexer.tokenize(text) }
  _ = parser.expression()
  calls = parser.program.nodes.filter(node => node.form is :apply(:call, _))
  expect calls.map(call => "{call.site.line}: {text[call.site.start..call.site.end]}")
    == ["1: Promise.resolve(1)", "2: .then(show)"]
}
