// Shows how an expression was grouped.
fn outline(program: Program, id: NodeId) -> Text {
  match program.nodes[id].form {
    :literal(:number(number)) => "{number}"
    :literal(:string(text)) => "'{text.text()}'"
    :literal(_) => "constant"
    :variable(name) | :optional_variable(name) => name
    :assigned_property => "old"
    :choice(condition, if_true, if_false) => group(program, "?", [condition, if_true, if_false])
    :short_circuit(operator, left, right) => group(program, operator.symbol, [left, right])
    :apply(:binary(operator), operands) => group(program, operator.symbol, operands)
    :apply(:unary(prefix), operands) => group(program, prefix.symbol, operands)
    :apply(:assign(_, _), operands) => group(program, "assign", operands)
    :apply(:initialize(_), operands) => group(program, "init", operands)
    :apply(:discard, [operand]) => outline(program, operand)
    :apply(:object(keys), operands) =>
      group(program, keys.map(key => key.text()).join(","), operands)
    :apply(operation, operands) => group(program, "{operation}", operands)
    :block(block) => group(program, "block[{block.declared.keys().join(" ")}]", block.statements)
    :function(body, _) => group(program, "function", [body])
    :repeat(each) => group(program, "loop", [each.condition, each.body, each.update])
    :for_of(items, body) => group(program, "of", [items, body])
    :try_catch(body, handler) => group(program, "catch", [body, handler])
    :try_finally(body, finalizer) => group(program, "finally", [body, finalizer])
  }
}

fn group(program: Program, label: Str, ids: [NodeId]) -> Text {
  "({label}{ids.map(id => " {outline(program, id)}").join("")})"
}

fn grouping(text: Str) -> Text {
  var parser = Parser { tokens: lexer.tokenize(text) }
  root = parser.expression() catch Mistake(mistake) { return mistake.message }
  outline(parser.program, root)
}

test grouping {
  "1 + 2 * 3 - 4"                    => "(- (+ 1 (* 2 3)) 4)"
  "a || b && !c === d"               => "(|| a (&& b (=== (! c) d)))"
  "a ? b : c ? d : e"                => "(? a b (? c d e))"
  "-(a + b)"                         => "(- (+ a b))"
  "a.catch(b, c,)[0]"                => "(property (call (method a 'catch') b c) 0)"
  "new Promise(f).then(console.log)" => "(call (method (call new Promise f) 'then') console.log)"
  "a = b += 1"                       => "(assign (assign b 1))"
  "a.b++"                            => "(assign a 'b' old -1)"
  "\{ a, 'b c': [1, null] }"         => "(a,b c a (array 1 constant))"
  "`x$\{a}y$\{b}`"                   => "(template 'x' a 'y' b '')"
  "f(1 2)"                           => "expected `,` or `)`, but found `2`"
  "(a == b)"                         => "`==` isn't part of the exercise language"
  "1 +"                              => "expected a value, but found the end of the exercise"
  "f() = 1"                          => "only a variable or a property can be assigned to"
}

test "each call in a chain has its own site" {
  text = "Promise.resolve(1)\n  .then(show)"
  var parser = Parser { tokens: lexer.tokenize(text) }
  _ = parser.expression()
  calls = parser.program.nodes.filter(node => node.form is :apply(:call, _))
  expect calls.map(call => "{call.site.line}: {text[call.site.start..call.site.end]}")
    == ["1: Promise.resolve(1)", "2: .then(show)"]
}

fn parsed(text: Str) -> Text {
  (program, script) = parse(text, Program {}, ["f"]) catch mistake {
    return "line {mistake.site.line}: {mistake.message}"
  }

  outline(program, script)
}

test parsed {
  ""                                         => "(block[])"
  "let a = 1, b\nf(a); f(b)"                 => "(block[a b] (block[] (init 1) (init constant)) (call f a) (call f b))"
  "let a = 1\n++a"                           => "(block[a] (init 1) (assign a -1))"
  "if (1) f(); else \{ var a; const b = 2 }" => "(block[a] (? 1 (call f) (block[b] (block[]) (init 2))))"
  "for (let i = 0; ; i++) break"             => "(block[] (block[i] (init 0) (loop constant (end_loop) (assign i -1))))"
  "for (const [a, b] of f()) continue"       => "(block[] (of (block[a b] (call f)) (block[a b] (end_pass))))"
  "try \{} catch (e) \{ throw e } finally \{}" => "(block[] (finally (catch (block[]) (block[e] (throw e))) (block[])))"
  "f() f()"                                  => "line 1: expected `;` or a new line, but found `f`"
  "f()\nfetch()"                             => "line 2: `fetch` isn't declared, and isn't built in"
  "let a\nconst a = 1"                       => "line 2: `a` is already declared"
  "let a; \{ var a }"                        => "line 1: `a` is already declared"
  "const a"                                  => "line 1: expected `=`, but found the end of the exercise"
  "if (1) let a = 1"                         => "line 1: a declaration here needs braces around it"
  "break"                                    => "line 1: `break` can only be used in a loop"
  "f(a => a, ([b]) => \{})"                  => "(block[] (call f (function (block[a] (leave a))) (function (block[b]))))"
  "while (1) f(() => \{ break })"            => "line 1: `break` can only be used in a loop"
  "async function g() \{ f(() => await 1) }" => "line 1: a function has to be `async` to use `await`"
  "return"                                   => "line 1: `return` can only be used in a function"
  "try \{}"                                  => "line 1: expected `catch` or `finally`, but found the end of the exercise"
  "class A \{}"                              => "line 1: `class` isn't part of the exercise language"
}

test "deep nesting is refused, and doesn't overflow the stack" {
  opener = each(
    "(",
    "[",
    "\{",
    "!",
    "f(",
    "if (1) ",
    "f = ",
    "1 || 1 && 1 === 1 < 1 + 1 * (",
    "() => ",
    "function g() \{",
    "f(() => \{ if (1) return ",
    "`$\{",
  )
  expect parsed(opener.repeat(5000)) == "line 1: this is nested too deeply"
}

test "what JavaScript would refuse, or read another way, is refused" {
  expect parsed("f(null ?? 0 || 1)")
    == "line 1: `??` needs parentheses to be mixed with `||` or `&&`"
  expect parsed("throw\n1") == "line 1: a line can't end after `throw`"
  expect parsed("f(a\n=> a)") == "line 2: a line can't start with `=>`"
  expect parsed("async\nfunction g() \{}") == "line 1: a line can't end after `async`"
  expect parsed("f()\n`a`")
    == "line 2: a template straight after a value isn't part of the exercise language"
  expect parsed("f(1__0)") == "line 1: `1__0` isn't a decimal number"
  expect parsed("// a\rf()")
    == "line 1: a line ending other than LF or CR LF isn't part of the exercise language"
}

fn is_refused(text: Str) -> Bool { parsed(text).starts_with("line ") }

test "any run of operators is refused just if it mixes ?? with || or &&" {
  symbols: [Str; 5] = ["??", "||", "&&", "===", "+"]
  run = [each(symbols), each(symbols), each(symbols)]
  is_mixed = run.has("??") and (run.has("||") or run.has("&&"))
  expect is_refused("1 {run[0]} 2 {run[1]} 3 {run[2]} 4") == is_mixed
  expect not is_refused("(1 {run[0]} 2) {run[1]} (3 {run[2]} 4)")
}

// A ~ is a gap between tokens where JavaScript allows no line break.
test "a line break between any two tokens changes nothing, or is refused where it has to be" {
  code = each(
    "try \{ throw~f ( 1 ) } catch ( e ) \{ f ( e ) } finally \{ }",
    "const g = async~( a , [ b ] )~=> await a ?? b",
    "f ( a~=> a , async~b~=> \{ } , async~function ( ) \{ } )",
    "async~function g ( a ) \{ for ( const b of a ) f ( `x` ) . then ( f ) }",
    "if ( f ) `a` ; else f [ 0 ] = \{ a : - 1 }",
  )
  for at, byte in code.bytes {
    if byte is not (' ' | '~') { continue }
    broken = "{code[..at]}\n{code[at + 1..]}".replace("~", " ")
    if byte == '~' {
      expect is_refused(broken)
    } else {
      expect not is_refused(broken) and parsed(broken) == parsed(code.replace("~", " "))
    }
  }
}

test "a template after any value is refused, on the same line or the next" {
  before = each("f", "f()", "f.a", "f[0]", "(f)", "`a`", "let a = f")
  expect is_refused(before + each(" ", "\n") + each("`b`", "`$\{f}`"))
  expect not is_refused("{before};\n`b`") and not is_refused("{before}\n'b'")
}

test "a separator in a number has to be between two digits, and not after a leading 0" {
  start = each("", "0", "1", "1.", "1.0", "1e", "1e-", "1e1", "1_0")
  end = each("", "1", "_1", ".5", "e1")
  if start == "" or is_refused("{start}{end}") { return }
  is_allowed = start != "0" and start[start.size - 1].is_digit() and end == "1"
  expect is_refused("{start}_{end}") != is_allowed
}

test "each of JavaScript's line endings ends a line, or is refused" {
  code = each("// a~f()", "f(() => \{ return~1 })", "/* ~ */ f(`a~b`)", "f('a~b')")
  expect parsed(code.replace("~", "\r\n")) == parsed(code.replace("~", "\n"))
  expect is_refused(code.replace("~", each("\r", "\u{2028}", "\u{2029}")))
}
