// Where a name can be declared and used, what `typeof` gives for it, and the built-in names.
import ./helpers { outcome }

test "a block has its own variables, apart from a var" {
  expect outcome(`let a = 1; { let a = 2; var b = a } console.log(a, b)`) == "1 2"
  expect outcome(`console.log(a); var a = 1`) == "undefined"
  expect outcome(`{ let a } console.log(a)`)
    == "unhandled on line 1: ReferenceError: a is not defined"
}

test "functions are hoisted, and keep the variables around them" {
  expect outcome(`
    const next = counter(10)
    console.log(next(), next(), counter(0)())
    function counter(count) { return () => ++count }
    `)
    == "11 12 1"
  expect outcome(`console.log((function f(n) { return n ? n * f(n - 1) : 1 })(5))`) == "120"
  expect outcome(`console.log((([a, b], c) => [b, a, c])([1, 2]))`) == "[ 2, 1, undefined ]"
  expect outcome("function f() \{ return\n1 }\nconsole.log(f())") == "undefined"
}

test "each pass of a loop has its own let, but shares a var" {
  expect outcome(`
    const shows = []
    for (let i = 0; i < 2; i++) shows[i] = () => console.log("let", i)
    for (var j = 2; j < 4; j++) shows[j] = () => console.log("var", j)
    for (const show of shows) show()
    `)
    == "let 0 | let 1 | var 4 | var 4"
}

test "a name is declared, hidden and protected as it is in JavaScript" {
  expect outcome("\{ var n = 1; let n = 2 }") == "mistake on line 1: `n` is already declared"
  expect outcome("((n, n) => n)(1, 2)") == "mistake on line 1: `n` is already declared"
  expect outcome("const job = [1]; for (const job of job) console.log(job)")
    == "unhandled on line 1: ReferenceError: Cannot access 'job' before initialization"
  expect outcome("(function f() \{ f = 1; console.log(f) })()")
    == "unhandled on line 1: TypeError: Assignment to constant variable."
}

// Ways to declare `n` in a block.
table Declaration | code: Str               | is_var: Bool {
  changeable      | "let n"                 | false
  constant        | "const [n] = [1]"       | false
  function        | "function n() \{}"      | false
  hoisted         | "var n"                 | true
  inner_block     | "\{ \{ var n = 1 } }"   | true
  loop_head       | "for (var n of []) \{}" | true
}

test "two declarations of a name in a block clash in either order, unless both are vars" {
  first = each(Declaration.all)
  second = each(Declaration.all)
  clash = "mistake on line 2: `n` is already declared"
  expect outcome("\{ {first.code}\n{second.code} }")
    == (if first.is_var and second.is_var { "" } else { clash })

  // Neither is in the way of a function's own, or of one in the next block.
  expect outcome("\{ {first.code}; (() => \{ {second.code} })() }") == ""
  expect outcome("\{ {first.code} } \{ {second.code} }") == ""
}

test "a parameter clashes with another, and not with a var" {
  parameters = each("n, n", "n, m, n", "[n, n]", "n, [n]", "[n], n")
  expect outcome("({parameters}) => 1") == "mistake on line 1: `n` is already declared"
  expect outcome("console.log((n => \{ var n; return n })(1))") == "1"
}

test "no let or const can be read by the code that gives it its value" {
  declaration = each("let n", "const n", "let [n]", "const [m, n]")
  items = each("n", "[n]", "(() => n)()", "await n")
  code = each(
    "\{ {declaration} = {items} }",
    "for ({declaration} of {items}) \{}",
    "for ({declaration} = {items}; false;) \{}",
  )
  expect outcome("const n = [[1]]; {code}")
    == "unhandled on line 1: ReferenceError: Cannot access 'n' before initialization"
}

test "typeof a loop's variable is undefined after the loop" {
  expect outcome(`
    for (let i = 0; i < 2; i++) setTimeout(() => console.log(i), 0)
    console.log(typeof i)
    console.log("end")
    `)
    == "undefined | end | 0 | 1"
}

test "typeof throws for a property of a name that's out of scope, and before a declaration" {
  expect outcome(`
    async function load() { const user = await request("Sana", 10); console.log(typeof user) }
    load().then(() => console.log(typeof user, typeof (user))).catch(e => console.log("failed"))
    try { typeof user.name } catch (e) { console.log("property", e.name) }
    try { console.log(user) } catch (e) { console.log("read", e.name) }
    try { typeof later } catch (e) { console.log("early", e.name) }
    let later = 1
    `)
    == "property ReferenceError | read ReferenceError | early ReferenceError | string | undefined undefined"
}

test "typeof a name that's declared nowhere is refused" {
  expect outcome("console.log('a')\nconsole.log(typeof usre)")
    == "mistake on line 2: `usre` isn't declared, and isn't built in"
}

// Where `n` is declared, as seen from the code that replaces HERE. `kind` is what `typeof n` gives
// there, or none if the declaration has yet to run.
table Placement  | code: Str                              | is_in_scope: Bool | kind: Str? {
  earlier        | "let n = 1; HERE"                      | true              | "number"
  unset          | "let n; HERE"                          | true              | "undefined"
  later_let      | "HERE; let n = 1"                      | true              | none
  later_const    | "HERE; const n = 1"                    | true              | none
  later_var      | "HERE; var n = 1"                      | true              | "undefined"
  later_function | "HERE; function n() \{}"               | true              | "function"
  hiding         | "let n = 1; \{ HERE; let n }"          | true              | none
  hidden         | "let n = 1; \{ let n = 'a' } HERE"     | true              | "number"
  loop_var       | "for (var n of [1]) \{} HERE"          | true              | "number"
  earlier_block  | "\{ let n = 1 } HERE"                  | false             | "undefined"
  later_block    | "HERE; \{ const n = 1 }"               | false             | "undefined"
  loop_let       | "for (let n = 0; n < 1; n++) \{} HERE" | false             | "undefined"
  loop_item      | "for (const [n] of [[1]]) \{} HERE"    | false             | "undefined"
  parameter      | "(n => n)(1); HERE"                    | false             | "undefined"
  inner_var      | "(() => \{ var n = 1 })(); HERE"       | false             | "undefined"
  caller         | "function f() \{ HERE } (n => f())(1)" | false             | "undefined"
  own_name       | "(function n() \{})(); HERE"           | false             | "undefined"
  caught         | "try \{ throw 1 } catch (n) \{} HERE"  | false             | "undefined"
}

fn Placement.outcome_of(self, expression: Str) -> Text {
  outcome(@code.replace("HERE", "console.log({expression})"))
}

const too_early = "unhandled on line 1: ReferenceError: Cannot access 'n' before initialization"

test "typeof a name throws only before its declaration has run, wherever that is" {
  placement = each(Placement.all)
  asked = each("typeof n", "typeof (n)", "typeof ((n))", "(() => typeof n)()", "typeof n + ''")
  expect placement.outcome_of(asked) == (placement.kind else too_early)
}

test "any other use of a name throws if it's out of scope too, even under typeof" {
  placement = each(Placement.all)
  use = each("n.a", "n()", "[n]", "\{ n }", "n || 0", "0 || n", "!n", "-n", "n = 1", "n++")
  result = placement.outcome_of(each("n", "typeof ({use})"))
  if not placement.is_in_scope {
    expect result == "unhandled on line 1: ReferenceError: n is not defined"
  } else if placement.kind is none {
    expect result == too_early
  } else {
    expect not result.contains("ReferenceError")
  }
}

test "replacing a built-in function is refused, and isn't the exercise's own failure" {
  expect outcome("try \{ console.log = () => \{} } catch \{ console.log('caught') }")
    == "mistake on line 1: replacing `console.log` isn't part of the exercise language"
}

test "no built-in function can be replaced, but an exercise's own of the same name can" {
  name =
    each("console.log", "Date.now", "setTimeout", "queueMicrotask", "sleep", "request", "block")
  expect outcome("{name} {each("=", "+=")} 1").starts_with("mistake on line 1: ")
  if not name.has('.') {
    expect outcome("let {name}; {name} = 1; console.log({name})") == "1"
  }
}

test "an exercise's own names don't disturb the built-in functions" {
  expect outcome(`
    function setTimeout() { console.log("mine") }
    const request = name => sleep(5).then(() => name)
    request("a").then(console.log)
    `)
    == "a"
}

test "an exercise's own block is kept, wherever it's in scope" {
  expect outcome(`
    function block(user) { console.log("blocked", user, Date.now()) }
    block(7)
    block(8)
    `)
    == "blocked 7 0 | blocked 8 0"
  expect outcome("const f = block => block(7); f(console.log); block(8); console.log(Date.now())")
    == "7 | 8"
}

test "an exercise can't call what's only for the library" {
  name = each("Promise.rethrow", "Promise.runExecutor")
  expect outcome("{name}(1)") == "mistake on line 1: `{name}` isn't declared, and isn't built in"
}
