// Values, loops, throws and calls, in code that has little to do with the queues.
import server/scenarios { CommandResult, run_command }
import ./helpers { is_refusal, outcome, with_exercise }

test "templates, short circuits, assignments and array patterns give JavaScript's values" {
  expect outcome("const n = 2; console.log(`n is $\{n * 3}`, [n], typeof n)")
    == "n is 6 [ 2 ] number"
  expect outcome(`console.log(0 || "a", 0 ?? "b", 0 && console.log("skipped"), 1 ? 2 : 3)`)
    == "a 0 0 2"
  expect outcome(`let i = 0; const a = [5, 6]; a[i++] += 10; console.log(a, i, i--, --i)`)
    == "[ 15, 6 ] 1 1 -1"
  expect outcome(`const [a, b, c] = [1, { x: 2 }]; b.y = a; console.log(b, c)`)
    == `{ x: 2, y: 1 } undefined`
}

test "each kind of value has JavaScript's type, truth and printed form" {
  values = `[undefined, null, false, 0, "", "a", [], {}, () => {}, new Error(), sleep(1)]`
  expect outcome("console.log({values}.map(each => typeof each).join())")
    == "undefined,object,boolean,number,string,string,object,object,function,object,object"
  expect outcome("console.log({values}.filter(each => each))")
    == `[ 'a', [], {}, [Function], Error, Promise { <pending> } ]`
  expect outcome(`const p = Promise.reject(1); p.catch(); console.log(p, "" + p, [[[{ p }, p]]])`)
    == `Promise { <rejected> 1 } [object Promise] [ [ [ [Object], [Promise] ] ] ] | unhandled on line 1: 1`
  expect outcome(
    `let n = 7; n *= 3; n -= 1; n /= 2; n %= 4; console.log(-n, !n, "a😀".length, "a" <= "b")`
  ) == "-2 false 3 true"
}

test "minus zero, an error with no name and the order of strings are as in JavaScript" {
  expect outcome("const owed = 0; console.log(-owed, [-owed], '' + -owed)") == "-0 [ -0 ] 0"
  expect outcome("const e = new Error('a'); e.name = ''; console.log('' + e)") == "a"
  expect outcome("console.log('😀' < 'ﷲ')") == "true"
}

test "join, a template and a key turn values into strings as JavaScript does" with scenarios {
  exercise = `
    const list = [1, null, [2, undefined, [3]], new Error("x"), {}, -0]
    console.log(list.join(" / "))
    console.log(`${list}`)
    console.log([1, 2].join([7, 8]), [1, 2].join(null), [1, 2].join(undefined))
    const o = { b: 1, "two words": "it's" }
    o[10] = -0; o[2] = [[[1]]]; o["02"] = null; o[[1, 2]] = true; o.b = 5
    console.log(o)
    `
  output = `
    1 /  / 2,,3 / Error: x / [object Object] / 0
    1,,2,,3,Error: x,[object Object],0
    17,82 1null2 1,2
    { '2': [ [ [Array] ] ], '10': -0, b: 5, 'two words': "it's", '02': null, '1,2': true }
    `
  with_exercise(exercise, () => {
    expect run_command("run a.js") == CommandResult { stdout: "{output}\n" }
  })
}

test "an array that holds itself is printed, but joining it is refused" with scenarios {
  exercise = `
    const a = [1]
    a.push(a)
    console.log(a)
    try { a.join("-") } catch (e) { console.log("caught") }
    `
  with_exercise(exercise, () => {
    result = run_command("run a.js")
    expect result.exit_code == 2 and result.stderr.contains("itself")
    expect result.stdout == "[ 1, [ 1, [ 1, [Array] ] ] ]\n"
  })
}

test "a string is made of arrays up to 999 deep, not counting one that join is called on" {
  (use, deepest) = each(("'' + a", 999), ("['', ''].join(a)", 999), ("a.join()", 1000))
  depth = each(deepest, deepest + 1)
  result = outcome("let a = 1; for (let i = 0; i < {depth}; i++) a = [a]; console.log({use})")
  expect if depth == deepest { result == "1" } else { is_refusal(result) }
}

test "an object that's filled in by id prints in the order of its ids" {
  expect outcome(`
    const users = {}
    await Promise.all([1, 2].map(async id => users[id] = await request("user", 30 - id * 10)))
    console.log(users)
    `)
    == "\{ '1': 'user', '2': 'user' }"
}

test "a key that only looks like a number isn't an index" {
  expect outcome(`console.log(["a", "b"]["01"])`)
    == "mistake on line 1: `.01` of an array isn't part of the exercise language"
}

test "nothing that every object has in JavaScript is undefined" {
  inherited = """
    constructor hasOwnProperty isPrototypeOf propertyIsEnumerable toLocaleString toString valueOf
    __proto__ __defineGetter__ __defineSetter__ __lookupGetter__ __lookupSetter__
    """
  owner = each("\{}", "new Error()", "[]", "sleep(1)", "sleep", "'a'", "1")
  for name in inherited.words() { expect is_refusal(outcome("({owner}).{name}")) }
}

test "break and continue act on the nearest loop, and for-of sees an item that's added" {
  expect outcome(
    `for (let i = 0; i < 9; i++) { if (i === 1) continue; if (i > 2) break; console.log(i) }`
  ) == "0 | 2"
  expect outcome(`const a = [1]; for (const n of a) { console.log(n); if (n < 2) a[1] = 2 }`)
    == "1 | 2"
  expect outcome(`let n = 2; while (n) { for (const m of [1, 2]) break; console.log(n--) }`)
    == "2 | 1"
}

test "a throw goes to the nearest catch, and every finally runs on the way" {
  expect outcome(`
    try {
      try { console.log(1, null.x) } finally { console.log("inner") }
    } catch (error) {
      console.log(error.name)
    } finally {
      console.log("outer")
    }
    while (true) { try { break } finally { console.log("left") } }
    `)
    == "inner | TypeError | outer | left"
}

test "a throw passes through calls, and a finally can replace a return" {
  expect outcome(`
    function inner() { try { throw "boom" } finally { console.log("cleanup") } }
    function outer() { try { return 1 + inner() } catch (e) { return e } }
    function overruled() { try { return 1 } finally { return 2 } }
    console.log("got", outer(), overruled())
    `)
    == "cleanup | got boom 2"
  expect outcome(`const a = 1; a()`) == "unhandled on line 1: TypeError: 1 is not a function"
}

test "runaway recursion throws a RangeError" {
  expect outcome(`function f() { f() } try { f() } catch (e) { console.log(e.name) }`)
    == "RangeError"
}

test "an exercise can't catch its use of something that the language leaves out" {
  expect outcome(`try { "a".trim() } catch { console.log("caught") }`)
    == "mistake on line 1: `.trim` of a string isn't part of the exercise language"
}
