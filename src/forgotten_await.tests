// What a promise gives when it's used as if it were its result.
import ./helpers { is_refusal, outcome }

test "a property of a promise is undefined, before and after it settles" {
  expect outcome(`
    async function getUser() { await sleep(10); return { name: "Sana" } }
    const user = getUser()
    console.log("Hello", user.name, user.length, user[0])
    console.log("Hello", (await user).name)
    console.log("Hello", user.name)
    `)
    == "Hello undefined undefined undefined | Hello Sana | Hello undefined"
}

test "a promise has none of its result's methods, and counts as NaN" {
  expect outcome(`
    const users = request("users", 5, ["Sana"])
    try { users.map(u => u) } catch (e) { console.log(e.name) }
    const balance = request("balance", 5, 700)
    console.log(balance - 100, 2 * balance, balance > 100, 100 >= balance)
    `)
    == "TypeError | NaN NaN false false"
}

// A promise in each state, whose result has something for a careless read to find.
table Unawaited | code: Str                                        | left_unhandled: Str {
  pending       | "request('a', 5, \{ name: 'Sana' })"             | ""
  endless       | "Promise.race([])"                               | ""
  of_object     | "Promise.resolve(\{ name: 'Sana', map: sleep })" | ""
  of_array      | "Promise.resolve(['Sana'])"                      | ""
  of_number     | "Promise.resolve(700)"                           | ""
  following     | "(async () => Promise.resolve('Sana'))()"        | ""
  failing       | "failingRequest('a', 5)"                         | " | unhandled on line 1: Error: a failed"
  failed        | "Promise.reject(new Error('b'))"                 | " | unhandled on line 1: Error: b"
}

// The code runs at once, and again when the promise has had time to settle. It has to give the same
// both times, and leave any failure unhandled.
fn expect_without_await(code: Str, expected: Str) {
  promise = each(Unawaited.all)
  expect outcome("""
    const made = {promise.code}
    function show(p) \{ try \{ console.log({code}) } catch (e) \{ console.log(e.name) } }
    show(made); await sleep(9); show(made)
    """)
    == "{expected} | {expected}{promise.left_unhandled}"
}

test "whatever a promise lacks is undefined, and reading it doesn't handle a failure" {
  read = each(
    "p.name",
    "p.length",
    "p.message",
    "p.stack",
    "p.value",
    "p.map",
    "p.push",
    "p.resolve",
    "p[0]",
    "p[-1]",
    "p['01']",
    "p[null]",
    "p[p]",
  )
  expect_without_await("{read}, typeof {read}", "undefined undefined")
}

test "going on from what a promise lacks throws a TypeError that can be caught" {
  expect_without_await(each("p.map(n => n)", "p.join()", "p[0]()", "p.name.length"), "TypeError")
}

test "a promise is NaN on either side of -, *, / and %" {
  operator = each("-", "*", "/", "%")
  expect_without_await(
    "p {operator} 2, 2 {operator} p, p {operator} p, null {operator} p, p {operator}= 2",
    "NaN NaN NaN NaN NaN",
  )
}

test "a promise is NaN when it's negated, or counted up or down" {
  expect_without_await(each("-p", "p++", "p--", "++p", "--p", "[p++, p][1]"), "NaN")
}

test "adding to a promise makes text, without its result" {
  expect_without_await("p + 1, p += 1", "[object Promise]1 [object Promise]1")
}

test "a promise is neither above, below nor level with any number" {
  operator = each("<", "<=", ">", ">=")
  number = each("0", "700", "1 / 0", "0 / 0")
  expect_without_await("p {operator} {number}, {number} {operator} p", "false false")
}

test "any other use of a promise as an object or a number is refused" {
  use = each(
    "p.name = 1",
    "p[0] = 1",
    "p.count++",
    "p.constructor",
    "p.toString()",
    "p[['then']]",
    "p[['catch']]",
    "p[['finally']]",
    "p * '2'",
    "p < 'a'",
    "p <= p",
    "p > null",
    "[] >= p",
    "setTimeout(() => \{}, p)",
    "sleep(p)",
  )
  expect is_refusal(outcome("const p = Promise.resolve(1); {use}"))
}
