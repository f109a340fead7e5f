// The methods of arrays, and what built-in functions do with arguments that they don't expect.
import ./helpers { any_value, is_refusal, outcome }

test "push, shift, map, filter and join give JavaScript's results" {
  expect outcome(`
    const a = [1]
    console.log(a.push(2, 3), a.map((n, i) => n * i), a.filter(n => n > 1), a.join(" - "))
    console.log(a.shift(), [].shift(), [null, a].join())
    `)
    == "3 [ 0, 2, 6 ] [ 2, 3 ] 1 - 2 - 3 | 1 undefined ,2,3"
}

test "map gives an item for each that it started with, or is refused, whatever its callback does" {
  change = each("0", "items.push(0)", "items.shift()", "items.push(items.shift())")
  size = each(0..=3)
  result =
    outcome("const items = [{"0,".repeat(size)}]; console.log(items.map(() => {change}).length)")
  expect if change == "items.shift()" and size > 1 {
    is_refusal(result)
  } else {
    result == "{size}"
  }
}

test "a method that's passed on and not called is refused, since it needs `this`" {
  expect outcome("const results = []\nrequest('a', 5).then(results.push)")
    == "mistake on line 2: using `.push` without calling it isn't part of the exercise language"
  expect outcome("console.log(1)\nconsole.log([1, 2].map(Promise.resolve))")
    == "mistake on line 2: using `Promise.resolve` without calling it isn't part of the exercise language"
}

// Each of these needs its `this` in JavaScript.
fn any_method() -> Text {
  methods = """
    items.push items.shift items.join items.forEach items.map items.filter items['push']
    promise.then promise.catch promise.finally Promise.resolve Promise.reject Promise.all
    Promise.allSettled Promise.any Promise.race Promise.withResolvers
    """
  names = methods.words().list()
  names[each(0..names.size)]
}

const owners = "const items = [1], promise = sleep(1)\n"

test "no method is ever parted from its owner" {
  method = any_method()
  use = each(
    "const f = METHOD",
    "promise.then(METHOD)",
    "setTimeout(METHOD)",
    "[METHOD][0]()",
    "(\{ f: METHOD }).f()",
    "(() => METHOD)()()",
    "(null ?? METHOD)()",
    "METHOD === METHOD",
  )
  refusal = outcome("{owners};{use.replace("METHOD", method)}")
  expect refusal.starts_with("mistake on line 2: using `")
  expect refusal.ends_with("` without calling it isn't part of the exercise language")
}

test "every method can be called where it's named, and asked for its type" {
  method = any_method()
  expect outcome("{owners}console.log(typeof {method})") == "function"
  expect not outcome("{owners};({method})()").contains("mistake")
}

test "a format is refused, and isn't printed as it's written" {
  expect outcome(`console.log("%s"); console.log("50% of", 8); console.log("got %d", 1)`)
    == "%s | 50% of 8 | mistake on line 1: the format `%d` isn't part of the exercise language"
}

test "a built-in function doesn't quietly ignore what JavaScript would act on" {
  expect outcome("const id = setTimeout(console.log, 5, 'fired'); clearTimeout('' + id)")
    == "mistake on line 1: using a string as a number isn't part of the exercise language"
  expect outcome("console.log(new Error('retry', \{ cause: 'timeout' }).cause)")
    == "mistake on line 1: giving an error a `cause` as it's made isn't part of the exercise language"
  expect outcome("[].forEach(console.log('now'))")
    == "now | unhandled on line 1: TypeError: undefined is not a function"
  expect outcome("const jobs = [1, 2, 3]; console.log(jobs.map(() => jobs.shift()).length)")
    == "mistake on line 1: leaving a gap in an array isn't part of the exercise language"
  expect outcome("console.log(\{}.toLocaleString)")
    == "mistake on line 1: `.toLocaleString` of an object isn't part of the exercise language"
}

test "whatever needs a callback throws for any other value, even with nothing to call it on" {
  caller = each(
    "[].forEach",
    "[].map",
    "[].filter",
    "[1].map",
    "setTimeout",
    "queueMicrotask",
    "new Promise",
  )
  passed = any_value()
  expect outcome("try \{ {caller}({passed}) } catch (e) \{ console.log(e.name) }")
    == (if passed == "() => 1" { "" } else { "TypeError" })
}

test "an argument is ignored just if JavaScript ignores it, and is otherwise refused" {
  passed = any_value()
  cleared = outcome(
    "setTimeout(console.log, 5, 'fired'); {each("clearTimeout", "clearInterval")}({passed})"
  )
  expect if passed == "'1'" { is_refusal(cleared) } else { cleared == "fired" }
  cause = outcome("console.log(new {each("Error", "TypeError")}('a', {passed}).cause)")
  expect if passed.contains("cause") { is_refusal(cause) } else { cause == "undefined" }
}
