# The exercise language

An exercise is a UTF-8 file in a small part of JavaScript. Syntax and built-in functions that aren't
listed here are refused, with the line number. Semicolons are optional, as they are in JavaScript.
Lines end with LF or CR LF.

## Waiting
| Write | What happens |
|-|-|
| `await x` | The function is put aside, and its caller carries on. The rest of it joins the promise queue once `x` has settled. The main script can wait too. |
| `async function`, `async () => …` | It runs at once, as far as its first `await`, and returns a promise. |
| `new Promise((resolve, reject) => …)`, `Promise.withResolvers()` | Only the first `resolve` or `reject` counts. |
| `Promise.resolve(x)`, `Promise.reject(x)` | A promise that has already settled. `Promise.resolve` leaves a promise as it is. |
| `.then`, `.catch`, `.finally` | The callback joins the promise queue once the promise has settled. |
| `Promise.all`, `.allSettled`, `.any`, `.race` | Each takes an array. |
| `queueMicrotask(f)` | `f` joins the promise queue. |
| `setTimeout(f, ms, …)`, `setInterval(f, ms, …)` | `f` joins the timer queue. `clearTimeout` and `clearInterval` take it out. From the sixth in a chain of 0 ms timers, each waits 4 ms ([README.md](README.md#the-clock)). |
| `Date.now()` | The virtual clock, in ms. It starts at 0, and only moves when a timer fires or `block` is called. |

These three aren't in JavaScript. Each returns a promise and sets one timer, and nothing is sent
anywhere.

| Write | After `ms`, the promise is |
|-|-|
| `sleep(ms)` | fulfilled with `undefined` |
| `request(name, ms)`, `request(name, ms, reply)` | fulfilled with `reply`, or else with `name` |
| `failingRequest(name, ms)` | rejected with an Error whose message is `name` and " failed" |

## Slow work
Code takes no time, apart from `block(ms)`, which isn't in JavaScript either. It stands for slow work, such as a
big calculation. It moves the clock forward by `ms` and returns `undefined`, and the code after it carries
straight on. It sets no timer.
- `ms` is read as a timer's delay is. A missing or negative one is 0, a fraction is dropped, and the same values
  are refused.
- Whatever happens afterward sees the new time. New timers count from it, and so does an interval's repeat.
- A timer whose time goes by meanwhile fires late, as soon as it can.
- An exercise that declares its own `block` keeps its own.

## A forgotten `await`
As in JavaScript, a promise doesn't stand in for its result, even once it has settled.
- A property or an index that it lacks, such as `user.name` or `users[0]`, is `undefined`. So `users.map(f)`
  throws a TypeError. Reading one doesn't handle the promise's failure.
- It counts as NaN in arithmetic other than `+`, and when `<`, `<=`, `>` or `>=` compares it with a number.
  `+` makes it the text `[object Promise]`.

Setting a property of a promise is refused. So is reading one that every object has, such as `constructor`,
using those four comparisons with anything but a number, and giving a promise as a delay.

## Everything else
- **Values:** numbers, strings, `` `templates ${x}` ``, `true`, `false`, `null`, `undefined`, arrays,
  objects, functions, `new Error(message)` and `new TypeError(message)`.
- **Variables:** `let`, `const` and `var`. `[a, b]` takes an array apart, there or in a parameter.
- **Statements:** `if`, `while`, `for (…; …; …)`, `for (const x of array)`, `break`, `continue`,
  `return`, `throw`, and `try` with `catch` and `finally`.
- **Operators:** `+ - * / %`, `=== !== < <= > >=`, `&& || ?? !`, `? :`, `typeof`, `= += -= *= /= %=`,
  `++` and `--`. `typeof` of a name that's out of scope gives "undefined", though a name that's declared nowhere
  is refused.
- **Arrays** have `length`, `push`, `shift`, `join`, `forEach`, `map` and `filter`. Strings have
  `length`, and errors have `name` and `message`.
- **`console.log`** prints its arguments with spaces between them. An array prints as `[ 1, 'a' ]`, an
  object as `{ id: 7 }` and an error as `Error: message`, each on one line. A function prints as
  `[Function]`, and a promise as `Promise { <pending> }`, `Promise { 7 }` or `Promise { <rejected> 7 }`. What's
  nested more than three deep is only named, as `[Array]` or `[Object]`, even if it holds itself.

Among the things that are left out are `==`, classes, `this`, default parameters, `...`, `?.`, objects
with a `then` of their own, gaps in an array, and strings that are used as numbers. The methods of arrays,
promises and `Promise` need their `this`, so write `.then(x => results.push(x))` and not
`.then(results.push)`. A built-in function can't be assigned to, and `new Error` can't be given a `cause`.
