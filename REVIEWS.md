# Reviews

## 2027-01-07, at fb2b982

### Bugs, worst first

**1. `typeof` throws on a name that's out of scope, so a right prediction is called wrong.**

    for (let i = 0; i < 2; i++) setTimeout(() => console.log(i), 0)
    console.log(typeof i)
    console.log("end")

- Right: `undefined`, `end`, `0`, `1`, and no failure. LANGUAGE.md lists `typeof`, and in JavaScript it gives
  "undefined" for a name that isn't in scope. It's a usual way to show how `let` differs from `var`.
- Seen: `run` prints only `0` and `1`, reports "ReferenceError: i is not defined" as unhandled, and exits with 1.
  `check` rejects the right prediction, and says of `undefined`, "The exercise never prints that line."
- With a `.catch`, the wrong answer comes with no warning. This prints `failed` and exits with 0, where JavaScript
  prints `undefined`:

      async function load() { const user = await request("Sana", 10) }
      load().then(() => console.log(typeof user)).catch(e => console.log("failed"))

**2. `trace` takes minutes when its turns carry a long list.**

    async function add(users, id) {
      users.push({ id, name: "user " + id })
      return users
    }
    let users = []
    for (let id = 0; id < 30000; id++) users = await add(users, id)
    console.log(users.length)

- Right: about a second at most, since a turn shows only 64 columns of what it carries. `run` takes 0.06 s, and a
  trace of as many lines takes 0.09 s if the turns carry `id` instead.
- Seen: `trace` takes 104 s. With a list of numbers, twice the length took four times as long.

**3. A loop that watches a string's length takes minutes.**

    let s = ""; while (s.length < 1000000) s += "x"; console.log(s.length)

- Right: `1000000` within seconds, since the loop has only a million passes.
- Seen: `run` prints it after 295 s, and is silent until then. NOTES.md promises a warning after "50 million
  steps, a few seconds", and none comes. Counting the passes with `i` instead takes 19 s.

### Named gaps, for the owner to decide
- **`check` never ends on an endless interval, and may give no verdict.** With
  `console.log("a"); setInterval(() => {}, 10)` and the right prediction `a`, the learner gets only the warning
  that it may never end. If the interval prints, the difference is shown, but a predicted line that's never printed
  gets no "Why not". Should `check` take `--until` too?
- **`trace --why` lists no failures, even if the run reaches its end.** With
  `Promise.reject(new Error("x")); console.log(1)` and `--why 2`, it says only that 1 line was printed. That's as
  its ticket asked, but a failure may be just why the line is missing.
- **The clock has no limit,** as NOTES.md says. After 4.2 million calls of `block(2147483647)`, which take a second,
  `block(1)` can leave `Date.now()` unchanged. An endless loop of them stopped on an overflow after 7 minutes, with
  exit code 101. Neither is likely in a real exercise.

### Tried, with no bug found
- 1,500 generated exercises, of 23,000 turns in all, mixing `block`, intervals, cleared timers, requests, throws and
  `Promise.all` and its relatives. `run`, `check`, `trace`, `--until` and `--why` agreed with one another, and each
  trace kept the rules for the clock, lateness and the order of timers. None crashed when cut short.
- By hand: the edges of `block`'s argument and of both options, ties between late timers, `--until` before a promise
  callback, waits that never end, runaway recursion and odd numbers.
- Empty, missing, linked and piped exercises, a full output device, Urdu text, output that looks like a trace,
  predictions with a BOM, CR LF or UTF-16, and `run` piped into `check`.

No JavaScript engine was run, so what's said of JavaScript comes from its standard's rules.
