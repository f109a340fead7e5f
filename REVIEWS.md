# Reviews

## 2027-01-07, at fb2b982

### Bugs, worst first

**1. `typeof` throws on a name that's out of scope, so a right prediction is called wrong.**

    for (let i = 0; i < 2; i++) setTimeout(() => console.log(i), 0)
    console.log(typeof i)
    console.log("end")

- Right: `undefined`, `end`, `0`, `1`, and no failure. LANGUAGE.md lists `typeof`, and in JavaScript it gives
  "undefined" for a name that isn't in scope. It's a usual way to show how `let` differs from `var`.
- Seen: `run` prints only `0` and `1`, reports "ReferenceError: i is not defined" as unhandled, and exits with 1.
  `check` rejects the right prediction, and says of `undefined`, "The exercise never prints that line."
- With a `.catch`, the wrong answer comes with no warning. This prints `failed` and exits with 0, where JavaScript
  prints `undefined`:

      async function load() { const user = await request("Sana", 10) }
      load().then(() => console.log(typeof user)).catch(e => console.log("failed"))

**2. `trace` takes minutes when its turns carry a long list.**

    async function add(users, id) {
      users.push({ id, name: "user " + id })
      return users
    }
    let users = []
    for (let id = 0; id < 30000; id++) users = await add(users, id)
    console.log(users.length)

- Right: about a second at most, since a turn shows only 64 columns of what it carries. `run` takes 0.06 s, and a
  trace of as many lines takes 0.09 s if the turns carry `id` instead.
- Seen: `trace` takes 104 s. With a list of numbers, twice the length took four times as long.

**3. A loop that watches a string's length takes minutes.**

    let s = ""; while (s.length < 1000000) s += "x"; console.log(s.length)

- Right: `1000000` within seconds, since the loop has only a million passes.
- Seen: `run` prints it after 295 s, and is silent until then. NOTES.md promises a warning after "50 million
  steps, a few seconds", and none comes. Counting the passes with `i` instead takes 19 s.

### Named gaps, for the owner to decide
- **`check` never ends on an endless interval, and may give no verdict.** With
  `console.log("a"); setInterval(() => {}, 10)` and the right prediction `a`, the learner gets only the warning
  that it may never end. If the interval prints, the difference is shown, but a predicted line that's never printed
  gets no "Why not". Should `check` take `--until` too?
- **`trace --why` lists no failures, even if the run reaches its end.** With
  `Promise.reject(new Error("x")); console.log(1)` and `--why 2`, it says only that 1 line was printed. That's as
  its ticket asked, but a failure may be just why the line is missing.
- **The clock has no limit,** as NOTES.md says. After 4.2 million calls of `block(2147483647)`, which take a second,
  `block(1)` can leave `Date.now()` unchanged. An endless loop of them stopped on an overflow after 7 minutes, with
  exit code 101. Neither is likely in a real exercise.

### Tried, with no bug found
- 1,500 generated exercises, of 23,000 turns in all, mixing `block`, intervals, cleared timers, requests, throws and
  `Promise.all` and its relatives. `run`, `check`, `trace`, `--until` and `--why` agreed with one another, and each
  trace kept the rules for the clock, lateness and the order of timers. None crashed when cut short.
- By hand: the edges of `block`'s argument and of both options, ties between late timers, `--until` before a promise
  callback, waits that never end, runaway recursion and odd numbers.
- Empty, missing, linked and piped exercises, a full output device, Urdu text, output that looks like a trace,
  predictions with a BOM, CR LF or UTF-16, and `run` piped into `check`.

No JavaScript engine was run, so what's said of JavaScript comes from its standard's rules.

## 2027-01-07, a second review, at d1a6274

No new wrong answer was found. Both bugs are slow cases that resemble bugs 2 and 3 above, but take other inputs.

### Bugs, worst first

**4. An endless interval that adds to a string hangs in silence.**

    let log = ""; setInterval(() => { log += "tick " }, 10)

- Right: the warning that it may never end, which NOTES.md promises after "a few seconds". With `n += 1` in the
  callback, it comes after 1.4 s. Unlike bug 3, this never reads a length.
- Seen: `run` had said nothing after 8 minutes, when it was stopped.

**5. `check` takes a minute and a half when many queued callbacks carry one long list.** The prediction is `x`.

    const users = []
    for (let id = 0; id < 30000; id++) users.push({ id })
    const cached = Promise.resolve(users)
    for (let id = 0; id < 30000; id++) cached.then(all => all[id])
    console.log("end")

- Right: under a second, since an entry shows only 64 columns of what it carries. `run` takes 0.2 s, and so does an
  explanation of as many lines if the promise holds `1` instead.
- Seen: `check` takes 92 s, and 11 s with 10,000 of each.

### Gaps, for the owner to decide
- **No command shows a throw in an exercise that never ends,** even if the throw is why it doesn't. Here the forgotten
  `await` throws a TypeError on line 3, so the interval is never cleared:

      const spinner = setInterval(() => console.log("loading"), 100)
      const users = request("users", 250, ["Sana"])
      users.forEach(u => console.log(u))
      clearInterval(spinner)

  `run` prints `loading` for ever, and its warning names only the timer. `trace --until 200` shows turn 1 as if it
  had run to its end, lists no failure, and exits with 0. That's as README.md says, since failures are listed only
  when a run finishes. Should a trace say where a turn throws, or should `--until` list the failures so far?
- **An endless exercise can fill memory within seconds,** since it isn't stopped. Each of these was ended by hand at
  3 GB. Should there be a limit?
  - `setInterval(() => { throw new Error("x") }, 1)` got there in 8 s, and
    `function tick() { setInterval(tick, 10) } tick()` in 7 s. Both gave the warning.
  - `let log = ""; setInterval(() => { log += log + "tick" }, 10)` got there in 6 s, with no warning.
- **Lines that look the same can be called different, with no hint why.** That happens if the prediction has a
  no-break space for a space, or spells Urdu's آ as U+0627 U+0653 where the exercise has U+0622. `check` shows two
  lines that look alike, and says, "The exercise never prints that line." Should it match them, or name the character?
- **A TypeError's message can differ from an engine's, and a learner has to predict it.** After a forgotten `await`,
  `try { users.map(f) } catch (e) { console.log(e.message) }` prints `undefined is not a function`, where Node.js is
  known to print `users.map is not a function`. The standard leaves the wording open. Should LANGUAGE.md warn of it?

### Tried, with no bug found
- The language itself, which README.md says is tested by examples alone. 12,245 generated exercises, of 225,000
  output lines in all, were compared with a separate interpreter written for this review. They mixed operators,
  assignments, scopes, closures in loops, jumps through `try` and `finally`, `await` inside expressions, odd line
  breaks and comments, and forced garbage collections. `run` and `trace` agreed with it on every line, time and exit
  code, and `run` on how many failures were left unhandled.
- By hand: comments and templates that look like code, hoisting, keywords as keys, arrays that change during
  `forEach`, values that hold themselves, recursion at its limit, and the causes given in a dozen explanations,
  traces and reports.
- 200,000 to 2,000,000 objects, keys, cleared timers, races, waiting functions and failures. Each took under 9 s.

No JavaScript engine was run.
