# Notes

## Open questions
None.

## Rules that must always hold
1. A promise settles at most once.
2. A running function is interrupted only where it waits.
3. All ready promise callbacks run before the next timer, in the order that they became ready.
4. Timers fire in the order that they're really due, and equal timers fire in creation order.
5. When a run ends, or `--until` stops it, every failure that's unhandled at that moment is reported, and no
   other is. Only `trace --why` lists none.
6. A prediction is called right only if it's the real output. Otherwise the difference that's shown is the first
   one, and the queues are the real ones at that moment, with what put each entry there.
7. An explanation never says what is untrue of the run, such as a wrong cause, or a wrong reason why a callback
   is skipped. It calls a line never printed exactly when that is nowhere in the real output.
8. A callback that isn't a function takes one turn, and passes the outcome on unchanged.
9. Timers of 0 ms can't keep a later timer from firing for ever.
10. Reading from a promise without waiting for it never gives its result, and never counts as handling its
    failure.
11. A trace is the real run: each turn appears once, in the order that it ran, and names the turn that really
    queued it. An option only leaves turns out, and never changes one that it shows.
12. At the end of a trace, every wait that never ended is listed, and no other.
13. `block` moves the clock by exactly its time, and the clock never goes back.
14. The length of a string or a list doesn't slow down adding to its end, reading its length, or showing its
    first 64 columns in a trace or an explanation.

## Other rules
- Where the spec is silent, callbacks run in the order that JavaScript gives them. A function "waits" at an `await`.
- The waits that a trace lists at its end are those written in the exercise, and not those inside a built-in
  function such as `Promise.all`. A `.then` or `.finally` whose callback has run isn't listed, even if that
  returned a promise that never settled. Whatever waits further down that chain is listed.
- Two timers are "equal" when they're due at the same time, even if their delays differ. Being late doesn't
  make them equal: late timers keep their due times, and `check` explains their order by those.
- An interval's repeat is created when its last callback ends. So it loses a tie with a timer that was set after
  `setInterval` but before that, and wins one with a timer that one of that callback's promise callbacks sets.
- An exercise's own name hides a built-in function, such as `block` or `sleep`, only where it's in scope.
- `block` neither ends a chain of 0 ms timers nor counts in one. A timer that's slowed by that rule is late only
  if it starts after its 4 ms.
- A trace shows a call of `block` even if it isn't written, as in `setTimeout(block, 5, 50)` or `.then(block)`,
  and quotes the code that passed it on. The time that it shows is the time that the clock moved by.
- An exercise that never ends isn't stopped. After 50 million steps, a few seconds, a warning says what's
  running, and it carries on until Ctrl-C. The warning comes later if each turn does work that grows, such as
  joining or printing a whole list.
- A prediction is compared line by line, and case matters. Blank lines, and spaces around a line, are
  ignored on both sides, and blank lines aren't counted in line numbers of the output.
- Unhandled failures aren't part of the output to predict. They're listed in the order that they happened. One
  that reaches several dead ends is listed for each: first a throw that nothing caught, and then the promises,
  oldest first.
- A failure keeps its time and its line as it passes through `await`, `.then`, `.finally` or a `finally`
  block. One that's caught and thrown again is a new failure. So is that of `Promise.all`, `any` or `race`,
  or of a `new Promise` whose function throws, and each of those is put down to that call.
- The promise of an `async` function that's given to `new Promise` is named by that function's code, since
  it isn't the new promise.
- A rejection counts as handled if anything has subscribed to its promise by the time that the run ends or
  `--until` stops it, however late, and even if that callback is still in the queue. As in JavaScript, that
  includes a `Promise.all`, `any` or `race` that has already settled. A promise that has yet to get the failure
  isn't listed.
- A throw that nothing catches ends only its own script or callback. The queues carry on, as in a browser.
- A delay's fraction is dropped. A delay above 2,147,483,647 ms is refused, since JavaScript wouldn't wait for it.
- A syntax mistake, a name that's declared nowhere, or a method of `Promise` that isn't called, is refused
  before anything runs. Anything else that the language leaves out stops the run where it's reached, with
  exit code 2, and can't be caught.
- `-promise`, `++` and `--` are arithmetic, so they make a promise NaN too. Comparing one with
  `undefined`, `null`, `true` or `false` by `<`, `<=`, `>` or `>=`, or giving one as a delay, is refused.
- Showing a promise isn't reading from it. `console.log(promise)`, and a TypeError that quotes one, show its
  state and any outcome, and handle no failure.
- More than 10,000 nested calls throw a RangeError, much as in JavaScript. Code that's nested many hundreds
  of levels deep is refused.
- A skipped callback "isn't for that outcome" only if it's a `.catch` that a success reaches, or a `.then`
  with fewer than two arguments that a failure reaches. Any other "wasn't given a function for that
  outcome". A `.finally` with no function is shown as a built-in step, and not as skipped.
- A built-in step waited for "a promise that it made for its own use" only if that very call made it, which
  includes the promise of an `async` callback that `.finally` called. One from another call at the same
  place, as in a loop, is "another promise from the same code".
- Explanations cut a piece of code or a value to 64 columns, and replace control characters. Characters that take
  no columns don't count toward that, so a long run of them before or at the cut is read whole.
- A trace shows a late `resolve` or `reject` only if the call is written in the exercise, so not for
  `setTimeout(resolve, 5)` or `.then(resolve)`. The earlier call may have come from anywhere.
- A mistake that stops a run leaves its trace as far as it got, so the last turn has no "Leaves". `--why` shows
  no turns if the mistake comes before its line. Neither option sees a mistake in a turn after it has stopped.
- MS and N are written in digits alone, and may be of any size. If an option is repeated, the last one counts.
