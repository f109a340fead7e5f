# Notes

## Open questions
- **Which language do the learners use at work?** The spec doesn't say. Its promises, timers and two
  queues are JavaScript's, so exercises are written in a small part of JavaScript, and where the spec
  is silent, callbacks run in the order that JavaScript gives them.
- **What is a "wait"?** It's taken to be `await`. There is also `sleep(ms)`, to have something to wait
  for.
- **When are two timers "equal"?** When they're due at the same time, even if their delays differ.

## Rules that must always hold
1. A promise settles at most once.
2. A running function is interrupted only where it waits.
3. All ready promise callbacks run before the next timer, in the order that they became ready.
4. Timers fire in the order that they're due, and equal timers fire in creation order.
5. Every failure that's left unhandled at the end is reported, and no other is.
6. A prediction is called right only if it's the real output. Otherwise the difference that's shown is
   the first one.
7. The queues that are shown are the real ones at that difference, with what put each entry there.
