// The virtual clock and the two queues. This module alone decides what runs next.
import sorted { SortedMap }

// A timer's place in the queue. The number counts the timers that were created before it, so it
// settles a tie between two that are due together.
pub data TimerKey { due_ms: Int, number: Int }

TimerKey is Ordered

pub type Queues<Job> {
  pub readonly now_ms: Int = 0,
  pub readonly ready: Deque<Job>,  // The promise queue.
  pub readonly timers: SortedMap<TimerKey, Job>,
  pub readonly timers_created: Int = 0,
}
  claim @timers.is_valid()
  claim every timer in @timers.entries() { timer.key.number < @timers_created }

  // Time never goes back.
  claim every method { @now_ms >= old @now_ms }

pub fn Queues.new<Job>() -> Queues<Job> { Queues { ready: Deque(), timers: SortedMap.new() } }

pub fn Queues.add_ready(edit self, take job: Job) {
  claim identical(@ready.items(), old @ready.items() + [old job])
  claim identical(@timers, old @timers) and @now_ms == old @now_ms

  @ready.push_back(job)
}

pub fn Queues.add_timer(edit self, delay_ms: Size, take job: Job) -> TimerKey {
  claim result.due_ms == old @now_ms + delay_ms

  // It's numbered after every timer that is waiting, and replaces none of them.
  claim every timer in old @timers.entries() { timer.key.number < result.number }
  claim @timers.size == old @timers.size + 1
  claim sorted.gained_only(@timers.entries(), old @timers.entries(), sorted.Entry {
    key: result,
    value: old job,
  })

  // It can't keep a timer that's already due waiting any longer.
  claim every timer in old @timers.entries() {
    if timer.key.due_ms <= @now_ms { timer.key < result }
  }

  claim identical(@ready, old @ready) and @now_ms == old @now_ms

  key = TimerKey { due_ms: @now_ms + delay_ms, number: @timers_created }
  @timers_created += 1
  _ = @timers.put(key, job)
  key
}

// Does nothing if the timer has already fired.
pub fn Queues.cancel_timer(edit self, key: TimerKey) {
  claim sorted.lost_only(@timers.entries(), old @timers.entries(), key)
  claim identical(@ready, old @ready) and @now_ms == old @now_ms

  _ = @timers.remove(key)
}

// A timer whose time goes by keeps its place, and fires late.
pub fn Queues.pass_time(edit self, ms: Size) {
  claim @now_ms == old @now_ms + ms
  claim identical(@ready, old @ready) and identical(@timers, old @timers)

  @now_ms += ms
}

// Whether a job is left to run, and the next would start after `ms`.
pub fn Queues.next_starts_after(self, ms: Int) -> Bool {
  claim result
    == if @ready.is_empty() {
      not @timers.entries().is_empty()
        and (@now_ms > ms or every timer in @timers.entries() { timer.key.due_ms > ms })
    } else {
      @now_ms > ms
    }

  if not @ready.is_empty() { return @now_ms > ms }
  @timers.first() is some(timer) and max(@now_ms, timer.key.due_ms) > ms
}

// Removes the job that runs next. If that's a timer that isn't due yet, the clock jumps to then.
pub fn Queues.take_next(edit self) -> Job? {
  // The run ends only when both queues are empty.
  claim (result is none) == (old @ready.is_empty() and old @timers.entries().is_empty())

  // While a promise callback is ready, the oldest one runs, no timer fires and no time passes.
  claim if result is some(job) and not old @ready.is_empty() {
    identical([job] + @ready.items(), old @ready.items())
      and identical(@timers, old @timers)
      and @now_ms == old @now_ms
  }

  // Otherwise just one timer fires, exactly when it's due, or at once if it's late. Each one that's
  // left is due later, or is due at the same time and was created later.
  claim if result is some(job) and old @ready.is_empty() {
    fired = (old @timers.entries())[0]
    identical(job, fired.value)
      and @now_ms == (if fired.key.due_ms < old @now_ms { old @now_ms } else { fired.key.due_ms })
      and @ready.is_empty()
      and sorted.are_same_entries(old @timers.entries(), [fired] + @timers.entries())
      and every left in @timers.entries() {
        left.key.due_ms > fired.key.due_ms
          or (left.key.due_ms == fired.key.due_ms and left.key.number > fired.key.number)
      }
  }

  // `next_starts_after` said truly when this job would start.
  claim every ms: Int {
    (old self).next_starts_after(ms) == (result is not none and @now_ms > ms)
  }

  if @ready.pop_front() is some(job) { return job }
  timer = try @timers.pop_first()
  @now_ms = max(@now_ms, timer.key.due_ms)
  timer.value
}
