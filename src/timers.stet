part of machine

// JavaScript treats a longer delay as none at all.
const longest_delay_ms = 2_147_483_647

// The calls of setTimeout and setInterval that haven't finished or been cleared, by the ids that
// they returned. An interval is one call here, but puts a new timer in `Queues` for each repeat.
type TimerCalls { by_id: Map<Int, TimerCall> = Map(), last_id: Int = 0 }

type TimerCall {
  site: Span,
  on_fire: Step,
  delay_ms: Size,
  repeats: Bool,
  key: TimerKey? = none,  // Its latest timer's place in the queue, once it has one.
}

fn Machine.set_timer(edit self, arguments: [Value], repeats: Bool) -> Value {
  callback = @callback(argument(arguments, 0))
  delay_ms = delay_of(argument(arguments, 1))
  on_fire: Step = :call(callback, arguments[min(2, arguments.size)..])
  @timer_calls.last_id += 1
  id = @timer_calls.last_id
  @timer_calls.by_id[id] = TimerCall { site: @site, on_fire, delay_ms, repeats }
  @queue_timer(id, is_repeat: false)
  :number(F64(id))
}

fn Machine.callback(self, passed: Value) -> Value {
  if passed is not :function(_) {
    fail type_error("the callback must be a function, but is {@show(passed)}")
  }

  passed
}

// As in a browser, a missing or negative delay is 0, and a fraction is dropped.
fn delay_of(delay: Value) -> Size {
  ms = operators.to_number(delay)
  if ms.is_nan() or ms < 0.0 { return 0 }
  ms.trunc().to_int(0, longest_delay_ms)
    else fail Fault.unsupported("a delay of more than {longest_delay_ms.with_commas()} ms")
}

// Slow work, which takes time without letting anything else run.
fn Machine.block(edit self, passed: Value) {
  // The clock moves by exactly the delay that was read, or not at all if that's refused.
  claim if succeeds {
    last delay_of returned delay_ms and @queues.now_ms == old @queues.now_ms + delay_ms
  } else {
    @queues.now_ms == old @queues.now_ms
  }

  // No timer is set, fired or lost, and no promise callback either.
  claim identical(@queues.timers, old @queues.timers)
    and identical(@queues.ready, old @queues.ready)

  ms = delay_of(passed)
  @queues.pass_time(ms)
  @note(:blocked(ms, @site))
}

fn Machine.queue_timer(edit self, id: Int, is_repeat: Bool) {
  // Once it has left the queue, its origin still says when it was due.
  claim last Queues<Job>.add_timer(_, _, queued) returned key
    and queued.origin.due_ms() == key.due_ms

  timer = copy @timer_calls.by_id[id]
  delay = Delay(timer.delay_ms, @last_chain_number)
  cause: Cause = if is_repeat { :interval_repeats(delay) } else { :timer_set(delay) }
  label = Label { kind: :timer(id), site: timer.site }
  job = @make_job(label, cause, Frame { steps: [timer.on_fire], scope: @globals })
  @timer_calls.by_id[id].key = @queues.add_timer(delay.real_ms(), job)
}

// As in JavaScript, anything that can't be a live timer's id is ignored.
fn Machine.clear_timer(edit self, passed: Value) {
  if passed is not (:number(_) | :string(_)) { return }
  id = operators.to_number(passed).to_int() else return
  timer = @timer_calls.by_id.swap_remove(id) else return
  if timer.key is some(key) { @queues.cancel_timer(key) }

  // A timeout that's running has left the queue, and has no repeat to stop.
  if timer.repeats or @running.turn.label.kind != :timer(id) { @note(:cleared(timer.site)) }
}

// Each repeat of an interval is a new timer, which is created when the last callback ends.
fn Machine.finish_timer(edit self, id: Int) {
  timer = @timer_calls.by_id.get(id) else return  // Its own callback cleared it.
  if timer.repeats {
    @queue_timer(id, is_repeat: true)
  } else {
    _ = @timer_calls.by_id.swap_remove(id)
  }
}
