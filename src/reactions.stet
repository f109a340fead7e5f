part of machine

// A promise that's resolved with another one follows it. As in JavaScript, it takes a turn in the
// promise queue to start following, and one more to pass the outcome on.
fn Machine.resolve(edit self, id: PromiseId, resolution: Value, by_call: Span? = none) {
  :promise(leader) = resolution else return @settle(id, :fulfilled(resolution), by_call)
  if leader == id {
    cycle = @heap.add_error("TypeError", Builder("Chaining cycle detected for promise"))
    return @settle(id, :rejected(@failure(cycle)), by_call)
  }

  label = Label { kind: :link, site: @promise_site(id) }
  frame = Frame { steps: [:follow(id, leader)], scope: @globals }
  @queue_ready(label, :resolved_with(@promise_site(leader)), frame)
}

fn Machine.create_promise(edit self) -> PromiseId {
  @heap.promises.create(@site, @frame().library_call?.number)
}

fn Machine.promise_site(self, id: PromiseId) -> Span { @heap.promises.by_id[id].site }

fn Machine.follow(edit self, id: PromiseId, leader: PromiseId) {
  label = Label { kind: :handover, site: @site }
  @subscribe(leader, Waiter { label, reaction: :callbacks(Callbacks { result: id }) })
}

// This is the only place where a function is put aside before it has ended. Its caller carries on.
fn Machine.wait_for(edit self, awaited: Value) {
  frame = @frames.pop() else panic("an `await` runs in a frame")
  @note(:waited(@site))
  label = Label { kind: :continuation, site: @site }
  waiter = Waiter { label, reaction: :resume(frame) }
  if awaited is :promise(id) {
    @subscribe(id, waiter)
    @begin_wait(id)
  } else {
    @wake(waiter, :fulfilled(awaited), :plain_value_awaited)
  }
}

fn Machine.begin_wait(edit self, id: PromiseId) {
  if @tracing.is_on and @heap.promises.by_id[id].outcome is none {
    @tracing.waits.begin(id, @running.turn.number, @site)
  }
}

fn Machine.settle(edit self, id: PromiseId, outcome: Outcome, by_call: Span? = none) {
  // Each waiter joins the back of the promise queue, in the order that they subscribed.
  spec promise = (old @heap.promises.by_id)[id]
  spec queued = old @queues.ready.size
  claim @queues.ready.size == queued + promise.waiters.size
  claim every at, waiter in promise.waiters {
    job = @queues.ready[queued + at]
    job.label.site == waiter.label.site
      and job.origin.cause == :settled(promise.site, state_of(outcome), by_call)
  }

  waiters = @heap.promises.settle(id, outcome)
  @tracing.waits.end(id)
  cause: Cause = :settled(@promise_site(id), state_of(outcome), by_call)
  for done, waiter in take waiters {
    invariant @queues.ready.size == queued + done

    @wake(waiter, outcome, cause)
  }
}

fn Machine.subscribe(edit self, id: PromiseId, take waiter: Waiter) {
  ready = @heap.promises.subscribe(id, waiter) else return
  outcome =
    copy @heap.promises.by_id[id].outcome else panic("only a settled promise gives a waiter back")
  @wake(ready, outcome, :already_settled(@promise_site(id), state_of(outcome)))
}

fn state_of(outcome: Outcome) -> State {
  if outcome is :fulfilled(_) { :fulfilled } else { :rejected }
}

fn Machine.wake(edit self, take waiter: Waiter, outcome: Outcome, cause: Cause) {
  // A waiter gets one turn, even if it has no function to call.
  claim @queues.ready.size == old @queues.ready.size + 1
  claim @queues.ready.last() is some(job)
    and job.label.site == (old waiter).label.site
    and job.origin.cause == cause

  var label = copy waiter.label
  match take waiter.reaction {
    :callbacks(callbacks) => {
      (given, carried) = match outcome {
        :fulfilled(result) => (callbacks.on_fulfilled, result)
        :rejected(failure) => (callbacks.on_rejected, failure.reason)
      }

      // As in JavaScript, a callback that isn't a function is ignored.
      steps: List<Step> = if given is some(callback) and callback is :function(_) {
        [:leave_with_result, :call(callback, [carried])]
      } else {
        skip: Skip = if given is none { :for_other_outcome } else { :not_a_function }
        if label.kind is :callback { label.kind = :skipped_callback(skip) }
        [:leave_with_result, :receive(outcome)]
      }

      @queue_ready(label, cause, Frame { steps, scope: @globals, promise: callbacks.result })
    }
    :resume(frame) =>
      @queue_ready(label, cause, Frame { ..frame, steps: frame.steps + [:receive(outcome)] })
  }
}

fn Machine.queue_ready(edit self, label: Label, cause: Cause, take frame: Frame) {
  job = @make_job(label, cause, frame)
  @queues.add_ready(job)
}

// `Promise.resolve`, which leaves a promise as it is.
fn Machine.to_promise(edit self, passed: Value) -> PromiseId {
  if passed is :promise(id) { return id }
  @settled_promise(:fulfilled(passed))
}

fn Machine.settled_promise(edit self, outcome: Outcome) -> PromiseId {
  id = @create_promise()
  @settle(id, outcome)
  id
}

// A `throw` of the same reason would be a new failure, with a later time and the library call's
// line.
fn Machine.plan_rethrow(edit self, rejected: Value) {
  :promise(id) = rejected else panic("the library passes a promise")
  @plan(:receive(copy @heap.promises.by_id[id].outcome else panic("it has been rejected")))
}

// An async executor has a promise of its own. That's known by the executor's code, since the call's
// code stands for the new promise.
fn Machine.plan_executor(edit self, executor: Value, arguments: [Value]) {
  :function(address) = executor else panic("the library passes a function")
  if @heap.function(address) is :closure(node, _) and not @program.is_in_library(node) {
    @site = @program.nodes[node].site
  }

  @plan(:call(executor, arguments))
}

fn Machine.promise_with_resolvers(edit self) -> Value {
  id = @create_promise()
  resolve = @heap.add_function(:resolve(id))
  reject = @heap.add_function(:reject(id))
  @make_object([Rope("promise"), Rope("resolve"), Rope("reject")], [:promise(id), resolve, reject])
}

fn Machine.then(edit self, receiver: Value, on_fulfilled: Value?, on_rejected: Value?) -> Value {
  :promise(id) = receiver else panic("only a promise has this method")
  callbacks = Callbacks { on_fulfilled, on_rejected, result: @create_promise() }
  kind: Kind = match @frame().library_call {
    some(call) =>
      :library_step(is_own_promise: @heap.promises.by_id[id].library_call == call.number)
    none => :callback
  }

  label = Label { kind, site: @site }
  @subscribe(id, Waiter { label, reaction: :callbacks(callbacks) })
  :promise(callbacks.result)
}

fn Machine.queue_microtask(edit self, passed: Value) {
  frame = Frame { steps: [:call(@callback(passed), [])], scope: @globals }
  @queue_ready(Label { kind: :callback, site: @site }, :microtask_queued, frame)
}
