// A plain model of the spec's rules, and of JavaScript's where the spec is silent. It says what a
// generated exercise should do, and shares no code with the machine or with library.js.
import ./generated {
  Body, Combinator, Expression, Function, Operand, Statement, gate_count, handle_count, slot_count,
}
import ./model_turns { Origin, Role, Site, Snapshot, Taken, Turn }

type Value =
  | undefined
  | number(Int)
  | error(Text)
  | list(List<Value>)
  | status(is_fulfilled: Bool, Value)  // What `Promise.allSettled` gives for one item.
  | promise(Int)

// As `console.log` shows it.
fn Value.shown(self, depth: Int = 0) -> Text {
  match self {
    :undefined => "undefined"
    :number(number) => "{number}"
    :error(text) => text
    :list(items) if items.is_empty() => "[]"
    :list(_) if depth > 2 => "[Array]"
    :list(items) => "[ {items.map(item => item.shown(depth + 1)).join(", ")} ]"
    :status(_, _) if depth > 2 => "[Object]"
    :status(true, value) => "\{ status: 'fulfilled', value: {value.shown(depth + 1)} }"
    :status(false, reason) => "\{ status: 'rejected', reason: {reason.shown(depth + 1)} }"
    :promise(_) => panic("no generated exercise prints a promise")
  }
}

data Failure { reason: Value, site: Site, time: Int, number: Int }

type Outcome = fulfilled(Value) | rejected(Failure)

fn Outcome.value(self) -> Value {
  match self {
    :fulfilled(value) => value
    :rejected(failure) => failure.reason
  }
}

fn Outcome.state(self) -> Str {
  if self is :fulfilled(_) { "fulfilled" } else { "rejected" }
}

data Promise {
  site: Site,
  outcome: Outcome? = none,
  is_resolved: Bool = false,
  // A built-in function made it to wait for, and no other code can get it.
  is_hidden: Bool = false,
  listeners: List<Work> = [],  // Everything that has ever asked for its outcome.
}

// How a function ends.
type Ending = returned(Value, Site) | thrown(Failure)

// What's left of a call. Only an async function has a promise.
data Call { steps: List<Step>, v: Value, site: Site, promise: Int? }

type Step =
  | perform(Statement)
  | handler(Body)
  | finalizer(Body)
  | release(Ending?)  // How the code before a `finally` ended.

fn steps_of(body: Body) -> List<Step> { body.map(statement => Step.perform(statement)) }

// What a turn does, with the outcome that it's given.
type Work =
  | resume(Call, Site)
  | start(Function, Site)
  | fire(Timer)
  | react(on_success: Function?, on_failure: Function?, next: Int)
  | link(follower: Int, leader: Int)
  | hand_over(follower: Int)
  | clean_up(Function, next: Int)
  | restore(earlier: Outcome, next: Int)  // What a `.finally` callback returned has settled.
  | collect(group: Int, index: Int)
  | answer(promise: Int, reply: Value)
  | refuse(promise: Int, reason: Value)

// A timeout has one round.
data Timer { id: Int, function: Function, site: Site, ms: Int, rounds_left: Int, is_interval: Bool }

// A call of `Promise.all` or one of its relatives, with the outcomes that have reached it.
data Group { combinator: Combinator, outcomes: List<Outcome?>, promise: Int }

data Entry { turn: Turn, work: Work, outcome: Outcome }

pub type Model {
  pub output: List<Text> = [],
  pub snapshots: List<Snapshot> = [],  // One for each line of the output.
  pub taken: List<Taken> = [],         // Every turn, in the order that they ran.
  pub now: Int = 0,
  running: Turn,
  running_interval: Timer? = none,
  fired: List<Turn> = [],  // The timers, in the order that they fired.
  turns_queued: Int = 0,
  ready: List<Entry> = [],
  timers: List<Entry> = [],  // In creation order.
  promises: List<Promise>,   // The gates come first.
  slots: List<Int>,
  groups: List<Group> = [],
  handles: List<Int?>,
  is_cleared: List<Bool> = [],  // By a timer's id.
  // Every one that's written: its promise, and how it would be listed.
  waits: List<(Int, Text)> = [],
  failures: Int = 0,
  uncaught: List<Failure> = [],
}

// Runs the exercise to its end.
pub fn Model.new(exercise: Body) -> Model {
  site = Site(1, "")
  var model = Model {
    running: Turn { role: :script, site },
    promises: List.filled_by(gate_count, gate => Promise {
      site: Site(gate + 1, "Promise.withResolvers()"),
    }),
    slots: List.filled_by(slot_count, slot => slot % gate_count),
    handles: List.filled_by(handle_count, _ => none),
  }

  script = Call { steps: steps_of(exercise), v: :undefined, site, promise: none }
  model.take_turn(Entry {
    turn: model.running,
    work: :resume(script, site),
    outcome: :fulfilled(:undefined),
  })

  loop {
    while not model.ready.is_empty() { model.take_turn(model.ready.remove(0)) }
    earliest = model.timers.map(timer => timer.turn.due).min() else return model
    at = model.timers.find_where(timer => timer.turn.due == earliest) else panic("it's there")
    if model.now < earliest { model.now = earliest }
    model.take_turn(model.timers.remove(at))
  }
}

// The queues as the line at index `at` is printed, or at the end if there's no such line.
pub fn Model.queues_at(self, at: Int) -> Text {
  @snapshots.get(at)?.description() else """
    The exercise ended at {@now} ms, with nothing left to run.

    Promise queue: empty

    Timer queue: empty
    """
}

// What each command says about the failures that are left, or none if there are none.
pub fn Model.unhandled_report(self) -> Text? {
  left = @unhandled()
  if left.is_empty() { return none }
  "{left.size.with_noun("failure was", "failures were")} left unhandled:\n{left.join("\n")}"
}

// How each failure that's unhandled now would be listed.
fn Model.unhandled(self) -> List<Text> {
  var left = List<(Failure, Text)>()
  for failure in @uncaught { left.push((failure, "Nothing caught it.")) }
  for promise in @promises {
    if promise.outcome is some(:rejected(failure)) and promise.listeners.is_empty() {
      left.push((failure, "Nothing handles the promise from {promise.site.quoted()}"))
    }
  }

  left.sorted_by(each => each.0.number).map(((failure, why)) => {
    place = "It failed at {failure.time} ms, on {failure.site.quoted()}"
    "  {failure.reason.shown()}\n    {place}\n    {why}"
  })
}

// What a trace says about the waits that never ended, or none if they all did.
pub fn Model.waiting_report(self) -> Text? {
  left = @waits.filter(wait => @promises[wait.0].outcome is none).map(wait => wait.1)
  if left.is_empty() { return none }
  "Still waiting for a promise that never settled:\n  {left.join("\n  ")}"
}

fn Model.take_turn(edit self, entry: Entry) {
  @running = entry.turn
  if entry.turn.role is :timer { @fired.push(entry.turn) }
  @running_interval = if entry.work is :fire(timer) and timer.is_interval { timer } else { none }
  @taken.push(Taken { turn: entry.turn, start: @now })
  @do_work(entry)
  @record("Leaves {@ready.size} in the promise queue, and {@timers.size} in the timer queue.")
  @taken[@taken.size - 1].ready_left = @ready.map(each => each.turn)
  @taken[@taken.size - 1].timers_left = @timer_queue()
  @taken[@taken.size - 1].failures_left = @unhandled()
}

fn Model.timer_queue(self) -> List<Turn> {
  @timers.map(entry => entry.turn).sorted_by(turn => turn.due)
}

fn Model.record(edit self, deed: Str) { @taken[@taken.size - 1].deeds.push(deed) }

fn Model.do_work(edit self, entry: Entry) {
  match entry.work {
    :resume(call, _) => @end_turn(@carry_on(call, entry.outcome))
    :start(function, site) => @end_turn(@call(function, :undefined, site))
    :fire(timer) => {
      if timer.is_interval and timer.rounds_left == 1 { @clear(timer.id) }
      @end_turn(@call(timer.function, :undefined, timer.site))
      if timer.rounds_left > 1 and not @is_cleared[timer.id] {
        @set_timer(
          timer.ms,
          :fire(Timer { ..timer, rounds_left: timer.rounds_left - 1 }),
          is_repeat: true,
        )
      }
    }
    :react(on_success, on_failure, next) => {
      chosen = if entry.outcome is :fulfilled(_) { on_success } else { on_failure }
      function = chosen else return @settle(next, entry.outcome)
      @complete(next, @call(function, entry.outcome.value(), @promises[next].site))
    }
    :link(follower, leader) => @listen(leader, :hand_over(follower))
    :hand_over(follower) => @settle(follower, entry.outcome)
    :clean_up(function, next) => @clean_up(function, entry.outcome, next)
    :restore(earlier, next) =>
      @settle(next, if entry.outcome is :rejected(_) { entry.outcome } else { earlier })
    :collect(group, index) => {
      @groups[group].outcomes[index] = entry.outcome
      @decide(copy @groups[group], entry.outcome)
    }
    :answer(promise, reply) => @settle(promise, :fulfilled(reply))
    :refuse(promise, reason) => @reject(promise, reason, @promises[promise].site)
  }
}

// A `.finally` waits for what its callback returns, and its own promise follows that wait.
fn Model.clean_up(edit self, function: Function, earlier: Outcome, next: Int) {
  site = copy @promises[next].site
  ending = @call(function, :undefined, site)
  :returned(value, _) = ending else return @complete(next, ending)
  awaited = @to_promise(value, site)
  @promises[awaited].is_hidden = function.is_async or value is not :promise(_)
  restored = @new_promise(site)
  @listen(awaited, :restore(earlier, restored))
  @complete(next, :returned(:promise(restored), site))
}

// Settles the group's promise, if the latest outcome to reach it is enough for that.
fn Model.decide(edit self, group: Group, latest: Outcome?) {
  promise = group.promise
  if @promises[promise].outcome is not none { return }
  site = copy @promises[promise].site
  known = group.outcomes.filter_map(outcome => outcome)
  is_complete = known.size == group.outcomes.size
  match (group.combinator, latest) {
    (:race | :all_succeed, some(:rejected(failure))) => @reject(promise, failure.reason, site)
    (:race | :first_success, some(:fulfilled(value))) => @settle(promise, :fulfilled(value))
    (:all_succeed, _) if is_complete =>
      @settle(promise, :fulfilled(:list(known.map(each => each.value()))))
    (:all_settled, _) if is_complete => {
      statuses = known.map(each => Value.status(each is :fulfilled(_), each.value()))
      @settle(promise, :fulfilled(:list(statuses)))
    }
    (:first_success, _) if is_complete =>
      @reject(promise, :error("AggregateError: All promises were rejected"), site)
    else => {}
  }
}

fn Model.end_turn(edit self, ending: Ending) {
  if ending is :thrown(failure) { @uncaught.push(failure) }
}

fn Model.call(edit self, function: Function, v: Value, site: Site) -> Ending {
  promise: Int? = if function.is_async { @new_promise(site) } else { none }
  @carry_on(Call { steps: steps_of(function.body), v, site, promise }, :fulfilled(v))
}

// Runs a call until it ends or waits, and returns what its caller gets.
fn Model.carry_on(edit self, start: Call, received: Outcome) -> Ending {
  var call = copy start, ending: Ending? = none, is_waiting = false
  match received {
    :fulfilled(value) => call.v = value
    :rejected(failure) => ending = :thrown(failure)
  }

  while not is_waiting and not call.steps.is_empty() {
    match (call.steps.remove(0), copy ending) {
      (:perform(statement), none) => {
        is_waiting = statement.action is :wait(_)
        ending = @perform(statement, edit call)
        if is_waiting {
          @record("Waits at {Site(statement.line, statement.code()).quoted()}")
        }
      }
      (:handler(body), some(:thrown(failure))) => {
        call.steps = steps_of(body) + call.steps
        call.v = failure.reason
        ending = none
      }
      (:finalizer(body), held) => {
        call.steps = steps_of(body) + [Step.release(held)] + call.steps
        ending = none
      }
      (:release(held), none) => ending = held
      else => {}
    }
  }

  result = ending else Ending.returned(:undefined, call.site)
  promise = call.promise else return result
  if not is_waiting { @complete(promise, result) }
  :returned(:promise(promise), call.site)
}

// Returns none unless the statement ends its function.
fn Model.perform(edit self, statement: Statement, edit call: Call) -> Ending? {
  line = statement.line
  site = Site(line, statement.code())
  match statement.action {
    :print(number) => {
      printed = "{number} at {@now} with {call.v.shown()}"
      @output.push(printed)
      @record("Prints output line {@output.size}: \"{printed}\"")
      @snapshots.push(Snapshot {
        now: @now,
        running: @running,
        reached: site,
        ready: @ready.map(entry => entry.turn),
        timers: @timer_queue(),
      })
    }
    :run(:call(function)) => if @call(function, call.v, site) is :thrown(failure) {
      return :thrown(failure)
    }
    :run(expression) => _ = @evaluate(expression, line, call.v)
    :keep(slot, expression) => {
      :promise(promise) = @evaluate(expression, line, call.v) else panic("a slot holds a promise")
      @slots[slot] = promise
    }
    :wait(expression) => match @evaluate(expression, line, call.v) {
      :promise(promise) => @listen(promise, :resume(call, site))
      value => @queue(
        :resume(call, site),
        "await always waits for a turn, even if it isn't given a promise",
        :fulfilled(value),
      )
    }
    :resolve(gate, expression) => {
      value = @evaluate(expression, line, call.v)
      if @is_first_answer(gate, site) { @complete(gate, :returned(value, site), by_call: site) }
    }
    :reject(gate) => if @is_first_answer(gate, site) {
      @reject(gate, :number(line), site, by_call: site)
    }
    :leave(expression) => return :returned(@evaluate(expression, line, call.v), site)
    :throw => return :thrown(@failure(:error("Error: {line}"), site))
    :attempt(body, handler, finalizer) => {
      if finalizer is some(each) { call.steps.insert(0, :finalizer(each)) }
      if handler is some(each) { call.steps.insert(0, :handler(each)) }
      call.steps = steps_of(body) + call.steps
    }
    :queue_microtask(function) => @queue(:start(function, site), "that called queueMicrotask")
    :set_timeout(handle, ms, function) => @start_timer(handle, function, site, ms, rounds: none)
    :set_interval(handle, ms, function, rounds) => @start_timer(handle, function, site, ms, rounds)
    :clear_timer(handle) => if copy @handles[handle] is some(id) { @clear(id) }
    :block(ms) => {
      @now += ms
      @record("Blocks for {ms} ms at {site.quoted()}")
    }
  }

  none
}

fn Model.clear(edit self, id: Int) {
  if @timers.find_where(entry => entry.work is :fire(timer) and timer.id == id) is some(at) {
    removed = @timers.remove(at)
    @record("Clears the timer from line {removed.turn.site.line}.")
  } else if @running_interval?.id == id and not @is_cleared[id] {
    @record("Clears the timer from line {@running.site.line}.")
  }

  @is_cleared[id] = true
}

// `rounds` is none for a timeout.
fn Model.start_timer(
  edit self,
  handle: Int,
  function: Function,
  site: Site,
  ms: Int,
  rounds: Int?,
) {
  id = @is_cleared.size
  @is_cleared.push(false)
  @handles[handle] = id
  @set_timer(ms, :fire(Timer {
    id,
    function,
    site,
    ms,
    rounds_left: rounds else 1,
    is_interval: rounds is not none,
  }))
}

fn Model.evaluate(edit self, expression: Expression, line: Int, v: Value) -> Value {
  site = Site(line, expression.code())
  match expression {
    :operand(operand) => @value_of(operand)
    :sleep(ms) => @after(ms, site, promise => :answer(promise, :undefined))
    :request(name, ms) => @after(ms, site, promise => :answer(promise, :number(name)))
    :failing_request(name, ms) =>
      @after(ms, site, promise => :refuse(promise, :error("Error: {name} failed")))
    :resolved(operand) => :promise(@to_promise(@value_of(operand), site))
    :rejected(reason) => {
      promise = @new_promise(site)
      @reject(promise, :number(reason), site)
      :promise(promise)
    }
    :call(function) => {
      :returned(promise, _) = @call(function, v, site) else panic("an async function never throws")
      promise
    }
    :then(slot, on_success, on_failure) =>
      @chain(slot, site, next => :react(on_success, on_failure, next))
    :on_failure(slot, function) => @chain(slot, site, next => :react(none, function, next))
    :cleanup(slot, function) => @chain(slot, site, next => :clean_up(function, next))
    :combine(combinator, operands) => @combine(combinator, operands, site)
  }
}

fn Model.value_of(self, operand: Operand) -> Value {
  match operand {
    :number(number) => :number(number)
    :promise(slot) => :promise(@slots[slot])
  }
}

// Makes a promise, and a timer that settles it.
fn Model.after(edit self, ms: Int, site: Site, work: fn(Int) -> Work) -> Value {
  promise = @new_promise(site)
  @set_timer(ms, work(promise))
  :promise(promise)
}

fn Model.to_promise(edit self, value: Value, site: Site) -> Int {
  if value is :promise(promise) { return promise }
  made = @new_promise(site)
  @settle(made, :fulfilled(value))
  made
}

// Makes the next promise in a chain, and a listener that settles it.
fn Model.chain(edit self, slot: Int, site: Site, work: fn(Int) -> Work) -> Value {
  next = @new_promise(site)
  @listen(@slots[slot], work(next))
  :promise(next)
}

fn Model.combine(edit self, combinator: Combinator, operands: [Operand], site: Site) -> Value {
  promise = @new_promise(site)
  group = Group { combinator, outcomes: operands.map(_ => none), promise }
  @groups.push(group)
  for index, operand in operands {
    item = @to_promise(@value_of(operand), site)
    @promises[item].is_hidden = operand is :number(_)
    @listen(item, :collect(@groups.size - 1, index))
  }

  @decide(group, none)  // There may be nothing to wait for.
  :promise(promise)
}

fn Model.failure(edit self, reason: Value, site: Site) -> Failure {
  @failures += 1
  Failure { reason, site, time: @now, number: @failures }
}

fn Model.new_promise(edit self, site: Site) -> Int {
  @promises.push(Promise { site })
  @promises.size - 1
}

fn Model.is_first_answer(edit self, promise: Int, call: Site) -> Bool {
  if @promises[promise].is_resolved { @record("Ignores a late call at {call.quoted()}") }
  not replace(edit @promises[promise].is_resolved, true)
}

// Gives a promise what a function returned or threw.
fn Model.complete(edit self, promise: Int, ending: Ending, by_call: Site? = none) {
  match ending {
    :thrown(failure) => @settle(promise, :rejected(failure))
    :returned(:promise(leader), site) if leader == promise =>
      @reject(promise, :error("TypeError: Chaining cycle detected for promise"), site, by_call)
    :returned(:promise(leader), _) => {
      link: Work = :link(promise, leader)
      @queue(link, "it was resolved with {@promise_name(leader, link)}")
    }
    :returned(value, _) => @settle(promise, :fulfilled(value), by_call)
  }
}

fn Model.reject(edit self, promise: Int, reason: Value, site: Site, by_call: Site? = none) {
  @settle(promise, :rejected(@failure(reason, site)), by_call)
}

// `by_call` is the exercise's own call of `resolve` or `reject`, if that's what settles it.
fn Model.settle(edit self, promise: Int, outcome: Outcome, by_call: Site? = none) {
  if @promises[promise].outcome is not none {
    panic("nothing in the model settles a promise twice")
  }

  @promises[promise].outcome = outcome
  for listener in copy @promises[promise].listeners {
    name = @promise_name(promise, listener)
    cause = by_call.map(call => "{call.inline_code()} {outcome.state()} {name}")
      else "{name} was {outcome.state()}"
    @queue(listener, cause, outcome)
  }
}

fn Model.listen(edit self, promise: Int, work: Work) {
  @promises[promise].listeners.push(work)
  if work is :resume(_, _) | :react(_, _, _) | :clean_up(_, _) {
    @waits.push((promise, "since turn {@taken.size}, {@site_of(work).quoted()}"))
  }

  if copy @promises[promise].outcome is some(outcome) {
    @queue(work, "{@promise_name(promise, work)} was already {outcome.state()}", outcome)
  }
}

fn Model.promise_name(self, promise: Int, seen_from: Work) -> Text {
  site = @promises[promise].site
  if @promises[promise].is_hidden { return "a promise that it made for its own use" }
  if site == @site_of(seen_from) { return "another promise from the same code" }
  "the promise from {site.inline_code()}"
}

fn Model.queue(edit self, work: Work, cause: Str, outcome: Outcome = :fulfilled(:undefined)) {
  turn = @new_turn(work, cause, outcome, ms: 0)
  @ready.push(Entry { turn, work, outcome })
}

fn Model.set_timer(edit self, ms: Int, work: Work, is_repeat: Bool = false) {
  cause = if is_repeat {
    "an interval sets its next timer, for {ms} ms, each time it fires"
  } else {
    "that set a timer for {ms} ms"
  }

  outcome: Outcome =
    :fulfilled(if work is :answer(_, value) | :refuse(_, value) { value } else { :undefined })
  var turn = @new_turn(work, cause, outcome, ms)
  if ms == 0 {
    number = if @fired.last()?.chain_number is some(previous) { previous + 1 } else { 1 }
    turn.chain_number = number
    if number >= 6 { turn.due += 4 }
  }

  @timers.push(Entry { turn, work, outcome })
}

fn Model.new_turn(edit self, work: Work, cause: Str, outcome: Outcome, ms: Int) -> Turn {
  @turns_queued += 1
  carried = outcome.value()
  Turn {
    role: role_of(work, outcome),
    site: @site_of(work),
    number: @turns_queued,
    lines_before: @output.size,
    due: @now + ms,
    origin: Origin { time: @now, by: @running.name(), by_number: @running.number, cause },
    carries: if carried is :undefined { none } else { carried.shown() },
  }
}

fn role_of(work: Work, outcome: Outcome) -> Role {
  match (work, outcome) {
    (:resume(_, _), _) => :after_await
    (:react(none, _, _), :fulfilled(_)) | (:react(_, none, _), :rejected(_)) => :skipped
    (:react(_, _, _) | :start(_, _), _) => :callback
    (:link(_, _), _) => :link
    (:hand_over(_), _) => :handover
    (:clean_up(_, _) | :restore(_, _) | :collect(_, _), _) => :built_in
    (:fire(_) | :answer(_, _) | :refuse(_, _), _) => :timer
  }
}

// The code that asked for the work.
fn Model.site_of(self, work: Work) -> Site {
  match work {
    :resume(_, site) | :start(_, site) => site
    :fire(timer) => timer.site
    :collect(group, _) => @promises[@groups[group].promise].site
    :react(_, _, promise)
      | :link(promise, _)
      | :hand_over(promise)
      | :clean_up(_, promise)
      | :restore(_, promise)
      | :answer(promise, _)
      | :refuse(promise, _) => @promises[promise].site
  }
}
