// Generated exercises, and a plain model of the spec's rules that says what each should print. The
// model shares no code with the machine.
import random

// Every exercise has this many promises, so that different parts of it often use the same one.
const promise_count = 3

// Each list of actions is the body of an async function.
pub type Action =
  | print(Int)
  | resolve(promise: Int)
  | reject(promise: Int)
  | wait(promise: Int)
  | sleep(ms: Int)
  | call(List<Action>)
  | set_timer(ms: Int, List<Action>)
  | then(promise: Int, List<Action>)
  | on_failure(promise: Int, List<Action>)

pub fn exercise(seed: u64) -> List<Action> {
  var rng = random.new(seed), prints = 0
  body(edit rng, edit prints, depth: 0)
}

fn body(edit rng: random.Rng, edit prints: Int, depth: Int) -> List<Action> {
  var actions = List<Action>()
  for _ in 0..(if depth == 0 { 10 } else { rng.below(4) }) {
    prints += 1
    actions.push(:print(prints))
    promise = rng.below(promise_count)
    ms = rng.below(3) * 5
    actions.push(match rng.below(if depth < 3 { 12 } else { 5 }) {
      0 | 1 => :resolve(promise)
      2 => :reject(promise)
      3 if depth > 0 => :wait(promise)
      3 | 4 => :sleep(ms)
      5 | 6 => :call(body(edit rng, edit prints, depth + 1))
      7 | 8 => :set_timer(ms, body(edit rng, edit prints, depth + 1))
      9 | 10 => :then(promise, body(edit rng, edit prints, depth + 1))
      else => :on_failure(promise, body(edit rng, edit prints, depth + 1))
    })
  }

  prints += 1
  actions + [Action.print(prints)]
}

pub fn text_of(actions: [Action]) -> Text {
  "const p = [{List.filled(promise_count, "Promise.withResolvers()").join(", ")}];\n{statements(actions)}"
}

fn statements(actions: [Action]) -> Text {
  actions
    .map(action => match action {
      :print(number) => "console.log({number}, 'at', Date.now());\n"
      :resolve(promise) => "p[{promise}].resolve();\n"
      :reject(promise) => "p[{promise}].reject();\n"
      :wait(promise) => "await p[{promise}].promise;\n"
      :sleep(ms) => "await sleep({ms});\n"
      :call(inner) => "({function(inner)})();\n"
      :set_timer(ms, inner) => "setTimeout({function(inner)}, {ms});\n"
      :then(promise, inner) => "p[{promise}].promise.then({function(inner)});\n"
      :on_failure(promise, inner) => "p[{promise}].promise.catch({function(inner)});\n"
    })
    .join("")
}

fn function(actions: [Action]) -> Text { "async () => \{\n{statements(actions)}}" }

type State = pending | fulfilled | rejected

// With no actions for a failure, the failure goes unhandled.
data Listener { on_success: List<Action>, on_failure: List<Action>? }

data ModelPromise { state: State = :pending, listeners: List<Listener> = [] }

data ModelTimer { due: Int, actions: List<Action> }

pub type Model {
  pub output: List<Text> = [],
  pub unhandled: Int = 0,
  now: Int = 0,
  promises: List<ModelPromise>,
  ready: List<List<Action>> = [],
  timers: List<ModelTimer> = [],  // In creation order.
}

pub fn model_run(actions: [Action]) -> Model {
  var model = Model { promises: List.filled(promise_count, ModelPromise {}) }
  model.perform(actions)
  loop {
    while not model.ready.is_empty() { model.perform(model.ready.remove(0)) }
    earliest = model.timers.map(timer => timer.due).min() else break
    timer = model.timers.remove(
      model.timers.find_where(each => each.due == earliest) else panic("it's there")
    )
    model.now = timer.due
    model.perform(timer.actions)
  }

  model.unhandled += model.promises.count(
    each => each.state is :rejected and each.listeners.is_empty()
  )
  model
}

fn Model.perform(edit self, actions: [Action]) {
  for index, action in actions {
    match action {
      :print(number) => @output.push("{number} at {@now}")
      :resolve(promise) => @settle(promise, :fulfilled)
      :reject(promise) => @settle(promise, :rejected)
      :wait(promise) =>
        return @listen(promise, Listener { on_success: actions[index + 1..], on_failure: none })
      :sleep(ms) =>
        return @timers.push(ModelTimer { due: @now + ms, actions: actions[index + 1..] })
      :call(inner) => @perform(inner)
      :set_timer(ms, inner) => @timers.push(ModelTimer { due: @now + ms, actions: inner })
      :then(promise, inner) => @listen(promise, Listener { on_success: inner, on_failure: none })
      :on_failure(promise, inner) =>
        @listen(promise, Listener { on_success: [], on_failure: inner })
    }
  }
}

fn Model.settle(edit self, promise: Int, state: State) {
  if @promises[promise].state is not :pending { return }
  @promises[promise].state = state
  for listener in copy @promises[promise].listeners { @notify(listener, state) }
}

fn Model.listen(edit self, promise: Int, listener: Listener) {
  @promises[promise].listeners.push(listener)
  @notify(listener, @promises[promise].state)
}

fn Model.notify(edit self, listener: Listener, state: State) {
  match state {
    :pending => {}
    :fulfilled => @ready.push(listener.on_success)
    :rejected => if listener.on_failure is some(actions) {
      @ready.push(actions)
    } else {
      @unhandled += 1
    }
  }
}
