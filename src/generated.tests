// Generated exercises, and a plain model of the spec's rules that says what each should print. The
// model shares no code with the machine.
import random

// Every exercise has this many promises, so that different parts of it often use the same one.
const promise_count = 3

// Each list of actions is the body of an async function.
pub type Action =
  | print(Int)
  | resolve(promise: Int)
  | reject(promise: Int)
  | wait(promise: Int)
  | sleep(ms: Int)
  | call(List<Action>)
  | set_timer(ms: Int, List<Action>)
  | then(promise: Int, List<Action>)
  | on_failure(promise: Int, List<Action>)

pub fn exercise(seed: u64) -> List<Action> {
  var rng = random.new(seed), prints = 0
  body(edit rng, edit prints, depth: 0)
}

fn body(edit rng: random.Rng, edit prints: Int, depth: Int) -> List<Action> {
  var actions = List<Action>()
  for _ in 0..(if depth == 0 { 10 } else { rng.below(4) }) {
    prints += 1
    actions.push(:print(prints))
    promise = rng.below(promise_count)
    ms = rng.below(3) * 5
    actions.push(match rng.below(if depth < 3 { 12 } else { 5 }) {
      0 | 1 => :resolve(promise)
      2 => :reject(promise)
      3 if depth > 0 => :wait(promise)
      3 | 4 => :sleep(ms)
      5 | 6 => :call(body(edit rng, edit prints, depth + 1))
      7 | 8 => :set_timer(ms, body(edit rng, edit prints, depth + 1))
      9 | 10 => :then(promise, body(edit rng, edit prints, depth + 1))
      else => :on_failure(promise, body(edit rng, edit prints, depth + 1))
    })
  }

  prints += 1
  actions + [Action.print(prints)]
}

pub fn text_of(actions: [Action]) -> Text {
  "const p = [{List.filled(promise_count, "Promise.withResolvers()").join(", ")}];\n{statements(actions)}"
}

fn statements(actions: [Action]) -> Text {
  actions
    .map(action => match action {
      :print(number) => "console.log({number}, 'at', Date.now());\n"
      :resolve(promise) => "p[{promise}].resolve();\n"
      :reject(promise) => "p[{promise}].reject();\n"
      :wait(promise) => "await p[{promise}].promise;\n"
      :sleep(ms) => "await sleep({ms});\n"
      :call(inner) => "({function(inner)})();\n"
      :set_timer(ms, inner) => "setTimeout({function(inner)}, {ms});\n"
      :then(promise, inner) => "p[{promise}].promise.then({function(inner)});\n"
      :on_failure(promise, inner) => "p[{promise}].promise.catch({function(inner)});\n"
    })
    .join("")
}

fn function(actions: [Action]) -> Text { "async () => \{\n{statements(actions)}}" }

type State = pending | fulfilled | rejected

// With no actions for a failure, the failure goes unhandled.
data Listener { on_success: List<Action>, on_failure: List<Action>? }

data ModelPromise { state: State = :pending, listeners: List<Listener> = [] }

pub type TurnKind = script | callback | timer

pub data ModelTurn {
  kind: TurnKind = :script,
  number: Int = 0,        // Turns are numbered as they join a queue.
  lines_before: Int = 0,  // How many lines had been printed by then.
  time: Int = 0,          // When it runs.
  actions: List<Action>,
  is_sleep: Bool = false,  // Its actions don't run in this turn, but join the promise queue.
}

pub type Model {
  pub output: List<Text> = [],
  pub printed_by: List<ModelTurn> = [],  // One for each line of the output.
  pub unhandled: Int = 0,
  running: ModelTurn,
  turns_queued: Int = 0,
  promises: List<ModelPromise>,
  ready: List<ModelTurn> = [],
  timers: List<ModelTurn> = [],  // In creation order.
}

pub fn model_run(actions: [Action]) -> Model {
  var model = Model {
    running: ModelTurn { actions },
    promises: List.filled(promise_count, ModelPromise {}),
  }

  model.perform(actions)
  loop {
    while not model.ready.is_empty() { model.take_turn(model.ready.remove(0)) }
    earliest = model.timers.map(timer => timer.time).min() else break
    timer = model.timers.remove(
      model.timers.find_where(each => each.time == earliest) else panic("it's there")
    )
    model.take_turn(timer)
  }

  model.unhandled += model.promises.count(
    each => each.state is :rejected and each.listeners.is_empty()
  )
  model
}

fn Model.take_turn(edit self, turn: ModelTurn) {
  @running = turn
  if turn.is_sleep { @queue(:callback, turn.actions) } else { @perform(turn.actions) }
}

fn Model.queue(edit self, kind: TurnKind, actions: [Action], ms: Int = 0, is_sleep: Bool = false) {
  @turns_queued += 1
  turn = ModelTurn {
    kind,
    number: @turns_queued,
    lines_before: @output.size,
    time: @running.time + ms,
    actions,
    is_sleep,
  }

  if kind is :timer { @timers.push(turn) } else { @ready.push(turn) }
}

fn Model.perform(edit self, actions: [Action]) {
  for index, action in actions {
    match action {
      :print(number) => {
        @output.push("{number} at {@running.time}")
        @printed_by.push(@running)
      }
      :resolve(promise) => @settle(promise, :fulfilled)
      :reject(promise) => @settle(promise, :rejected)
      :wait(promise) =>
        return @listen(promise, Listener { on_success: actions[index + 1..], on_failure: none })
      :sleep(ms) => return @queue(:timer, actions[index + 1..], ms, is_sleep: true)
      :call(inner) => @perform(inner)
      :set_timer(ms, inner) => @queue(:timer, inner, ms)
      :then(promise, inner) => @listen(promise, Listener { on_success: inner, on_failure: none })
      :on_failure(promise, inner) =>
        @listen(promise, Listener { on_success: [], on_failure: inner })
    }
  }
}

fn Model.settle(edit self, promise: Int, state: State) {
  if @promises[promise].state is not :pending { return }
  @promises[promise].state = state
  for listener in copy @promises[promise].listeners { @notify(listener, state) }
}

fn Model.listen(edit self, promise: Int, listener: Listener) {
  @promises[promise].listeners.push(listener)
  @notify(listener, @promises[promise].state)
}

fn Model.notify(edit self, listener: Listener, state: State) {
  match state {
    :pending => {}
    :fulfilled => @queue(:callback, listener.on_success)
    :rejected => if listener.on_failure is some(actions) {
      @queue(:callback, actions)
    } else {
      @unhandled += 1
    }
  }
}
