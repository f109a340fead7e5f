// Generated exercises, and their code. model.tests says what each should do.
import random

// Different parts of an exercise often use the same promise, since there are so few to choose from.
// A gate is a promise that any code can resolve or reject, and a slot is a variable that holds a
// promise. Each slot starts with a gate's promise, and those past the first few can be given
// another.
pub const gate_count = 3
pub const slot_count = 6

// The variables that hold timers' ids.
pub const handle_count = 3

// Each statement starts a line, and no other line is started, so a block ends on its last
// statement's.
pub data Statement { line: Int, action: Action }

pub type Body = List<Statement>

// Each function has one variable, `v`, which holds the last value that it was passed, waited for or
// caught.
pub data Function { is_async: Bool, body: Body }

// A failure's reason has the number of its line, so that failures can be told apart.
pub type Action =
  | print(Int)
  | run(Expression)
  | keep(slot: Int, Expression)
  | wait(Expression)
  | resolve(gate: Int, Expression)
  | reject(gate: Int)
  | leave(Expression)
  | throw
  | attempt(Body, handler: Body?, finalizer: Body?)
  | queue_microtask(Function)
  | set_timeout(handle: Int, ms: Int, Function)
  // It clears itself as its last round starts.
  | set_interval(handle: Int, ms: Int, Function, rounds: Int)
  | clear_timer(handle: Int)
  | block(ms: Int)

pub type Operand = number(Int) | promise(slot: Int)

pub type Expression =
  | operand(Operand)
  | sleep(ms: Int)
  | request(name: Int, ms: Int)
  | failing_request(name: Int, ms: Int)
  | resolved(Operand)
  | rejected(reason: Int)
  | call(Function)
  | then(slot: Int, on_success: Function, on_failure: Function?)
  | on_failure(slot: Int, Function)
  | cleanup(slot: Int, Function)
  | combine(Combinator, List<Operand>)

pub table Combinator | spelling: Str {
  all_succeed        | "Promise.all"
  all_settled        | "Promise.allSettled"
  first_success      | "Promise.any"
  race               | "Promise.race"
}

// Each gate is made on a line of its own, and then the variables are declared.
const header_lines = gate_count + 1

// Code at this depth holds no more blocks.
const deepest = 3

type Generator { rng: random.Rng, delays: List<Int>, is_slow: Bool, line: Int = header_lines }

// Where code is being generated.
data Context { depth: Int = 0, can_wait: Bool = true, can_return: Bool = false }

pub fn exercise(seed: u64) -> Body {
  // With so few delays, timers are often due together. Half of the exercises do slow work.
  var rng = random.new(seed)
  is_slow = rng.below(2) == 0
  var generator = Generator { rng, delays: [0, 5, 10], is_slow }
  if generator.rng.below(3) > 0 { return generator.body(Context {}) }

  // The rest start some way into a chain of 0 ms timers. Their other delays end a chain before,
  // with or after a timer that was slowed.
  generator.delays = [0, 0, 0, 0, 0, 1, 4, 5]
  lead_in = flat_exercise(List.filled(3 + generator.rng.below(3), Action.wait(:sleep(0))))
  generator.line += lead_in.size
  lead_in + generator.body(Context {})
}

// An exercise whose actions hold no others.
pub fn flat_exercise(actions: [Action]) -> Body {
  List.filled_by(actions.size, at => Statement { line: header_lines + at + 1, action: actions[at] })
}

// It prints before and after each action, so that the order of everything can be seen.
fn Generator.body(edit self, context: Context) -> Body {
  var body: Body = [@print()]
  for _ in 0..(if context.depth == 0 { 12 } else { @rng.below(4) }) {
    @line += 1
    line = @line
    body.push(Statement { line, action: @action(context) })
    if @is_slow and @rng.below(4) == 0 { body.push(@block()) }
    body.push(@print())
  }

  // Anywhere else, this would only hide the rest of the body.
  if @rng.below(2) == 0 {
    @line += 1
    line = @line
    body.push(Statement { line, action: @ending(context) })
  }

  body
}

fn Generator.print(edit self) -> Statement {
  @line += 1
  Statement { line: @line, action: :print(@line) }
}

// It takes as long as a timer might, so it often ends just as one is due.
fn Generator.block(edit self) -> Statement {
  @line += 1
  ms = @delay()
  Statement { line: @line, action: :block(ms) }
}

fn Generator.function(edit self, outer: Context, must_be_async: Bool = false) -> Function {
  is_async = must_be_async or @rng.below(2) == 0
  context = Context { depth: outer.depth + 1, can_wait: is_async, can_return: true }
  Function { is_async, body: @body(context) }
}

fn Generator.attempt(edit self, outer: Context) -> Action {
  context = Context { ..outer, depth: outer.depth + 1 }
  (has_catch, has_finally) = [(true, false), (false, true), (true, true)][@rng.below(3)]
  body = @body(context)
  handler: Body? = if has_catch { @body(context) } else { none }
  finalizer: Body? = if has_finally { @body(context) } else { none }
  :attempt(body, handler, finalizer)
}

fn Generator.ending(edit self, context: Context) -> Action {
  if context.can_return and @rng.below(3) > 0 { :leave(@expression(context)) } else { :throw }
}

fn Generator.action(edit self, context: Context) -> Action {
  gate = @rng.below(gate_count)
  handle = @rng.below(handle_count)
  match @rng.below(if context.depth < deepest { 20 } else { 8 }) {
    0 => :resolve(gate, :operand(:number(@line)))
    1 => :resolve(gate, @expression(context))
    2 => :reject(gate)
    // The main script would seldom get far if it waited for a promise that may never be fulfilled.
    3 | 4 if context.can_wait and context.depth > 0 => :wait(@expression(context))
    5 if context.can_wait => :wait(:sleep(@delay()))
    6 => :clear_timer(handle)
    8 | 9 => :set_timeout(handle, @delay(), @function(context))
    10 => :set_interval(handle, @delay(), @function(context), rounds: 1 + @rng.below(3))
    11 => :queue_microtask(@function(context))
    12 if context.depth > 0 => :run(:call(@function(context)))
    12 | 13 => :run(@promise(context))
    14 | 15 if context.depth > 0 => @attempt(context)
    else => :keep(gate_count + @rng.below(slot_count - gate_count), @promise(context))
  }
}

fn Generator.delay(edit self) -> Int { @delays[@rng.below(@delays.size)] }

fn Generator.operand(edit self) -> Operand {
  if @rng.below(4) == 0 { :number(@line) } else { :promise(@rng.below(slot_count)) }
}

fn Generator.expression(edit self, context: Context) -> Expression {
  if @rng.below(2) == 0 { :operand(@operand()) } else { @promise(context) }
}

// An expression that gives a promise.
fn Generator.promise(edit self, context: Context) -> Expression {
  slot = @rng.below(slot_count)
  match @rng.below(if context.depth < deepest { 15 } else { 6 }) {
    0 => :request(@line, @delay())
    1 => :failing_request(@line, @delay())
    2 => :resolved(@operand())
    3 => :rejected(@line)
    4 | 5 => @combination()
    6 | 7 => :call(@function(context, must_be_async: true))
    8 | 9 => :then(slot, @function(context), none)
    10 => :then(slot, @function(context), @function(context))
    11 | 12 => :cleanup(slot, @function(context))
    else => :on_failure(slot, @function(context))
  }
}

fn Generator.combination(edit self) -> Expression {
  var operands = List<Operand>()
  for _ in 0..@rng.below(4) { operands.push(@operand()) }
  :combine(Combinator.all[@rng.below(Combinator.all.size)], operands)
}

pub fn text_of(exercise: Body) -> Text {
  gates = List.filled(gate_count, "Promise.withResolvers()").join(",\n")
  slots = List.filled_by(slot_count, slot => "g[{slot % gate_count}].promise").join(", ")
  handles = List.filled(handle_count, "null").join(", ")
  "const g = [{gates}];\nlet v, t = [{handles}], p = [{slots}];{statements(exercise)}"
}

fn statements(body: Body) -> Text {
  body
    .map(statement => match statement.action {
      :keep(slot, _) => "\np[{slot}] = {statement.code()};"
      :wait(_) => "\nv = {statement.code()};"
      :set_timeout(handle, _, _) => "\nt[{handle}] = {statement.code()};"
      :set_interval(handle, _, _, rounds) =>
        "\n\{ let left = {rounds}; const id = t[{handle}] = {statement.code()}; }"
      else => "\n{statement.code()};"
    })
    .join("")
}

// The part of the statement that an explanation would quote.
pub fn Statement.code(self) -> Text {
  match @action {
    :print(number) => "console.log({number}, 'at', Date.now(), 'with', v)"
    :run(expression) | :keep(_, expression) => expression.code()
    :wait(expression) => "await {expression.code()}"
    :resolve(gate, expression) => "g[{gate}].resolve({expression.code()})"
    :reject(gate) => "g[{gate}].reject({@line})"
    :leave(expression) => "return {expression.code()}"
    :throw => "throw new Error({@line})"
    :attempt(body, handler, finalizer) => [
      "try \{{statements(body)} }",
      handler.map(each => " catch (e) \{ v = e;{statements(each)} }") else "",
      finalizer.map(each => " finally \{{statements(each)} }") else "",
    ].join("")
    :queue_microtask(function) => "queueMicrotask({function.code()})"
    :set_timeout(_, ms, function) => "setTimeout({function.code()}, {ms})"
    :set_interval(_, ms, function, _) =>
      "setInterval({function.code(" if (--left === 0) clearInterval(id);")}, {ms})"
    :clear_timer(handle) => "clearTimeout(t[{handle}])"
    :block(ms) => "block({ms})"
  }
}

pub fn Expression.code(self) -> Text {
  match self {
    :operand(operand) => operand.code()
    :sleep(ms) => "sleep({ms})"
    :request(name, ms) => "request({name}, {ms})"
    :failing_request(name, ms) => "failingRequest({name}, {ms})"
    :resolved(operand) => "Promise.resolve({operand.code()})"
    :rejected(reason) => "Promise.reject({reason})"
    :call(function) => "({function.code()})(v)"
    :then(slot, on_success, none) => "p[{slot}].then({on_success.code()})"
    :then(slot, on_success, some(on_failure)) =>
      "p[{slot}].then({on_success.code()}, {on_failure.code()})"
    :on_failure(slot, function) => "p[{slot}].catch({function.code()})"
    :cleanup(slot, function) => "p[{slot}].finally({function.code()})"
    :combine(combinator, operands) =>
      "{combinator.spelling}([{operands.map(each => each.code()).join(", ")}])"
  }
}

fn Operand.code(self) -> Text {
  match self {
    :number(number) => "{number}"
    :promise(slot) => "p[{slot}]"
  }
}

fn Function.code(self, opening: Str = "") -> Text {
  "{if @is_async { "async " } else { "" }}v => \{{opening}{statements(@body)} }"
}
