// Generated exercises, and their code. model.tests says what each should do.
import random

// Different parts of an exercise often use the same promise, since there are so few to choose from.
// A gate is a promise that any code can resolve or reject, and a slot is a variable that holds a
// promise. Each slot starts with a gate's promise, and those past the first few can be given
// another.
pub const gate_count = 3
pub const slot_count = 6

// Each statement starts a line, and no other line is started, so a block ends on its last
// statement's.
pub data Statement { line: Int, action: Action }

pub type Body = List<Statement>

// Each function has one variable, `v`, which holds the last value that it was passed or waited for.
pub data Function { body: Body }

// A failure's reason is the number of its line, so that failures can be told apart.
pub type Action =
  | print(Int)
  | run(Expression)
  | keep(slot: Int, Expression)
  | wait(Expression)
  | resolve(gate: Int, Expression)
  | reject(gate: Int)
  | set_timer(ms: Int, Function)

pub type Operand = number(Int) | promise(slot: Int)

pub type Expression =
  | operand(Operand)
  | sleep(ms: Int)
  | call(Function)
  | then(slot: Int, on_success: Function, on_failure: Function?)
  | on_failure(slot: Int, Function)

// Each gate is made on a line of its own, and then the variables are declared.
const header_lines = gate_count + 1

type Generator { rng: random.Rng, line: Int = header_lines }

pub fn exercise(seed: u64) -> Body {
  var generator = Generator { rng: random.new(seed) }
  generator.body(depth: 0)
}

// An exercise whose actions hold no others.
pub fn flat_exercise(actions: [Action]) -> Body {
  List.filled_by(actions.size, at => Statement { line: header_lines + at + 1, action: actions[at] })
}

// It prints before and after each action, so that the order of everything can be seen.
fn Generator.body(edit self, depth: Int) -> Body {
  var body: Body = [@print()]
  for _ in 0..(if depth == 0 { 10 } else { @rng.below(4) }) {
    @line += 1
    line = @line
    body.push(Statement { line, action: @action(depth) })
    body.push(@print())
  }

  body
}

fn Generator.print(edit self) -> Statement {
  @line += 1
  Statement { line: @line, action: :print(@line) }
}

fn Generator.function(edit self, depth: Int) -> Function { Function { body: @body(depth + 1) } }

fn Generator.action(edit self, depth: Int) -> Action {
  gate = @rng.below(gate_count)
  match @rng.below(if depth < 3 { 12 } else { 5 }) {
    0 | 1 => :resolve(gate, :operand(:number(@line)))
    2 => :reject(gate)
    // The main script would seldom get far if it waited for a promise that may never be fulfilled.
    3 if depth > 0 => :wait(:operand(@operand()))
    3 | 4 => :wait(:sleep(@delay()))
    5 | 6 => :set_timer(@delay(), @function(depth))
    7 => :run(@promise(depth))
    else => :keep(gate_count + @rng.below(slot_count - gate_count), @promise(depth))
  }
}

// With so few delays, timers are often due together.
fn Generator.delay(edit self) -> Int { @rng.below(3) * 5 }

fn Generator.operand(edit self) -> Operand {
  if @rng.below(4) == 0 { :number(@line) } else { :promise(@rng.below(slot_count)) }
}

// An expression that makes a promise.
fn Generator.promise(edit self, depth: Int) -> Expression {
  slot = @rng.below(slot_count)
  match @rng.below(6) {
    0 | 1 => :call(@function(depth))
    2 | 3 => :then(slot, @function(depth), none)
    4 => :then(slot, @function(depth), @function(depth))
    else => :on_failure(slot, @function(depth))
  }
}

pub fn text_of(exercise: Body) -> Text {
  gates = List.filled(gate_count, "Promise.withResolvers()").join(",\n")
  slots = List.filled_by(slot_count, slot => "g[{slot % gate_count}].promise").join(", ")
  "const g = [{gates}];\nlet v, p = [{slots}];{statements(exercise)}"
}

fn statements(body: Body) -> Text {
  body
    .map(statement => match statement.action {
      :keep(slot, _) => "\np[{slot}] = {statement.code()};"
      :wait(_) => "\nv = {statement.code()};"
      else => "\n{statement.code()};"
    })
    .join("")
}

// The part of the statement that an explanation would quote.
pub fn Statement.code(self) -> Text {
  match @action {
    :print(number) => "console.log({number}, 'at', Date.now(), 'with', v)"
    :run(expression) | :keep(_, expression) => expression.code()
    :wait(expression) => "await {expression.code()}"
    :resolve(gate, expression) => "g[{gate}].resolve({expression.code()})"
    :reject(gate) => "g[{gate}].reject({@line})"
    :set_timer(ms, function) => "setTimeout({function.code()}, {ms})"
  }
}

pub fn Expression.code(self) -> Text {
  match self {
    :operand(operand) => operand.code()
    :sleep(ms) => "sleep({ms})"
    :call(function) => "({function.code()})(v)"
    :then(slot, on_success, none) => "p[{slot}].then({on_success.code()})"
    :then(slot, on_success, some(on_failure)) =>
      "p[{slot}].then({on_success.code()}, {on_failure.code()})"
    :on_failure(slot, function) => "p[{slot}].catch({function.code()})"
  }
}

fn Operand.code(self) -> Text {
  match self {
    :number(number) => "{number}"
    :promise(slot) => "p[{slot}]"
  }
}

fn Function.code(self) -> Text { "async v => \{{statements(@body)} }" }
