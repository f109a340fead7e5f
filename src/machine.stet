// Runs an exercise a step at a time, and pauses whenever it prints.
part evaluation, calls, timers

import ./display
import ./frame { Frame, Jump, Step }
import ./heap { Heap, Native, Object }
import ./job { Job, Label }
import ./operators
import ./parser
import ./queues { Queues, TimerKey }
import ./source { Span }
import ./syntax { Change, Loop, NodeId, Operation, Pattern, Program, Target }
import ./value { Address, Failure, Fault, Value, type_error }

pub type Machine {
  program: Frozen<Program>,
  heap: Heap,
  globals: Address,
  pub readonly queues: Queues<Job>,
  timers: Map<Int, Timer> = Map(),
  timers_set: Int = 0,
  pub readonly running: Label,
  frames: List<Frame> = [],  // The calls that the running job is in.
  pub readonly site: Span,   // Where the exercise has got to.
  output: Text? = none,      // What the current step printed.
  uncaught: List<Failure> = [],
}

pub type Event = printed(Text) | finished

pub fn Machine.new(text: Str) -> Machine {
  built_in: List<Text> = Native.all.map(native => "{native.spelling}")
  (program, script) = parser.parse(text, built_in)
  var heap = Heap.new()
  globals = heap.add_scope(Map(), none)
  for native in Native.all {
    function = heap.add_function(:native(native))
    heap.define_constant(globals, native.spelling, function)
  }

  site = program.nodes[script].site
  frames: List<Frame> = [Frame { steps: [:start(script)], scope: globals }]
  running = Label { kind: :script, site }
  Machine {
    program: Frozen.of(program),
    heap,
    globals,
    queues: Queues.new(),
    running,
    frames,
    site,
  }
}

// Fails if the exercise reaches something that the language leaves out.
pub fn Machine.advance(edit self) -> Event {
  loop {
    if @frames.is_empty() and not @start_next_job() { return :finished }
    @continue_job()
    if @output.take() is some(text) { return :printed(text) }
  }
}

// Returns false if both queues are empty.
fn Machine.start_next_job(edit self) -> Bool {
  // Nothing else starts while a function is running.
  proved require @frames.is_empty()

  job = @queues.take_next() else return false
  @running = job.label
  @site = job.label.site
  @frames.push(job.frame)
  true
}

fn Machine.continue_job(edit self) {
  // No step of an exercise lets another job in.
  claim Queues.take_next never called

  @take_step() catch fault {
    match fault {
      :error(name, message) => @throw(@heap.add_error(name, message))
      :unsupported(feature) => fail source.unsupported(@site, feature)
    }
  }

  if @frames.is_empty() and @running.kind is :timer(id) { @finish_timer(id) }
}

// The failures that nothing has handled so far.
pub fn Machine.unhandled(self) -> List<Failure> { @uncaught }

pub fn Machine.show(self, shown: Value) -> Text { display.printed(@heap, shown) }
