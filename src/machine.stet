// Runs an exercise a step at a time, and pauses whenever it prints.
part evaluation, calls

import ./display
import ./frame { Frame, Jump, Step }
import ./heap { Heap, Native, Object }
import ./operators
import ./parser
import ./source { Span }
import ./syntax { Change, Loop, NodeId, Operation, Pattern, Program, Target }
import ./value { Address, Failure, Fault, Value, type_error }

pub type Machine {
  program: Frozen<Program>,
  heap: Heap,
  globals: Address,
  frames: List<Frame> = [],
  pub readonly site: Span,  // Where the exercise has got to.
  output: Text? = none,     // What the current step printed.
  uncaught: List<Failure> = [],
}

pub type Event = printed(Text) | finished

pub fn Machine.new(text: Str) -> Machine {
  built_in: List<Text> = Native.all.map(native => "{native.spelling}")
  (program, script) = parser.parse(text, built_in)
  var heap = Heap.new()
  globals = heap.add_scope(Map(), none)
  for native in Native.all {
    function = heap.add_function(:native(native))
    heap.define_constant(globals, native.spelling, function)
  }

  site = program.nodes[script].site
  frames: List<Frame> = [Frame { steps: [:start(script)], scope: globals }]
  Machine { program: Frozen.of(program), heap, globals, frames, site }
}

// Fails if the exercise reaches something that the language leaves out.
pub fn Machine.advance(edit self) -> Event {
  while not @frames.is_empty() {
    @take_step() catch fault {
      match fault {
        :error(name, message) => @throw(@heap.add_error(name, message))
        :unsupported(feature) => fail source.unsupported(@site, feature)
      }
    }

    if @output.take() is some(text) { return :printed(text) }
  }

  :finished
}

// The failures that nothing has handled so far.
pub fn Machine.unhandled(self) -> List<Failure> { @uncaught }

pub fn Machine.show(self, shown: Value) -> Text { display.printed(@heap, shown) }
