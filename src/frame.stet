// The state of one call. It's plain data, so that a function that waits can be put aside and picked
// up again.
import ./source { Span }
import ./syntax { NodeId, Pattern }
import ./value { Address, Failure, Outcome, PromiseId, Value }

pub data Frame {
  steps: List<Step> = [],  // What's left to do, with the next step last.
  // Operands that have been evaluated. There are none between statements.
  values: List<Value> = [],
  scope: Address,
  promise: PromiseId? = none,         // If there is one, it gets what the call returns or throws.
  library_call: LibraryCall? = none,  // It's none in the exercise's own code.
}

// The values that a job's callback or `await` will get, if this is its frame and hasn't started.
pub fn Frame.carried(self) -> List<Value> {
  match @steps.last() {
    some(:call(_, arguments)) => arguments
    some(:receive(:fulfilled(result))) => [result]
    some(:receive(:rejected(failure))) => [failure.reason]
    else => []
  }
}

// A learner can't see the library's code, so all that it does is put down to the exercise's call.
pub data LibraryCall {
  site: Span,
  number: Int,  // This tells apart calls from the same code, as in a loop.
}

pub type Step =
  | start(NodeId)
  | finish(NodeId)  // The operands or the condition have been evaluated.
  | call(callee: Value, arguments: List<Value>)
  | bind(Pattern, Value)
  | leave_scope(outer: Address)
  | next_pass(repeat: NodeId)
  | next_item(body: NodeId, array: Address, index: Size)
  | end_try(handler: NodeId)
  | run_finalizer(NodeId)
  | resume_jump(Jump)  // A `finally` held this up.
  | go_back(Span)      // To the code that made that jump.
  | receive(Outcome)   // Push the value, or throw the failure.
  | leave_with_result
  | follow(PromiseId, leader: PromiseId)

// A way to leave code before its end.
pub type Jump = end_loop | end_pass | leave(returned: Value) | throw(Failure)
