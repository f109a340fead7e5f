// Frees what an exercise can no longer reach, so that a long or endless one doesn't fill memory.
import ./frame { Frame, Step }
import ./heap { Cell, Heap }
import ./job { Reaction }
import ./value { Address, Outcome, PromiseId, Value }

// The search keeps its own list of what's left to visit, since a chain of promises can be far
// longer than the stack is deep.
pub type Collector {
  cells: Set<Address> = Set(),
  promises: Set<PromiseId> = Set(),
  unvisited_cells: List<Address> = [],
  unvisited_promises: List<PromiseId> = [],
  pub readonly values_seen: Int = 0,
}

pub fn Collector.new() -> Collector { Collector {} }

pub fn Collector.keep_cell(edit self, address: Address) {
  if @cells.add(address) { @unvisited_cells.push(address) }
}

fn Collector.keep_promise(edit self, id: PromiseId) {
  if @promises.add(id) { @unvisited_promises.push(id) }
}

pub fn Collector.keep_value(edit self, kept: Value) {
  @values_seen += 1
  match kept {
    :undefined | :null | :bool(_) | :number(_) | :string(_) => {}
    :array(address) | :object(address) | :function(address) => @keep_cell(address)
    :promise(id) => @keep_promise(id)
  }
}

fn Collector.keep_outcome(edit self, outcome: Outcome) {
  match outcome {
    :fulfilled(result) => @keep_value(result)
    :rejected(failure) => @keep_value(failure.reason)
  }
}

pub fn Collector.keep_frame(edit self, frame: Frame) {
  @keep_cell(frame.scope)
  if frame.promise is some(id) { @keep_promise(id) }
  for operand in frame.values { @keep_value(operand) }
  for step in frame.steps { @keep_step(step) }
}

pub fn Collector.keep_step(edit self, step: Step) {
  match step {
    :start(_) | :finish(_) | :next_pass(_) | :end_try(_) | :run_finalizer(_) => {}
    :resume_jump(:end_loop | :end_pass) | :go_back(_) | :leave_with_result => {}
    :call(callee, arguments) => {
      @keep_value(callee)
      for argument in arguments { @keep_value(argument) }
    }
    :bind(_, kept) | :resume_jump(:leave(kept)) => @keep_value(kept)
    :resume_jump(:throw(failure)) => @keep_value(failure.reason)
    :leave_scope(address) | :next_item(_, address, _) => @keep_cell(address)
    :receive(outcome) => @keep_outcome(outcome)
    :follow(id, leader) => {
      @keep_promise(id)
      @keep_promise(leader)
    }
  }
}

fn Collector.visit_cell(edit self, cell: Cell) {
  match cell {
    :scope(scope) => {
      if scope.parent is some(parent) { @keep_cell(parent) }
      for _, variable in scope.variables {
        if variable.value is some(kept) { @keep_value(kept) }
      }
    }
    :array(items) => for item in items { @keep_value(item) }
    :object(object) => for _, item in object.properties { @keep_value(item) }
    :function(:native(_)) => {}
    :function(:closure(_, scope)) => @keep_cell(scope)
    :function(:method(function, receiver)) => {
      @keep_value(function)
      @keep_value(receiver)
    }
    :function(:resolve(id) | :reject(id)) => @keep_promise(id)
  }
}

fn Collector.visit_reaction(edit self, reaction: Reaction) {
  match reaction {
    :resume(frame) => @keep_frame(frame)
    :callbacks(callbacks) => {
      if callbacks.on_fulfilled is some(callback) { @keep_value(callback) }
      if callbacks.on_rejected is some(callback) { @keep_value(callback) }
      @keep_promise(callbacks.result)
    }
  }
}

// Frees everything that can't be reached from what was kept, or from an unhandled failure.
pub fn Collector.sweep(edit self, edit heap: Heap) {
  claim heap.promises.is_pruned_from(old heap.promises)

  for id in heap.promises.unhandled() { @keep_promise(id) }
  loop {
    while @unvisited_cells.pop() is some(address) { @visit_cell(heap.cells[address]) }
    id = @unvisited_promises.pop() else break
    promise = heap.promises.by_id[id]
    if promise.outcome is some(outcome) { @keep_outcome(outcome) }
    for waiter in promise.waiters { @visit_reaction(waiter.reaction) }
  }

  heap.keep_only(@cells)
  heap.promises.keep_only(@promises)
}
