part of machine

fn Machine.frame(self) -> edit Frame { @frames[@frames.size - 1] }

fn Machine.plan(edit self, take step: Step) { @frame().steps.push(step) }

fn Machine.push(edit self, take result: Value) { @frame().values.push(result) }

fn Machine.pop(edit self) -> Value {
  @frame().values.pop() else panic("an expression leaves a value")
}

fn Machine.take_step(edit self) {
  step = @frame().steps.pop() else return @jump(:leave(:undefined))
  program = copy @program
  match take step {
    :start(id) => @start(program.value, id)
    :finish(id) => @finish(program.value, id)
    :call(callee, arguments) => @call(callee, arguments)
    :bind(pattern, bound) => @bind(pattern, bound)
    :leave_scope(outer) => @frame().scope = outer
    :next_pass(id) => {
      :repeat(each) = program.nodes[id].form else panic("only a loop has passes")
      @test_loop(id, each)
      @plan(:start(each.update))
    }
    :next_item(body, array, index) => if copy @heap.array(array).get(index) is some(item) {
      @reach(body)
      @plan(:next_item(body, array, index + 1))
      @enter_block(body, [item])
    }
    :end_try(_) => {}
    :run_finalizer(finalizer) => @plan(:start(finalizer))
    :resume_jump(jump) => @jump(jump)
    :go_back(site) => @site = site
    :receive(:fulfilled(result)) => @push(result)
    :receive(:rejected(failure)) => @jump(:throw(failure))
    :leave_with_result => @jump(:leave(@pop()))
    :follow(id, leader) => @follow(id, leader)
  }
}

// Whatever fails or is queued from now on is put down to this code.
fn Machine.reach(edit self, id: NodeId) {
  @site = @frame().library_call?.site else @program.nodes[id].site
}

fn Machine.start(edit self, program: Program, id: NodeId) {
  @reach(id)
  match program.nodes[id].form {
    :literal(constant) => @push(constant)
    :variable(name) => @push(@heap.read(@frame().scope, name))
    :optional_variable(name) => {
      scope = @frame().scope
      @push(if @heap.is_in_scope(scope, name) { @heap.read(scope, name) } else { :undefined })
    }
    :apply(_, operands) => @evaluate_for(id, operands)
    :choice(first, _, _) | :short_circuit(_, first, _) | :for_of(first, _) =>
      @evaluate_for(id, [first])
    :assigned_property => {
      [.., owner, key] = @frame().values else panic("the owner and the key are evaluated first")
      @push(operators.property(@heap, owner, key))
    }
    :function(_, _) => @push(@heap.add_function(:closure(id, @frame().scope)))
    :block(_) => @enter_block(id, [])
    :repeat(each) => @test_loop(id, each)
    :try_catch(body, handler) => {
      @plan(:end_try(handler))
      @plan(:start(body))
    }
    :try_finally(body, finalizer) => {
      @plan(:run_finalizer(finalizer))
      @plan(:start(body))
    }
  }
}

// Evaluates the operands, and then finishes the node.
fn Machine.evaluate_for(edit self, id: NodeId, operands: [NodeId]) {
  @plan(:finish(id))
  for operand in reverse operands { @plan(:start(operand)) }
}

fn Machine.finish(edit self, program: Program, id: NodeId) {
  @reach(id)
  match program.nodes[id].form {
    :apply(operation, operands) => {
      edit values = @frame().values
      evaluated = values.split_off(values.size - operands.size)
      @apply(operation, evaluated)
    }
    :choice(_, if_true, if_false) => {
      condition = @pop()
      @plan(:start(if operators.is_truthy(condition) { if_true } else { if_false }))
    }
    :short_circuit(operator, _, right) => {
      left = @pop()
      if operators.stops_at(operator, left) { @push(left) } else { @plan(:start(right)) }
    }
    :repeat(each) => if operators.is_truthy(@pop()) {
      @plan(:next_pass(id))
      @plan(:start(each.body))
    }
    :for_of(_, body) => {
      items = @pop()
      @plan(:next_item(body, operators.array_of(@heap, items), 0))
    }
    else => panic("no other node has operands")
  }
}

fn Machine.apply(edit self, operation: Operation, operands: [Value]) {
  match operation {
    :binary(operator) => @push(operators.binary(edit @heap, operator, operands[0], operands[1]))
    :unary(prefix) => @push(operators.unary(prefix, operands[0]))
    :template => @push(@heap.add_string(concatenate(@heap, operands)))
    :array => @push(@heap.add_array(operands))
    :object(keys) => @push(@make_object(keys, operands))
    :property => @push(@property(operands[0], operands[1]))
    :method => @push(@method_or_property(operands[0], operands[1]))
    :wait => @wait_for(operands[0])
    :call => @call(operands[0], operands[1..], is_written: @frame().library_call is none)
    :assign(target, change) => @assign(target, change, operands)
    :initialize(pattern) => @bind(pattern, operands[0])
    :discard => {}
    :throw => @throw(operands[0])
    :leave => @jump(:leave(operands[0]))
    :end_loop => @jump(:end_loop)
    :end_pass => @jump(:end_pass)
  }
}

// In JavaScript a method that's passed on loses its `this`, which the language leaves out.
fn Machine.property(self, owner: Value, key: Value) -> Value {
  claim if succeeds and owner is :promise(_) { result is :undefined }

  if @method(owner, key) is not none {
    fail Fault.unsupported("using `.{@show(key)}` without calling it")
  }

  operators.property(@heap, owner, key)
}

fn Machine.method_or_property(edit self, owner: Value, key: Value) -> Value {
  // Looking at a promise neither gives its result nor handles its failure.
  claim if succeeds and owner is :promise(_) {
    result is :undefined
      or (result is :function(address) and @heap.cells[address] is :function(:method(_, _)))
  }

  claim identical(@heap.promises, old @heap.promises)

  method = @method(owner, key) else return operators.property(@heap, owner, key)
  @heap.add_function(:method(method, owner))
}

// A method is a built-in function with a name such as `Promise.prototype.then`.
fn Machine.method(self, owner: Value, key: Value) -> Value? {
  :string(name) = key else return none
  class_name = match owner {
    :promise(_) => "Promise"
    :array(_) => "Array"
    else => return none
  }

  @heap.scope(@globals).variables.get("{class_name}.prototype.{name.text()}")?.value
}

fn Machine.make_object(edit self, keys: [Rope], values: [Value]) -> Value {
  object: Value = :object(@heap.add(:object(Object())))
  for index, key in keys {
    operators.set_property(edit @heap, object, :string(key), values[index])
  }

  object
}

fn Machine.assign(edit self, target: Target, change: Change, operands: [Value]) {
  last = operands.size - 1
  stored = match change {
    :replace => operands[last]
    :combine(operator) | :combine_after(operator) =>
      operators.binary(edit @heap, operator, operands[last - 1], operands[last])
  }

  match target {
    :variable(name) => @heap.assign(@frame().scope, name, stored)
    :property => operators.set_property(edit @heap, operands[0], operands[1], stored)
  }

  @push(
    if change is :combine_after(_) {
      :number(operators.to_operand(operands[last - 1]))
    } else {
      stored
    }
  )
}

fn Machine.bind(edit self, pattern: Pattern, bound: Value) {
  scope = @frame().scope
  match pattern {
    :name(name) => @heap.initialize(scope, name, bound)
    :items(names) => {
      array = operators.array_of(@heap, bound)
      for index, name in names {
        @heap.initialize(scope, name, @heap.array(array).get(index) else :undefined)
      }
    }
  }
}

// As in JavaScript, one that wasn't passed is undefined.
fn argument(arguments: [Value], index: Size) -> Value { arguments.get(index) else :undefined }

fn Machine.enter_block(edit self, id: NodeId, arguments: [Value]) {
  program = copy @program
  :block(block) = program.nodes[id].form else panic("the parser puts a block here")
  if not block.declared.is_empty() {
    outer = @frame().scope
    @plan(:leave_scope(outer))
    @frame().scope = @heap.add_scope(block.declared, outer)
  }

  for statement in reverse block.statements { @plan(:start(statement)) }
  for index, parameter in reverse block.parameters {
    @plan(:bind(parameter, argument(arguments, index)))
  }
}

fn Machine.test_loop(edit self, id: NodeId, each: Loop) {
  // A callback that was made in an earlier pass keeps that pass's variables.
  if each.renews_variables {
    @frame().scope = @heap.add(:scope(@heap.scope(@frame().scope)))
  }

  @evaluate_for(id, [each.condition])
}

fn Machine.throw(edit self, reason: Value) { @jump(:throw(@failure(reason))) }

fn Machine.failure(edit self, reason: Value) -> Failure {
  @failures.count += 1
  Failure { reason, site: @site, time_ms: @queues.now_ms, number: @failures.count - 1 }
}

fn Machine.jump(edit self, jump: Jump) {
  while not @take_within_frame(jump) {
    left = @frames.pop() else panic("a jump starts in a frame")
    match (jump, left.promise) {
      (:leave(returned), some(id)) => @resolve(id, returned)
      (:throw(failure), some(id)) => @settle(id, :rejected(failure))
      (:leave(returned), none) => if not @frames.is_empty() { @push(returned) }
      (:throw(failure), none) if @frames.is_empty() => @failures.uncaught.push(failure)
      (:throw(_), none) => continue  // The caller may catch it.
      (:end_loop | :end_pass, _) => panic("`break` and `continue` are only parsed in a loop")
    }

    return
  }
}

// Skips steps until one takes the jump, and returns false if none does.
fn Machine.take_within_frame(edit self, jump: Jump) -> Bool {
  @frame().values.clear()
  while @frame().steps.pop() is some(step) {
    match (step, jump) {
      (:leave_scope(outer), _) => {
        @frame().scope = outer
        continue
      }
      (:run_finalizer(finalizer), _) => {
        @plan(:resume_jump(jump))
        @plan(:go_back(@site))
        @plan(:start(finalizer))
      }
      (:end_try(handler), :throw(failure)) => {
        @reach(handler)
        @enter_block(handler, [failure.reason])
      }
      (:next_pass(_) | :next_item(_, _, _), :end_loop) => {}
      (:next_pass(_) | :next_item(_, _, _), :end_pass) => @plan(step)
      else => continue
    }

    return true
  }

  false
}
