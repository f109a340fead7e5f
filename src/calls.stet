part of machine

// JavaScript throws at about this depth too, so runaway recursion is a failure that can be caught.
const deepest_call = 10_000

const formats = "%s %d %i %f %j %o %O %c %%"

// `is_written` is true of a call in the exercise's code, and not one by the library or a queue.
fn Machine.call(edit self, callee: Value, arguments: [Value], is_written: Bool = false) {
  :function(address) = callee else fail type_error("{@show(callee)} is not a function")
  match @heap.function(address) {
    :native(native) => if @call_native(native, arguments) is some(result) { @push(result) }
    :closure(node, scope) => @call_closure(node, scope, arguments)
    :method(function, receiver) => {
      @call(function, [receiver] + arguments)

      // Each method of a promise waits for it.
      if is_written and receiver is :promise(id) { @begin_wait(id) }
    }
    :resolve(id) => @call_resolver(id, argument(arguments, 0), is_written, rejects: false)
    :reject(id) => @call_resolver(id, argument(arguments, 0), is_written, rejects: true)
  }
}

// A call of a promise's `resolve` or `reject`. Only the first of either counts.
fn Machine.call_resolver(edit self, id: PromiseId, passed: Value, is_written: Bool, rejects: Bool) {
  if @heap.promises.mark_resolved(id) {
    if rejects {
      @settle(id, :rejected(@failure(passed)), by_call: @site)
    } else {
      @resolve(id, passed, by_call: @site)
    }
  } else if is_written {
    @note(:ignored(@site))
  }

  @push(:undefined)
}

fn Machine.call_closure(edit self, node: NodeId, scope: Address, arguments: [Value]) {
  if @frames.size > deepest_call {
    fail Fault.error("RangeError", "Maximum call stack size exceeded")
  }

  :function(body, is_async) =
    @program.nodes[node].form else panic("a closure is made from a function")

  // An async function's result is its promise, whether it goes on to return, throw or wait.
  promise: PromiseId? = if is_async { @create_promise() } else { none }
  if promise is some(id) { @push(:promise(id)) }
  library_call: LibraryCall? = if @program.is_in_library(node) {
    @frame().library_call else LibraryCall { site: @site, number: @steps_taken }
  } else {
    none
  }

  @frames.push(Frame { scope, promise, library_call })
  @enter_block(body, arguments)
}

// Returns none if the result is left to the steps that follow.
fn Machine.call_native(edit self, native: Native, arguments: [Value]) -> Value? {
  first = argument(arguments, 0)
  match native {
    :log => {
      @log(arguments)
      :undefined
    }
    :new_error => {
      if argument(arguments, 1) is :object(options)
          and @heap.object(options).properties.has("cause") {
        fail Fault.unsupported("giving an error a `cause` as it's made")
      }

      message = if first is :undefined { Builder() } else { concatenate(@heap, [first]) }
      @heap.add_error("Error", message)
    }
    :now => :number(F64(@queues.now_ms))
    :set_timeout => @set_timer(arguments, repeats: false)
    :set_interval => @set_timer(arguments, repeats: true)
    :clear_timeout | :clear_interval => {
      @clear_timer(first)
      :undefined
    }
    :queue_microtask => {
      @queue_microtask(first)
      :undefined
    }
    :block => {
      @block(first)
      :undefined
    }
    :resolved => :promise(@to_promise(first))
    :rejected => :promise(@settled_promise(:rejected(@failure(first))))
    :with_resolvers => @promise_with_resolvers()
    :rethrow => {
      @plan_rethrow(first)
      none
    }
    :run_executor => {
      @plan_executor(first, arguments[1..])
      none
    }
    :then => @then(first, argument(arguments, 1), arguments.get(2))
    :on_failure => @then(first, none, argument(arguments, 1))
    :push => {
      edit items = @heap.array(operators.array_of(@heap, first))
      for item in arguments[1..] { items.push_back(item) }
      :number(F64(items.size))
    }
    :shift => @heap.array(operators.array_of(@heap, first)).pop_front() else :undefined
    :join => @join(operators.array_of(@heap, first), argument(arguments, 1))
  }
}

fn Machine.log(edit self, arguments: [Value]) {
  // JavaScript would put the other arguments into the first one.
  if arguments is [:string(first), _, ..] and format_in(first.text()) is some(format) {
    fail Fault.unsupported("the format `{format}`")
  }

  text = arguments.map(each => @show(each)).join(" ")
  for line in text.split('\n') { @output.push_back(line) }
}

fn format_in(text: Str) -> Text? { formats.words().first_where(each => text.contains(each)) }

fn Machine.join(edit self, array: Address, separator: Value) -> Value {
  // The result shares a long separator's pieces and doesn't count them, so it's counted by itself.
  between: Rope? = if separator is :undefined {
    none
  } else {
    @heap.add_rope(concatenate(@heap, [separator]))
  }

  @heap.add_string(conversion.join_array(@heap, array, between))
}
