part of machine

fn Machine.call(edit self, callee: Value, arguments: [Value]) {
  :function(address) = callee else fail type_error("{@show(callee)} is not a function")
  match @heap.function(address) {
    :native(native) => @push(@call_native(native, arguments))
  }
}

fn Machine.call_native(edit self, native: Native, arguments: [Value]) -> Value {
  first = argument(arguments, 0)
  match native {
    :log => {
      @output = arguments.map(each => @show(each)).join(" ")
      :undefined
    }
    :new_error => {
      message = if first is :undefined { "" } else { display.converted(@heap, first) }
      @heap.add_error("Error", message)
    }
  }
}
