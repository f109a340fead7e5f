// The things that values refer to, and so can share.
import ./job { Waiter }
import ./object { Object }
import ./promises { Promises }
import ./rope { Builder, Rope }
import ./syntax { Binding, NodeId }
import ./value { Address, Fault, PromiseId, Value }

// `value` is none until the declaration has run.
pub data Variable { value: Value?, access: Access }

pub type Access = changeable | constant | built_in

pub data Scope { variables: Map<Text, Variable>, parent: Address? }

// The built-in functions that the machine carries out itself.
pub table Native  | spelling: Str {
  log             | "console.log"
  new_error       | "new Error"
  now             | "Date.now"
  set_timeout     | "setTimeout"
  set_interval    | "setInterval"
  clear_timeout   | "clearTimeout"
  clear_interval  | "clearInterval"
  queue_microtask | "queueMicrotask"
  block           | "block"
  resolved        | "Promise.resolve"
  rejected        | "Promise.reject"
  with_resolvers  | "Promise.withResolvers"
  rethrow         | "Promise.rethrow"
  run_executor    | "Promise.runExecutor"
  then            | "Promise.prototype.then"
  on_failure      | "Promise.prototype.catch"
  push            | "Array.prototype.push"
  shift           | "Array.prototype.shift"
  join            | "Array.prototype.join"
}

pub fn Native.is_library_only(self) -> Bool { self is :rethrow | :run_executor }

pub type Function =
  | native(Native)
  | closure(NodeId, scope: Address)
  | method(function: Value, receiver: Value)  // The receiver becomes the first argument.
  | resolve(PromiseId)
  | reject(PromiseId)

pub type Cell = scope(Scope) | array(Deque<Value>) | object(Object) | function(Function)

pub type Heap {
  pub readonly cells: Map<Address, Cell> = Map(),
  created: Int = 0,
  pub readonly new_text_bytes: Int = 0,  // Made since the last collection.
  pub promises: Promises<Waiter>,
}

pub fn Heap.new() -> Heap { Heap { promises: Promises.new() } }

pub fn Heap.add(edit self, take cell: Cell) -> Address {
  address = Address { number: @created }
  @created += 1
  @cells[address] = cell
  address
}

pub fn Heap.keep_only(edit self, reachable: Set<Address>) {
  @cells.retain((address, _) => reachable.has(address))
  @new_text_bytes = 0
}

// A few cells can hold a lot of text, so each string that's made counts toward a collection.
pub fn Heap.add_rope(edit self, made: Builder) -> Rope {
  @new_text_bytes += made.new_bytes
  made.rope()
}

pub fn Heap.add_string(edit self, made: Builder) -> Value { :string(@add_rope(made)) }

// A key counts too, since an object keeps a whole copy of it.
pub fn Heap.count_key(edit self, name: Str) { @new_text_bytes += name.size }

pub fn Heap.scope(self, address: Address) -> edit Scope {
  :scope(scope) = edit @cells[address] else panic("a cell keeps its kind")
  scope
}

pub fn Heap.array(self, address: Address) -> edit Deque<Value> {
  :array(items) = edit @cells[address] else panic("a cell keeps its kind")
  items
}

pub fn Heap.object(self, address: Address) -> edit Object {
  :object(object) = edit @cells[address] else panic("a cell keeps its kind")
  object
}

pub fn Heap.function(self, address: Address) -> Function {
  :function(function) = @cells[address] else panic("a cell keeps its kind")
  function
}

pub fn Heap.add_array(edit self, take items: List<Value>) -> Value {
  :array(@add(:array(Deque.of(items))))
}

pub fn Heap.add_function(edit self, function: Function) -> Value {
  :function(@add(:function(function)))
}

pub fn Heap.add_error(edit self, name: Str, message: Builder) -> Value {
  var error = Object(is_error: true)
  error.set(Rope("name"), @add_string(Builder(name)))
  error.set(Rope("message"), @add_string(message))
  :object(@add(:object(error)))
}

pub fn Heap.add_scope(edit self, declared: Map<Text, Binding>, parent: Address?) -> Address {
  scope = @add(:scope(Scope { variables: Map(), parent }))
  for name, binding in declared {
    initial: Value? = match binding {
      :changeable | :constant => none
      :hoisted | :parameter => :undefined
      :function(node) => @add_function(:closure(node, scope))
    }

    access: Access = if binding is :constant { :constant } else { :changeable }
    @scope(scope).variables[name] = Variable { value: initial, access }
  }

  scope
}

pub fn Heap.define_built_in(edit self, scope: Address, name: Str, function: Value) {
  @scope(scope).variables[name] = Variable { value: function, access: :built_in }
}

// The nearest scope that declares the name.
fn Heap.owner(self, innermost: Address, name: Str) -> Address {
  var address = innermost
  while not @scope(address).variables.has(name) {
    address =
      @scope(address).parent else fail Fault.error("ReferenceError", "{name} is not defined")
  }

  address
}

pub fn Heap.is_in_scope(self, scope: Address, name: Str) -> Bool {
  _ = @owner(scope, name) catch _ { return false }
  true
}

pub fn Heap.read(self, scope: Address, name: Str) -> Value {
  @scope(@owner(scope, name)).variables[name].value else fail too_early(name)
}

pub fn Heap.initialize(edit self, scope: Address, name: Str, initial: Value) {
  @scope(@owner(scope, name)).variables[name].value = initial
}

pub fn Heap.assign(edit self, scope: Address, name: Str, new_value: Value) {
  edit variable = @scope(@owner(scope, name)).variables[name]
  if variable.value is none { fail too_early(name) }
  match variable.access {
    :changeable => variable.value = new_value
    :constant => fail value.type_error("Assignment to constant variable.")
    :built_in => fail Fault.unsupported("replacing `{name}`")
  }
}

fn too_early(name: Str) -> Fault {
  :error("ReferenceError", "Cannot access '{name}' before initialization")
}
