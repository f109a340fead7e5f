// A parsed exercise. Its nodes are in one list, so that a function that waits can refer to the rest
// of its code by number.
import ./rope { Rope }
import ./source { Span }
import ./value { Value }

pub type NodeId = index of Program.nodes

pub data Program {
  nodes: List<Node> = [],
  library_size: Size = 0,  // This many nodes, at the start, aren't the exercise's own.
}

pub fn Program.is_in_library(self, id: NodeId) -> Bool { Int(id) < @library_size }

pub data Node { form: Form, site: Span }

// An expression leaves one value behind, and a statement leaves none.
pub type Form =
  | literal(Value)
  | variable(Text)
  | optional_variable(Text)  // One that's given to `typeof`, and is undefined if it's out of scope.
  | apply(Operation, operands: List<NodeId>)  // The operands are evaluated first, left to right.
  | choice(condition: NodeId, if_true: NodeId, if_false: NodeId)
  | short_circuit(ShortCircuit, left: NodeId, right: NodeId)
  | assigned_property  // The old value in `a.b += c`, once `a` and "b" have been evaluated.
  | function(body: NodeId, is_async: Bool)
  | block(Block)
  | repeat(Loop)
  | for_of(items: NodeId, body: NodeId)
  | try_catch(body: NodeId, handler: NodeId)
  | try_finally(body: NodeId, finalizer: NodeId)

// A loop over a list, a `catch` and a call each pass values to a block's parameters.
pub data Block {
  parameters: List<Pattern> = [],
  declared: Map<Text, Binding> = Map(),
  statements: List<NodeId> = [],
}

pub type Pattern = name(Text) | items(List<Text>)

pub type Binding =
  | changeable  // `let`
  | constant
  | hoisted  // `var`, which can be read before its declaration has run
  | parameter
  | function(NodeId)

pub data Loop {
  condition: NodeId,
  body: NodeId,
  update: NodeId,
  renews_variables: Bool = false,  // Each pass of `for (let …)` has its own variables.
}

pub type Operation =
  | binary(Operator)
  | unary(Prefix)
  | template
  | array
  | object(keys: List<Rope>)
  | property                // owner, key
  | method                  // A property that's called, or given to `typeof`
  | wait                    // `await`
  | call                    // function, arguments…
  | assign(Target, Change)  // [owner, key], [old value], operand
  | initialize(Pattern)
  | discard
  | throw
  | leave     // `return`
  | end_loop  // `break`
  | end_pass  // `continue`

pub type Target = variable(Text) | property

// `a = b`, `a += b` and `a++`.
pub type Change = replace | combine(Operator) | combine_after(Operator)

pub table Operator | symbol: Str | precedence: Int {
  equal            | "==="       | 3
  not_equal        | "!=="       | 3
  less             | "<"         | 4
  at_most          | "<="        | 4
  greater          | ">"         | 4
  at_least         | ">="        | 4
  add              | "+"         | 5
  subtract         | "-"         | 5
  multiply         | "*"         | 6
  divide           | "/"         | 6
  remainder        | "%"         | 6
}

pub table ShortCircuit | symbol: Str | precedence: Int {
  either               | "||"        | 1
  fallback             | "??"        | 1
  both                 | "&&"        | 2
}

pub table Prefix | symbol: Str {
  invert         | "!"
  negate         | "-"
  type_of        | "typeof"
}
