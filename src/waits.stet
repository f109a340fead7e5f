// The waits that are written in an exercise, and haven't ended. They're kept apart from the
// promises, since a promise that nothing can settle any more is freed, along with its waiters.
import ./source { Span }
import ./value { PromiseId }

pub data Wait {
  number: Int,  // How many began before it.
  turn_number: Int,
  site: Span,
}

pub type Waits { pub readonly by_promise: Map<PromiseId, List<Wait>> = Map(), begun: Int = 0 }

pub fn Waits.new() -> Waits { Waits {} }

pub fn Waits.begin(edit self, promise: PromiseId, turn_number: Int, site: Span) {
  @by_promise.get_or_insert(promise, []).push(Wait { number: @begun, turn_number, site })
  @begun += 1
}

pub fn Waits.end(edit self, settled: PromiseId) { _ = @by_promise.swap_remove(settled) }

pub fn Waits.oldest_first(self) -> List<Wait> {
  @by_promise.values().flat_map(waits => waits).sorted_by(wait => wait.number)
}
