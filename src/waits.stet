// The waits that are written in an exercise, and haven't ended. They're kept apart from the
// promises, since a promise that nothing can settle any more is freed, along with its waiters.
import ./source { Span }
import ./value { PromiseId }

pub data Wait {
  number: Int,  // How many began before it.
  turn_number: Int,
  site: Span,
}

pub type Waits { pub readonly by_promise: Map<PromiseId, List<Wait>> = Map(), begun: Int = 0 }
  // So a new wait is numbered after every other.
  claim every _, waits in @by_promise {
    every wait in waits { wait.number < @begun }
  }

spec fn differ_only_at(now: Waits, was: Waits, id: PromiseId) -> Bool {
  every other: PromiseId {
    other == id or identical(now.by_promise.get(other), was.by_promise.get(other))
  }
}

pub fn Waits.new() -> Waits { Waits {} }

pub fn Waits.begin(edit self, promise: PromiseId, turn_number: Int, site: Span) {
  claim @by_promise.get(promise) is some(now)
    and now.last() is some(added)
    and added == Wait { number: old @begun, turn_number, site }
    and match (old @by_promise).get(promise) {
      some(was) => identical(now[..now.size - 1], was[..])
      none => now.size == 1
    }

  claim @begun == old @begun + 1
  claim differ_only_at(self, old self, promise)

  @by_promise.get_or_insert(promise, []).push(Wait { number: @begun, turn_number, site })
  @begun += 1
}

pub fn Waits.end(edit self, settled: PromiseId) {
  claim not @by_promise.has(settled)
  claim differ_only_at(self, old self, settled)

  _ = @by_promise.swap_remove(settled)
}

pub fn Waits.oldest_first(self) -> List<Wait> {
  claim every _, waits in @by_promise {
    every wait in waits { result.has(wait) }
  }

  claim every wait in result {
    any _, waits in @by_promise { waits.has(wait) }
  }

  claim result.size == @by_promise.values().sum(waits => waits.size)
  claim every i in 1..result.size { result[i - 1].number <= result[i].number }

  @by_promise.values().flat_map(waits => waits).sorted_by(wait => wait.number)
}
