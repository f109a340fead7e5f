// Every promise of a run. A `Waiter` is whatever has to be done when a promise settles.
import ./source { Span }
import ./value { Outcome, PromiseId }

pub data Promise<Waiter> {
  site: Span,          // The code that made it.
  library_call: Int?,  // The number of the call that made it, if the library did.
  outcome: Outcome? = none,
  is_resolved: Bool = false,  // It has settled, or it follows another promise.
  is_handled: Bool = false,   // Something has asked for its outcome.
  waiters: List<Waiter> = [],
}

pub fn Promise.is_unhandled_failure(self) -> Bool {
  claim result == (@outcome is some(:rejected(_)) and not @is_handled)

  not @is_handled and @outcome is some(:rejected(_))
}

pub type Promises<Waiter> { pub readonly by_id: Map<PromiseId, Promise<Waiter>>, created: Int = 0 }
  claim every id, _ in @by_id { id.number < @created }

  // Nothing is left waiting for a promise that has settled, and its `resolve` and `reject` are
  // spent.
  claim every _, promise in @by_id {
    if promise.outcome is not none { promise.waiters.is_empty() and promise.is_resolved }
  }

  // While a promise is pending, none of its waiters is lost or moved back.
  claim every method except [keep_only] {
    every id, was in old @by_id {
      @by_id.get(id) is some(now)
        and if now.outcome is none {
          now.waiters.size >= was.waiters.size
            and identical(now.waiters[..was.waiters.size], was.waiters[..])
        }
    }
  }

  // A promise settles at most once.
  claim every method except [keep_only] {
    every id, was in old @by_id {
      if was.outcome is not none {
        @by_id.get(id) is some(now) and identical(now.outcome, was.outcome)
      }
    }
  }

  // One that has been forgotten never comes back, since its id isn't used again.
  claim every method {
    @created >= old @created
      and every id, _ in @by_id { (old @by_id).has(id) or id.number >= old @created }
  }

  // Only subscribing to a promise changes whether it counts as handled.
  claim every method except [subscribe] {
    every id, was in old @by_id {
      if @by_id.get(id) is some(now) { now.is_handled == was.is_handled }
    }
  }

  // Until then, a failure is never forgotten.
  claim every method except [subscribe] {
    every id, was in old @by_id {
      if was.is_unhandled_failure() { @by_id.get(id) is some(now) and now.is_unhandled_failure() }
    }
  }

// Every other promise is just as it was, with its waiters, and none has come or gone.
spec fn differ_only_at<Waiter>(
  now: Promises<Waiter>,
  was: Promises<Waiter>,
  id: PromiseId,
) -> Bool {
  every other: PromiseId {
    other == id or identical(now.by_id.get(other), was.by_id.get(other))
  }
}

// Each promise is just as it was, or has gone, and none that has gone had to be reported.
pub spec fn Promises.is_pruned_from(self, earlier: Promises<Waiter>) -> Bool {
  every id, was in earlier.by_id {
    if @by_id.get(id) is some(now) { identical(now, was) } else { not was.is_unhandled_failure() }
  }
}

pub fn Promises.new<Waiter>() -> Promises<Waiter> {
  claim result.by_id.is_empty()

  Promises { by_id: Map() }
}

pub fn Promises.create(edit self, site: Span, library_call: Int? = none) -> PromiseId {
  claim not (old @by_id).has(result)
  claim @by_id.get(result) is some(made) and made.outcome is none and not made.is_handled
  claim not @by_id[result].is_resolved and @by_id[result].waiters.is_empty()
  claim @by_id[result].site == site and @by_id[result].library_call == library_call
  claim differ_only_at(self, old self, result)

  id = PromiseId { number: @created }
  @created += 1
  @by_id[id] = Promise { site, library_call }
  id
}

// Returns true the first time. Only the first call of a promise's `resolve` or `reject` counts,
// even if it passes another promise and so leaves this one pending.
pub fn Promises.mark_resolved(edit self, id: PromiseId) -> Bool {
  claim result == not (old @by_id)[id].is_resolved
  claim identical(@by_id[id], Promise { ..(old @by_id)[id], is_resolved: true })
  claim differ_only_at(self, old self, id)

  edit promise = @by_id[id]
  not replace(edit promise.is_resolved, true)
}

// Returns the waiters that are now ready, in the order that they subscribed.
pub fn Promises.settle(edit self, id: PromiseId, outcome: Outcome) -> List<Waiter> {
  claim if (old @by_id)[id].outcome is none {
    identical(@by_id[id].outcome, some(outcome))
      and identical(result, (old @by_id)[id].waiters)
      and @by_id[id].waiters.is_empty()
  } else {
    result.is_empty()
  }

  claim identical(@by_id[id], Promise {
    ..(old @by_id)[id],
    outcome: @by_id[id].outcome,
    is_resolved: true,
    waiters: @by_id[id].waiters,
  })

  claim differ_only_at(self, old self, id)

  edit promise = @by_id[id]
  if promise.outcome is not none { return [] }
  promise.outcome = outcome
  promise.is_resolved = true
  replace(edit promise.waiters, [])
}

// Keeps the waiter until the promise settles, or gives it straight back if that has happened.
pub fn Promises.subscribe(edit self, id: PromiseId, take waiter: Waiter) -> Waiter? {
  claim identical(@by_id[id], Promise {
    ..(old @by_id)[id],
    is_handled: true,
    waiters: @by_id[id].waiters,
  })

  claim if (old @by_id)[id].outcome is none {
    result is none and identical(@by_id[id].waiters, (old @by_id)[id].waiters + [old waiter])
  } else {
    identical(result, some(old waiter))
  }

  claim differ_only_at(self, old self, id)

  edit promise = @by_id[id]
  promise.is_handled = true
  if promise.outcome is not none { return waiter }
  promise.waiters.push(waiter)
  none
}

// Forgets the promises that an exercise can't reach, apart from those that still have to be
// reported.
pub fn Promises.keep_only(edit self, reachable: Set<PromiseId>) {
  claim every id, was in old @by_id {
    if @by_id.get(id) is some(now) { identical(now, was) } else { not reachable.has(id) }
  }

  claim every id, promise in @by_id { reachable.has(id) or promise.is_unhandled_failure() }

  @by_id.retain((id, promise) => reachable.has(id) or promise.is_unhandled_failure())
}

// The promises that were rejected, and that nothing has subscribed to.
pub fn Promises.unhandled(self) -> List<PromiseId> {
  claim every id, promise in @by_id { result.has(id) == promise.is_unhandled_failure() }
  claim every id in result { @by_id.has(id) }
  claim result.size == @by_id.count((_, promise) => promise.is_unhandled_failure())

  @by_id.keys().filter(id => @by_id[id].is_unhandled_failure())
}
