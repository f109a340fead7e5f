import ./value { Failure }

const site = Span { line: 1, start: 0, end: 0 }

fn rejection() -> Outcome {
  :rejected(Failure { reason: :null, site, time_ms: 0, number: 0 })
}

test "only the first outcome counts, and it releases the waiters in order" {
  var promises = Promises.new<Text>()
  id = promises.create(site)
  expect promises.subscribe(id, "a") is none and promises.subscribe(id, "b") is none
  expect promises.settle(id, :fulfilled(:bool(true))) == ["a", "b"]
  expect promises.settle(id, rejection()).is_empty()
  expect promises.by_id[id].outcome == :fulfilled(:bool(true))
  expect promises.subscribe(id, "late") == "late"
}

test "a promise is resolved once, even while it's still pending" {
  var promises = Promises.new<Text>()
  id = promises.create(site)
  expect promises.mark_resolved(id)
  expect not promises.mark_resolved(id)
  expect promises.by_id[id].outcome is none
}

test "a failure is unhandled until something subscribes, however late" {
  var promises = Promises.new<Text>()
  _ = promises.create(site)
  first = promises.create(site)
  second = promises.create(site)
  _ = promises.settle(second, rejection())
  _ = promises.settle(first, rejection())
  expect promises.unhandled() == [first, second]
  _ = promises.subscribe(first, "catch")
  expect promises.unhandled() == [second]
}
