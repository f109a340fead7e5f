test "ready callbacks go before a timer that is already due" {
  var queues = Queues.new<Text>()
  _ = queues.add_timer(0, "timer")
  queues.add_ready("first")
  queues.add_ready("second")
  expect queues.take_next() == "first"
  queues.add_ready("third")
  expect queues.take_next() == "second"
  expect queues.take_next() == "third"
  expect queues.take_next() == "timer"
  expect queues.take_next() is none
}

test "timers that are due together fire in creation order, whatever their delays" {
  var queues = Queues.new<Text>()
  _ = queues.add_timer(30, "long")
  _ = queues.add_timer(10, "early")
  expect queues.take_next() == "early" and queues.now_ms == 10
  _ = queues.add_timer(20, "short")
  expect queues.take_next() == "long" and queues.now_ms == 30
  expect queues.take_next() == "short" and queues.now_ms == 30
}

test "a canceled timer never fires and doesn't move the clock" {
  var queues = Queues.new<Text>()
  key = queues.add_timer(50, "canceled")
  _ = queues.add_timer(5, "kept")
  queues.cancel_timer(key)
  expect queues.take_next() == "kept"
  expect queues.take_next() is none and queues.now_ms == 5
}
