import ./testing/samples

fn timed(shorthand: Str, arrival: Duration, wait: Delay) -> Request {
  Request { ..samples.request(shorthand), arrival, wait }
}

test "changing a file again keeps its first deadline" {
  var scheduler = Scheduler.new(100ms)
  for second in 0..5 { scheduler.submit(timed("a{second}", second * 1s, 5s)) }
  expect scheduler.wake_at == 4.9s
}

test "an urgent request brings the burst forward, but not to before it arrived" {
  var scheduler = Scheduler.new(100ms)
  scheduler.submit(timed("a1", 0s, 1h))
  scheduler.submit(timed("b1 a1", 2s, 10ms))
  expect scheduler.wake_at == 2s
  expect scheduler.take_burst(2s).map(burst => burst.writes.size) == 2
}

test "storage isn't woken while nothing is pending" {
  var scheduler = Scheduler.new(0s)
  expect scheduler.take_burst(0s) is none
  scheduler.submit(timed("a1", 0s, 1s))
  expect scheduler.take_burst(0s) is not none
  expect scheduler.wake_at is none and scheduler.take_burst(0s) is none
  expect scheduler.cost.wakeups == 1
}

test "requests that arrive together share a wakeup even when they're saved immediately" {
  var scheduler = Scheduler.new(0s)
  for (shorthand, arrival) in [("a1", 0s), ("+b1", 0s), ("a2", 1s), ("+b2", 2s)] {
    scheduler.submit(timed(shorthand, arrival, 1m))
  }

  _ = scheduler.take_burst(2s)
  expect scheduler.cost == Cost { wakeups: 1, writes: 2, bytes: 6 }
  expect scheduler.immediate_cost == Cost { wakeups: 3, writes: 4, bytes: 8 }
}
