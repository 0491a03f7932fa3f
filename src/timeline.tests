import sim
import tasks
import unix { FakeProcess, Process }
import ./arrivals { Arrivals }
import ./inbox { Inbox }

with Process = FakeProcess.new(), Inbox = inbox.Waiting.new()

test "the time that the machine sleeps counts toward a deadline" {
  timeline = Timeline.start()
  Process.time_asleep += 1h
  expect timeline.now() == 1h
}

const next_day = `{"id":"a","file":"a","append":"","at_ms":86400000,"wait_ms":0}`

test "however the machine sleeps, a burst is on time or within a second of its waking" (
  awake_seconds: u8,
  asleep_seconds: u8,
) {
  sim.set_max_delay(0ms)
  (awake, asleep, wake_at) = (Int(awake_seconds) * 1s + 1ms, Int(asleep_seconds) * 1s, 5m)

  // The run is waiting for input, or holds a request whose time hasn't come.
  if each(false, true) { Inbox.push(:line(next_day.bytes, 0s)) }
  var arrivals = Arrivals.new(Timeline.start())
  start = Clock.monotonic()
  (event, _) = tasks.all(
    () => arrivals.next(wake_at),
    () => {
      _ = tasks.sleep(awake)
      Process.time_asleep += asleep
    },
  )

  elapsed = Clock.monotonic() - start + asleep
  expect event is :due and wake_at <= elapsed <= max(wake_at, awake + asleep + 1s)
  expect arrivals.timeline.now() == elapsed
}
