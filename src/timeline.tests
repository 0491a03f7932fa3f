import unix { FakeProcess, Process }

with Process = FakeProcess.new()

test "the time that the machine sleeps counts toward a deadline" {
  timeline: Timeline = :real(Clock.monotonic())
  Process.time_asleep += 1h
  expect timeline.now() == 1h
}
