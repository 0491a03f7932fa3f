// The time since a run began, either on the real clock or on one that skips each wait.
import clock
import tasks

pub type Timeline = real(start: MonotonicTime) | simulated(elapsed: Duration)

pub fn Timeline.now(self) -> Duration {
  match self {
    :real(start) => clock.since(start).round_down(1ms)
    :simulated(elapsed) => elapsed
  }
}

// Returns false if the wait was canceled.
pub fn Timeline.wait_until(edit self, time: Duration) -> Bool {
  if self is :simulated(_) and @now() < time {
    if tasks.is_canceled() { return false }
    self = :simulated(time)
  }

  while @now() < time {
    if tasks.sleep(@timeout_for(time)) is not :woke { return false }
  }

  true
}

// How long to wait so as not to miss `time`. Linux lets a wait run over by a thousandth, or five
// in a niced process, so this stops a little short and leaves the rest to a shorter wait.
pub fn Timeline.timeout_for(self, time: Duration?) -> Duration {
  (:real(_), some(end)) = (self, time) else return forever
  left = max(end - @now(), 0s)
  left - (left / 200).round_down(5ms)
}
