// The time since a run began, either on the real clock or on one that skips each wait.
import tasks
import unix { Process }

// A wait doesn't count the time that the machine sleeps, so the clock is read again this often.
const longest_wait = 1s

pub type Timeline = real(start: Duration) | simulated(elapsed: Duration)

// A real timeline that begins now.
pub fn Timeline.start() -> Timeline { :real(since_boot()) }

// Unlike the monotonic clock, this one goes on while a phone sleeps.
fn since_boot() -> Duration { Process.read_clock(:since_boot) / 1000 * 1us }

pub fn Timeline.now(self) -> Duration {
  match self {
    :real(start) => (since_boot() - start).round_down(1ms)
    :simulated(elapsed) => elapsed
  }
}

// Returns false if the wait was canceled.
pub fn Timeline.wait_until(edit self, time: Duration) -> Bool {
  if self is :simulated(_) and @now() < time {
    if tasks.is_canceled() { return false }
    self = :simulated(time)
  }

  while @now() < time {
    if tasks.sleep(@timeout_for(time)) is not :woke { return false }
  }

  true
}

// How long to wait so as not to miss `time`. Linux lets a wait run over by a thousandth, or five
// in a niced process, so this stops a little short and leaves the rest to a shorter wait.
pub fn Timeline.timeout_for(self, time: Duration?) -> Duration {
  (:real(_), some(end)) = (self, time) else return forever
  left = max(end - @now(), 0s)
  min(left - (left / 200).round_down(5ms), longest_wait)
}
