// Why no schedule has fewer wakeups. Each burst is at the end of a window that opened after the
// burst before it, so any other schedule has to wake between the two as well.
part of scheduler

spec fn wakeups_by(schedule: [Duration], end: Duration?) -> Int {
  if end is some(last) { schedule.count(time => time <= last) } else { 0 }
}

// Whether a request's window opens after the last burst, and ends at `time`.
spec fn forces(history: History, time: Duration) -> Bool {
  any window in history.windows {
    window.to == time and if history.last_burst is some(last) { last < window.from }
  }
}

spec fn is_forced(history: History, wakeups: Int, wake_at: Duration?) -> Bool {
  history.missed_a_burst
    or every schedule: List<Duration> {
      if serves(schedule, history.windows) { wakeups <= wakeups_by(schedule, history.last_burst) }
    } and if wake_at is some(time) { forces(history, time) }
}

proof fn one_more_by(schedule: [Duration], last: Duration?, next: Duration) {
  require any time in schedule {
    time <= next and if last is some(earlier) { earlier < time }
  }

  claim wakeups_by(schedule, last) < wakeups_by(schedule, next)
}

proof fn forced_after_request(history: History, wakeups: Int, wake_at: Duration?, window: Window) {
  require is_forced(history, wakeups, wake_at)
  claim is_forced(history.with_request(window), wakeups, min(wake_at else window.to, window.to))
}

proof fn forced_after_burst(history: History, wakeups: Int, wake_at: Duration?) {
  require is_forced(history, wakeups, wake_at), wake_at is not none
  claim is_forced(History { ..history, last_burst: wake_at }, wakeups + 1, none)

  if not history.missed_a_burst and wake_at is some(time) {
    prove every schedule: List<Duration> {
      if serves(schedule, history.windows) { wakeups < wakeups_by(schedule, time) }
    } by {
      one_more_by(schedule, history.last_burst, time)
    }
  }
}

proof fn forced_is_fewest(history: History, wakeups: Int, wake_at: Duration?) {
  require is_forced(history, wakeups, wake_at)
  claim every schedule: List<Duration> {
    if not history.missed_a_burst and serves(schedule, history.windows) {
      wakeups + (if wake_at is none { 0 } else { 1 }) <= schedule.size
    }
  }

  if wake_at is not none { forced_after_burst(history, wakeups, wake_at) }
}
