// Why no schedule has fewer wakeups. Each burst is at the end of a window that opened after the
// burst before it, so any other schedule has to wake between the two as well.
part of scheduler

spec fn wakeups_by(schedule: [Duration], end: Duration?) -> Int {
  if end is some(last) { schedule.count(time => time <= last) } else { 0 }
}

// Whether a request's window opens after the last burst, and ends at `time`.
spec fn forces(history: History, time: Duration) -> Bool {
  any window in history.windows {
    window.to == time and if history.last_burst is some(last) { last < window.from }
  }
}

spec fn is_forced(history: History, wakeups: Int, wake_at: Duration?) -> Bool {
  history.missed_a_burst
    or every schedule: List<Duration> {
      if serves(schedule, history.windows) { wakeups <= wakeups_by(schedule, history.last_burst) }
    } and if wake_at is some(time) { forces(history, time) }
}
