// Decides when to wake storage, and counts what that costs.
//
// It waits until some request can wait no longer, and then saves all that's pending. No schedule
// has fewer wakeups, since the requests that force them have no moment in common.
part proofs/wakeups

import ./bursts { Burst }
import ./pending { Pending }
import ./requests { Delay, Request }

pub data Cost { wakeups: Int = 0, writes: Int = 0, bytes: Int = 0 }

// The planned writes that weren't made, since their files were kept.
pub data Savings { writes: Size = 0, bytes: Size = 0 }

pub fn Savings.add(edit self, more: Savings) {
  @writes += more.writes
  @bytes += more.bytes
}

pub type Scheduler {
  pub readonly lead: Delay,                // how long before a deadline its burst starts
  pub readonly wake_at: Duration? = none,  // none while nothing is pending
  pub readonly cost: Cost = Cost {},
  pub readonly immediate_cost: Cost = Cost {},  // of saving each request as it arrives
  pending: Pending,
  latest_arrival: Duration? = none,                       // of the pending requests
  deadlines: ProofOnly<List<Duration>> = proof_only([]),  // of the pending requests
  history: ProofOnly<History> = proof_only(no_history()),
}
  // The next burst is set for no later than any pending request's deadline.
  claim every deadline in @deadlines { @wake_at is some(time) and time <= deadline }

  // Waiting never costs more than saving immediately, even once what's pending is saved.
  claim @cost.wakeups + (if @wake_at is none { 0 } else { 1 }) <= @immediate_cost.wakeups
  claim @cost.writes + @pending.parts.size <= @immediate_cost.writes
  claim if @wake_at is none { @latest_arrival is none }

  // Nothing is left pending with no burst to come, and storage isn't woken for nothing.
  claim (@wake_at is none) == @pending.parts.is_empty()

  // If each request is submitted before any burst that it could have shared, no schedule that gives
  // every request a wakeup in its window has fewer wakeups.
  claim every schedule: List<Duration> {
    if not @history.missed_a_burst and serves(schedule, @history.windows) {
      @cost.wakeups + (if @wake_at is none { 0 } else { 1 }) <= schedule.size
    }
  }

  claim is_forced(@history, @cost.wakeups, @wake_at)
  claim every method { @lead == old @lead }

// When a request may be saved.
spec data Window { from: Duration, to: Duration }

// It runs from its arrival until the lead before its deadline, but is never empty.
spec fn window_of(request: Request, lead: Delay) -> Window {
  Window { from: request.arrival, to: max(request.arrival, request.arrival + request.wait - lead) }
}

spec fn serves(schedule: [Duration], windows: [Window]) -> Bool {
  every window in windows {
    any time in schedule { window.from <= time <= window.to }
  }
}

spec data History {
  windows: List<Window>,  // of all the run's requests
  last_burst: Duration?,  // the time that it was set for
  missed_a_burst: Bool,   // whether a request had arrived by that time, but was submitted after it
}

spec fn no_history() -> History {
  History { windows: [], last_burst: none, missed_a_burst: false }
}

spec fn History.with_request(self, window: Window) -> History {
  missed = @last_burst is some(time) and window.from <= time
  History { ..self, windows: @windows + [window], missed_a_burst: @missed_a_burst or missed }
}

pub fn Scheduler.new(lead: Delay) -> Scheduler {
  claim result.lead == lead and result.wake_at is none and result.history == no_history()

  Scheduler { lead, pending: Pending.new() }
}

pub fn Scheduler.submit(edit self, take request: Request) {
  // The request is in the pending burst, behind what it depends on.
  claim pending.holds_too(old @pending, @pending, old request)
  claim pending.orders_too(old @pending, @pending, old request)
  claim pending.keeps_needs(old @pending.parts, @pending.parts)

  // No request postpones the burst, and each is given one by its own deadline.
  claim if old @wake_at is some(earlier) { @wake_at is some(time) and time <= earlier }
  claim @wake_at is some(time) and time <= (old request).arrival + (old request).wait
  claim @deadlines == old @deadlines + [(old request).arrival + (old request).wait]

  // The burst is brought forward to the end of the request's window, and no further.
  spec window = window_of(old request, old @lead)
  claim @wake_at == min(old @wake_at else window.to, window.to)
  claim @history == (old @history).with_request(window)

  // Saving immediately is charged one write, and a wakeup unless the last request's would do.
  claim @immediate_cost.writes == old @immediate_cost.writes + 1
  claim @immediate_cost.wakeups
    == old @immediate_cost.wakeups + (if old @latest_arrival == window.from { 0 } else { 1 })
  claim @latest_arrival == window.from

  @history = proof_only(@history.with_request(window))
  @deadlines = proof_only(@deadlines + [request.deadline()])
  latest_start = max(request.arrival, request.deadline() - @lead)
  @wake_at = min(@wake_at else latest_start, latest_start)

  if @latest_arrival != request.arrival { @immediate_cost.wakeups += 1 }
  @latest_arrival = request.arrival
  @immediate_cost.writes += 1
  @immediate_cost.bytes += request.change.bytes.size

  @pending.add(request)
}

// Hands over all that's pending, if anything is, as a burst that begins at `start`.
pub fn Scheduler.take_burst(edit self, start: Duration) -> Burst? {
  claim (result is none) == (old @wake_at is none)
  claim if result is some(burst) {
    identical(burst.parts, old @pending.parts) and every place in burst.places { place is not none }
  }

  claim @pending.parts.is_empty()  // Nothing is handed over twice.
  claim @history
    == History { ..old @history, last_burst: old @wake_at else old @history.last_burst }
  claim if result is some(burst) {
    @cost.wakeups == old @cost.wakeups + 1 and @cost.writes == old @cost.writes + burst.writes.size
  }

  if @wake_at is none { return none }

  @history = proof_only(History { ..@history, last_burst: @wake_at })
  (@wake_at, @latest_arrival) = (none, none)
  @deadlines = proof_only([])
  @cost.wakeups += 1
  burst = Burst.new(replace(edit @pending, Pending.new()).into_parts(), start)
  @cost.writes += burst.writes.size
  @cost.bytes += burst.bytes()
  burst
}

// Takes the kept files' writes off the cost. Their wakeup still counts.
pub fn Scheduler.discount(edit self, savings: Savings) {
  claim @cost.wakeups == old @cost.wakeups and @immediate_cost == old @immediate_cost

  @cost.writes -= savings.writes
  @cost.bytes -= savings.bytes
}
