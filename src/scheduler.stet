// Decides when to wake storage, and counts what that costs.
//
// It waits until some request can wait no longer, and then saves all that's pending. No schedule
// has fewer wakeups, since the requests that force them have no moment in common.
import ./bursts { Burst }
import ./requests { Delay, Request }

pub data Cost { wakeups: Int = 0, writes: Int = 0, bytes: Int = 0 }

pub type Scheduler {
  pub readonly lead: Delay,                // how long before a deadline its burst starts
  pub readonly wake_at: Duration? = none,  // none while nothing is pending
  pub readonly cost: Cost = Cost {},
  pub readonly immediate_cost: Cost = Cost {},  // of saving each request as it arrives
  pending: Burst,
  latest_arrival: Duration? = none,                       // of the pending requests
  deadlines: ProofOnly<List<Duration>> = proof_only([]),  // of the pending requests
}
  // The next burst is set for no later than any pending request's deadline.
  claim every deadline in @deadlines { @wake_at is some(time) and time <= deadline }

  // Waiting never costs more than saving immediately, even once what's pending is saved.
  claim @cost.wakeups + (if @wake_at is none { 0 } else { 1 }) <= @immediate_cost.wakeups
  claim @cost.writes + @pending.writes.size <= @immediate_cost.writes
  claim if @wake_at is none { @latest_arrival is none }

  // Nothing is left pending with no burst to come, and storage isn't woken for nothing.
  claim (@wake_at is none) == @pending.writes.is_empty()

pub fn Scheduler.new(lead: Delay) -> Scheduler { Scheduler { lead, pending: Burst.new() } }

pub fn Scheduler.submit(edit self, take request: Request) {
  // The request is in the pending burst, behind what it depends on.
  claim bursts.holds_too(old @pending, @pending, old request)
  claim bursts.orders_too(old @pending, @pending, old request)
  claim bursts.keeps_needs(old @pending.writes, @pending.writes)

  // No request postpones the burst, and each is given one by its own deadline.
  claim if old @wake_at is some(earlier) { @wake_at is some(time) and time <= earlier }
  claim @wake_at is some(time) and time <= (old request).arrival + (old request).wait
  claim @deadlines == old @deadlines + [(old request).arrival + (old request).wait]

  @deadlines = proof_only(@deadlines + [request.deadline()])
  latest_start = max(request.arrival, request.deadline() - @lead)
  @wake_at = min(@wake_at else latest_start, latest_start)

  if @latest_arrival != request.arrival { @immediate_cost.wakeups += 1 }
  @latest_arrival = request.arrival
  @immediate_cost.writes += 1
  @immediate_cost.bytes += request.change.bytes.size

  @pending.add(request)
}

// Hands over all that's pending, if anything is.
pub fn Scheduler.take_burst(edit self) -> Burst? {
  claim (result is none) == (old @wake_at is none)
  claim if result is some(burst) { identical(burst, old @pending) }
  claim @pending.writes.is_empty()  // Nothing is handed over twice.

  if @wake_at is none { return none }

  (@wake_at, @latest_arrival) = (none, none)
  @deadlines = proof_only([])
  @cost.wakeups += 1
  @cost.writes += @pending.writes.size
  @cost.bytes += @pending.writes.sum(write => write.change.bytes.size)
  replace(edit @pending, Burst.new())
}
