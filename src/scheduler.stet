// Decides when to wake storage, and counts what that costs.
//
// It waits until some request can wait no longer, and then saves all that's pending. No schedule
// has fewer wakeups, since the requests that force them have no moment in common.
import ./bursts { Burst }
import ./requests { Delay, Request }

pub data Cost { wakeups: Int = 0, writes: Int = 0, bytes: Int = 0 }

pub type Scheduler {
  pub readonly lead: Delay,                // how long before a deadline its burst starts
  pub readonly wake_at: Duration? = none,  // none while nothing is pending
  pub readonly cost: Cost = Cost {},
  pub readonly immediate_cost: Cost = Cost {},  // of saving each request as it arrives
  pending: Burst,
  latest_arrival: Duration? = none,  // of the pending requests
}

pub fn Scheduler.new(lead: Delay) -> Scheduler { Scheduler { lead, pending: Burst.new() } }

pub fn Scheduler.submit(edit self, take request: Request) {
  latest_start = max(request.arrival, request.deadline() - @lead)
  @wake_at = min(@wake_at else latest_start, latest_start)

  if @latest_arrival != request.arrival { @immediate_cost.wakeups += 1 }
  @latest_arrival = request.arrival
  @immediate_cost.writes += 1
  @immediate_cost.bytes += request.change.bytes.size

  @pending.add(request)
}

// Hands over all that's pending, if anything is.
pub fn Scheduler.take_burst(edit self) -> Burst? {
  if @wake_at is none { return none }

  (@wake_at, @latest_arrival) = (none, none)
  @cost.wakeups += 1
  @cost.writes += @pending.writes.size
  @cost.bytes += @pending.writes.sum(write => write.change.bytes.size)
  replace(edit @pending, Burst.new())
}
