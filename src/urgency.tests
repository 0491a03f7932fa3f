import ./bursts { Burst }
import ./model

// The deadlines of a write's requests, and of all that wait for it.
fn deadlines_behind(burst: Burst, id: WriteId) -> List<Duration> {
  burst.writes[id].tickets.map(ticket => ticket.deadline)
    + burst.followers[id].flat_map(follower => deadlines_behind(burst, follower))
}

test "a write is due by the earliest deadline that waits for it" (seed: u64) {
  var burst = Burst.new()
  for request in model.drawn_requests(seed, 16, 70ms) { burst.add(request) }
  for id, due in due_times(burst.writes) { expect due == deadlines_behind(burst, id).min() }
}

expect cutoff(start: 5s, most_urgent: 5.1s) == 5.2s
expect cutoff(start: 5s, most_urgent: 1s) == 5s
