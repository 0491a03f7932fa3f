import ./model
import ./samples

// The deadlines of a write's requests, and of all that wait for it.
fn deadlines_behind(burst: Burst, id: WriteId) -> List<Duration> {
  samples.whole_update(burst, id).tickets.map(ticket => ticket.deadline)
    + burst.followers[id].flat_map(follower => deadlines_behind(burst, follower))
}

test "a write is due by the earliest deadline that waits for it" (seed: u64) {
  burst = Burst.new(samples.parts_of(model.drawn_requests(seed, 16, 70ms)))
  for id, due in due_times(burst) { expect due == deadlines_behind(burst, id).min() }
}

expect cutoff(start: 5s, most_urgent: 5.1s) == 5.2s
expect cutoff(start: 5s, most_urgent: 1s) == 5s
