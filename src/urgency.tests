import ./testing/model
import ./testing/samples

// The deadlines of a part's requests, and of all that wait for it.
fn deadlines_behind(parts: [Part], id: Size) -> List<Duration> {
  var deadlines = parts[id].tickets.map(ticket => ticket.deadline)
  for follower, part in parts {
    if part.needs.has(id) { deadlines += deadlines_behind(parts, follower) }
  }

  deadlines
}

test "a part is due by the earliest deadline that waits for it" (seed: u64) {
  parts = samples.parts_of(model.drawn_requests(seed, 16, 70ms))
  for id, due in due_times(parts) { expect due == deadlines_behind(parts, id).min() }
}

expect cutoff(start: 5s, most_urgent: 5.1s) == 5.2s
expect cutoff(start: 5s, most_urgent: 1s) == 5s
