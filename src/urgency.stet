// Which of a burst's writes go first, so that those that can wait don't make the others late.
import ./bursts { Burst, WriteId }

// When each write is due: the earliest deadline of its own requests, and of any that wait for it.
pub fn due_times(burst: Burst) -> List<Duration> {
  claim result.size == burst.writes.size

  writes = burst.writes
  var due = writes.map(write => {
    write.parts.flat_map(id => burst.parts[id].tickets.map(ticket => ticket.deadline)).min()
      else panic("each write has a request")
  })

  // The most urgent are visited first, so no write's time is lowered twice.
  var to_visit = List.filled_by(writes.size, id => WriteId(id)).sorted_by(id => due[id]).reversed()
  while to_visit.pop() is some(id) {
    for need in writes[id].needs {
      if due[need] <= due[id] { continue }
      due[need] = due[id]
      to_visit.push(need)
    }
  }

  due
}

// Writes that are due by this time go along with the most urgent one, in a burst that began at
// `start`. Those with up to twice as long left do, so that they can share syncs, and so do all that
// are overdue.
pub fn cutoff(start: Duration, most_urgent: Duration) -> Duration {
  claim result >= most_urgent

  if most_urgent <= start { start } else { most_urgent + (most_urgent - start) }
}
