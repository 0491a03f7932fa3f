// Which of a burst's parts go first, so that those that can wait don't make the others late.
import ./pending { Part, need_only_earlier }

// When each part is due: the earliest deadline of its own requests, and of any that wait for it.
pub fn due_times(parts: [Part]) -> List<Duration> {
  proved require need_only_earlier(parts)
  claim result.size == parts.size
  claim every id, part in parts {
    every ticket in part.tickets { result[id] <= ticket.deadline }
      and every need in part.needs { result[need] <= result[id] }
  }

  var due = parts.map(part => part.deadline())
  for id in reverse 0..parts.size {
    invariant every done in id..parts.size {
      every need in parts[done].needs { due[need] <= due[done] }
    }

    spec earlier = due
    needs = parts[id].needs.keys()
    for done, need in needs {
      invariant every lowered in needs[..done] { due[lowered] <= due[id] }
      invariant due.size == parts.size and every other, time in due {
        time <= earlier[other] and (other < id or time == earlier[other])
      }

      due[need] = min(due[need], due[id])
    }
  }

  due
}

// Parts that are due by this time are in the most urgent one's round, in a burst that began at
// `start`. Those with up to twice as long left are, so that they can share syncs, and so are all
// that are overdue.
pub fn cutoff(start: Duration, most_urgent: Duration) -> Duration {
  claim result >= most_urgent

  if most_urgent <= start { start } else { most_urgent + (most_urgent - start) }
}
