// The event loop: gathers requests, and flushes a burst whenever one is due.
import ./arrivals { Arrivals }
import ./bursts { Burst }
import ./report
import ./requests { Delay }
import ./scheduler { Scheduler }
import ./stages { Stages }

// Returns what went wrong, if anything did. However the input ends, the requests that were accepted
// are flushed.
pub fn run(take arrivals: Arrivals, lead: Delay, print: fn(Str)) -> List<Text> {
  var scheduler = Scheduler.new(lead), problems = List<Text>(), is_over = false
  while not is_over {
    match arrivals.next(scheduler.wake_at) {
      :arrived(request) => {
        scheduler.submit(request)
        continue
      }
      :due => {}
      :ended => is_over = true

      // Skipping a bad line could leave a hole in the middle of a log.
      :broken(problem) => {
        problems.push(problem)
        is_over = true
      }
    }

    if scheduler.take_burst() is some(burst) { flush(burst, arrivals.now, print) }
  }

  print(report.comparison(scheduler.cost, scheduler.immediate_cost))
  problems
}

fn flush(take burst: Burst, now: Duration, print: fn(Str)) {
  print(report.burst_line(now, burst))
  var stages = Stages.new(burst), number = 0
  while not stages.current.is_empty() {
    number += 1
    for id in stages.current { print(report.write_line(number, stages.burst.writes[id])) }
    stages.advance(stages.current)
  }

  if not stages.all_landed() {
    panic("a burst's writes never wait for each other in a cycle")
  }
}
