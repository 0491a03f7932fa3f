// The event loop: gathers requests, and flushes a burst whenever one is due.
import ./arrivals { Arrivals }
import ./bursts { Burst, Write, WriteId }
import ./report
import ./requests { Delay }
import ./scheduler { Scheduler }
import ./stages { Outcome, Stages }

// Returns what went wrong, if anything did. However the input ends, the requests that were accepted
// are flushed. `store` is given a burst's writes, and those of them that make up one stage.
pub fn run(
  edit arrivals: Arrivals,
  lead: Delay,
  print: fn(Str),
  store: fn([Write], [WriteId]) -> Outcome,
) -> List<Text> {
  var scheduler = Scheduler.new(lead), problems = List<Text>(), is_over = false
  while not is_over {
    match arrivals.next(scheduler.wake_at) {
      :arrived(request) => {
        scheduler.submit(request)
        continue
      }
      :due => {}
      :ended => is_over = true

      // Skipping a bad line could leave a hole in the middle of a log.
      :broken(problem) => {
        problems.push(problem)
        is_over = true
      }
    }

    burst = scheduler.take_burst() else continue
    print(report.burst_line(arrivals.timeline.now(), burst))
    failures = flush(burst, print, store)

    // The run can't go on, since each burst relies on all of the earlier ones having landed.
    if not failures.is_empty() { return problems + failures }
  }

  print(report.comparison(scheduler.cost, scheduler.immediate_cost))
  problems
}

// Stores all of a burst that can be stored safely, and returns what stopped the rest.
fn flush(
  take burst: Burst,
  print: fn(Str),
  store: fn([Write], [WriteId]) -> Outcome,
) -> List<Text> {
  var stages = Stages.new(burst), number = 0, problems = List<Text>()
  while not stages.current.is_empty() {
    number += 1
    for id in stages.current { print(report.write_line(number, stages.burst.writes[id])) }
    outcome = store(stages.burst.writes, stages.current)
    stages.advance(outcome.durable)
    problems.extend(outcome.problems)
  }

  if problems.is_empty() and not stages.all_landed() {
    panic("a burst's writes never wait for each other in a cycle")
  }

  problems
}
