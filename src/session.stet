// The event loop: gathers requests, and flushes a burst whenever one is due.
import ./arrivals { Arrivals }
import ./bursts { Burst, WriteId }
import ./report
import ./requests { Delay }
import ./scheduler { Scheduler }
import ./stages { Outcome, Stage, Stages, finishes_burst }

// Returns what went wrong, if anything did. However the input ends, the requests that were accepted
// are flushed.
pub fn run(
  edit arrivals: Arrivals,
  lead: Delay,
  print: fn(Str),
  store: fn(Stage) -> Outcome,
) -> List<Text> {
  // Each request that arrives is submitted, as it came, and each burst that's taken is flushed.
  claim after Arrivals.next(_, _) returned :arrived(request) {
    any Scheduler.submit(_, submitted) returned _ { identical(submitted, request) }
  }

  claim after Scheduler.take_burst(_) returned some(burst) {
    any flush(flushed, _, _, _) returned _ { identical(flushed, burst) }
  }

  // However the input ends, no request is left pending.
  claim after Scheduler.submit(_, _) returned _ { Scheduler.take_burst called }

  // The schedule has the lead that was asked for.
  claim before Scheduler.new(given) { given == lead }

  // Unless there's a problem, it reads to the end.
  claim if result.is_empty() { last Arrivals.next(_, _) returned :ended }

  // No burst follows one that had a problem, and the problem is reported.
  claim before flush(_, _, _, _) {
    every flush(_, _, _, _) returned failures { failures.is_empty() }
  }

  claim if result.is_empty() {
    every flush(_, _, _, _) returned failures { failures.is_empty() }
  }

  var scheduler = Scheduler.new(lead), problems = List<Text>(), is_over = false
  while not is_over {
    match arrivals.next(scheduler.wake_at) {
      :arrived(request) => {
        scheduler.submit(request)
        continue
      }
      :due => {}
      :ended => is_over = true

      // Skipping a bad line could leave a hole in the middle of a log.
      :broken(problem) => {
        problems.push(problem)
        is_over = true
      }
    }

    burst = scheduler.take_burst() else continue
    start = arrivals.start_burst()
    print(report.burst_line(start, burst))
    failures = flush(burst, start, print, store)

    // The run can't go on, since each burst relies on all of the earlier ones having landed.
    if not failures.is_empty() { return problems + failures }
  }

  print(report.comparison(scheduler.cost, scheduler.immediate_cost))
  problems
}

// Stores all of a burst that can be stored safely, and returns what stopped the rest.
fn flush(
  take burst: Burst,
  start: Duration,
  print: fn(Str),
  store: fn(Stage) -> Outcome,
) -> List<Text> {
  // The writes that are offered are this burst's, and none is offered twice.
  claim before offer(given, stage, _, _, _) {
    identical(given, old burst) and every id in stage {
      stage.count_of(id) == 1
        and every offer(_, earlier, _, _, _) returned _ { not earlier.has(id) }
    }
  }

  // None is offered until all that it needs has been reported durable.
  claim before offer(given, stage, _, _, _) {
    every id in stage {
      every need in given.writes[id].needs {
        any offer(_, _, _, _, _) returned outcome { outcome.durable.has(need) }
      }
    }
  }

  // If each one that's offered lands, none is left out.
  claim if every offer(_, stage, _, _, _) returned outcome {
    every id in stage { outcome.durable.has(id) }
  } {
    every id in 0..(old burst).writes.size {
      any offer(_, stage, _, _, _) returned _ { stage.has(id) }
    }
  }

  claim if result.is_empty() {
    every offer(_, _, _, _, _) returned outcome { outcome.problems.is_empty() }
  }

  var stages = Stages.new(burst, start), number = 0, problems = List<Text>()
  while not stages.current.is_empty() {
    invariant identical(stages.burst, old burst)
    invariant if stages.current.is_empty() { stages.put_off.is_empty() }
    invariant every offer(_, stage, _, _, _) returned _ {
      every id in stage { stages.earlier.has(id) }
    }

    invariant every id in stages.earlier {
      any offer(_, stage, _, _, _) returned _ { stage.has(id) }
    }

    invariant every id in stages.landed {
      any offer(_, _, _, _, _) returned outcome { outcome.durable.has(id) }
    }

    invariant every offer(_, _, _, _, _) returned outcome {
      every id in outcome.durable { stages.landed.has(id) }
    }

    number += 1
    outcome = offer(stages.burst, stages.current, number, print, store)
    stages.advance(outcome.durable)
    problems.extend(outcome.problems)
  }

  proof finishes_burst(stages)
  if problems.is_empty() and not stages.all_landed() {
    panic("a write that doesn't land is always reported as a problem")
  }

  problems
}

// Prints a stage, and stores it.
fn offer(
  burst: Burst,
  ids: [WriteId],
  number: Int,
  print: fn(Str),
  store: fn(Stage) -> Outcome,
) -> Outcome {
  stage = Map.of(ids, id => (id, burst.update(id)))
  for _, update in stage { print(report.write_line(number, update)) }
  store(stage)
}
