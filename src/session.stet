// The event loop: gathers requests, and flushes a burst whenever one is due.
import ./arrivals { Arrivals }
import ./bursts { Burst, Place, WriteId, is_saved, relies_on }
import ./report
import ./requests { Delay }
import ./scheduler { Savings, Scheduler }
import ./stages { Counts, Outcome, Stages, finishes_burst, includes, updates }
import ./stores { Store }

// Returns what went wrong, if anything did. However the input ends, the requests that were accepted
// are flushed.
pub fn run(
  edit arrivals: Arrivals,
  lead: Delay,
  edit store: any Store,
  print: fn(Str),
) -> List<Text> {
  // Each request that arrives is submitted, as it came, and each burst that's taken is flushed.
  claim after Arrivals.next(_, _) returned :arrived(request) {
    any Scheduler.submit(_, submitted) returned _ { identical(submitted, request) }
  }

  claim after Scheduler.take_burst(_, _) returned some(burst) {
    any flush(given, _, _) returned _ { identical(given, burst) }
  }

  // A repeat is never submitted, and nothing else is said to be saved already.
  claim before Scheduler.submit(_, submitted) {
    last Arrivals.next(_, _) returned :arrived(request) and identical(submitted, request)
  }

  claim before report.repeat_line(id) {
    last Arrivals.next(_, _) returned :repeated(request) and request.id == id
  }

  // However the input ends, no request is left pending.
  claim after Scheduler.submit(_, _) returned _ { Scheduler.take_burst called }

  // The schedule has the lead that was asked for.
  claim before Scheduler.new(given) { given == lead }

  // Unless there's a problem, it reads to the end.
  claim if result.is_empty() { last Arrivals.next(_, _) returned :ended }

  // No burst follows one that had a problem, and the problem is reported.
  claim before flush(_, _, _) {
    every flush(_, _, _) returned earlier { earlier.problems.is_empty() }
  }

  claim if result.is_empty() {
    every flush(_, _, _) returned earlier { earlier.problems.is_empty() }
  }

  var scheduler = Scheduler.new(lead), problems = List<Text>(), is_over = false
  var held_lines = List<Text>()
  while not is_over {
    match arrivals.next(scheduler.wake_at) {
      :arrived(request) => {
        scheduler.submit(request)
        continue
      }

      // A run that's behind takes requests that arrived after its burst was due, so that they can
      // share it. A repeat doesn't, so its answer waits for that burst.
      :repeated(request) => {
        line = report.repeat_line(request.id)
        is_behind = scheduler.wake_at is some(time) and time < request.arrival
        if is_behind { held_lines.push(line) } else { print(line) }
        continue
      }
      :due => {}
      :ended => is_over = true

      // Skipping a bad line could leave a hole in the middle of a log.
      :broken(problem) => {
        problems.push(problem)
        is_over = true
      }
    }

    start = arrivals.start_burst()
    burst = scheduler.take_burst(start) else continue
    print(report.burst_line(start, burst))
    store.start_burst()
    flushed = flush(burst, edit store, print)
    scheduler.discount(flushed.savings)
    for line in replace(edit held_lines, []) { print(line) }

    // The run can't go on, since each burst relies on all of the earlier ones having landed.
    if not flushed.problems.is_empty() { return problems + flushed.problems }
  }

  print(report.comparison(scheduler.cost, scheduler.immediate_cost))
  problems
}

spec fn saves(counts: Counts, outcome: Outcome, place: Place) -> Bool {
  includes(counts, place) and outcome.durable.has(place.write)
}

data Flushed { problems: List<Text>, savings: Savings }

// Stores all of a burst that can be stored safely. The problems are what stopped the rest.
fn flush(take burst: Burst, edit store: any Store, print: fn(Str)) -> Flushed {
  // The writes that are offered are this burst's, and none is offered twice.
  claim before offer(given, counts, _, _, _) {
    identical(given, old burst) and every id, _ in counts {
      every offer(_, earlier, _, _, _) returned _ { not earlier.has(id) }
    }
  }

  // No part is offered until all that it needs from other writes has been reported durable.
  claim before offer(given, counts, _, _, _) {
    every own: Place, other: Place {
      if includes(counts, own) and relies_on(given, own, other) {
        any offer(_, earlier, _, _, _) returned offered { saves(earlier, offered.outcome, other) }
      }
    }
  }

  // Whatever fails, a part is left out only if it, or one before it in its write, needs a part that
  // was never reported durable.
  claim every own: Place {
    not (old burst).places.has(own)
      or any offer(_, counts, _, _, _) returned _ { includes(counts, own) }
      or any other: Place {
        relies_on(old burst, own, other) and every offer(_, counts, _, _, _) returned offered {
          not saves(counts, offered.outcome, other)
        }
      }
  }

  claim if result.problems.is_empty() {
    every offer(_, _, _, _, _) returned offered { offered.outcome.problems.is_empty() }
  }

  // For each write, how many of its parts are durable.
  var saved = List.filled(burst.writes.size, Size(0))
  var stages = Stages.new(burst), number = 0, problems = List<Text>(), savings = Savings {}
  while not stages.current.is_empty() {
    invariant every id: WriteId { stages.earlier.has(id) == stages.finished.has(id) }
    invariant every offer(_, counts, _, _, _) returned _ {
      every id, _ in counts { stages.finished.has(id) }
    }

    invariant every place: Place {
      is_saved(saved, place)
        == any offer(_, counts, _, _, _) returned offered { saves(counts, offered.outcome, place) }
    }

    invariant every own: Place {
      if (old burst).places.has(own) and stages.finished.has(own.write) {
        any offer(_, counts, _, _, _) returned _ { includes(counts, own) } or any other: Place {
          relies_on(old burst, own, other)
            and not is_saved(saved, other)
            and stages.finished.has(other.write)
        }
      }
    }

    counts = stages.savable(saved)
    stages.advance()
    if counts.is_empty() { continue }

    number += 1
    offered = offer(stages.burst, counts, number, edit store, print)
    outcome = offered.outcome
    spec earlier = saved
    for done, id in outcome.durable {
      invariant saved.size == earlier.size and every other, count in saved {
        if outcome.durable[..done].has(other) {
          counts.get(other) == count
        } else {
          count == earlier[other]
        }
      }

      saved[id] = counts[id]
    }

    problems.extend(outcome.problems)
    savings.add(offered.savings)
  }

  proof finishes_burst(stages)
  if problems.is_empty() and saved.sum() != stages.burst.parts.size {
    panic("a write that doesn't land is always reported as a problem")
  }

  Flushed { problems, savings }
}

data Offered { outcome: Outcome, savings: Savings }

// Prints a stage, with its number in its burst, and then stores it.
fn offer(
  burst: Burst,
  counts: Counts,
  number: Int,
  edit store: any Store,
  print: fn(Str),
) -> Offered {
  stage = updates(burst, counts)
  kept = store.keep_same(stage)
  for id, update in stage { print(report.write_line(number, update, kept.has(id))) }

  sizes = kept.map(id => stage[id].change.bytes.size)
  Offered {
    outcome: store.save_stage(stage, kept, print),
    savings: Savings { writes: sizes.size, bytes: sizes.sum() },
  }
}
