// When bursts start, which requests share them, and what that costs.
import random
import sim
import server/scenarios { run_command, write_file }
import ./changes { Change }
import ./requests { Request }
import ./testing/model { Step }
import ./testing/printed { compared }
import ./testing/tool { expect_run, with_tool }
import ./testing/samples

fn timed(shorthand: Str, arrival: Duration, wait: Delay) -> Request {
  Request { ..samples.request(shorthand), arrival, wait }
}

test "changing a file again keeps its first deadline" {
  var scheduler = Scheduler.new(100ms)
  for second in 0..5 { scheduler.submit(timed("a{second}", second * 1s, 5s)) }
  expect scheduler.wake_at == 4.9s
}

test "an urgent request brings the burst forward, but not to before it arrived" {
  var scheduler = Scheduler.new(100ms)
  scheduler.submit(timed("a1", 0s, 1h))
  scheduler.submit(timed("b1 a1", 2s, 10ms))
  expect scheduler.wake_at == 2s
  expect scheduler.take_burst(2s).map(burst => burst.writes.size) == 2
}

test "storage isn't woken while nothing is pending" {
  var scheduler = Scheduler.new(0s)
  expect scheduler.take_burst(0s) is none
  scheduler.submit(timed("a1", 0s, 1s))
  expect scheduler.take_burst(0s) is not none
  expect scheduler.wake_at is none and scheduler.take_burst(0s) is none
  expect scheduler.cost.wakeups == 1
}

test "requests that arrive together share a wakeup even when they're saved immediately" {
  var scheduler = Scheduler.new(0s)
  for (shorthand, arrival) in [("a1", 0s), ("+b1", 0s), ("a2", 1s), ("+b2", 2s)] {
    scheduler.submit(timed(shorthand, arrival, 1m))
  }

  _ = scheduler.take_burst(2s)
  expect scheduler.cost == Cost { wakeups: 1, writes: 2, bytes: 6 }
  expect scheduler.immediate_cost == Cost { wakeups: 3, writes: 4, bytes: 8 }
}

// When a plan saves each request.
fn planned_times(plan: Str) -> Map<Text, Duration> {
  var times = Map<Text, Duration>()
  for burst in printed.bursts(plan) {
    for id in burst.writes.flat_map(write => write.ids) {
      expect not times.has(id)
      times[id] = burst.start
    }
  }

  times
}

// The last moment that leaves the lead before its deadline, or its arrival if none does.
fn last_chance(request: Request, lead: Duration) -> Duration {
  if request.wait <= lead { request.arrival } else { request.arrival + (request.wait - lead) }
}

// The most requests of which no two can be saved at the same moment. Each needs its own wakeup.
fn unavoidable_wakeups(requests: [Request], lead: Duration) -> Int {
  var longest_ending_at = List<Int>()
  for index, request in requests {
    var longest = 1
    for earlier in 0..index {
      if last_chance(requests[earlier], lead) < request.arrival {
        longest = max(longest, longest_ending_at[earlier] + 1)
      }
    }

    longest_ending_at.push(longest)
  }

  longest_ending_at.max() else 0
}

fn expect_best_schedule(requests: [Request], lead: Duration, output: Str) {
  times = planned_times(output)
  for request in requests {
    expect request.arrival <= times[request.id] <= last_chance(request, lead)
  }

  expect output.count("burst at") == unavoidable_wakeups(requests, lead)

  // A burst starts only when one of its requests can wait no longer, or when the input ends.
  for _, start in times {
    expect start == requests.last()?.arrival
      or requests.any(request => times[request.id] == start == last_chance(request, lead))
  }
}

test "a plan meets every deadline with the fewest wakeups" (steps: List<Step>) with scenarios {
  requests = model.requests_of(steps)
  with_tool(() => {
    output = run_command("plan --lead 0s", input: model.trace_of(requests)).stdout
    expect_best_schedule(requests, 0s, output)
  })
}

test "a plan has the fewest wakeups for any lead, to the millisecond" (seed: u64, lead_ms: u16)
    with scenarios {
  max_gap = each(2ms, 70ms, 3s)
  lead = (Int(lead_ms) % (10 * max_gap.ms())) * 1ms
  requests = model.drawn_requests(seed, 40, max_gap)
  with_tool(() => {
    output = run_command("plan --lead {lead}", input: model.trace_of(requests)).stdout
    expect_best_schedule(requests, lead, output)
  })
}

test "a longer lead starts each burst earlier, but not before its request arrives" with scenarios {
  trace = [
    `{"id":"a","file":"draft","replace":"Hi","wait_ms":5000,"at_ms":0}`,
    "",
    `{"id":"b","file":"outbox","append":"Hi\n","wait_ms":5000,"at_ms":100,"after":["a"]}`,
    `{"id":"c","file":"draft","replace":"","wait_ms":5000,"at_ms":200,"after":["b"]}`,
    `{"id":"d","file":"prefs","replace":"dark","wait_ms":300,"at_ms":6000}`,
    `{"id":"e","file":"prefs","replace":"light","wait_ms":5000,"at_ms":7000}`,
  ]

  expected = """
    burst at 4s: 3 requests in 3 writes
      stage 1: replace "draft", 2 bytes, for a
      stage 2: append "outbox", 3 bytes, for b
      stage 3: replace "draft", 0 bytes, for c
    burst at 6s: 1 request in 1 write
      stage 1: replace "prefs", 4 bytes, for d
    burst at 7s: 1 request in 1 write
      stage 1: replace "prefs", 5 bytes, for e
              scheduled   immediate
    wakeups           3           5
    writes            5           5
    bytes            14          14
    """
  with_tool(() => {
    write_file("trace", trace.join("\n") + "\n")
    expect_run("--lead 1s plan trace", [], expected)
  })
}

test "a run on the clock keeps the plan's times, with the usual lead" (seed: u64) with scenarios {
  sim.set_max_delay(0ms)  // The times are exact only on a machine that takes none itself.

  // Requests arrive on whole seconds, so none comes while a burst is being written.
  requests = model.drawn_requests(seed, 20, 3ms).map(request => {
    Request { ..request, arrival: request.arrival * 1000, wait: request.wait * 1000 + 300ms }
  })

  with_tool(() => {
    output = run_command("run data", input: model.trace_of(requests)).stdout
    expect_best_schedule(requests, 100ms, output)
    expect not output.contains("late")
  })
}

test "requests that arrive together share a burst, though they take several reads" with scenarios {
  requests = List.filled_by(200, number => Request { ..samples.request("+a{number}"), wait: 50ms })
  with_tool(() => {
    write_file("requests", model.trace_of(requests))
    output = run_command("run data requests").stdout
    expect compared(output, "wakeups") == [1, 1] and compared(output, "writes") == [1, 200]
  })
}

test "a run costs what its plan says, however its input is cut into reads" (seed: u64)
    with scenarios {
  sim.set_max_delay(0ms)

  // Many requests arrive together, and just as a burst is due.
  size = each(1, 5000)
  requests = model.drawn_requests(seed, 20, 1ms).map(request => {
    Request {
      ..request,
      change: Change { kind: request.change.kind, bytes: "x".repeat(size).bytes },
      arrival: request.arrival * 1000,
      wait: request.wait.ms() % 3 * 1s + 100ms,
    }
  })

  with_tool(() => {
    trace = model.trace_of(requests)
    write_file("requests", trace)
    plan = run_command("plan requests").stdout
    output = run_command(each("run data requests", "run data"), input: trace).stdout
    expect output.lines().last_items(4) == plan.lines().last_items(4)
  })
}

fn with_size(request: Request, size: Size) -> Request {
  Request { ..request, change: Change { kind: request.change.kind, bytes: "x".repeat(size).bytes } }
}

test "a file's requests share a burst, though they're more than is read ahead" with scenarios {
  requests = List.filled_by(20, number => {
    with_size(Request { ..samples.request("a{number}"), arrival: 500ms, wait: 100ms }, 500_000)
  })

  with_tool(() => {
    write_file("requests", model.trace_of(requests))
    expect compared(run_command("run data requests").stdout, "wakeups") == [1, 1]
  })
}

test "no request in a file misses a burst, however long it takes to read" (seed: u64)
    with scenarios {
  set_time_limit(120s)
  var rng = random.new(seed)
  requests = model.drawn_requests(seed, 8, each(1ms, 20ms)).map(request => {
    with_size(Request { ..request, arrival: request.arrival + 5ms }, 1 << rng.below(21))
  })

  with_tool(() => {
    write_file("requests", model.trace_of(requests))
    output = run_command("run data requests").stdout
    times = planned_times(output)
    for request in requests {
      expect times[request.id] == times.values().first_where(start => start >= request.arrival)
    }

    [scheduled, immediate] = compared(output, "wakeups") else panic("it has two columns")
    expect scheduled <= unavoidable_wakeups(requests, 100ms)
    expect immediate == Set.of(requests.map(request => request.arrival)).size
  })
}

test "a burst doesn't wait for the part of a file that arrives after it" with scenarios {
  // Each line takes longer to read than the gap before the next, if they have times at all.
  has_times = each(false, true)
  lines = List.filled_by(60, number => {
    request = Request { ..samples.request("a{number}"), arrival: number * 1ms, wait: 101ms }
    line = model.trace_of([with_size(request, 200_000)])
    if has_times { line } else { line.replace(`"at_ms":` + "{number},", "") }
  })

  with_tool(() => {
    write_file("requests", lines.join(""))
    times = planned_times(run_command("run data requests").stdout)
    expect times["a0"] < times["a30"]
  })
}

test "the comparison counts what was planned, and what was asked for" (seed: u64) with scenarios {
  requests = model.drawn_requests(seed, 40, 2ms)
  with_tool(() => {
    output = run_command("plan --lead 3ms", input: model.trace_of(requests)).stdout
    moments = Set.of(requests.map(request => request.arrival))
    sizes = printed.writes(output).map(write => write.size)
    expect compared(output, "wakeups") == [output.count("burst at"), moments.size]
    expect compared(output, "writes") == [sizes.size, requests.size]
    expect compared(output, "bytes")
      == [sizes.sum(), requests.sum(request => request.change.bytes.size)]
  })
}
