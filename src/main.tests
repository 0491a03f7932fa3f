// These tests run the real main on a simulated machine.
import random
import sim
import server/scenarios {
  CommandResult, power_loss, read_file, read_file_bytes, run_command, write_file,
}
import ./changes { Change }
import ./testing/model { Files, Step }
import ./testing/samples
import ./requests { Request }
import ./testing/printed { compared }
import ./testing/tool { expect_run, files_on_disk, on_disk, with_tool }

const phone_trace: [u8] = embed "../traces/phone.jsonl"

test "the README's plan" with scenarios {
  expected = """
    burst at 4.9s: 6 requests in 4 writes
      stage 1: replace "draft.txt", 6 bytes, for draft1 draft2
      stage 2: replace "photos/1.jpg", 4 bytes, for photo
      stage 3: append "album.txt", 6 bytes, for album
      stage 4: append "steps.log", 8 bytes, for steps1 steps2
    burst at 9.01s: 3 requests in 3 writes
      stage 1: replace "draft.txt", 14 bytes, for draft3
      stage 2: append "outbox.txt", 15 bytes, for send
      stage 3: replace "draft.txt", 0 bytes, for clear
              scheduled   immediate
    wakeups           2           9
    writes            7           9
    bytes            53          55
    """
  with_tool(files: [("phone.jsonl", phone_trace)], () => {
    expect run_command("plan phone.jsonl") == CommandResult { stdout: "{expected}\n" }
    expect run_command("plan --lead 1s", input: phone_trace).stdout.starts_with("burst at 4s:")
  })
}

test "a run that can't start exits with 2" with scenarios {
  with_tool(() => {
    expect run_command("plan x")
      == CommandResult { exit_code: 2, stderr: "lull: x: no such file or folder\n" }
    expect run_command("plan --lead=-1s").exit_code == 2
  })
}

// When a plan saves each request.
fn planned_times(plan: Str) -> Map<Text, Duration> {
  var times = Map<Text, Duration>()
  for burst in printed.bursts(plan) {
    for id in burst.writes.flat_map(write => write.ids) {
      expect not times.has(id)
      times[id] = burst.start
    }
  }

  times
}

// The last moment that leaves the lead before its deadline, or its arrival if none does.
fn last_chance(request: Request, lead: Duration) -> Duration {
  if request.wait <= lead { request.arrival } else { request.arrival + (request.wait - lead) }
}

// The most requests of which no two can be saved at the same moment. Each needs its own wakeup.
fn unavoidable_wakeups(requests: [Request], lead: Duration) -> Int {
  var longest_ending_at = List<Int>()
  for index, request in requests {
    var longest = 1
    for earlier in 0..index {
      if last_chance(requests[earlier], lead) < request.arrival {
        longest = max(longest, longest_ending_at[earlier] + 1)
      }
    }

    longest_ending_at.push(longest)
  }

  longest_ending_at.max() else 0
}

fn expect_best_schedule(requests: [Request], lead: Duration, output: Str) {
  times = planned_times(output)
  for request in requests {
    expect request.arrival <= times[request.id] <= last_chance(request, lead)
  }

  expect output.count("burst at") == unavoidable_wakeups(requests, lead)

  // A burst starts only when one of its requests can wait no longer, or when the input ends.
  for _, start in times {
    expect start == requests.last()?.arrival
      or requests.any(request => times[request.id] == start == last_chance(request, lead))
  }
}

test "a plan meets every deadline with the fewest wakeups" (steps: List<Step>) with scenarios {
  requests = model.requests_of(steps)
  with_tool(() => {
    output = run_command("plan --lead 0s", input: model.trace_of(requests)).stdout
    expect_best_schedule(requests, 0s, output)
  })
}

test "a plan has the fewest wakeups for any lead, to the millisecond" (seed: u64, lead_ms: u16)
    with scenarios {
  max_gap = each(2ms, 70ms, 3s)
  lead = (Int(lead_ms) % (10 * max_gap.ms())) * 1ms
  requests = model.drawn_requests(seed, 40, max_gap)
  with_tool(() => {
    output = run_command("plan --lead {lead}", input: model.trace_of(requests)).stdout
    expect_best_schedule(requests, lead, output)
  })
}

test "a run on the clock keeps the plan's times, with the usual lead" (seed: u64) with scenarios {
  sim.set_max_delay(0ms)  // The times are exact only on a machine that takes none itself.

  // Requests arrive on whole seconds, so none comes while a burst is being written.
  requests = model.drawn_requests(seed, 20, 3ms).map(request => {
    Request { ..request, arrival: request.arrival * 1000, wait: request.wait * 1000 + 300ms }
  })

  with_tool(() => {
    output = run_command("run data", input: model.trace_of(requests)).stdout
    expect_best_schedule(requests, 100ms, output)
    expect not output.contains("late")
  })
}

test "requests that arrive together share a burst, though they take several reads" with scenarios {
  requests = List.filled_by(200, number => Request { ..samples.request("+a{number}"), wait: 50ms })
  with_tool(() => {
    write_file("requests", model.trace_of(requests))
    output = run_command("run data requests").stdout
    expect compared(output, "wakeups") == [1, 1] and compared(output, "writes") == [1, 200]
  })
}

test "a run costs what its plan says, however its input is cut into reads" (seed: u64)
    with scenarios {
  sim.set_max_delay(0ms)

  // Many requests arrive together, and just as a burst is due.
  size = each(1, 5000)
  requests = model.drawn_requests(seed, 20, 1ms).map(request => {
    Request {
      ..request,
      change: Change { kind: request.change.kind, bytes: "x".repeat(size).bytes },
      arrival: request.arrival * 1000,
      wait: request.wait.ms() % 3 * 1s + 100ms,
    }
  })

  with_tool(() => {
    trace = model.trace_of(requests)
    write_file("requests", trace)
    plan = run_command("plan requests").stdout
    output = run_command(each("run data requests", "run data"), input: trace).stdout
    expect output.lines().last_items(4) == plan.lines().last_items(4)
  })
}

fn with_size(request: Request, size: Size) -> Request {
  Request { ..request, change: Change { kind: request.change.kind, bytes: "x".repeat(size).bytes } }
}

test "a file's requests share a burst, though they're more than is read ahead" with scenarios {
  requests = List.filled_by(20, number => {
    with_size(Request { ..samples.request("a{number}"), arrival: 500ms, wait: 100ms }, 500_000)
  })

  with_tool(() => {
    write_file("requests", model.trace_of(requests))
    expect compared(run_command("run data requests").stdout, "wakeups") == [1, 1]
  })
}

test "no request in a file misses a burst, however long it takes to read" (seed: u64)
    with scenarios {
  set_time_limit(120s)
  var rng = random.new(seed)
  requests = model.drawn_requests(seed, 8, each(1ms, 20ms)).map(request => {
    with_size(Request { ..request, arrival: request.arrival + 5ms }, 1 << rng.below(21))
  })

  with_tool(() => {
    write_file("requests", model.trace_of(requests))
    output = run_command("run data requests").stdout
    times = planned_times(output)
    for request in requests {
      expect times[request.id] == times.values().first_where(start => start >= request.arrival)
    }

    [scheduled, immediate] = compared(output, "wakeups") else panic("it has two columns")
    expect scheduled <= unavoidable_wakeups(requests, 100ms)
    expect immediate == Set.of(requests.map(request => request.arrival)).size
  })
}

test "a burst doesn't wait for the part of a file that arrives after it" with scenarios {
  // Each line takes longer to read than the gap before the next, if they have times at all.
  has_times = each(false, true)
  lines = List.filled_by(60, number => {
    request = Request { ..samples.request("a{number}"), arrival: number * 1ms, wait: 101ms }
    line = model.trace_of([with_size(request, 200_000)])
    if has_times { line } else { line.replace(`"at_ms":` + "{number},", "") }
  })

  with_tool(() => {
    write_file("requests", lines.join(""))
    times = planned_times(run_command("run data requests").stdout)
    expect times["a0"] < times["a30"]
  })
}

test "the comparison counts what was planned, and what was asked for" (seed: u64) with scenarios {
  requests = model.drawn_requests(seed, 40, 2ms)
  with_tool(() => {
    output = run_command("plan --lead 3ms", input: model.trace_of(requests)).stdout
    moments = Set.of(requests.map(request => request.arrival))
    sizes = printed.writes(output).map(write => write.size)
    expect compared(output, "wakeups") == [output.count("burst at"), moments.size]
    expect compared(output, "writes") == [sizes.size, requests.size]
    expect compared(output, "bytes")
      == [sizes.sum(), requests.sum(request => request.change.bytes.size)]
  })
}

test "a replay matches saving immediately, and acknowledges each request once" (steps: List<Step>)
    with scenarios {
  requests = model.requests_of(steps)
  with_tool(() => {
    replay = run_command("replay data", input: model.trace_of(requests))
    power_loss()
    expect replay.exit_code == 0 and replay.stderr == ""
    expect on_disk(requests) == model.saved_immediately(requests)
    expect printed.acknowledged(replay.stdout).sorted()
      == requests.map(request => request.id).sorted()
  })
}

test "a bad line ends the input, and what came before it is saved" with scenarios {
  with_tool(() => {
    replay = run_command("replay data", input: "\n" + samples.trace(["+a1", "+a2 x", "+a3"]))
    expect replay.exit_code == 1
    expect replay.stderr == "lull: line 3: no earlier request has the id \"x\"\n"
    expect printed.acknowledged(replay.stdout) == ["a1"] and read_file("data/a") == "a1"
  })
}

test "a failed write holds back its dependents, in its own burst and in later ones" with scenarios {
  later = model.trace_of([Request { ..samples.request("e1 a1"), arrival: 1m }])
  with_tool(() => {
    write_file("data/a/in the way", "")
    replay =
      run_command("replay data", input: samples.trace(["a1", "b1 a1", "c1", "d1 c1"]) + later)
    expect replay.exit_code == 1 and replay.stderr.contains("lull: data/a: ")
    expect printed.acknowledged(replay.stdout) == ["c1", "d1"]
    expect read_file("data/b") is none and read_file("data/e") is none
    expect compared(replay.stdout, "wakeups").is_empty()
  })
}

// A folder is in the photo's way.
fn expect_photo_fails(trace: [Str], expected: Str) {
  with_tool(() => {
    write_file("data/photo/keep", "x")
    expect_run("replay data", trace, expected, exit_code: 1, error: "folder")
  })
}

test "an append is saved, though the next one needs a write that fails" with scenarios {
  trace = [
    `{"id":"a","file":"log","append":"one\n","wait_ms":5000}`,
    `{"id":"p","file":"photo","replace":"jpeg","wait_ms":5000}`,
    `{"id":"b","file":"log","append":"two\n","wait_ms":5000,"after":["p"]}`,
  ]

  expected = """
    burst at 0s: 3 requests in 2 writes
      stage 1: replace "photo", 4 bytes, for p
      stage 2: append "log", 4 bytes, for a
    ack a
    """
  expect_photo_fails(trace, expected)
}

test "a superseded version is saved if the later one can't be, and so is what needs it"
    with scenarios {
  trace = [
    `{"id":"a","file":"draft","replace":"Hi","wait_ms":5000}`,
    `{"id":"s","file":"outbox","append":"Hi\n","wait_ms":5000,"after":["a"]}`,
    `{"id":"p","file":"photo","replace":"jpeg","wait_ms":5000}`,
    `{"id":"b","file":"draft","replace":"Look","wait_ms":5000,"after":["p"]}`,
    `{"id":"c","file":"draft","append":"!","wait_ms":5000}`,
    `{"id":"t","file":"outbox","append":"Look!\n","wait_ms":5000,"after":["c"]}`,
  ]

  expected = """
    burst at 0s: 6 requests in 3 writes
      stage 1: replace "photo", 4 bytes, for p
      stage 2: replace "draft", 2 bytes, for a
    ack a
      stage 3: append "outbox", 3 bytes, for s
    ack s
    """
  expect_photo_fails(trace, expected)
}

test "a file is written twice if its later change needs a save that can wait" with scenarios {
  trace = [
    `{"id":"u","file":"index","replace":"v1","wait_ms":500}`,
    `{"id":"p","file":"photo","replace":"jpeg","wait_ms":3600000}`,
    `{"id":"v","file":"index","replace":"v2","wait_ms":3600000,"after":["p"]}`,
  ]

  expected = """
    burst at 0s: 3 requests in 3 writes
      stage 1: replace "index", 2 bytes, for u
      stage 2: replace "photo", 4 bytes, for p
      stage 3: replace "index", 2 bytes, for v
              scheduled   immediate
    wakeups           1           1
    writes            3           3
    bytes             8           8
    """
  with_tool(() => expect_run("plan", trace, expected))
}

test "a later change shares a write if what it needs is in the same round" with scenarios {
  trace = [
    `{"id":"u","file":"index","replace":"v1","wait_ms":500}`,
    `{"id":"p","file":"photo","replace":"jpeg","wait_ms":1000}`,
    `{"id":"v","file":"index","replace":"v2","wait_ms":3600000,"after":["p"]}`,
  ]

  expected = """
    burst at 0s: 3 requests in 2 writes
      stage 1: replace "photo", 4 bytes, for p
      stage 2: replace "index", 2 bytes, for u v
              scheduled   immediate
    wakeups           1           1
    writes            2           3
    bytes             6           8
    """
  with_tool(() => expect_run("plan", trace, expected))
}

test "later appends share an urgent one's write, until one needs a later round" with scenarios {
  trace = [
    `{"id":"u","file":"log","append":"1","wait_ms":500}`,
    `{"id":"w","file":"log","append":"2","wait_ms":3600000}`,
    `{"id":"p","file":"photo","replace":"jpeg","wait_ms":1001}`,
    `{"id":"v","file":"log","append":"3","wait_ms":3600000,"after":["p"]}`,
    `{"id":"x","file":"log","append":"4","wait_ms":3600000}`,
  ]

  expected = """
    burst at 0s: 5 requests in 3 writes
      stage 1: append "log", 2 bytes, for u w
    ack u
    ack w
      stage 2: replace "photo", 4 bytes, for p
    ack p
      stage 3: append "log", 2 bytes, for v x
    ack v
    ack x
              scheduled   immediate
    wakeups           1           1
    writes            3           5
    bytes             8           8
    """
  with_tool(() => expect_run("replay data", trace, expected))
}

test "an urgent change takes along its file's earlier ones, and all that they need" with scenarios {
  trace = [
    `{"id":"u","file":"log","append":"1","wait_ms":3600000}`,
    `{"id":"p","file":"photo","replace":"jpeg","wait_ms":3600000}`,
    `{"id":"v","file":"log","append":"2","wait_ms":3600000,"after":["p"]}`,
    `{"id":"x","file":"log","append":"3","wait_ms":500}`,
  ]

  expected = """
    burst at 0s: 4 requests in 2 writes
      stage 1: replace "photo", 4 bytes, for p
      stage 2: append "log", 3 bytes, for u v x
              scheduled   immediate
    wakeups           1           1
    writes            2           4
    bytes             7           7
    """
  with_tool(() => expect_run("plan", trace, expected))
}

test "rounds go by the time that's left when the burst starts" with scenarios {
  trace = [
    `{"id":"p1","file":"1.jpg","replace":"jpeg","wait_ms":1000,"at_ms":0}`,
    `{"id":"i1","file":"index","replace":"1","wait_ms":1000,"at_ms":0,"after":["p1"]}`,
    `{"id":"p2","file":"2.jpg","replace":"jpeg","wait_ms":1000,"at_ms":800}`,
    `{"id":"i2","file":"index","replace":"12","wait_ms":1000,"at_ms":800,"after":["p2"]}`,
    `{"id":"p3","file":"3.jpg","replace":"jpeg","wait_ms":1000,"at_ms":900}`,
    `{"id":"i3","file":"index","replace":"123","wait_ms":1000,"at_ms":900,"after":["p3"]}`,
    `{"id":"z","file":"draft","replace":"Hi","wait_ms":1000,"at_ms":5000}`,
  ]

  expected = """
    burst at 900ms: 6 requests in 5 writes
      stage 1: replace "1.jpg", 4 bytes, for p1
      stage 2: replace "index", 1 byte, for i1
      stage 3: replace "2.jpg", 4 bytes, for p2
      stage 3: replace "3.jpg", 4 bytes, for p3
      stage 4: replace "index", 3 bytes, for i2 i3
    burst at 5s: 1 request in 1 write
      stage 1: replace "draft", 2 bytes, for z
              scheduled   immediate
    wakeups           2           4
    writes            6           7
    bytes            18          20
    """
  with_tool(() => expect_run("plan", trace, expected))
}

// The most urgent request that isn't saved, those with up to twice as long left, and all that they
// need. The burst starts as they arrive.
fn next_round(requests: [Request], saved: Set<Text>) -> Set<Text> {
  waits = requests.filter(request => not saved.has(request.id)).map(request => request.wait)
  shortest = waits.min() else panic("a request is left")
  var due = Set<Text>()
  for at, request in reverse requests {
    if request.wait <= shortest * 2 { due.add(request.id) }
    if due.has(request.id) { due.extend(model.needs_of(requests, at)) }
  }

  due.difference(saved)
}

test "each save is in its own round or an earlier one, and waits for no later round's" (seed: u64)
    with scenarios {
  may_have_cycles = each(true, false)
  var rng = random.new(seed), requests = model.drawn_requests(seed, 24, 0s)
  file_of = Map.of(requests, request => (request.id, request.file))
  for at, edit request in requests {
    request.wait = (1 << (rng.below(3) + at / 3)) * 100ms + rng.below(2) * 1ms
    request.after.retain(id => may_have_cycles or file_of[id] <= request.file)
  }

  with_tool(() => {
    var writes = printed.writes(run_command("plan", input: model.trace_of(requests)).stdout)
    var saved = Set<Text>()
    while saved.size < requests.size {
      due = next_round(requests, saved)
      round = writes.filter(write => write.ids.any(id => due.has(id)))
      last = round.last() else panic("each request is planned")
      expect round == writes.filter(write => write.stage <= last.stage)
      for write in round { saved.extend(write.ids) }
      writes.retain(write => write.stage > last.stage)
      if may_have_cycles { continue }

      // A round writes a file once, and every request that could share that write does.
      files = Set.of(round.map(write => file_of[write.ids[0]]))
      expect files.size == round.size
      for at, request in requests {
        has_needs = model.needs_of(requests, at).all(id => saved.has(id))
        if files.has(request.file) { expect saved.has(request.id) == has_needs }
      }
    }
  })
}

test "a file that already holds its replacement is kept, and isn't counted" with scenarios {
  trace = [
    `{"id":"a","file":"prefs","replace":"dark","wait_ms":1000,"at_ms":0}`,
    `{"id":"b","file":"prefs","replace":"dark","wait_ms":1000,"at_ms":2000}`,
    `{"id":"c","file":"prefs","replace":"darn","wait_ms":1000,"at_ms":4000}`,
  ]

  expected = """
    burst at 900ms: 1 request in 1 write
      stage 1: replace "prefs", 4 bytes, for a
    ack a
    burst at 2.9s: 1 request in 1 write
      stage 1: keep "prefs", 4 bytes, for b
    ack b
    burst at 4s: 1 request in 1 write
      stage 1: replace "prefs", 4 bytes, for c
    ack c
              scheduled   immediate
    wakeups           3           3
    writes            2           3
    bytes             8          12
    """
  with_tool(() => expect_run("--skip-same replay data", trace, expected))
}

test "it's the whole combined write that's compared, and what needs it follows" with scenarios {
  trace = [
    `{"id":"a","file":"prefs","replace":"dark","wait_ms":1000,"at_ms":0}`,
    `{"id":"b","file":"prefs","replace":"light","wait_ms":1000,"at_ms":2000}`,
    `{"id":"c","file":"prefs","replace":"da","wait_ms":1000,"at_ms":2000}`,
    `{"id":"d","file":"prefs","append":"rk","wait_ms":1000,"at_ms":2000}`,
    `{"id":"e","file":"log","append":"set\n","wait_ms":1000,"at_ms":2000,"after":["d"]}`,
  ]

  expected = """
    burst at 900ms: 1 request in 1 write
      stage 1: replace "prefs", 4 bytes, for a
    ack a
    burst at 2s: 4 requests in 2 writes
      stage 1: keep "prefs", 4 bytes, for b c d
    ack b
    ack c
    ack d
      stage 2: append "log", 4 bytes, for e
    ack e
              scheduled   immediate
    wakeups           2           2
    writes            2           5
    bytes             8          17
    """
  with_tool(() => expect_run("--skip-same replay data", trace, expected))
}

test "a file is compared at its stage, a missing one isn't empty, and no append is skipped"
    with scenarios {
  trace = [
    `{"id":"a","file":"draft","replace":"","wait_ms":1000,"at_ms":0}`,
    `{"id":"b","file":"draft","replace":"Hi","wait_ms":1000,"at_ms":2000}`,
    `{"id":"s","file":"outbox","append":"Hi","wait_ms":1000,"at_ms":2000,"after":["b"]}`,
    `{"id":"c","file":"draft","replace":"","wait_ms":1000,"at_ms":2000,"after":["s"]}`,
    `{"id":"t","file":"outbox","append":"Hi","wait_ms":1000,"at_ms":4000}`,
    `{"id":"d","file":"draft","replace":"","wait_ms":1000,"at_ms":4000,"after":["t"]}`,
  ]

  expected = """
    burst at 900ms: 1 request in 1 write
      stage 1: replace "draft", 0 bytes, for a
    ack a
    burst at 2.9s: 3 requests in 3 writes
      stage 1: replace "draft", 2 bytes, for b
    ack b
      stage 2: append "outbox", 2 bytes, for s
    ack s
      stage 3: replace "draft", 0 bytes, for c
    ack c
    burst at 4s: 2 requests in 2 writes
      stage 1: append "outbox", 2 bytes, for t
    ack t
      stage 2: keep "draft", 0 bytes, for d
    ack d
              scheduled   immediate
    wakeups           3           3
    writes            5           6
    bytes             6           6
    """
  with_tool(() => {
    expect_run("--skip-same replay data", trace, expected)
    expect read_file("data/draft") == "" and read_file("data/outbox") == "HiHi"
  })
}

test "a file is kept however it came by its bytes, and not if it has more or fewer" with scenarios {
  trace = [
    `{"id":"a","file":"prefs","replace":"dark","wait_ms":1000,"at_ms":0}`,
    `{"id":"b","file":"prefs","replace":"da","wait_ms":1000,"at_ms":2000}`,
    `{"id":"c","file":"prefs","append":"rk","wait_ms":1000,"at_ms":4000}`,
    `{"id":"d","file":"prefs","replace":"ZGFyaw==","base64":true,"wait_ms":1000,"at_ms":6000}`,
    `{"id":"e","file":"prefs","replace":"darker","wait_ms":1000,"at_ms":8000}`,
  ]

  expected = """
    burst at 900ms: 1 request in 1 write
      stage 1: replace "prefs", 4 bytes, for a
    ack a
    burst at 2.9s: 1 request in 1 write
      stage 1: replace "prefs", 2 bytes, for b
    ack b
    burst at 4.9s: 1 request in 1 write
      stage 1: append "prefs", 2 bytes, for c
    ack c
    burst at 6.9s: 1 request in 1 write
      stage 1: keep "prefs", 4 bytes, for d
    ack d
    burst at 8s: 1 request in 1 write
      stage 1: replace "prefs", 6 bytes, for e
    ack e
              scheduled   immediate
    wakeups           5           5
    writes            4           5
    bytes            14          18
    """
  with_tool(() => expect_run("--skip-same replay data", trace, expected))
}

test "without --skip-same, a file that hasn't changed is replaced" with scenarios {
  trace = [
    `{"id":"a","file":"prefs","replace":"dark","wait_ms":1000,"at_ms":0}`,
    `{"id":"b","file":"prefs","replace":"dark","wait_ms":1000,"at_ms":2000}`,
    `{"id":"c","file":"prefs","replace":"darn","wait_ms":1000,"at_ms":4000}`,
  ]

  expected = """
    burst at 900ms: 1 request in 1 write
      stage 1: replace "prefs", 4 bytes, for a
    ack a
    burst at 2.9s: 1 request in 1 write
      stage 1: replace "prefs", 4 bytes, for b
    ack b
    burst at 4s: 1 request in 1 write
      stage 1: replace "prefs", 4 bytes, for c
    ack c
              scheduled   immediate
    wakeups           3           3
    writes            3           3
    bytes            12          12
    """
  with_tool(() => expect_run("replay data", trace, expected))
}

test "a plan refuses --skip-same" with scenarios {
  with_tool(() => {
    command = each("--skip-same plan", "plan --resume --skip-same")
    plan = run_command(command, input: samples.trace(["a1"]))
    expect plan.exit_code == 2 and plan.stdout == "" and plan.stderr.contains("--skip-same")
  })
}

test "--skip-same keeps just the files that match, and changes nothing else" (seed: u64)
    with scenarios {
  options = each("--lead 2ms", "--lead 2ms --resume")
  var rng = random.new(seed), requests = model.drawn_requests(seed, 40, 3ms)
  for edit request in requests {
    request.change.bytes = ["", "x", "x", "y"][rng.below(4)].bytes
  }

  by_id = Map.of(requests, request => (request.id, request))

  with_tool(() => {
    plain = run_command("replay plain {options}", input: model.trace_of(requests)).stdout
    var files: Files = Map(), expected = "", written = List<Int>()
    for line in plain.cut_text("          scheduled").0.lines() {
      var is_kept = false
      if printed.stage_line(line) is some(write) {
        joined = write.ids.map(id => by_id[id])
        (file, earlier) = (joined[0].file, copy files)
        for request in joined { model.save(edit files, file, request.change) }
        is_kept = write.action == "replace" and earlier.get(file) == files[file]
        if write.action == "append" {
          written.push(joined.sum(request => request.change.bytes.size))
        } else if not is_kept {
          written.push(files[file].size)
        }
      }

      expected.add(if is_kept { line.replace(": replace ", ": keep ") } else { line })
      expected.push('\n')
    }

    replay = run_command("replay data --skip-same {options}", input: model.trace_of(requests))
    output = replay.stdout
    expect replay.exit_code == 0 and output.cut_text("          scheduled").0 == expected
    expect compared(output, "wakeups") == compared(plain, "wakeups")
    expect compared(output, "writes") == [written.size, compared(plain, "writes")[1]]
    expect compared(output, "bytes") == [written.sum(), compared(plain, "bytes")[1]]
    power_loss()
    expect on_disk(requests) == model.saved_immediately(requests)
  })
}

test "a file is compared afresh, whatever another program does between bursts" with scenarios {
  with_tool(() => {
    process = scenarios.start_command("--skip-same run data")
    for minute, held in ["dark", "darn", "dark", "dar", "darks", ""] {
      write_file("data/prefs", held)
      process.type_text(`{"file":"prefs","replace":"dark","wait_ms":1000,"id":` + "\"{minute}\"}\n")
      scenarios.wait(1m)
      action = if held == "dark" { "keep" } else { "replace" }
      expect process.stdout().ends_with("{action} \"prefs\", 4 bytes, for {minute}\nack {minute}\n")
      expect read_file("data/prefs") == "dark"
    }
  })
}

test "a longer lead starts each burst earlier, but not before its request arrives" with scenarios {
  trace = [
    `{"id":"a","file":"draft","replace":"Hi","wait_ms":5000,"at_ms":0}`,
    "",
    `{"id":"b","file":"outbox","append":"Hi\n","wait_ms":5000,"at_ms":100,"after":["a"]}`,
    `{"id":"c","file":"draft","replace":"","wait_ms":5000,"at_ms":200,"after":["b"]}`,
    `{"id":"d","file":"prefs","replace":"dark","wait_ms":300,"at_ms":6000}`,
    `{"id":"e","file":"prefs","replace":"light","wait_ms":5000,"at_ms":7000}`,
  ]

  expected = """
    burst at 4s: 3 requests in 3 writes
      stage 1: replace "draft", 2 bytes, for a
      stage 2: append "outbox", 3 bytes, for b
      stage 3: replace "draft", 0 bytes, for c
    burst at 6s: 1 request in 1 write
      stage 1: replace "prefs", 4 bytes, for d
    burst at 7s: 1 request in 1 write
      stage 1: replace "prefs", 5 bytes, for e
              scheduled   immediate
    wakeups           3           5
    writes            5           5
    bytes            14          14
    """
  with_tool(() => {
    write_file("trace", trace.join("\n") + "\n")
    expect_run("--lead 1s plan trace", [], expected)
  })
}

test "a path that leaves the folder is a bad line, and blank lines count toward its number"
    with scenarios {
  trace = [
    `{"id":"a","file":"log","append":"é\n","wait_ms":1000}`,
    "",
    `{"id":"b","file":"../log","append":"x","wait_ms":1000}`,
    `{"id":"c","file":"log","append":"y","wait_ms":1000}`,
  ]

  expected = """
    burst at 0s: 1 request in 1 write
      stage 1: append "log", 3 bytes, for a
    ack a
              scheduled   immediate
    wakeups           1           1
    writes            1           1
    bytes             3           3
    """
  with_tool(() => {
    expect_run("replay data", trace, expected, exit_code: 1, error: "line 3")
    expect read_file("data/log") == "é\n" and files_on_disk() == ["data/log"]
  })
}

test "a kept file's requests are remembered, and a resumed run's log can be kept" with scenarios {
  first_trace = [
    `{"id":"a","file":"app/prefs","replace":"dark","wait_ms":1000}`,
    `{"id":"b","file":"log","append":"set\n","wait_ms":1000,"after":["a"]}`,
  ]

  first_output = """
    burst at 0s: 2 requests in 2 writes
      stage 1: keep "app/prefs", 4 bytes, for a
    ack a
      stage 2: append "log", 4 bytes, for b
    ack b
              scheduled   immediate
    wakeups           1           1
    writes            1           2
    bytes             4           8
    """

  second_trace = [
    `{"id":"a","file":"app/prefs","replace":"dark","wait_ms":1000}`,
    `{"id":"c","file":"log","replace":"set\n","wait_ms":1000,"after":["b"]}`,
  ]

  second_output = """
    ack a already saved
    burst at 0s: 1 request in 1 write
      stage 1: keep "log", 4 bytes, for c
    ack c
              scheduled   immediate
    wakeups           1           1
    writes            0           1
    bytes             0           4
    """
  with_tool(files: [("data/app/prefs", "dark")], () => {
    expect_run("--resume --skip-same replay data", first_trace, first_output)
    expect_run("--resume --skip-same replay data", second_trace, second_output)
    expect read_file("data/log") == "set\n"
  })
}

test "a marked log is replaced though it matches, and is then kept" with scenarios {
  trace = [
    `{"id":"a","file":"log","replace":"old\n","wait_ms":1000,"at_ms":0}`,
    `{"id":"b","file":"log","replace":"old\n","wait_ms":1000,"at_ms":2000}`,
  ]

  expected = """
    burst at 900ms: 1 request in 1 write
      stage 1: replace "log", 4 bytes, for a
    ack a
    burst at 2s: 1 request in 1 write
      stage 1: keep "log", 4 bytes, for b
    ack b
              scheduled   immediate
    wakeups           2           2
    writes            1           2
    bytes             4           8
    """
  with_tool(
    files: [("data/log", "old\n"), ("data/.appending.125073191daf5431.saving~", "")],
    () => {
      expect_run("--skip-same replay data", trace, expected)
      expect files_on_disk() == ["data/log"]
    },
  )
}
