// Within a burst, the urgent saves go first, in rounds.
import random
import sim
import server/scenarios { run_command, set_disk_fault, start_command, wait }
import ./requests { Request }
import ./testing/model
import ./testing/printed
import ./testing/samples { append_line }
import ./testing/tool { expect_run, with_live_run, with_tool }

test "a file is written twice if its later change needs a save that can wait" with scenarios {
  trace = [
    `{"id":"u","file":"index","replace":"v1","wait_ms":500}`,
    `{"id":"p","file":"photo","replace":"jpeg","wait_ms":3600000}`,
    `{"id":"v","file":"index","replace":"v2","wait_ms":3600000,"after":["p"]}`,
  ]

  expected = """
    burst at 0s: 3 requests in 3 writes
      stage 1: replace "index", 2 bytes, for u
      stage 2: replace "photo", 4 bytes, for p
      stage 3: replace "index", 2 bytes, for v
              scheduled   immediate
    wakeups           1           1
    writes            3           3
    bytes             8           8
    """
  with_tool(() => expect_run("plan", trace, expected))
}

test "a later change shares a write if what it needs is in the same round" with scenarios {
  trace = [
    `{"id":"u","file":"index","replace":"v1","wait_ms":500}`,
    `{"id":"p","file":"photo","replace":"jpeg","wait_ms":1000}`,
    `{"id":"v","file":"index","replace":"v2","wait_ms":3600000,"after":["p"]}`,
  ]

  expected = """
    burst at 0s: 3 requests in 2 writes
      stage 1: replace "photo", 4 bytes, for p
      stage 2: replace "index", 2 bytes, for u v
              scheduled   immediate
    wakeups           1           1
    writes            2           3
    bytes             6           8
    """
  with_tool(() => expect_run("plan", trace, expected))
}

test "later appends share an urgent one's write, until one needs a later round" with scenarios {
  trace = [
    `{"id":"u","file":"log","append":"1","wait_ms":500}`,
    `{"id":"w","file":"log","append":"2","wait_ms":3600000}`,
    `{"id":"p","file":"photo","replace":"jpeg","wait_ms":1001}`,
    `{"id":"v","file":"log","append":"3","wait_ms":3600000,"after":["p"]}`,
    `{"id":"x","file":"log","append":"4","wait_ms":3600000}`,
  ]

  expected = """
    burst at 0s: 5 requests in 3 writes
      stage 1: append "log", 2 bytes, for u w
    ack u
    ack w
      stage 2: replace "photo", 4 bytes, for p
    ack p
      stage 3: append "log", 2 bytes, for v x
    ack v
    ack x
              scheduled   immediate
    wakeups           1           1
    writes            3           5
    bytes             8           8
    """
  with_tool(() => expect_run("replay data", trace, expected))
}

test "an urgent change takes along its file's earlier ones, and all that they need" with scenarios {
  trace = [
    `{"id":"u","file":"log","append":"1","wait_ms":3600000}`,
    `{"id":"p","file":"photo","replace":"jpeg","wait_ms":3600000}`,
    `{"id":"v","file":"log","append":"2","wait_ms":3600000,"after":["p"]}`,
    `{"id":"x","file":"log","append":"3","wait_ms":500}`,
  ]

  expected = """
    burst at 0s: 4 requests in 2 writes
      stage 1: replace "photo", 4 bytes, for p
      stage 2: append "log", 3 bytes, for u v x
              scheduled   immediate
    wakeups           1           1
    writes            2           4
    bytes             7           7
    """
  with_tool(() => expect_run("plan", trace, expected))
}

test "rounds go by the time that's left when the burst starts" with scenarios {
  trace = [
    `{"id":"p1","file":"1.jpg","replace":"jpeg","wait_ms":1000,"at_ms":0}`,
    `{"id":"i1","file":"index","replace":"1","wait_ms":1000,"at_ms":0,"after":["p1"]}`,
    `{"id":"p2","file":"2.jpg","replace":"jpeg","wait_ms":1000,"at_ms":800}`,
    `{"id":"i2","file":"index","replace":"12","wait_ms":1000,"at_ms":800,"after":["p2"]}`,
    `{"id":"p3","file":"3.jpg","replace":"jpeg","wait_ms":1000,"at_ms":900}`,
    `{"id":"i3","file":"index","replace":"123","wait_ms":1000,"at_ms":900,"after":["p3"]}`,
    `{"id":"z","file":"draft","replace":"Hi","wait_ms":1000,"at_ms":5000}`,
  ]

  expected = """
    burst at 900ms: 6 requests in 5 writes
      stage 1: replace "1.jpg", 4 bytes, for p1
      stage 2: replace "index", 1 byte, for i1
      stage 3: replace "2.jpg", 4 bytes, for p2
      stage 3: replace "3.jpg", 4 bytes, for p3
      stage 4: replace "index", 3 bytes, for i2 i3
    burst at 5s: 1 request in 1 write
      stage 1: replace "draft", 2 bytes, for z
              scheduled   immediate
    wakeups           2           4
    writes            6           7
    bytes            18          20
    """
  with_tool(() => expect_run("plan", trace, expected))
}

// The most urgent request that isn't saved, those with up to twice as long left, and all that they
// need. The burst starts as they arrive.
fn next_round(requests: [Request], saved: Set<Text>) -> Set<Text> {
  waits = requests.filter(request => not saved.has(request.id)).map(request => request.wait)
  shortest = waits.min() else panic("a request is left")
  var due = Set<Text>()
  for at, request in reverse requests {
    if request.wait <= shortest * 2 { due.add(request.id) }
    if due.has(request.id) { due.extend(model.needs_of(requests, at)) }
  }

  due.difference(saved)
}

test "each save is in its own round or an earlier one, and waits for no later round's" (seed: u64)
    with scenarios {
  may_have_cycles = each(true, false)
  var rng = random.new(seed), requests = model.drawn_requests(seed, 24, 0s)
  file_of = Map.of(requests, request => (request.id, request.file))
  for at, edit request in requests {
    request.wait = (1 << (rng.below(3) + at / 3)) * 100ms + rng.below(2) * 1ms
    request.after.retain(id => may_have_cycles or file_of[id] <= request.file)
  }

  with_tool(() => {
    var writes = printed.writes(run_command("plan", input: model.trace_of(requests)).stdout)
    var saved = Set<Text>()
    while saved.size < requests.size {
      due = next_round(requests, saved)
      round = writes.filter(write => write.ids.any(id => due.has(id)))
      last = round.last() else panic("each request is planned")
      expect round == writes.filter(write => write.stage <= last.stage)
      for write in round { saved.extend(write.ids) }
      writes.retain(write => write.stage > last.stage)
      if may_have_cycles { continue }

      // A round writes a file once, and every request that could share that write does.
      files = Set.of(round.map(write => file_of[write.ids[0]]))
      expect files.size == round.size
      for at, request in requests {
        has_needs = model.needs_of(requests, at).all(id => saved.has(id))
        if files.has(request.file) { expect saved.has(request.id) == has_needs }
      }
    }
  })
}

test "saves that can wait an hour don't make an urgent one late" with scenarios {
  with_live_run(process => {
    for number in 0..30 {
      process.type_text(append_line("{number}", `"wait_ms":3600000`).replace("log", "log{number}"))
    }

    process.type_text(append_line("urgent", `"wait_ms":1000`))
    wait(500ms)
    set_disk_fault(:slow(5ms))
    wait(2s)
    expect process.stdout().lines().first_where(line => line.starts_with("ack urgent"))
      == "ack urgent"
    expect printed.acknowledged(process.stdout()).size == 31
      and process.stdout().count("burst") == 1
  })
}

// The lines that acknowledge these requests. With no lead, each says just when its save landed.
fn acks_on_slow_disk(folder: Str, requests: [Request]) -> List<Text> {
  process = start_command("run {folder} --lead 0s")
  process.type_text(model.trace_of(requests))
  wait(1m)
  process.close_input()
  expect process.wait_for_exit(1s) == 0
  process.stdout().lines().filter(line => line.starts_with("ack ")).map(line => "{line}")
}

test "saves land at the same moments, whatever else is pending that can wait" (seed: u64)
    with scenarios {
  sim.set_max_delay(0ms)
  urgent = model.drawn_requests(seed, 8, 2ms)
    .map(request => { Request { ..request, arrival: 1s, wait: request.wait + 1s } })

  patient = model.drawn_requests(~seed, 20, 2ms).map(request => {
    Request {
      ..request,
      id: "other-{request.id}",
      file: "{request.file}-other",
      arrival: 1s,
      wait: request.wait + 1h,
      after: request.after.map(id => "other-{id}"),
    }
  })

  with_tool(() => {
    set_disk_fault(:slow(50ms))
    alone = acks_on_slow_disk("alone", urgent)
    mixed = acks_on_slow_disk("mixed", patient[..10] + urgent + patient[10..])
    expect alone.size == urgent.size and mixed.size == urgent.size + patient.size
    expect mixed[..alone.size] == alone
  })
}
