// A write that fails costs only the requests that need it, and then the run stops.
import server/scenarios { power_loss, read_file, run_command, write_file }
import ./requests { Request }
import ./testing/model
import ./testing/printed { compared }
import ./testing/safety { expect_safe, replay }
import ./testing/samples
import ./testing/tool { expect_run, on_disk, with_tool }

test "a failed write holds back its dependents, in its own burst and in later ones" with scenarios {
  later = model.trace_of([Request { ..samples.request("e1 a1"), arrival: 1m }])
  with_tool(() => {
    write_file("data/a/in the way", "")
    replay =
      run_command("replay data", input: samples.trace(["a1", "b1 a1", "c1", "d1 c1"]) + later)
    expect replay.exit_code == 1 and replay.stderr.contains("lull: data/a: ")
    expect printed.acknowledged(replay.stdout) == ["c1", "d1"]
    expect read_file("data/b") is none and read_file("data/e") is none
    expect compared(replay.stdout, "wakeups").is_empty()
  })
}

// A folder is in the photo's way.
fn expect_photo_fails(trace: [Str], expected: Str) {
  with_tool(() => {
    write_file("data/photo/keep", "x")
    expect_run("replay data", trace, expected, exit_code: 1, error: "folder")
  })
}

test "an append is saved, though the next one needs a write that fails" with scenarios {
  trace = [
    `{"id":"a","file":"log","append":"one\n","wait_ms":5000}`,
    `{"id":"p","file":"photo","replace":"jpeg","wait_ms":5000}`,
    `{"id":"b","file":"log","append":"two\n","wait_ms":5000,"after":["p"]}`,
  ]

  expected = """
    burst at 0s: 3 requests in 2 writes
      stage 1: replace "photo", 4 bytes, for p
      stage 2: append "log", 4 bytes, for a
    ack a
    """
  expect_photo_fails(trace, expected)
}

test "a superseded version is saved if the later one can't be, and so is what needs it"
    with scenarios {
  trace = [
    `{"id":"a","file":"draft","replace":"Hi","wait_ms":5000}`,
    `{"id":"s","file":"outbox","append":"Hi\n","wait_ms":5000,"after":["a"]}`,
    `{"id":"p","file":"photo","replace":"jpeg","wait_ms":5000}`,
    `{"id":"b","file":"draft","replace":"Look","wait_ms":5000,"after":["p"]}`,
    `{"id":"c","file":"draft","append":"!","wait_ms":5000}`,
    `{"id":"t","file":"outbox","append":"Look!\n","wait_ms":5000,"after":["c"]}`,
  ]

  expected = """
    burst at 0s: 6 requests in 3 writes
      stage 1: replace "photo", 4 bytes, for p
      stage 2: replace "draft", 2 bytes, for a
    ack a
      stage 3: append "outbox", 3 bytes, for s
    ack s
    """
  expect_photo_fails(trace, expected)
}

test "files that can't be written cost only the requests that need them" (seed: u64)
    with scenarios {
  requests = model.drawn_requests(seed, 30, 1s).map(request => Request { ..request, arrival: 0s })
  last_blocked = each("a", "b")
  var savable = List<Request>()
  for at, request in requests {
    has_needs = model.needs_of(requests, at).all(id => savable.any(saved => saved.id == id))
    if has_needs and request.file > last_blocked { savable.push(request) }
  }

  with_tool(() => {
    for file in ["a", last_blocked] { write_file("data/{file}/in the way", "") }
    expect replay(requests).sorted() == savable.map(request => request.id).sorted()
    power_loss()
    expect on_disk(requests) == model.saved_immediately(savable)
  })
}

test "what's saved after a failed write is safe from kills and power cuts" with scenarios {
  requests = ["d1", "+o1 d1", "i1 o1", "p1", "d2 p1", "+d3", "+o2 d3", "i2 o2"].map(
    shorthand => samples.request(shorthand)
  )
  with_tool(files: [("data/p/in the way", "")], () => {
    acknowledged = simulate(() => replay(requests))
    power_loss()
    expect_safe(requests, on_disk(requests), acknowledged, may_be_garbled: true)
  })
}
