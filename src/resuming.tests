// With `--resume`, a folder remembers what's saved, so that a client can send it again. For what a
// run does first about unfinished writes, see settling.tests.
import sim
import server/scenarios {
  main_host, power_loss, read_file, run_command, start_command, wait, write_file,
}
import ./record
import ./requests { Request }
import ./testing/model
import ./testing/printed
import ./testing/safety { replay, workload }
import ./testing/samples
import ./testing/tool { expect_run, on_disk, with_tool }

test "a folder remembers what each run saved, and only that, until it's forgotten" with scenarios {
  with_tool(() => {
    write_file("data/photo/keep", "x")

    // The photo fails, and holds back the append that needs it.
    expect_run(
      "--resume replay data",
      [
        `{"id":"a","file":"log","append":"one\n","wait_ms":5000}`,
        `{"id":"d1","file":"draft","replace":"Hi","wait_ms":5000}`,
        `{"id":"d2","file":"draft","replace":"Hello","wait_ms":5000}`,
        `{"id":"p","file":"photo","replace":"jpeg","wait_ms":5000}`,
        `{"id":"b","file":"log","append":"two\n","wait_ms":5000,"after":["p"]}`,
      ],
      """
        burst at 0s: 5 requests in 3 writes
          stage 1: replace "draft", 5 bytes, for d1 d2
          stage 1: replace "photo", 4 bytes, for p
        ack d1
        ack d2
          stage 2: append "log", 4 bytes, for a
        ack a
        """,
      exit_code: 1,
      error: "folder",
    )

    // The ids that failed are free, and the rest are repeats.
    expect_run(
      "--resume replay data",
      [
        `{"id":"a","file":"log","append":"one\n","wait_ms":5000}`,
        `{"id":"d1","file":"draft","replace":"Hi","wait_ms":5000}`,
        `{"id":"d2","file":"draft","replace":"Hello","wait_ms":5000}`,
        `{"id":"p","file":"photo.jpg","replace":"jpeg","wait_ms":5000}`,
        `{"id":"b","file":"log","append":"two\n","wait_ms":5000,"after":["p"]}`,
      ],
      """
        ack a already saved
        ack d1 already saved
        ack d2 already saved
        burst at 0s: 2 requests in 2 writes
          stage 1: replace "photo.jpg", 4 bytes, for p
        ack p
          stage 2: append "log", 4 bytes, for b
        ack b
                  scheduled   immediate
        wakeups           1           1
        writes            2           2
        bytes             8           8
        """,
    )

    // A new request may need a remembered one, and a repeat may have other times.
    expect_run(
      "--resume replay data",
      [
        `{"id":"c","file":"log","append":"three\n","wait_ms":5000,"at_ms":0,"after":["d1"]}`,
        `{"id":"a","file":"log","append":"b25lCg==","wait_ms":0,"base64":true,"at_ms":1000}`,
        `{"id":"e","file":"log","append":"four\n","wait_ms":5000,"at_ms":2000,"after":["a"]}`,
        `{"id":"b","file":"log","append":"two\n","wait_ms":0,"at_ms":6000}`,
      ],
      """
        ack a already saved
        burst at 4.9s: 2 requests in 1 write
          stage 1: append "log", 11 bytes, for c e
        ack c
        ack e
        ack b already saved
                  scheduled   immediate
        wakeups           1           2
        writes            1           2
        bytes            11          11
        """,
    )
    expect read_file("data/log") == "one\ntwo\nthree\nfour\n"

    write_file("data/log", "new\n")

    // A repeat can't have other contents.
    expect_run(
      "--resume replay data",
      [
        `{"id":"e","file":"log","append":"four\n","wait_ms":5000}`,
        `{"id":"d1","file":"draft","replace":"Ho","wait_ms":5000}`,
        `{"id":"f","file":"log","append":"five\n","wait_ms":5000}`,
      ],
      """
        ack e already saved
                  scheduled   immediate
        wakeups           0           0
        writes            0           0
        bytes             0           0
        """,
      exit_code: 1,
      error: "differs",
    )

    // An id is still used only once in a run.
    expect_run(
      "--resume replay data",
      [
        `{"id":"a","file":"log","append":"one\n","wait_ms":5000}`,
        `{"id":"f","file":"log","append":"five\n","wait_ms":5000}`,
        `{"id":"a","file":"log","append":"one\n","wait_ms":5000}`,
      ],
      """
        ack a already saved
        burst at 0s: 1 request in 1 write
          stage 1: append "log", 5 bytes, for f
        ack f
                  scheduled   immediate
        wakeups           1           1
        writes            1           1
        bytes             5           5
        """,
      exit_code: 1,
      error: "line 3",
    )

    expect_run(
      "replay data",
      [`{"id":"a","file":"log","append":"one\n","wait_ms":5000}`],
      "",
      exit_code: 2,
      error: "--resume",
    )

    expect_run("forget data", [], "forgot 8 requests")

    expect_run("replay data", [`{"id":"a","file":"log","append":"one\n","wait_ms":5000}`], """
      burst at 0s: 1 request in 1 write
        stage 1: append "log", 4 bytes, for a
      ack a
                scheduled   immediate
      wakeups           1           1
      writes            1           1
      bytes             4           4
      """)
  })
}

test "repeats change nothing else that a replay prints, and nor does remembering" (seed: u64)
    with scenarios {
  requests = model.drawn_requests(seed, 30, 3ms)
  saved = requests.filter(request => request.file < "c").map(request => {
    Request { ..request, id: "old-{request.id}", file: "old-{request.file}", after: [] }
  })

  // The end of the input starts a burst, so both traces end with the same request.
  last = Request { ..samples.request("z1"), arrival: 1s }
  mixed = (requests + saved).sorted_by(request => request.arrival) + [last]
  with_tool(() => {
    expect run_command("--resume replay data", input: model.trace_of(saved)).exit_code == 0
    plain = run_command("replay plain --lead 2ms", input: model.trace_of(requests + [last])).stdout
    output = run_command("--resume replay data --lead 2ms", input: model.trace_of(mixed)).stdout
    expect output.lines().filter(line => not line.ends_with("already saved")) == plain.lines()
    expect printed.acknowledged(output).filter(id => id.starts_with("old-"))
      == saved.map(request => request.id)
  })
}

test "a repeat is answered at its time, and wakes nothing" with scenarios {
  request = samples.request("+l1")
  with_tool(() => {
    expect run_command("--resume run data", input: model.trace_of([request])).exit_code == 0
    process = start_command("--resume run data")
    wait(1s)
    changes = main_host().edit_disk(disk => disk.changes_tried)
    process.type_text(model.trace_of([Request { ..request, arrival: 5s }]))
    wait(3.9s)
    expect process.stdout() == ""
    wait(200ms)
    expect process.stdout() == "ack l1 already saved\n"
    process.close_input()
    expect process.wait_for_exit(1s) == 0
    expect main_host().edit_disk(disk => disk.changes_tried) == changes
  })
}

test "a run that's behind answers a repeat after the burst that was due before it" with scenarios {
  repeat = Request { ..samples.request("a1"), arrival: 2ms }
  trace = [samples.request("b1"), repeat, Request { ..samples.request("c1"), arrival: 3ms }]
  with_tool(() => {
    expect run_command("--resume run data", input: model.trace_of([repeat])).exit_code == 0
    process = start_command("--resume run data")
    wait(1s)
    process.type_text(model.trace_of(trace))
    wait(1s)
    expect printed.acknowledged(process.stdout()) == ["b1", "c1", "a1"]
    expect process.stdout().count("burst") == 1
  })
}

test "storage is left alone before, between and after the bursts" with scenarios {
  with_tool(() => {
    process = start_command("--resume run data")
    wait(1s)
    for shorthand in ["+l1", "a1", "+l2", ""] {
      changes = main_host().edit_disk(disk => disk.changes_tried)
      if shorthand.is_empty() {
        process.close_input()
      } else {
        line = model.trace_of([Request { ..samples.request(shorthand), wait: 1m }])
        process.type_text(line.replace(`"at_ms":0,`, ""))
      }

      wait(59s)
      expect main_host().edit_disk(disk => disk.changes_tried) == changes
      wait(2s)
    }

    expect process.exit_code() == 0 and printed.acknowledged(process.stdout()) == ["l1", "a1", "l2"]
  })
}

test "a record that can't be written is a failed write, whether it's new or not" with scenarios {
  with_tool(() => {
    if each(false, true) {
      _ = run_command("--resume replay data", input: samples.trace(["a1"]))
      main_host().edit_disk(disk => { disk.max_file_size = 0 })
    } else {
      main_host().edit_disk(disk => { disk.max_file_size = 100 })
    }

    ended = run_command("--resume replay data", input: samples.trace(["+l1"]))
    expect ended.exit_code == 1 and ended.stderr.contains(record.name)
    expect printed.acknowledged(ended.stdout).is_empty() and read_file("data/l") is none
  })
}

// Settles the folder, and then sends again everything, or just what wasn't acknowledged. The power
// stays on until after settling, so that it has to make durable whatever it keeps.
fn expect_resumes(requests: [Request], acknowledged: [Text], sends_all: Bool) {
  settling = run_command("--resume replay data")
  expect settling.exit_code == 0 and settling.stdout.lines().size == 4
  power_loss()
  settled = on_disk(requests)

  again = requests.filter(request => sends_all or not acknowledged.has(request.id))
  second = run_command("--resume replay data", input: model.trace_of(again))
  expect second.exit_code == 0 and printed.acknowledged(second.stdout).size == again.size

  // Just the remembered requests showed, each whole, and they had all that they need.
  saved = requests.filter(request => {
    not again.has(request) or second.stdout.contains("ack {request.id} already saved")
  })

  ids = saved.map(request => request.id)
  expect settled == model.saved_immediately(saved) and acknowledged.all(id => ids.has(id))
  for at, request in requests {
    if ids.has(request.id) { expect model.needs_of(requests, at).all(id => ids.has(id)) }
  }

  power_loss()
  expect on_disk(requests) == model.saved_immediately(requests)
  expect run_command("forget data").stdout == "forgot {requests.size} requests\n"
}

fn expect_resumes_after_any_fault(requests: [Request], cuts_power: Bool, sends_all: Bool) {
  except: List<sim.FaultKind> = if cuts_power { [] } else { [:power_loss] }
  with_tool(() => {
    acknowledged = simulate(except: except, () => replay(requests, "--resume"))
    expect_resumes(requests, acknowledged, sends_all)
  })
}

test "after any fault, resuming leaves the files as one run would have" with scenarios {
  set_time_limit(120s)
  expect_resumes_after_any_fault(workload(), each(true, false), each(true, false))
}

test "a generated workload can be resumed after any fault" (
  seed: u64,
  cuts_power: Bool,
  sends_all: Bool,
) with scenarios {
  set_time_limit(120s)
  expect_resumes_after_any_fault(model.drawn_requests(seed, 8, 1s), cuts_power, sends_all)
}

// With so few requests, every fault is tried, and no other write's sync can make up for a lost one.
test "a run that builds on a record can be resumed after any fault" with scenarios {
  set_time_limit(120s)
  requests = [samples.request("+a1"), samples.request(each("+a2", "a2", "+b1", "b1"))]
  except: List<sim.FaultKind> = if each(true, false) { [:power_loss] } else { [] }
  with_tool(() => {
    earlier = replay(requests[..1], "--resume")
    later = simulate(except: except, () => replay(requests[1..], "--resume"))
    expect_resumes(requests, earlier + later, sends_all: true)
  })
}

test "what a resumed run acknowledges stays remembered, whatever becomes of its files"
    with scenarios {
  requests = [samples.request("a1"), samples.request("+l1 a1")]
  with_tool(() => {
    _ = simulate(except: [:power_loss], () => replay(requests, "--resume"))
    expect replay(requests, "--resume").size == 2
    power_loss()
    expect on_disk(requests) == model.saved_immediately(requests)
    for file in ["a", "l"] { write_file("data/{file}", "something else") }
    again = run_command("--resume replay data", input: model.trace_of(requests))
    expect again.stdout.starts_with("ack a1 already saved\nack l1 already saved\n")
  })
}
