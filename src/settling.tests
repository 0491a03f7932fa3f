// Runs the real main with `--resume`, on a simulated machine.
import server/scenarios {
  main_host, read_file, run_command, set_disk_fault, start_command, wait, write_file,
}
import ./record
import ./requests { Request }
import ./testing/model
import ./testing/printed
import ./testing/samples
import ./testing/tool { expect_run, files_on_disk, with_tool }

test "the ticket's runs, one after another in one folder" with scenarios {
  with_tool(() => {
    write_file("data/photo/keep", "x")
    expect_run(
      "--resume replay data",
      [
        `{"id":"a","file":"log","append":"one\n","wait_ms":5000}`,
        `{"id":"d1","file":"draft","replace":"Hi","wait_ms":5000}`,
        `{"id":"d2","file":"draft","replace":"Hello","wait_ms":5000}`,
        `{"id":"p","file":"photo","replace":"jpeg","wait_ms":5000}`,
        `{"id":"b","file":"log","append":"two\n","wait_ms":5000,"after":["p"]}`,
      ],
      """
        burst at 0s: 5 requests in 3 writes
          stage 1: replace "draft", 5 bytes, for d1 d2
          stage 1: replace "photo", 4 bytes, for p
        ack d1
        ack d2
          stage 2: append "log", 4 bytes, for a
        ack a
        """,
      exit_code: 1,
      error: "folder",
    )

    expect_run(
      "--resume replay data",
      [
        `{"id":"a","file":"log","append":"one\n","wait_ms":5000}`,
        `{"id":"d1","file":"draft","replace":"Hi","wait_ms":5000}`,
        `{"id":"d2","file":"draft","replace":"Hello","wait_ms":5000}`,
        `{"id":"p","file":"photo.jpg","replace":"jpeg","wait_ms":5000}`,
        `{"id":"b","file":"log","append":"two\n","wait_ms":5000,"after":["p"]}`,
      ],
      """
        ack a already saved
        ack d1 already saved
        ack d2 already saved
        burst at 0s: 2 requests in 2 writes
          stage 1: replace "photo.jpg", 4 bytes, for p
        ack p
          stage 2: append "log", 4 bytes, for b
        ack b
                  scheduled   immediate
        wakeups           1           1
        writes            2           2
        bytes             8           8
        """,
    )

    expect_run(
      "--resume replay data",
      [
        `{"id":"c","file":"log","append":"three\n","wait_ms":5000,"at_ms":0,"after":["d1"]}`,
        `{"id":"a","file":"log","append":"b25lCg==","wait_ms":0,"base64":true,"at_ms":1000}`,
        `{"id":"e","file":"log","append":"four\n","wait_ms":5000,"at_ms":2000,"after":["a"]}`,
        `{"id":"b","file":"log","append":"two\n","wait_ms":0,"at_ms":6000}`,
      ],
      """
        ack a already saved
        burst at 4.9s: 2 requests in 1 write
          stage 1: append "log", 11 bytes, for c e
        ack c
        ack e
        ack b already saved
                  scheduled   immediate
        wakeups           1           2
        writes            1           2
        bytes            11          11
        """,
    )
    expect read_file("data/log") == "one\ntwo\nthree\nfour\n"

    write_file("data/log", "new\n")
    expect_run(
      "--resume replay data",
      [
        `{"id":"e","file":"log","append":"four\n","wait_ms":5000}`,
        `{"id":"d1","file":"draft","replace":"Ho","wait_ms":5000}`,
        `{"id":"f","file":"log","append":"five\n","wait_ms":5000}`,
      ],
      """
        ack e already saved
                  scheduled   immediate
        wakeups           0           0
        writes            0           0
        bytes             0           0
        """,
      exit_code: 1,
      error: "differs",
    )

    expect_run(
      "--resume replay data",
      [
        `{"id":"a","file":"log","append":"one\n","wait_ms":5000}`,
        `{"id":"f","file":"log","append":"five\n","wait_ms":5000}`,
        `{"id":"a","file":"log","append":"one\n","wait_ms":5000}`,
      ],
      """
        ack a already saved
        burst at 0s: 1 request in 1 write
          stage 1: append "log", 5 bytes, for f
        ack f
                  scheduled   immediate
        wakeups           1           1
        writes            1           1
        bytes             5           5
        """,
      exit_code: 1,
      error: "line 3",
    )

    expect_run(
      "replay data",
      [`{"id":"a","file":"log","append":"one\n","wait_ms":5000}`],
      "",
      exit_code: 2,
      error: "--resume",
    )

    expect_run("forget data", [], "forgot 8 requests")

    expect_run("replay data", [`{"id":"a","file":"log","append":"one\n","wait_ms":5000}`], """
      burst at 0s: 1 request in 1 write
        stage 1: append "log", 4 bytes, for a
      ack a
                scheduled   immediate
      wakeups           1           1
      writes            1           1
      bytes             4           4
      """)
  })
}

test "repeats change nothing else that a replay prints, and nor does remembering" (seed: u64)
    with scenarios {
  requests = model.drawn_requests(seed, 30, 3ms)
  saved = requests.filter(request => request.file < "c").map(request => {
    Request { ..request, id: "old-{request.id}", file: "old-{request.file}", after: [] }
  })

  // The end of the input starts a burst, so both traces end with the same request.
  last = Request { ..samples.request("z1"), arrival: 1s }
  mixed = (requests + saved).sorted_by(request => request.arrival) + [last]
  with_tool(() => {
    expect run_command("--resume replay data", input: model.trace_of(saved)).exit_code == 0
    plain = run_command("replay plain --lead 2ms", input: model.trace_of(requests + [last])).stdout
    output = run_command("--resume replay data --lead 2ms", input: model.trace_of(mixed)).stdout
    expect output.lines().filter(line => not line.ends_with("already saved")) == plain.lines()
    expect printed.acknowledged(output).filter(id => id.starts_with("old-"))
      == saved.map(request => request.id)
  })
}

test "a repeat is answered at its time, and wakes nothing" with scenarios {
  request = samples.request("+l1")
  with_tool(() => {
    expect run_command("--resume run data", input: model.trace_of([request])).exit_code == 0
    process = start_command("--resume run data")
    wait(1s)
    changes = main_host().edit_disk(disk => disk.changes_tried)
    process.type_text(model.trace_of([Request { ..request, arrival: 5s }]))
    wait(3.9s)
    expect process.stdout() == ""
    wait(200ms)
    expect process.stdout() == "ack l1 already saved\n"
    process.close_input()
    expect process.wait_for_exit(1s) == 0
    expect main_host().edit_disk(disk => disk.changes_tried) == changes
  })
}

test "a run that's behind answers a repeat after the burst that was due before it" with scenarios {
  repeat = Request { ..samples.request("a1"), arrival: 2ms }
  trace = [samples.request("b1"), repeat, Request { ..samples.request("c1"), arrival: 3ms }]
  with_tool(() => {
    expect run_command("--resume run data", input: model.trace_of([repeat])).exit_code == 0
    process = start_command("--resume run data")
    wait(1s)
    process.type_text(model.trace_of(trace))
    wait(1s)
    expect printed.acknowledged(process.stdout()) == ["b1", "c1", "a1"]
    expect process.stdout().count("burst") == 1
  })
}

test "storage is left alone before, between and after the bursts" with scenarios {
  with_tool(() => {
    process = start_command("--resume run data")
    wait(1s)
    for shorthand in ["+l1", "a1", "+l2", ""] {
      changes = main_host().edit_disk(disk => disk.changes_tried)
      if shorthand.is_empty() {
        process.close_input()
      } else {
        line = model.trace_of([Request { ..samples.request(shorthand), wait: 1m }])
        process.type_text(line.replace(`"at_ms":0,`, ""))
      }

      wait(59s)
      expect main_host().edit_disk(disk => disk.changes_tried) == changes
      wait(2s)
    }

    expect process.exit_code() == 0 and printed.acknowledged(process.stdout()) == ["l1", "a1", "l2"]
  })
}

test "forget needs a folder that no run has, but no record" with scenarios {
  with_tool(() => {
    expect_run("forget missing", [], "", exit_code: 2, error: "missing: no such file or folder")
    process = start_command("--resume run data")
    process.type_text(samples.trace(["a1"]))
    wait(1s)
    expect_run("forget data", [], "", exit_code: 2, error: "busy")
    process.signal(:kill)
    expect process.wait_for_exit(1s) == 137
    expect_run("forget data", [], "forgot 1 request")
    expect_run("forget data", [], "forgot 0 requests")
    expect files_on_disk() == ["data/a"]
  })
}

// Saves l1 and m1, and is then killed with l2 appended but not synced, and m2 not begun.
fn kill_in_second_stage() {
  first = samples.trace(["+l1", "+m1"])
  expect run_command("--resume replay data", input: first).exit_code == 0
  set_disk_fault(:slow(1s))
  process = start_command("--resume replay data")
  process.type_text(samples.trace(["+l2", "+m2"]))
  process.close_input()
  while read_file("data/l") != "l1l2" { wait(100ms) }
  process.signal(:kill)
  expect process.wait_for_exit(1m) == 137
  set_disk_fault(:ok)
}

test "forget settles what it can judge, and leaves what it can't" with scenarios {
  with_tool(() => {
    kill_in_second_stage()
    write_file("data/m", "changed")
    expect_run("--resume replay data", [], "", exit_code: 2, error: "data/m")
    expect read_file("data/l") == "l1l2"
    expect_run("forget data", [], "forgot 2 requests", error: "data/m")
    expect read_file("data/l") == "l1" and read_file("data/m") == "changed"
    expect files_on_disk() == ["data/l", "data/m"]
  })
}

test "forget counts what it can read of a damaged record" with scenarios {
  trace = samples.trace(["a1", "b1 a1", "c1 b1"])
  with_tool(() => {
    expect run_command("--resume replay data", input: trace).exit_code == 0
    whole = scenarios.read_file_bytes("data/{record.name}") else panic("it has a record")
    var spoiled = copy whole
    spoiled[whole.size / 2 + 20] ^= 1
    (contents, count) = each((spoiled, 2), (copy whole[..whole.size - 1], 2), ([], 0))
    write_file("data/{record.name}", contents)
    expect_run("--resume replay data", [], "", exit_code: 2, error: record.name)
    expect_run("forget data", [], "forgot {count} requests", error: "damaged")
    expect files_on_disk() == ["data/a", "data/b", "data/c"]
  })
}

test "forget removes a record that can't be read at all" with scenarios {
  with_tool(() => {
    write_file("data/{record.name}/inside", "")
    expect_run("--resume replay data", [], "", exit_code: 2, error: record.name)
    expect_run("forget data", [], "forgot 0 requests", error: record.name)
    expect files_on_disk().is_empty()
  })
}

test "a record that can't be written is a failed write, whether it's new or not" with scenarios {
  with_tool(() => {
    if each(false, true) {
      _ = run_command("--resume replay data", input: samples.trace(["a1"]))
      main_host().edit_disk(disk => { disk.max_file_size = 0 })
    } else {
      main_host().edit_disk(disk => { disk.max_file_size = 100 })
    }

    ended = run_command("--resume replay data", input: samples.trace(["+l1"]))
    expect ended.exit_code == 1 and ended.stderr.contains(record.name)
    expect printed.acknowledged(ended.stdout).is_empty() and read_file("data/l") is none
  })
}

test "a record that's junk stops a run, until forget removes it" with scenarios {
  trace = [`{"id":"a","file":"log","append":"x","wait_ms":1000}`]
  with_tool(files: [("data/.record.0000000000000000.saving~", "junk")], () => {
    expect_run("--resume replay data", trace, "", exit_code: 2, error: "damaged")
    expect_run("forget data", [], "forgot 0 requests", error: "damaged")
    expect files_on_disk().is_empty()
  })
}
