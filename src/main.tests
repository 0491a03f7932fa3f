// The commands as a whole: what they refuse, what they leave, and how they end.
import random
import server/scenarios { CommandResult, power_loss, read_file, run_command, wait, write_file }
import ./testing/model { Files, Step }
import ./testing/printed { compared }
import ./testing/samples { append_line }
import ./testing/tool { expect_run, files_on_disk, on_disk, with_live_run, with_tool }

const phone_trace: [u8] = embed "../traces/phone.jsonl"

test "the README's plan" with scenarios {
  expected = """
    burst at 4.9s: 6 requests in 4 writes
      stage 1: replace "draft.txt", 6 bytes, for draft1 draft2
      stage 2: replace "photos/1.jpg", 4 bytes, for photo
      stage 3: append "album.txt", 6 bytes, for album
      stage 4: append "steps.log", 8 bytes, for steps1 steps2
    burst at 9.01s: 3 requests in 3 writes
      stage 1: replace "draft.txt", 14 bytes, for draft3
      stage 2: append "outbox.txt", 15 bytes, for send
      stage 3: replace "draft.txt", 0 bytes, for clear
              scheduled   immediate
    wakeups           2           9
    writes            7           9
    bytes            53          55
    """
  with_tool(files: [("phone.jsonl", phone_trace)], () => {
    expect run_command("plan phone.jsonl") == CommandResult { stdout: "{expected}\n" }
    expect run_command("plan --lead 1s", input: phone_trace).stdout.starts_with("burst at 4s:")
  })
}

test "a run that can't start exits with 2" with scenarios {
  with_tool(() => {
    expect run_command("plan x")
      == CommandResult { exit_code: 2, stderr: "lull: x: no such file or folder\n" }
    expect run_command("plan --lead=-1s").exit_code == 2
  })
}

test "a replay matches saving immediately, and acknowledges each request once" (steps: List<Step>)
    with scenarios {
  requests = model.requests_of(steps)
  with_tool(() => {
    replay = run_command("replay data", input: model.trace_of(requests))
    power_loss()
    expect replay.exit_code == 0 and replay.stderr == ""
    expect on_disk(requests) == model.saved_immediately(requests)
    expect printed.acknowledged(replay.stdout).sorted()
      == requests.map(request => request.id).sorted()
  })
}

test "a file that already holds its replacement is kept, and isn't counted" with scenarios {
  trace = [
    `{"id":"a","file":"prefs","replace":"dark","wait_ms":1000,"at_ms":0}`,
    `{"id":"b","file":"prefs","replace":"dark","wait_ms":1000,"at_ms":2000}`,
    `{"id":"c","file":"prefs","replace":"darn","wait_ms":1000,"at_ms":4000}`,
  ]

  expected = """
    burst at 900ms: 1 request in 1 write
      stage 1: replace "prefs", 4 bytes, for a
    ack a
    burst at 2.9s: 1 request in 1 write
      stage 1: keep "prefs", 4 bytes, for b
    ack b
    burst at 4s: 1 request in 1 write
      stage 1: replace "prefs", 4 bytes, for c
    ack c
              scheduled   immediate
    wakeups           3           3
    writes            2           3
    bytes             8          12
    """
  with_tool(() => expect_run("--skip-same replay data", trace, expected))
}

test "it's the whole combined write that's compared, and what needs it follows" with scenarios {
  trace = [
    `{"id":"a","file":"prefs","replace":"dark","wait_ms":1000,"at_ms":0}`,
    `{"id":"b","file":"prefs","replace":"light","wait_ms":1000,"at_ms":2000}`,
    `{"id":"c","file":"prefs","replace":"da","wait_ms":1000,"at_ms":2000}`,
    `{"id":"d","file":"prefs","append":"rk","wait_ms":1000,"at_ms":2000}`,
    `{"id":"e","file":"log","append":"set\n","wait_ms":1000,"at_ms":2000,"after":["d"]}`,
  ]

  expected = """
    burst at 900ms: 1 request in 1 write
      stage 1: replace "prefs", 4 bytes, for a
    ack a
    burst at 2s: 4 requests in 2 writes
      stage 1: keep "prefs", 4 bytes, for b c d
    ack b
    ack c
    ack d
      stage 2: append "log", 4 bytes, for e
    ack e
              scheduled   immediate
    wakeups           2           2
    writes            2           5
    bytes             8          17
    """
  with_tool(() => expect_run("--skip-same replay data", trace, expected))
}

test "a file is compared at its stage, a missing one isn't empty, and no append is skipped"
    with scenarios {
  trace = [
    `{"id":"a","file":"draft","replace":"","wait_ms":1000,"at_ms":0}`,
    `{"id":"b","file":"draft","replace":"Hi","wait_ms":1000,"at_ms":2000}`,
    `{"id":"s","file":"outbox","append":"Hi","wait_ms":1000,"at_ms":2000,"after":["b"]}`,
    `{"id":"c","file":"draft","replace":"","wait_ms":1000,"at_ms":2000,"after":["s"]}`,
    `{"id":"t","file":"outbox","append":"Hi","wait_ms":1000,"at_ms":4000}`,
    `{"id":"d","file":"draft","replace":"","wait_ms":1000,"at_ms":4000,"after":["t"]}`,
  ]

  expected = """
    burst at 900ms: 1 request in 1 write
      stage 1: replace "draft", 0 bytes, for a
    ack a
    burst at 2.9s: 3 requests in 3 writes
      stage 1: replace "draft", 2 bytes, for b
    ack b
      stage 2: append "outbox", 2 bytes, for s
    ack s
      stage 3: replace "draft", 0 bytes, for c
    ack c
    burst at 4s: 2 requests in 2 writes
      stage 1: append "outbox", 2 bytes, for t
    ack t
      stage 2: keep "draft", 0 bytes, for d
    ack d
              scheduled   immediate
    wakeups           3           3
    writes            5           6
    bytes             6           6
    """
  with_tool(() => {
    expect_run("--skip-same replay data", trace, expected)
    expect read_file("data/draft") == "" and read_file("data/outbox") == "HiHi"
  })
}

test "a file is kept however it came by its bytes, and not if it has more or fewer" with scenarios {
  trace = [
    `{"id":"a","file":"prefs","replace":"dark","wait_ms":1000,"at_ms":0}`,
    `{"id":"b","file":"prefs","replace":"da","wait_ms":1000,"at_ms":2000}`,
    `{"id":"c","file":"prefs","append":"rk","wait_ms":1000,"at_ms":4000}`,
    `{"id":"d","file":"prefs","replace":"ZGFyaw==","base64":true,"wait_ms":1000,"at_ms":6000}`,
    `{"id":"e","file":"prefs","replace":"darker","wait_ms":1000,"at_ms":8000}`,
  ]

  expected = """
    burst at 900ms: 1 request in 1 write
      stage 1: replace "prefs", 4 bytes, for a
    ack a
    burst at 2.9s: 1 request in 1 write
      stage 1: replace "prefs", 2 bytes, for b
    ack b
    burst at 4.9s: 1 request in 1 write
      stage 1: append "prefs", 2 bytes, for c
    ack c
    burst at 6.9s: 1 request in 1 write
      stage 1: keep "prefs", 4 bytes, for d
    ack d
    burst at 8s: 1 request in 1 write
      stage 1: replace "prefs", 6 bytes, for e
    ack e
              scheduled   immediate
    wakeups           5           5
    writes            4           5
    bytes            14          18
    """
  with_tool(() => expect_run("--skip-same replay data", trace, expected))
}

test "without --skip-same, a file that hasn't changed is replaced" with scenarios {
  trace = [
    `{"id":"a","file":"prefs","replace":"dark","wait_ms":1000,"at_ms":0}`,
    `{"id":"b","file":"prefs","replace":"dark","wait_ms":1000,"at_ms":2000}`,
    `{"id":"c","file":"prefs","replace":"darn","wait_ms":1000,"at_ms":4000}`,
  ]

  expected = """
    burst at 900ms: 1 request in 1 write
      stage 1: replace "prefs", 4 bytes, for a
    ack a
    burst at 2.9s: 1 request in 1 write
      stage 1: replace "prefs", 4 bytes, for b
    ack b
    burst at 4s: 1 request in 1 write
      stage 1: replace "prefs", 4 bytes, for c
    ack c
              scheduled   immediate
    wakeups           3           3
    writes            3           3
    bytes            12          12
    """
  with_tool(() => expect_run("replay data", trace, expected))
}

test "--skip-same keeps just the files that match, and changes nothing else" (seed: u64)
    with scenarios {
  options = each("--lead 2ms", "--lead 2ms --resume")
  var rng = random.new(seed), requests = model.drawn_requests(seed, 40, 3ms)
  for edit request in requests {
    request.change.bytes = ["", "x", "x", "y"][rng.below(4)].bytes
  }

  by_id = Map.of(requests, request => (request.id, request))

  with_tool(() => {
    plain = run_command("replay plain {options}", input: model.trace_of(requests)).stdout
    var files: Files = Map(), expected = "", written = List<Int>()
    for line in plain.cut_text("          scheduled").0.lines() {
      var is_kept = false
      if printed.stage_line(line) is some(write) {
        joined = write.ids.map(id => by_id[id])
        (file, earlier) = (joined[0].file, copy files)
        for request in joined { model.save(edit files, file, request.change) }
        is_kept = write.action == "replace" and earlier.get(file) == files[file]
        if write.action == "append" {
          written.push(joined.sum(request => request.change.bytes.size))
        } else if not is_kept {
          written.push(files[file].size)
        }
      }

      expected.add(if is_kept { line.replace(": replace ", ": keep ") } else { line })
      expected.push('\n')
    }

    replay = run_command("replay data --skip-same {options}", input: model.trace_of(requests))
    output = replay.stdout
    expect replay.exit_code == 0 and output.cut_text("          scheduled").0 == expected
    expect compared(output, "wakeups") == compared(plain, "wakeups")
    expect compared(output, "writes") == [written.size, compared(plain, "writes")[1]]
    expect compared(output, "bytes") == [written.sum(), compared(plain, "bytes")[1]]
    power_loss()
    expect on_disk(requests) == model.saved_immediately(requests)
  })
}

test "a file is compared afresh, whatever another program does between bursts" with scenarios {
  with_tool(() => {
    process = scenarios.start_command("--skip-same run data")
    for minute, held in ["dark", "darn", "dark", "dar", "darks", ""] {
      write_file("data/prefs", held)
      process.type_text(`{"file":"prefs","replace":"dark","wait_ms":1000,"id":` + "\"{minute}\"}\n")
      scenarios.wait(1m)
      action = if held == "dark" { "keep" } else { "replace" }
      expect process.stdout().ends_with("{action} \"prefs\", 4 bytes, for {minute}\nack {minute}\n")
      expect read_file("data/prefs") == "dark"
    }
  })
}

test "a kept file's requests are remembered, and a resumed run's log can be kept" with scenarios {
  first_trace = [
    `{"id":"a","file":"app/prefs","replace":"dark","wait_ms":1000}`,
    `{"id":"b","file":"log","append":"set\n","wait_ms":1000,"after":["a"]}`,
  ]

  first_output = """
    burst at 0s: 2 requests in 2 writes
      stage 1: keep "app/prefs", 4 bytes, for a
    ack a
      stage 2: append "log", 4 bytes, for b
    ack b
              scheduled   immediate
    wakeups           1           1
    writes            1           2
    bytes             4           8
    """

  second_trace = [
    `{"id":"a","file":"app/prefs","replace":"dark","wait_ms":1000}`,
    `{"id":"c","file":"log","replace":"set\n","wait_ms":1000,"after":["b"]}`,
  ]

  second_output = """
    ack a already saved
    burst at 0s: 1 request in 1 write
      stage 1: keep "log", 4 bytes, for c
    ack c
              scheduled   immediate
    wakeups           1           1
    writes            0           1
    bytes             0           4
    """
  with_tool(files: [("data/app/prefs", "dark")], () => {
    expect_run("--resume --skip-same replay data", first_trace, first_output)
    expect_run("--resume --skip-same replay data", second_trace, second_output)
    expect read_file("data/log") == "set\n"
  })
}

test "a marked log is replaced though it matches, and is then kept" with scenarios {
  trace = [
    `{"id":"a","file":"log","replace":"old\n","wait_ms":1000,"at_ms":0}`,
    `{"id":"b","file":"log","replace":"old\n","wait_ms":1000,"at_ms":2000}`,
  ]

  expected = """
    burst at 900ms: 1 request in 1 write
      stage 1: replace "log", 4 bytes, for a
    ack a
    burst at 2s: 1 request in 1 write
      stage 1: keep "log", 4 bytes, for b
    ack b
              scheduled   immediate
    wakeups           2           2
    writes            1           2
    bytes             4           8
    """
  with_tool(
    files: [("data/log", "old\n"), ("data/.appending.125073191daf5431.saving~", "")],
    () => {
      expect_run("--skip-same replay data", trace, expected)
      expect files_on_disk() == ["data/log"]
    },
  )
}

test "a plan can't be resumed" with scenarios {
  with_tool(
    () => expect_run(
      each("--resume plan", "plan --resume"),
      [],
      "",
      exit_code: 2,
      error: "--resume",
    )
  )
}

test "a plan refuses --skip-same" with scenarios {
  with_tool(() => {
    command = each("--skip-same plan", "plan --resume --skip-same")
    plan = run_command(command, input: samples.trace(["a1"]))
    expect plan.exit_code == 2 and plan.stdout == "" and plan.stderr.contains("--skip-same")
  })
}

test "a second run in the same folder is refused until the first is gone" with scenarios {
  with_live_run(process => {
    process.type_text(append_line("a", `"wait_ms":0`))
    wait(1s)
    second = append_line("b", `"wait_ms":0`)
    refused = run_command("run data", input: second)
    expect refused.exit_code == 2 and refused.stderr == "lull: data: it's busy\n"
    process.signal(:kill)
    expect process.wait_for_exit(1s) == 137
    expect run_command("run data", input: second).exit_code == 0
    expect read_file("data/log") == "ab"
  })
}

test "saves go on after the client stops reading acknowledgments" with scenarios {
  with_live_run(process => {
    process.close_output()
    for id in ["a", "b", "c"] {
      process.type_text(append_line(id, `"wait_ms":0`))
      wait(1s)
    }

    process.close_input()
    expect process.wait_for_exit(1s) == 1 and process.stderr().contains("output was lost")
    expect read_file("data/log") == "abc"
  })
}
