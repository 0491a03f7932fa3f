// These tests run the real main on a simulated machine.
import time
import server/scenarios {
  CommandResult, power_loss, read_file, read_file_bytes, run_command, write_file,
}
import ./model { Files, Step }
import ./samples
import ./requests { Request }

const phone_trace: [u8] = embed "../traces/phone.jsonl"

fn with_tool(scene: fn()) {
  scenarios.run(main, autostart: false, files: [("phone.jsonl", phone_trace)], scene)
}

test "the README's plan" with scenarios {
  expected = """
    burst at 4.9s: 6 requests in 4 writes
      stage 1: replace "draft.txt", 6 bytes, for draft1 draft2
      stage 1: append "steps.log", 8 bytes, for steps1 steps2
      stage 1: replace "photos/1.jpg", 4 bytes, for photo
      stage 2: append "album.txt", 6 bytes, for album
    burst at 9.01s: 3 requests in 3 writes
      stage 1: replace "draft.txt", 14 bytes, for draft3
      stage 2: append "outbox.txt", 15 bytes, for send
      stage 3: replace "draft.txt", 0 bytes, for clear
              scheduled   immediate
    wakeups           2           9
    writes            7           9
    bytes            53          55
    """
  with_tool(() => {
    expect run_command("plan phone.jsonl") == CommandResult { stdout: "{expected}\n" }
    expect run_command("plan --lead 1s", input: phone_trace).stdout.starts_with("burst at 4s:")
  })
}

test "a run that can't start exits with 2" with scenarios {
  with_tool(() => {
    expect run_command("plan x")
      == CommandResult { exit_code: 2, stderr: "lull: x: no such file or folder\n" }
    expect run_command("plan --lead=-1s").exit_code == 2
  })
}

// When a plan saves each request.
fn planned_times(plan: Str) -> Map<Text, Duration> {
  var times = Map<Text, Duration>(), start = 0s
  for line in plan.lines() {
    if line.strip_prefix("burst at ") is some(rest) {
      start = time.parse_duration(rest.cut(':').0) else panic("a burst has a time")
    }

    ids = line.cut_text(", for ").1 else continue
    for id in ids.words() {
      expect not times.has(id)
      times[id] = start
    }
  }

  times
}

// The most requests of which no two can be saved at the same moment. Each needs its own wakeup.
fn unavoidable_wakeups(requests: [Request]) -> Int {
  var longest_ending_at = List<Int>()
  for index, request in requests {
    var longest = 1
    for earlier in 0..index {
      if requests[earlier].arrival + requests[earlier].wait < request.arrival {
        longest = max(longest, longest_ending_at[earlier] + 1)
      }
    }

    longest_ending_at.push(longest)
  }

  longest_ending_at.max() else 0
}

test "a plan meets every deadline with the fewest wakeups" (steps: List<Step>) with scenarios {
  requests = model.requests_of(steps)
  with_tool(() => {
    output = run_command("plan --lead 0s", input: model.trace_of(requests)).stdout
    times = planned_times(output)
    for request in requests {
      expect request.arrival <= times[request.id] <= request.arrival + request.wait
    }

    expect output.count("burst at") == unavoidable_wakeups(requests)
  })
}

fn saved_files(requests: [Request]) -> Files {
  var files: Files = Map()
  for request in requests {
    if read_file_bytes("data/{request.file}") is some(contents) { files[request.file] = contents }
  }

  files
}

fn trace_of(shorthands: [Str]) -> Text {
  model.trace_of(shorthands.map(shorthand => samples.request(shorthand)))
}

test "a replay matches saving immediately, and acknowledges each request once" (steps: List<Step>)
    with scenarios {
  requests = model.requests_of(steps)
  with_tool(() => {
    replay = run_command("replay data", input: model.trace_of(requests))
    power_loss()
    expect replay.exit_code == 0 and replay.stderr == ""
    expect saved_files(requests) == model.saved_immediately(requests)
    expect model.acknowledged(replay.stdout).sorted()
      == requests.map(request => request.id).sorted()
  })
}

test "a bad line ends the input, and what came before it is saved" with scenarios {
  with_tool(() => {
    replay = run_command("replay data", input: "\n" + trace_of(["+a1", "+a2 x", "+a3"]))
    expect replay.exit_code == 1
    expect replay.stderr == "lull: line 3: no earlier request has the id \"x\"\n"
    expect model.acknowledged(replay.stdout) == ["a1"] and read_file("data/a") == "a1"
  })
}

test "a failed write holds back its dependents, in its own burst and in later ones" with scenarios {
  later = model.trace_of([Request { ..samples.request("e1 a1"), arrival: 1m }])
  with_tool(() => {
    write_file("data/a/in the way", "")
    replay = run_command("replay data", input: trace_of(["a1", "b1 a1", "c1", "d1 c1"]) + later)
    expect replay.exit_code == 1 and replay.stderr.contains("lull: data/a: ")
    expect model.acknowledged(replay.stdout) == ["c1", "d1"]
    expect read_file("data/b") is none and read_file("data/e") is none
  })
}
