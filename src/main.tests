// These tests run the real main on a simulated machine.
import time
import server/scenarios { CommandResult, run_command }
import ./model { Step }
import ./requests { Request }

const phone_trace: [u8] = embed "../traces/phone.jsonl"

fn with_tool(scene: fn()) {
  scenarios.run(main, autostart: false, files: [("phone.jsonl", phone_trace)], scene)
}

test "the README's plan" with scenarios {
  expected = """
    burst at 4.9s: 6 requests in 4 writes
      stage 1: replace "draft.txt", 6 bytes, for draft1 draft2
      stage 1: append "steps.log", 8 bytes, for steps1 steps2
      stage 1: replace "photos/1.jpg", 4 bytes, for photo
      stage 2: append "album.txt", 6 bytes, for album
    burst at 9.01s: 3 requests in 3 writes
      stage 1: replace "draft.txt", 14 bytes, for draft3
      stage 2: append "outbox.txt", 15 bytes, for send
      stage 3: replace "draft.txt", 0 bytes, for clear
              scheduled   immediate
    wakeups           2           9
    writes            7           9
    bytes            53          55
    """
  with_tool(() => {
    expect run_command("plan phone.jsonl") == CommandResult { stdout: "{expected}\n" }
    expect run_command("plan --lead 1s", input: phone_trace).stdout.starts_with("burst at 4s:")
  })
}

test "a run that can't start exits with 2" with scenarios {
  with_tool(() => {
    expect run_command("plan x")
      == CommandResult { exit_code: 2, stderr: "lull: x: no such file or folder\n" }
    expect run_command("plan --lead=-1s").exit_code == 2
  })
}

// When a plan saves each request.
fn planned_times(plan: Str) -> Map<Text, Duration> {
  var times = Map<Text, Duration>(), start = 0s
  for line in plan.lines() {
    if line.strip_prefix("burst at ") is some(rest) {
      start = time.parse_duration(rest.cut(':').0) else panic("a burst has a time")
    }

    ids = line.cut_text(", for ").1 else continue
    for id in ids.words() {
      expect not times.has(id)
      times[id] = start
    }
  }

  times
}

// The most requests of which no two can be saved at the same moment. Each needs its own wakeup.
fn unavoidable_wakeups(requests: [Request]) -> Int {
  var longest_ending_at = List<Int>()
  for index, request in requests {
    var longest = 1
    for earlier in 0..index {
      if requests[earlier].arrival + requests[earlier].wait < request.arrival {
        longest = max(longest, longest_ending_at[earlier] + 1)
      }
    }

    longest_ending_at.push(longest)
  }

  longest_ending_at.max() else 0
}

test "a plan meets every deadline with the fewest wakeups" (steps: List<Step>) with scenarios {
  requests = model.requests_of(steps)
  with_tool(() => {
    output = run_command("plan --lead 0s", input: model.trace_of(requests)).stdout
    times = planned_times(output)
    for request in requests {
      expect request.arrival <= times[request.id] <= request.arrival + request.wait
    }

    expect output.count("burst at") == unavoidable_wakeups(requests)
  })
}
