// The commands as a whole: what they refuse, what they leave, and how they end.
import server/scenarios { CommandResult, power_loss, read_file, run_command, wait }
import ./testing/model { Step }
import ./testing/printed
import ./testing/samples { append_line }
import ./testing/tool { expect_run, files_on_disk, on_disk, with_live_run, with_tool }

const phone_trace: [u8] = embed "../traces/phone.jsonl"

test "the README's plan" with scenarios {
  expected = """
    burst at 4.9s: 6 requests in 4 writes
      stage 1: replace "draft.txt", 6 bytes, for draft1 draft2
      stage 2: replace "photos/1.jpg", 4 bytes, for photo
      stage 3: append "album.txt", 6 bytes, for album
      stage 4: append "steps.log", 8 bytes, for steps1 steps2
    burst at 9.01s: 3 requests in 3 writes
      stage 1: replace "draft.txt", 14 bytes, for draft3
      stage 2: append "outbox.txt", 15 bytes, for send
      stage 3: replace "draft.txt", 0 bytes, for clear
              scheduled   immediate
    wakeups           2           9
    writes            7           9
    bytes            53          55
    """
  with_tool(files: [("phone.jsonl", phone_trace)], () => {
    expect run_command("plan phone.jsonl") == CommandResult { stdout: "{expected}\n" }
    expect run_command("plan --lead 1s", input: phone_trace).stdout.starts_with("burst at 4s:")
  })
}

test "a run that can't start exits with 2" with scenarios {
  with_tool(() => {
    expect run_command("plan x")
      == CommandResult { exit_code: 2, stderr: "lull: x: no such file or folder\n" }
    expect run_command("plan --lead=-1s").exit_code == 2
  })
}

test "a replay matches saving immediately, and acknowledges each request once" (steps: List<Step>)
    with scenarios {
  requests = model.requests_of(steps)
  with_tool(() => {
    replay = run_command("replay data", input: model.trace_of(requests))
    power_loss()
    expect replay.exit_code == 0 and replay.stderr == ""
    expect on_disk(requests) == model.saved_immediately(requests)
    expect printed.acknowledged(replay.stdout).sorted()
      == requests.map(request => request.id).sorted()
  })
}

test "a plan can't be resumed" with scenarios {
  command = each("--resume plan", "plan --resume")
  with_tool(() => expect_run(command, [], "", exit_code: 2, error: "--resume"))
}

test "a plan refuses --skip-same" with scenarios {
  with_tool(() => {
    command = each("--skip-same plan", "plan --resume --skip-same")
    plan = run_command(command, input: samples.trace(["a1"]))
    expect plan.exit_code == 2 and plan.stdout == "" and plan.stderr.contains("--skip-same")
  })
}

test "a second run in the same folder is refused until the first is gone" with scenarios {
  with_live_run(process => {
    process.type_text(append_line("a", `"wait_ms":0`))
    wait(1s)
    second = append_line("b", `"wait_ms":0`)
    refused = run_command("run data", input: second)
    expect refused.exit_code == 2 and refused.stderr == "lull: data: it's busy\n"
    process.signal(:kill)
    expect process.wait_for_exit(1s) == 137
    expect run_command("run data", input: second).exit_code == 0
    expect read_file("data/log") == "ab"
  })
}

test "saves go on after the client stops reading acknowledgments" with scenarios {
  with_live_run(process => {
    process.close_output()
    for id in ["a", "b", "c"] {
      process.type_text(append_line(id, `"wait_ms":0`))
      wait(1s)
    }

    process.close_input()
    expect process.wait_for_exit(1s) == 1 and process.stderr().contains("output was lost")
    expect read_file("data/log") == "abc"
  })
}

test "a run that ends in order leaves only the files that were asked for" with scenarios {
  with_live_run(process => {
    process.type_text(append_line("a", `"wait_ms":0`))
    wait(1s)
    if each(false, true) { process.close_input() } else { process.signal(:term) }
    _ = process.wait_for_exit(1s)
    expect files_on_disk() == ["data/log"]
  })
}
