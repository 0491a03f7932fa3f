// Runs the real main on the clock, with a client that keeps its pipe open.
import random
import sim
import time
import unix { SignalKind }
import server/scenarios {
  HostProcess, main_host, power_loss, read_file, run_command, set_disk_fault, start_command, wait,
}
import ./testing/printed
import ./testing/samples { append_line }
import ./testing/tool { files_on_disk, with_live_run, with_tool }

test "a save waits as long as it can, and repeated changes don't postpone it" with scenarios {
  with_live_run(process => {
    for id in 1..=4 {
      process.type_text(append_line("{id}", `"wait_ms":5000`))
      wait(1.2s)
    }

    expect read_file("data/log") is none and process.stdout() == ""
    wait(200ms)
    expect read_file("data/log") == "1234"
    expect process.stdout().ends_with("ack 1\nack 2\nack 3\nack 4\n")
  })
}

test "half a line neither delays a burst nor gets lost" with scenarios {
  with_live_run(process => {
    second = append_line("b", `"wait_ms":0,"after":["a"]`)
    process.type_text(append_line("a", `"wait_ms":1000`) + second[..20])
    wait(1s)
    expect read_file("data/log") == "a"
    process.type_text(second[20..])
    wait(50ms)
    expect read_file("data/log") == "ab"
  })
}

test "a request with a time is held until then" with scenarios {
  with_live_run(process => {
    process.type_text(
      append_line("a", `"wait_ms":1000`) + append_line("b", `"at_ms":60000,"wait_ms":0`)
    )
    wait(59s)
    expect read_file("data/log") == "a"
    wait(1.05s)
    expect read_file("data/log") == "ab"
  })
}

test "requests that are already overdue share one burst" with scenarios {
  with_live_run(process => {
    wait(1s)
    process.type_text(
      append_line("a", `"at_ms":1,"wait_ms":0`) + append_line("b", `"at_ms":2,"wait_ms":0`)
    )
    wait(50ms)
    expect read_file("data/log") == "ab" and process.stdout().count("burst") == 1
  })
}

test "the end of the input flushes at once" with scenarios {
  with_live_run(process => {
    process.type_text(append_line("a", `"wait_ms":3600000`))
    process.close_input()
    expect process.wait_for_exit(1s) == 0
    expect read_file("data/log") == "a" and printed.acknowledged(process.stdout()) == ["a"]
  })
}

test "a save that a slow disk makes late is reported as late" with scenarios {
  with_live_run(process => {
    process.type_text(append_line("a", `"wait_ms":1000`))
    wait(500ms)
    set_disk_fault(:slow(1s))
    wait(10s)
    expect process.stdout().contains("ack a late by ")
    process.close_input()
    expect process.wait_for_exit(1s) == 0
  })
}

// Waits until the output has this text, and returns how long that took, to the millisecond.
fn time_until_printed(process: HostProcess, text: Str) -> Duration {
  var waited = 0s
  while not process.stdout().contains(text) {
    expect waited < 5s
    wait(1ms)
    waited += 1ms
  }

  waited
}

test "each request is told exactly how late it was, by its own deadline" with scenarios {
  sim.set_max_delay(0ms)
  sync_time = each(10ms, 48ms, 49ms, 300ms)
  with_live_run(process => {
    process.type_text(append_line("a", `"at_ms":0,"wait_ms":1000`))
    process.type_text(append_line("b", `"at_ms":0,"wait_ms":1200`))
    wait(800ms)
    set_disk_fault(:slow(sync_time))
    _ = time_until_printed(process, "burst at 900ms")
    durable_at = 900ms + time_until_printed(process, "ack b")
    for (id, deadline) in [("a", 1s), ("b", 1.2s)] {
      lateness = if durable_at > deadline { " late by {durable_at - deadline}" } else { "" }
      expect process.stdout().contains("ack {id}{lateness}\n")
    }
  })
}

// Sends one of the signals that ask a run to stop, and returns the exit code that it should have.
fn ask_to_stop(process: HostProcess) -> Int {
  (signal, exit_code) = each((SignalKind.hup, 129), (SignalKind.int, 130), (SignalKind.term, 143))
  process.signal(signal)
  exit_code
}

test "a signal saves what's pending, but not a request whose time hasn't come" with scenarios {
  with_live_run(process => {
    process.type_text(`{"id":"a","file":"state","replace":"x","wait_ms":3600000}` + "\n")

    // The run is waiting for input, for b's time, or for a burst that comes before b's time.
    if each(none, some(60_000), some(7_200_000)) is some(at_ms) {
      process.type_text(append_line("b", `"wait_ms":0,"at_ms":` + "{at_ms}"))
    }

    wait(1s)
    exit_code = ask_to_stop(process)
    expect process.wait_for_exit(1s) == exit_code
    power_loss()
    expect read_file("data/state") == "x" and read_file("data/log") is none
    expect printed.acknowledged(process.stdout()) == ["a"]
  })
}

test "a signal stops a replay at the time that it has reached" with scenarios {
  with_tool(() => {
    process = start_command("replay data")
    wait(1s)
    set_disk_fault(:slow(1s))
    for id in 0..9 {
      process.type_text(append_line("{id}", `"wait_ms":0,"at_ms":` + "{id}"))
    }

    wait(1s)
    exit_code = ask_to_stop(process)
    expect process.wait_for_exit(1m) == exit_code and read_file("data/log") == "0"
  })
}

test "a signal during a burst lets the burst finish" with scenarios {
  with_live_run(process => {
    process.type_text(`{"id":"a","file":"state","replace":"x","wait_ms":1000}` + "\n")
    process.type_text(append_line("b", `"wait_ms":1000,"after":["a"]`))
    wait(500ms)
    set_disk_fault(:slow(4s))
    wait(1s)
    exit_code = ask_to_stop(process)
    expect process.wait_for_exit(1m) == exit_code
    expect printed.acknowledged(process.stdout()) == ["a", "b"]
  })
}

test "a signal saves what was sent just before it, even during a burst" with scenarios {
  with_live_run(process => {
    process.type_text(append_line("a", `"wait_ms":1000`))
    wait(500ms)
    set_disk_fault(:slow(1s))
    wait(each(100ms, 1s))
    for id in 0..200 { process.type_text(append_line("{id}", `"wait_ms":3600000`)) }
    exit_code = ask_to_stop(process)
    expect process.wait_for_exit(1m) == exit_code
    expect printed.acknowledged(process.stdout()).size == 201
  })
}

test "what was sent before a signal is saved, whenever a busy machine stalls the run"
    with scenarios {
  with_live_run(process => {
    wait(1s)
    for id in 0..1000 { process.type_text(append_line("{id}", `"wait_ms":3600000`)) }
    process.signal(:term)
    wait(each(0..12) * 1ms)
    main_host().pause(1s)
    expect process.wait_for_exit(1m) == 143
    expect printed.acknowledged(process.stdout()).size == 1000
  })
}

test "a request that's sent during a burst keeps its deadline" with scenarios {
  with_live_run(process => {
    process.type_text(append_line("a", `"wait_ms":1000`))
    wait(500ms)
    set_disk_fault(:slow(2s))
    wait(500ms)
    process.type_text(append_line("b", `"wait_ms":5000`))
    wait(1s)
    set_disk_fault(:ok)
    wait(4s)
    expect read_file("data/log") == "ab"
  })
}

// Waits, and notes the deadline that each new acknowledgment implies, by the test's own clock.
fn watch_acks(process: HostProcess, length: Duration, edit deadlines: List<MonotonicTime>) {
  for _ in 0..length.ms() {
    wait(1ms)
    acks = process.stdout().lines().filter(line => line.starts_with("ack "))
    for ack in acks[deadlines.size..] {
      lateness = time.parse_duration(ack.cut_last(' ').1 else "") else panic("each save is late")
      durable_at = Clock.monotonic() - 1ms  // The simulation takes that long to wake the printer.
      deadlines.push(durable_at - lateness)
    }
  }
}

test "whenever a request is sent, it's saved, and its wait is counted from then" (seed: u64)
    with scenarios {
  sim.set_max_delay(0ms)
  with_live_run(process => {
    wait(1s)
    set_disk_fault(:slow(20ms))
    var rng = random.new(seed), asked = List<MonotonicTime>(), told = List<MonotonicTime>()
    for id in 0..8 {
      watch_acks(process, rng.below(3) * 10ms, edit told)
      wait_ms = rng.below(10)
      process.type_text(append_line("{id}", `"wait_ms":` + "{wait_ms}"))
      asked.push(Clock.monotonic() + wait_ms * 1ms)
    }

    if each(false, true) { process.close_input() } else { process.signal(:term) }
    watch_acks(process, 200ms, edit told)
    expect read_file("data/log") == "01234567" and process.exit_code() is not none
    expect told == asked
  })
}

test "after a signal, the last burst gets a minute" with scenarios {
  // Appending to a new file takes two syncs.
  (sync_time, saved) = each((29s, 1), (31s, 0))
  with_live_run(process => {
    process.type_text(append_line("a", `"wait_ms":3600000`))
    wait(1s)
    set_disk_fault(:slow(sync_time))
    exit_code = ask_to_stop(process)
    expect process.wait_for_exit(61s) == exit_code
    expect printed.acknowledged(process.stdout()).size == saved
  })
}

test "a further SIGINT ends the run without waiting for the burst" with scenarios {
  with_live_run(process => {
    process.type_text(append_line("a", `"wait_ms":3600000`))
    wait(1s)
    set_disk_fault(:slow(10s))
    for _ in 0..2 {
      process.signal(:int)
      wait(200ms)
    }

    expect process.wait_for_exit(1s) == 130 and printed.acknowledged(process.stdout()).is_empty()
  })
}

test "a run that ends in order leaves only the files that were asked for" with scenarios {
  with_live_run(process => {
    process.type_text(append_line("a", `"wait_ms":0`))
    wait(1s)
    if each(false, true) { process.close_input() } else { process.signal(:term) }
    _ = process.wait_for_exit(1s)
    expect files_on_disk() == ["data/log"]
  })
}

test "saves go on after the client stops reading acknowledgments" with scenarios {
  with_live_run(process => {
    process.close_output()
    for id in ["a", "b", "c"] {
      process.type_text(append_line(id, `"wait_ms":0`))
      wait(1s)
    }

    process.close_input()
    expect process.wait_for_exit(1s) == 1 and process.stderr().contains("output was lost")
    expect read_file("data/log") == "abc"
  })
}

test "a second run in the same folder is refused until the first is gone" with scenarios {
  with_live_run(process => {
    process.type_text(append_line("a", `"wait_ms":0`))
    wait(1s)
    second = append_line("b", `"wait_ms":0`)
    refused = run_command("run data", input: second)
    expect refused.exit_code == 2 and refused.stderr == "lull: data: it's busy\n"
    process.signal(:kill)
    expect process.wait_for_exit(1s) == 137
    expect run_command("run data", input: second).exit_code == 0
    expect read_file("data/log") == "ab"
  })
}
