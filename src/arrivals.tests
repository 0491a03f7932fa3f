// When requests arrive and when they're saved, on the clock, with a client that keeps its pipe
// open.
import random
import sim
import time
import server/scenarios { HostProcess, read_file, set_disk_fault, wait }
import ./testing/printed
import ./testing/samples { append_line }
import ./testing/tool { with_live_run }

test "a save waits as long as it can, and repeated changes don't postpone it" with scenarios {
  with_live_run(process => {
    for id in 1..=4 {
      process.type_text(append_line("{id}", `"wait_ms":5000`))
      wait(1.2s)
    }

    expect read_file("data/log") is none and process.stdout() == ""
    wait(200ms)
    expect read_file("data/log") == "1234"
    expect process.stdout().ends_with("ack 1\nack 2\nack 3\nack 4\n")
  })
}

test "half a line neither delays a burst nor gets lost" with scenarios {
  with_live_run(process => {
    second = append_line("b", `"wait_ms":0,"after":["a"]`)
    process.type_text(append_line("a", `"wait_ms":1000`) + second[..20])
    wait(1s)
    expect read_file("data/log") == "a"
    process.type_text(second[20..])
    wait(50ms)
    expect read_file("data/log") == "ab"
  })
}

test "a request with a time is held until then" with scenarios {
  with_live_run(process => {
    process.type_text(
      append_line("a", `"wait_ms":1000`) + append_line("b", `"at_ms":60000,"wait_ms":0`)
    )
    wait(59s)
    expect read_file("data/log") == "a"
    wait(1.05s)
    expect read_file("data/log") == "ab"
  })
}

test "requests that are already overdue share one burst" with scenarios {
  with_live_run(process => {
    wait(1s)
    process.type_text(
      append_line("a", `"at_ms":1,"wait_ms":0`) + append_line("b", `"at_ms":2,"wait_ms":0`)
    )
    wait(50ms)
    expect read_file("data/log") == "ab" and process.stdout().count("burst") == 1
  })
}

test "the end of the input flushes at once" with scenarios {
  with_live_run(process => {
    process.type_text(append_line("a", `"wait_ms":3600000`))
    process.close_input()
    expect process.wait_for_exit(1s) == 0
    expect read_file("data/log") == "a" and printed.acknowledged(process.stdout()) == ["a"]
  })
}

test "a save that a slow disk makes late is reported as late" with scenarios {
  with_live_run(process => {
    process.type_text(append_line("a", `"wait_ms":1000`))
    wait(500ms)
    set_disk_fault(:slow(1s))
    wait(10s)
    expect process.stdout().contains("ack a late by ")
    process.close_input()
    expect process.wait_for_exit(1s) == 0
  })
}

// Waits until the output has this text, and returns how long that took, to the millisecond.
fn time_until_printed(process: HostProcess, text: Str) -> Duration {
  var waited = 0s
  while not process.stdout().contains(text) {
    expect waited < 5s
    wait(1ms)
    waited += 1ms
  }

  waited
}

test "each request is told exactly how late it was, by its own deadline" with scenarios {
  sim.set_max_delay(0ms)
  sync_time = each(10ms, 48ms, 49ms, 300ms)
  with_live_run(process => {
    process.type_text(append_line("a", `"at_ms":0,"wait_ms":1000`))
    process.type_text(append_line("b", `"at_ms":0,"wait_ms":1200`))
    wait(800ms)
    set_disk_fault(:slow(sync_time))
    _ = time_until_printed(process, "burst at 900ms")
    durable_at = 900ms + time_until_printed(process, "ack b")
    for (id, deadline) in [("a", 1s), ("b", 1.2s)] {
      lateness = if durable_at > deadline { " late by {durable_at - deadline}" } else { "" }
      expect process.stdout().contains("ack {id}{lateness}\n")
    }
  })
}

test "a request that's sent during a burst keeps its deadline" with scenarios {
  with_live_run(process => {
    process.type_text(append_line("a", `"wait_ms":1000`))
    wait(500ms)
    set_disk_fault(:slow(2s))
    wait(500ms)
    process.type_text(append_line("b", `"wait_ms":5000`))
    wait(1s)
    set_disk_fault(:ok)
    wait(4s)
    expect read_file("data/log") == "ab"
  })
}

// Waits, and notes the deadline that each new acknowledgment implies, by the test's own clock.
fn watch_acks(process: HostProcess, length: Duration, edit deadlines: List<MonotonicTime>) {
  for _ in 0..length.ms() {
    wait(1ms)
    acks = process.stdout().lines().filter(line => line.starts_with("ack "))
    for ack in acks[deadlines.size..] {
      lateness = time.parse_duration(ack.cut_last(' ').1 else "") else panic("each save is late")
      durable_at = Clock.monotonic() - 1ms  // The simulation takes that long to wake the printer.
      deadlines.push(durable_at - lateness)
    }
  }
}

test "whenever a request is sent, it's saved, and its wait is counted from then" (seed: u64)
    with scenarios {
  sim.set_max_delay(0ms)
  with_live_run(process => {
    wait(1s)
    set_disk_fault(:slow(20ms))
    var rng = random.new(seed), asked = List<MonotonicTime>(), told = List<MonotonicTime>()
    for id in 0..8 {
      watch_acks(process, rng.below(3) * 10ms, edit told)
      wait_ms = rng.below(10)
      process.type_text(append_line("{id}", `"wait_ms":` + "{wait_ms}"))
      asked.push(Clock.monotonic() + wait_ms * 1ms)
    }

    if each(false, true) { process.close_input() } else { process.signal(:term) }
    watch_acks(process, 200ms, edit told)
    expect read_file("data/log") == "01234567" and process.exit_code() is not none
    expect told == asked
  })
}
