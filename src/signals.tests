// A signal ends the input, and what's pending is saved.
import unix { SignalKind }
import server/scenarios {
  HostProcess, main_host, power_loss, read_file, run_command, set_disk_fault, start_command, wait,
}
import ./testing/printed
import ./testing/samples { append_line }
import ./testing/tool { with_live_run, with_tool }

// Sends one of the signals that ask a run to stop, and returns the exit code that it should have.
fn ask_to_stop(process: HostProcess) -> Int {
  (signal, exit_code) = each((SignalKind.hup, 129), (SignalKind.int, 130), (SignalKind.term, 143))
  process.signal(signal)
  exit_code
}

test "a signal saves what's pending, but not a request whose time hasn't come" with scenarios {
  with_live_run(process => {
    process.type_text(`{"id":"a","file":"state","replace":"x","wait_ms":3600000}` + "\n")

    // The run is waiting for input, for b's time, or for a burst that comes before b's time.
    if each(none, some(60_000), some(7_200_000)) is some(at_ms) {
      process.type_text(append_line("b", `"wait_ms":0,"at_ms":` + "{at_ms}"))
    }

    wait(1s)
    exit_code = ask_to_stop(process)
    expect process.wait_for_exit(1s) == exit_code
    power_loss()
    expect read_file("data/state") == "x" and read_file("data/log") is none
    expect printed.acknowledged(process.stdout()) == ["a"]
  })
}

test "a signal stops a replay at the time that it has reached" with scenarios {
  with_tool(() => {
    process = start_command("replay data")
    wait(1s)
    set_disk_fault(:slow(1s))
    for id in 0..9 {
      process.type_text(append_line("{id}", `"wait_ms":0,"at_ms":` + "{id}"))
    }

    wait(1s)
    exit_code = ask_to_stop(process)
    expect process.wait_for_exit(1m) == exit_code and read_file("data/log") == "0"
  })
}

test "a signal during a burst lets the burst finish" with scenarios {
  with_live_run(process => {
    process.type_text(`{"id":"a","file":"state","replace":"x","wait_ms":1000}` + "\n")
    process.type_text(append_line("b", `"wait_ms":1000,"after":["a"]`))
    wait(500ms)
    set_disk_fault(:slow(4s))
    wait(1s)
    exit_code = ask_to_stop(process)
    expect process.wait_for_exit(1m) == exit_code
    expect printed.acknowledged(process.stdout()) == ["a", "b"]
  })
}

test "a signal saves what was sent just before it, even during a burst" with scenarios {
  with_live_run(process => {
    process.type_text(append_line("a", `"wait_ms":1000`))
    wait(500ms)
    set_disk_fault(:slow(1s))
    wait(each(100ms, 1s))
    for id in 0..200 { process.type_text(append_line("{id}", `"wait_ms":3600000`)) }
    exit_code = ask_to_stop(process)
    expect process.wait_for_exit(1m) == exit_code
    expect printed.acknowledged(process.stdout()).size == 201
  })
}

test "what was sent before a signal is saved, whenever a busy machine stalls the run"
    with scenarios {
  with_live_run(process => {
    wait(1s)
    for id in 0..1000 { process.type_text(append_line("{id}", `"wait_ms":3600000`)) }
    process.signal(:term)
    wait(each(0..12) * 1ms)
    main_host().pause(1s)
    expect process.wait_for_exit(1m) == 143
    expect printed.acknowledged(process.stdout()).size == 1000
  })
}

test "a signal during settling doesn't lose what was sent before it" with scenarios {
  trace = samples.trace(["+l1", "+l2"])
  with_tool(() => {
    expect run_command("--resume run data", input: trace.lines()[0]).exit_code == 0
    set_disk_fault(:slow(1s))
    process = start_command("--resume run data")
    process.type_text(trace)
    wait(each(500ms, 2.5s))
    process.signal(:term)
    expect process.wait_for_exit(1m) == 143 and read_file("data/l") == "l1l2"
  })
}

test "after a signal, the last burst gets a minute" with scenarios {
  // Appending to a new file takes two syncs.
  (sync_time, saved) = each((29s, 1), (31s, 0))
  with_live_run(process => {
    process.type_text(append_line("a", `"wait_ms":3600000`))
    wait(1s)
    set_disk_fault(:slow(sync_time))
    exit_code = ask_to_stop(process)
    expect process.wait_for_exit(61s) == exit_code
    expect printed.acknowledged(process.stdout()).size == saved
  })
}

test "a further SIGINT ends the run without waiting for the burst" with scenarios {
  with_live_run(process => {
    process.type_text(append_line("a", `"wait_ms":3600000`))
    wait(1s)
    set_disk_fault(:slow(10s))
    for _ in 0..2 {
      process.signal(:int)
      wait(200ms)
    }

    expect process.wait_for_exit(1s) == 130 and printed.acknowledged(process.stdout()).is_empty()
  })
}
