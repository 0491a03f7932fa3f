// Kills the real main, cuts its power and fails its disk, at each of its file operations.
import sim
import server/scenarios { main_host, power_loss, read_file, read_file_bytes, run_command }
import ./requests { Request }
import ./testing/model
import ./testing/neighbor { Action }
import ./testing/printed
import ./testing/safety { as_requests, expect_safe, replay, workload }
import ./testing/samples
import ./testing/tool { on_disk, with_tool }

test "an append lasts, though the last run could neither sync its own nor cut it off"
    with scenarios {
  faults = "error(Disk.sync_yielding, 2, failed(other)), error(Disk.size, 2, failed(other))"
  with_tool(() => {
    first = [samples.request("+a1")]
    expect simulate(except: [:power_loss], replay: faults, () => replay(first)).is_empty()
    main_host().edit_disk(disk => disk.lose_added_bytes())
    expect replay([samples.request("+a2")]) == ["a2"]
    power_loss()
    expect read_file_bytes("data/a") == "a1a2"
  })
}

test "an acknowledged append lasts, whenever another program adds to its log or moves it"
    with scenarios {
  (action, operation) = (each(Action.append, :move), each(1..=50))
  with_tool(files: [("data/l", "0")], () => {
    (acknowledged, other) = sim.pause_at_file_operation(
      operation,
      1m,
      () => replay([samples.request("+l1")]),
      _ => {
        neighbor.run(action, "data/l")
        if action is :append { neighbor.run(:sync, "data/l") }
        true
      },
    )

    power_loss()
    if operation == 50 { expect other is none }  // So no operation was left out.
    contents = (read_file("data/l.1") else "") + (read_file("data/l") else "")
    if action is :append and other is not none {
      expect acknowledged == ["l1"] and contents is "0+l1" | "0l1+"
    } else {
      expect acknowledged.is_empty() or contents == "0l1"
    }
  })
}

test "after any fault, a linked file's other names have none of its appends" with scenarios {
  left = as_requests(Map.of(["l", "sub/m", "n"], file => ("{file}", copy "0".bytes)))
  requests = [
    samples.request("+l1"),
    Request { ..samples.request("+m1"), file: "sub/m" },
    samples.request("+n1 l1"),
  ]

  with_tool(files: [("data/l", "0"), ("data/n", "0")], () => {
    neighbor.run(:mkdir, "data/sub")
    neighbor.run(:link, "data/l", "data/sub/m")
    neighbor.run(:link, "data/n", "backup")
    neighbor.run(:sync_tree, ".")
    acknowledged = simulate(() => replay(requests))
    power_loss()
    for file in ["data/l", "data/n"] { neighbor.run(:unshare, file) }
    expect read_file("backup") == "0"
    expect read_file("data/l") != "0m1" and read_file("data/sub/m") != "0l1"
    kept = left.map(request => request.id) + acknowledged
    expect_safe(left + requests, on_disk(requests), kept, may_be_garbled: true)
  })
}

// Settles the folder, and then sends again everything, or just what wasn't acknowledged. The power
// stays on until after settling, so that it has to make durable whatever it keeps.
fn expect_resumes(requests: [Request], acknowledged: [Text], sends_all: Bool) {
  settling = run_command("--resume replay data")
  expect settling.exit_code == 0 and settling.stdout.lines().size == 4
  power_loss()
  settled = on_disk(requests)

  again = requests.filter(request => sends_all or not acknowledged.has(request.id))
  second = run_command("--resume replay data", input: model.trace_of(again))
  expect second.exit_code == 0 and printed.acknowledged(second.stdout).size == again.size

  // Just the remembered requests showed, each whole, and they had all that they need.
  saved = requests.filter(request => {
    not again.has(request) or second.stdout.contains("ack {request.id} already saved")
  })

  ids = saved.map(request => request.id)
  expect settled == model.saved_immediately(saved) and acknowledged.all(id => ids.has(id))
  for at, request in requests {
    if ids.has(request.id) { expect model.needs_of(requests, at).all(id => ids.has(id)) }
  }

  power_loss()
  expect on_disk(requests) == model.saved_immediately(requests)
  expect run_command("forget data").stdout == "forgot {requests.size} requests\n"
}

fn expect_resumes_after_any_fault(requests: [Request], cuts_power: Bool, sends_all: Bool) {
  except: List<sim.FaultKind> = if cuts_power { [] } else { [:power_loss] }
  with_tool(() => {
    acknowledged = simulate(except: except, () => replay(requests, "--resume"))
    expect_resumes(requests, acknowledged, sends_all)
  })
}

test "after any fault, resuming leaves the files as one run would have" with scenarios {
  set_time_limit(120s)
  expect_resumes_after_any_fault(workload(), each(true, false), each(true, false))
}

test "a generated workload can be resumed after any fault" (
  seed: u64,
  cuts_power: Bool,
  sends_all: Bool,
) with scenarios {
  set_time_limit(120s)
  expect_resumes_after_any_fault(model.drawn_requests(seed, 8, 1s), cuts_power, sends_all)
}

// With so few requests, every fault is tried, and no other write's sync can make up for a lost one.
test "a run that builds on a record can be resumed after any fault" with scenarios {
  set_time_limit(120s)
  requests = [samples.request("+a1"), samples.request(each("+a2", "a2", "+b1", "b1"))]
  except: List<sim.FaultKind> = if each(true, false) { [:power_loss] } else { [] }
  with_tool(() => {
    earlier = replay(requests[..1], "--resume")
    later = simulate(except: except, () => replay(requests[1..], "--resume"))
    expect_resumes(requests, earlier + later, sends_all: true)
  })
}

test "what a resumed run acknowledges stays remembered, whatever becomes of its files"
    with scenarios {
  requests = [samples.request("a1"), samples.request("+l1 a1")]
  with_tool(() => {
    _ = simulate(except: [:power_loss], () => replay(requests, "--resume"))
    expect replay(requests, "--resume").size == 2
    power_loss()
    expect on_disk(requests) == model.saved_immediately(requests)
    for file in ["a", "l"] { scenarios.write_file("data/{file}", "something else") }
    again = run_command("--resume replay data", input: model.trace_of(requests))
    expect again.stdout.starts_with("ack a1 already saved\nack l1 already saved\n")
  })
}
