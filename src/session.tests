// Kills the real main, cuts its power and fails its disk, at each of its file operations.
import sim
import server/scenarios {
  main_host, power_loss, read_file, read_file_bytes, run_command, start_command, wait,
}
import ./changes { Change }
import ./testing/model { Files }
import ./requests { Request }
import ./testing/samples
import ./testing/printed
import ./testing/neighbor { Action }
import ./testing/tool { files_on_disk, on_disk, with_tool }

// Two bursts with shared syncs, joined appends, a cycle, a new folder, and a write that needs a
// later one.
fn workload() -> List<Request> {
  first = ["i1", "a1", "+l1 a1", "+l2", "a2 l2", "b1", "p1", "i2 p1"]
  second = ["+l3 i2", "b2 l3", "+b3", "+l4 b3"]
  var requests = first.map(shorthand => samples.request(shorthand))
  for shorthand in second {
    requests.push(Request { ..samples.request(shorthand), arrival: 1m })
  }

  for edit request in requests {
    if request.file == "p" { request.file = "photos/new/p" }
  }

  requests
}

// Each file's latest whole version. What follows it can only be part of an append whose
// dependencies are visible. After a power cut that part may be garbled.
fn whole_versions(requests: [Request], disk: Files, may_be_garbled: Bool) -> Files {
  var files: Files = Map(), begun = List<Request>()
  for file, contents in disk {
    history = requests.filter(request => request.file == file)
    var version = 0, size = 0
    for count in 1..=history.size {
      whole = copy model.saved_immediately(history[..count])[file]
      if not contents.starts_with(whole) { continue }
      (version, size) = (count, whole.size)
      files[file] = whole
    }

    if version > 0 and size == contents.size { continue }
    next = history[version]
    expect next.change.kind is :append
    expect may_be_garbled or next.change.bytes.starts_with(contents[size..])
    begun.push(next)
  }

  shown = model.visible(requests, files)
  for request in begun { expect request.after.all(id => shown.has(id)) }
  files
}

fn expect_safe(requests: [Request], disk: Files, acknowledged: [Text], may_be_garbled: Bool) {
  files = whole_versions(requests, disk, may_be_garbled)
  model.expect_dependencies_visible(requests, files)
  shown = model.visible(requests, files)
  expect acknowledged.all(id => shown.has(id))
}

// After a write fails, the run has to acknowledge every request so far, apart from that write's and
// those that need one of them. It mustn't even try those.
fn expect_rest_saved(requests: [Request], output: Str) {
  acknowledged = printed.acknowledged(output)
  tried = printed.writes(output).map(write => write.ids)
  count = printed.bursts(output).sum(burst => burst.request_count)
  for at, request in requests {
    writes = tried.filter(ids => ids.has(request.id))
    has_needs =
      model.needs_of(requests, at).all(id => acknowledged.has(id) or writes.any(ids => ids.has(id)))
    expect writes.size == if at < count and has_needs { 1 } else { 0 }
    expect writes.size == 1 or not acknowledged.has(request.id)
  }
}

// Returns the ids that were acknowledged.
fn replay(requests: [Request], options: Str = "") -> List<Text> {
  ended = run_command("replay data {options}", input: model.trace_of(requests))
  acknowledged = printed.acknowledged(ended.stdout)
  expect ended.exit_code != 0 or acknowledged.size == requests.size
  if ended.exit_code == 1 and not ended.stderr.contains("output was lost") {
    expect_rest_saved(requests, ended.stdout)
  }

  acknowledged
}

fn expect_safe_after_kills(requests: [Request]) {
  with_tool(() => {
    acknowledged = simulate(except: [:power_loss], () => replay(requests))
    expect_safe(requests, on_disk(requests), acknowledged, may_be_garbled: false)
  })
}

fn expect_safe_after_power_cuts(requests: [Request]) {
  with_tool(() => {
    acknowledged = simulate(() => replay(requests))
    power_loss()
    expect_safe(requests, on_disk(requests), acknowledged, may_be_garbled: true)
  })
}

test "after a kill or a disk error, dependencies and acknowledged saves are visible"
    with scenarios {
  expect_safe_after_kills(workload())
}

test "after a power cut, dependencies and acknowledged saves are visible" with scenarios {
  expect_safe_after_power_cuts(workload())
}

test "a generated workload is safe from kills and disk errors" (seed: u64) with scenarios {
  set_time_limit(120s)
  expect_safe_after_kills(model.drawn_requests(seed, 14, 1s))
}

test "a generated workload is safe from power cuts" (seed: u64) with scenarios {
  set_time_limit(120s)
  expect_safe_after_power_cuts(model.drawn_requests(seed, 14, 1s))
}

test "files that can't be written cost only the requests that need them" (seed: u64)
    with scenarios {
  requests = model.drawn_requests(seed, 30, 1s).map(request => Request { ..request, arrival: 0s })
  last_blocked = each("a", "b")
  var savable = List<Request>()
  for at, request in requests {
    has_needs = model.needs_of(requests, at).all(id => savable.any(saved => saved.id == id))
    if has_needs and request.file > last_blocked { savable.push(request) }
  }

  with_tool(() => {
    for file in ["a", last_blocked] { scenarios.write_file("data/{file}/in the way", "") }
    expect replay(requests).sorted() == savable.map(request => request.id).sorted()
    power_loss()
    expect on_disk(requests) == model.saved_immediately(savable)
  })
}

test "what's saved after a failed write is safe from kills and power cuts" with scenarios {
  requests = ["d1", "+o1 d1", "i1 o1", "p1", "d2 p1", "+d3", "+o2 d3", "i2 o2"].map(
    shorthand => samples.request(shorthand)
  )
  with_tool(files: [("data/p/in the way", "")], () => {
    acknowledged = simulate(() => replay(requests))
    power_loss()
    expect_safe(requests, on_disk(requests), acknowledged, may_be_garbled: true)
  })
}

// What an earlier run left, as requests that have already been saved.
fn as_requests(left: Files) -> List<Request> {
  left.map((file, bytes) => {
    Request { id: "left:{file}", file, change: Change { kind: :replace, bytes } }
  })
}

// Requests for a run of their own, which can't name those of an earlier run.
fn standing_alone(requests: [Request]) -> List<Request> {
  ids = Set.of(requests.map(request => request.id))
  requests.map(request => Request { ..request, after: request.after.filter(id => ids.has(id)) })
}

// Interrupts a first run, and then has a second one save what `choose_second` picks, given the ids
// that were acknowledged. The power may stay on until after that, so that the second run builds on
// names and bytes that the first never synced.
fn expect_second_run_lasts(first: [Request], choose_second: fn([Text]) -> List<Request>) {
  except: List<sim.FaultKind> = if each(true, false) { [:power_loss] } else { [] }
  with_tool(() => {
    acknowledged = simulate(except: except, () => replay(first))
    left = on_disk(first)
    second = choose_second(acknowledged)
    expect simulate(only: [], () => replay(second)).size == second.size
    power_loss()

    expected = model.saved_immediately(as_requests(left) + second)
    var disk = on_disk(first)
    for request in second {
      expect read_file_bytes("data/{request.file}") == expected[request.file]
      _ = disk.swap_remove(request.file)
      if left.get(request.file) is some(contents) { disk[request.file] = contents }
    }

    // With the second run's changes set aside, the first run's promises still hold.
    expect_safe(first, disk, acknowledged, may_be_garbled: true)
  })
}

test "a second run saves what an interrupted one didn't acknowledge" with scenarios {
  first = workload()
  expect_second_run_lasts(first, acknowledged => {
    standing_alone(first.filter(request => not acknowledged.has(request.id)))
  })
}

// With just one request, no other write's sync can make up for one that it leaves out.
test "a second run's only save lasts, whatever the first run left" with scenarios {
  file = each("a", "x/y/a")
  (first, second) = (samples.request(each("a1", "+a1")), samples.request(each("a2", "+a2")))
  expect_second_run_lasts([Request { ..first, file }], _ => [Request { ..second, file }])
}

test "a second run's saves last, on generated workloads" (seed: u64) with scenarios {
  set_time_limit(120s)
  requests = model.drawn_requests(seed, 9, 1s)
  expect_second_run_lasts(requests[..6], _ => standing_alone(requests[6..]))
}

test "an append lasts, though the last run could neither sync its own nor cut it off"
    with scenarios {
  faults = "error(Disk.sync_yielding, 2, failed(other)), error(Disk.size, 2, failed(other))"
  with_tool(() => {
    first = [samples.request("+a1")]
    expect simulate(except: [:power_loss], replay: faults, () => replay(first)).is_empty()
    main_host().edit_disk(disk => disk.lose_added_bytes())
    expect replay([samples.request("+a2")]) == ["a2"]
    power_loss()
    expect read_file_bytes("data/a") == "a1a2"
  })
}

// The first run is killed between bursts, so the second has to copy the log that it marked.
test "a second run that's interrupted too loses nothing of the first's, or of its own"
    with scenarios {
  first = ["a1", "+l1 a1", "b1 l1"].map(shorthand => samples.request(shorthand))
  second = ["b2", "+l2 b2", "a2 l2"].map(shorthand => samples.request(shorthand))
  with_tool(() => {
    process = start_command("run data")
    process.type_text(model.trace_of(first))
    wait(1s)
    process.signal(:kill)
    expect process.wait_for_exit(1s) == 137
    earlier = printed.acknowledged(process.stdout())
    expect earlier.size == first.size

    acknowledged = earlier + simulate(() => replay(second))
    power_loss()
    expect_safe(first + second, on_disk(second), acknowledged, may_be_garbled: true)
  })
}

test "the next replacement of a file clears away what a kill left of the last" with scenarios {
  with_tool(() => {
    _ = simulate(() => replay([samples.request("a1")]))
    expect replay([samples.request("a2")]) == ["a2"]
    expect files_on_disk() == ["data/a"]
  })
}

test "an acknowledged append lasts, whenever another program adds to its log or moves it"
    with scenarios {
  (action, operation) = (each(Action.append, :move), each(1..=50))
  with_tool(files: [("data/l", "0")], () => {
    (acknowledged, other) = sim.pause_at_file_operation(
      operation,
      1m,
      () => replay([samples.request("+l1")]),
      _ => {
        neighbor.run(action, "data/l")
        if action is :append { neighbor.run(:sync, "data/l") }
        true
      },
    )

    power_loss()
    if operation == 50 { expect other is none }  // So no operation was left out.
    contents = (read_file("data/l.1") else "") + (read_file("data/l") else "")
    if action is :append and other is not none {
      expect acknowledged == ["l1"] and contents is "0+l1" | "0l1+"
    } else {
      expect acknowledged.is_empty() or contents == "0l1"
    }
  })
}

test "after any fault, a linked file's other names have none of its appends" with scenarios {
  left = as_requests(Map.of(["l", "sub/m", "n"], file => ("{file}", copy "0".bytes)))
  requests = [
    samples.request("+l1"),
    Request { ..samples.request("+m1"), file: "sub/m" },
    samples.request("+n1 l1"),
  ]

  with_tool(files: [("data/l", "0"), ("data/n", "0")], () => {
    neighbor.run(:mkdir, "data/sub")
    neighbor.run(:link, "data/l", "data/sub/m")
    neighbor.run(:link, "data/n", "backup")
    neighbor.run(:sync_tree, ".")
    acknowledged = simulate(() => replay(requests))
    power_loss()
    for file in ["data/l", "data/n"] { neighbor.run(:unshare, file) }
    expect read_file("backup") == "0"
    expect read_file("data/l") != "0m1" and read_file("data/sub/m") != "0l1"
    kept = left.map(request => request.id) + acknowledged
    expect_safe(left + requests, on_disk(requests), kept, may_be_garbled: true)
  })
}

// Settles the folder, and then sends again everything, or just what wasn't acknowledged. The power
// stays on until after settling, so that it has to make durable whatever it keeps.
fn expect_resumes(requests: [Request], acknowledged: [Text], sends_all: Bool) {
  settling = run_command("--resume replay data")
  expect settling.exit_code == 0 and settling.stdout.lines().size == 4
  power_loss()
  settled = on_disk(requests)

  again = requests.filter(request => sends_all or not acknowledged.has(request.id))
  second = run_command("--resume replay data", input: model.trace_of(again))
  expect second.exit_code == 0 and printed.acknowledged(second.stdout).size == again.size

  // Just the remembered requests showed, each whole, and they had all that they need.
  saved = requests.filter(request => {
    not again.has(request) or second.stdout.contains("ack {request.id} already saved")
  })

  ids = saved.map(request => request.id)
  expect settled == model.saved_immediately(saved) and acknowledged.all(id => ids.has(id))
  for at, request in requests {
    if ids.has(request.id) { expect model.needs_of(requests, at).all(id => ids.has(id)) }
  }

  power_loss()
  expect on_disk(requests) == model.saved_immediately(requests)
  expect run_command("forget data").stdout == "forgot {requests.size} requests\n"
}

fn expect_resumes_after_any_fault(requests: [Request], cuts_power: Bool, sends_all: Bool) {
  except: List<sim.FaultKind> = if cuts_power { [] } else { [:power_loss] }
  with_tool(() => {
    acknowledged = simulate(except: except, () => replay(requests, "--resume"))
    expect_resumes(requests, acknowledged, sends_all)
  })
}

test "after any fault, resuming leaves the files as one run would have" with scenarios {
  set_time_limit(120s)
  expect_resumes_after_any_fault(workload(), each(true, false), each(true, false))
}

test "a generated workload can be resumed after any fault" (
  seed: u64,
  cuts_power: Bool,
  sends_all: Bool,
) with scenarios {
  set_time_limit(120s)
  expect_resumes_after_any_fault(model.drawn_requests(seed, 8, 1s), cuts_power, sends_all)
}

// With so few requests, every fault is tried, and no other write's sync can make up for a lost one.
test "a run that builds on a record can be resumed after any fault" with scenarios {
  set_time_limit(120s)
  requests = [samples.request("+a1"), samples.request(each("+a2", "a2", "+b1", "b1"))]
  except: List<sim.FaultKind> = if each(true, false) { [:power_loss] } else { [] }
  with_tool(() => {
    earlier = replay(requests[..1], "--resume")
    later = simulate(except: except, () => replay(requests[1..], "--resume"))
    expect_resumes(requests, earlier + later, sends_all: true)
  })
}

test "what a resumed run acknowledges stays remembered, whatever becomes of its files"
    with scenarios {
  requests = [samples.request("a1"), samples.request("+l1 a1")]
  with_tool(() => {
    _ = simulate(except: [:power_loss], () => replay(requests, "--resume"))
    expect replay(requests, "--resume").size == 2
    power_loss()
    expect on_disk(requests) == model.saved_immediately(requests)
    for file in ["a", "l"] { scenarios.write_file("data/{file}", "something else") }
    again = run_command("--resume replay data", input: model.trace_of(requests))
    expect again.stdout.starts_with("ack a1 already saved\nack l1 already saved\n")
  })
}

// The power stays on between the runs, so the second finds names and bytes that were never synced.
test "replacing a file with what an interrupted run left lasts, with --skip-same" with scenarios {
  first = [Request { ..samples.request(each("a1", "+a1")), file: each("a", "x/y/a") }]
  options = each("--skip-same", "--skip-same --resume")
  with_tool(() => {
    _ = simulate(except: [:power_loss], () => replay(first))
    left = on_disk(first)
    expect replay(as_requests(left), options).size == left.size
    power_loss()
    expect on_disk(first) == left
  })
}

// The first request's file was put there by another program, which synced nothing.
fn with_unsynced_match(scene: fn([Request])) {
  requests = [Request { ..samples.request("a1"), file: "x/y/a" }, samples.request("+l1 a1")]
  with_tool(() => {
    neighbor.run(:mkdir, "data/x/y")
    neighbor.run(:save_unsynced, "data/x/y/a", "a1")
    scene(requests)
  })
}

test "after any fault, a kept file lasts if it was acknowledged, or if what needs it shows"
    with scenarios {
  with_unsynced_match(requests => {
    acknowledged = simulate(() => replay(requests, "--skip-same"))
    power_loss()
    if acknowledged.has("a1") or read_file("data/l") is not none {
      expect read_file("data/x/y/a") == "a1"
    }
  })
}

test "a file that one run failed to keep lasts once the next has acknowledged it" with scenarios {
  with_unsynced_match(requests => {
    _ = simulate(except: [:power_loss], () => replay(requests[..1], "--skip-same"))
    expect replay(requests[..1], "--skip-same") == ["a1"]
    power_loss()
    expect read_file("data/x/y/a") == "a1"
  })
}

test "a run whose file already matches can be resumed after a kill or a disk error" with scenarios {
  set_time_limit(120s)
  options = each("--skip-same --resume", "--resume")
  with_unsynced_match(requests => {
    _ = simulate(except: [:power_loss], () => replay(requests, options))
    expect replay(requests, options).size == 2
    power_loss()
    expect on_disk(requests) == model.saved_immediately(requests)
  })
}

test "a kept file's requests stay remembered, and settling leaves it alone" with scenarios {
  set_time_limit(120s)
  requests = [samples.request("a1"), samples.request("+l1 a1")]
  with_tool(files: [("data/a", "a1")], () => {
    identity = neighbor.show("data/a")
    command = "--skip-same --resume replay data"
    output = simulate(() => run_command(command, input: model.trace_of(requests)).stdout)
    again = run_command(command, input: model.trace_of(requests))
    expect again.exit_code == 0
    expect printed.acknowledged(output).all(id => again.stdout.contains("ack {id} already saved"))

    // A fault in reading or syncing the file has it replaced.
    if output.contains(`keep "a"`) { expect neighbor.show("data/a") == identity }

    power_loss()
    expect on_disk(requests) == model.saved_immediately(requests)
  })
}
