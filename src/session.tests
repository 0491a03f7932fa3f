// Kills the real main, cuts its power and fails its disk, at each of its file operations.
import server/scenarios { power_loss, read_file_bytes, run_command }
import ./main as program
import ./model { Files }
import ./requests { Request }
import ./samples

// Two bursts with shared syncs, joined appends, a cycle, a new folder, and a write that needs a
// later one.
fn workload() -> List<Request> {
  first = ["i1", "a1", "+l1 a1", "+l2", "a2 l2", "b1", "p1", "i2 p1"]
  second = ["+l3 i2", "b2 l3", "+b3", "+l4 b3"]
  var requests = first.map(shorthand => samples.request(shorthand))
  for shorthand in second {
    requests.push(Request { ..samples.request(shorthand), arrival: 1m })
  }

  for edit request in requests {
    if request.file == "p" { request.file = "photos/new/p" }
  }

  requests
}

fn on_disk(requests: [Request]) -> Files {
  var files: Files = Map()
  for request in requests {
    if read_file_bytes("data/{request.file}") is some(contents) { files[request.file] = contents }
  }

  files
}

// Each file's latest whole version. What follows it can only be part of an append whose
// dependencies are visible. After a power cut that part may be garbled.
fn whole_versions(requests: [Request], disk: Files, may_be_garbled: Bool) -> Files {
  var files: Files = Map(), begun = List<Request>()
  for file, contents in disk {
    history = requests.filter(request => request.file == file)
    var version = 0, size = 0
    for count in 1..=history.size {
      whole = copy model.saved_immediately(history[..count])[file]
      if not contents.starts_with(whole) { continue }
      (version, size) = (count, whole.size)
      files[file] = whole
    }

    if version > 0 and size == contents.size { continue }
    next = history[version]
    expect next.change.kind is :append
    expect may_be_garbled or next.change.bytes.starts_with(contents[size..])
    begun.push(next)
  }

  shown = model.visible(requests, files)
  for request in begun { expect request.after.all(id => shown.has(id)) }
  files
}

fn expect_safe(requests: [Request], disk: Files, acknowledged: [Text], may_be_garbled: Bool) {
  files = whole_versions(requests, disk, may_be_garbled)
  model.expect_dependencies_visible(requests, files)
  shown = model.visible(requests, files)
  expect acknowledged.all(id => shown.has(id))
}

// Returns the ids that were acknowledged.
fn replay(requests: [Request]) -> List<Text> {
  ended = run_command("replay data", input: model.trace_of(requests))
  acknowledged = model.acknowledged(ended.stdout)
  expect ended.exit_code != 0 or acknowledged.size == requests.size
  acknowledged
}

fn expect_safe_after_kills(requests: [Request]) {
  scenarios.run(program.main, autostart: false, () => {
    acknowledged = simulate(except: [:power_loss], () => replay(requests))
    expect_safe(requests, on_disk(requests), acknowledged, may_be_garbled: false)
  })
}

fn expect_safe_after_power_cuts(requests: [Request]) {
  scenarios.run(program.main, autostart: false, () => {
    acknowledged = simulate(() => replay(requests))
    power_loss()
    expect_safe(requests, on_disk(requests), acknowledged, may_be_garbled: true)
  })
}

test "after a kill or a disk error, dependencies and acknowledged saves are visible"
    with scenarios {
  expect_safe_after_kills(workload())
}

test "after a power cut, dependencies and acknowledged saves are visible" with scenarios {
  expect_safe_after_power_cuts(workload())
}

test "a generated workload is safe from kills and disk errors" (seed: u64) with scenarios {
  expect_safe_after_kills(model.drawn_requests(seed, 14, 1s))
}

test "a generated workload is safe from power cuts" (seed: u64) with scenarios {
  expect_safe_after_power_cuts(model.drawn_requests(seed, 14, 1s))
}
