// Kills the real main, cuts its power and fails its disk, at each of its file operations.
import server/scenarios { power_loss, read_file_bytes, run_command }
import ./main as program
import ./model { Files }
import ./requests { Request }
import ./samples

// Two bursts with shared syncs, joined appends, a cycle, a new folder, and a write that needs a
// later one.
fn workload() -> List<Request> {
  first = ["i1", "a1", "+l1 a1", "+l2", "a2 l2", "b1", "p1", "i2 p1"]
  second = ["+l3 i2", "b2 l3", "+b3", "+l4 b3"]
  var requests = first.map(shorthand => samples.request(shorthand))
  for shorthand in second {
    requests.push(Request { ..samples.request(shorthand), arrival: 1m })
  }

  for edit request in requests {
    if request.file == "p" { request.file = "photos/new/p" }
  }

  requests
}

// Each file's latest whole version. What follows it can only be part of an append whose
// dependencies are visible. After a power cut that part may be garbled.
fn whole_versions(requests: [Request], may_be_garbled: Bool) -> Files {
  var files: Files = Map(), begun = List<Request>()
  for file in model.saved_immediately(requests).keys() {
    contents = read_file_bytes("data/{file}") else continue
    history = requests.filter(request => request.file == file)
    var version = 0, size = 0
    for count in 1..=history.size {
      whole = copy model.saved_immediately(history[..count])[file]
      if not contents.starts_with(whole) { continue }
      (version, size) = (count, whole.size)
      files[file] = whole
    }

    if version > 0 and size == contents.size { continue }
    next = history[version]
    expect next.change.kind is :append
    expect may_be_garbled or next.change.bytes.starts_with(contents[size..])
    begun.push(next)
  }

  shown = model.visible(requests, files)
  for request in begun { expect request.after.all(id => shown.has(id)) }
  files
}

fn expect_safe(requests: [Request], output: Str, may_be_garbled: Bool) {
  files = whole_versions(requests, may_be_garbled)
  model.expect_dependencies_visible(requests, files)
  shown = model.visible(requests, files)
  expect model.acknowledged(output).all(id => shown.has(id))
}

test "after a kill or a disk error, dependencies and acknowledged saves are visible"
    with scenarios {
  requests = workload()
  scenarios.run(program.main, autostart: false, () => {
    replay = simulate(
      except: [:power_loss],
      () => run_command("replay data", input: model.trace_of(requests)),
    )
    expect_safe(requests, replay.stdout, may_be_garbled: false)
    expect replay.exit_code != 0 or model.acknowledged(replay.stdout).size == requests.size
  })
}

test "after a power cut, dependencies and acknowledged saves are visible" with scenarios {
  requests = workload()
  scenarios.run(program.main, autostart: false, () => {
    replay = simulate(() => run_command("replay data", input: model.trace_of(requests)))
    power_loss()
    expect_safe(requests, replay.stdout, may_be_garbled: true)
  })
}
