// Runs workloads that may be interrupted, and checks what they leave against the spec's rules.
import server/scenarios { run_command }
import ../changes { Change }
import ../requests { Request }
import ./model { Files }
import ./printed
import ./samples

// Two bursts with shared syncs, joined appends, a cycle, a new folder, and a write that needs a
// later one.
pub fn workload() -> List<Request> {
  first = ["i1", "a1", "+l1 a1", "+l2", "a2 l2", "b1", "p1", "i2 p1"]
  second = ["+l3 i2", "b2 l3", "+b3", "+l4 b3"]
  var requests = first.map(shorthand => samples.request(shorthand))
  for shorthand in second {
    requests.push(Request { ..samples.request(shorthand), arrival: 1m })
  }

  for edit request in requests {
    if request.file == "p" { request.file = "photos/new/p" }
  }

  requests
}

// Each file's latest whole version. What follows it can only be part of an append whose
// dependencies are visible. After a power cut that part may be garbled.
fn whole_versions(requests: [Request], disk: Files, may_be_garbled: Bool) -> Files {
  var files: Files = Map(), begun = List<Request>()
  for file, contents in disk {
    history = requests.filter(request => request.file == file)
    var version = 0, size = 0
    for count in 1..=history.size {
      whole = copy model.saved_immediately(history[..count])[file]
      if not contents.starts_with(whole) { continue }
      (version, size) = (count, whole.size)
      files[file] = whole
    }

    if version > 0 and size == contents.size { continue }
    next = history[version]
    expect next.change.kind is :append
    expect may_be_garbled or next.change.bytes.starts_with(contents[size..])
    begun.push(next)
  }

  shown = model.visible(requests, files)
  for request in begun { expect request.after.all(id => shown.has(id)) }
  files
}

pub fn expect_safe(requests: [Request], disk: Files, acknowledged: [Text], may_be_garbled: Bool) {
  files = whole_versions(requests, disk, may_be_garbled)
  model.expect_dependencies_visible(requests, files)
  shown = model.visible(requests, files)
  expect acknowledged.all(id => shown.has(id))
}

// After a write fails, the run has to acknowledge every request so far, apart from that write's and
// those that need one of them. It mustn't even try those.
fn expect_rest_saved(requests: [Request], output: Str) {
  acknowledged = printed.acknowledged(output)
  tried = printed.writes(output).map(write => write.ids)
  count = printed.bursts(output).sum(burst => burst.request_count)
  for at, request in requests {
    writes = tried.filter(ids => ids.has(request.id))
    has_needs =
      model.needs_of(requests, at).all(id => acknowledged.has(id) or writes.any(ids => ids.has(id)))
    expect writes.size == if at < count and has_needs { 1 } else { 0 }
    expect writes.size == 1 or not acknowledged.has(request.id)
  }
}

// Returns the ids that were acknowledged.
pub fn replay(requests: [Request], options: Str = "") -> List<Text> {
  ended = run_command("replay data {options}", input: model.trace_of(requests))
  acknowledged = printed.acknowledged(ended.stdout)
  expect ended.exit_code != 0 or acknowledged.size == requests.size
  if ended.exit_code == 1 and not ended.stderr.contains("output was lost") {
    expect_rest_saved(requests, ended.stdout)
  }

  acknowledged
}

// What an earlier run left, as requests that have already been saved.
pub fn as_requests(left: Files) -> List<Request> {
  left.map((file, bytes) => {
    Request { id: "left:{file}", file, change: Change { kind: :replace, bytes } }
  })
}
