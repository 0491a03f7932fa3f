// Generated workloads, and the spec's rules about files, written out in a slow and obvious way.
import json
import random
import ../changes { Change, Kind }
import ../requests { Request }

pub table File | path: Str {
  a            | "a"
  b            | "b"
  c            | "sub/c"
  d            | "sub/deep/d"
}

pub type Small = Int where 0 <= it <= 7

// `back` picks the requests that this one depends on, where 0 is the one just before it.
pub data Step { file: File, kind: Kind, back: (Small?, Small?), gap: Small, wait: Small }

// Each request's bytes are unique, so a file's contents show which version it is.
pub fn requests_of(steps: [Step]) -> List<Request> {
  var requests = List<Request>(), arrival = 0s
  for index, step in steps {
    arrival += step.gap * 1s
    var after = List<Text>()
    for back in [step.back.0, step.back.1] {
      if back is some(distance) and distance < index { after.push("r{index - 1 - distance}") }
    }

    change = Change { kind: step.kind, bytes: "<{index}>".bytes }
    requests.push(Request {
      id: "r{index}",
      file: step.file.path,
      change,
      arrival,
      wait: step.wait * 5s,
      after,
    })
  }

  requests
}

const drawn_files: List<Text> = ["a", "b", "c", "d", "e", "sub/f", "sub/g", "sub/deep/h"]

// A busier workload than steps usually give. Requests are up to `max_gap` apart, to the
// millisecond, and can wait for many gaps, so that bursts are large. A small one makes many ties.
pub fn drawn_requests(seed: u64, count: Size, max_gap: Duration) -> List<Request> {
  var rng = random.new(seed), requests = List<Request>(), arrival = 0s
  for index in 0..count {
    arrival += rng.between(0, max_gap.ms()) * 1ms
    dependencies = rng.below(3)
    after = rng.sample(requests.last_items(6), dependencies).map(request => request.id)
    kind: Kind = if rng.chance(0.5) { :append } else { :replace }
    requests.push(Request {
      id: "r{index}",
      file: drawn_files[rng.below(drawn_files.size)],
      change: Change { kind, bytes: "<{index}>".bytes },
      arrival,
      wait: rng.between(0, 20 * max_gap.ms()) * 1ms,
      after,
    })
  }

  requests
}

// The ids of a request's dependencies, and of its file's earlier requests.
pub fn needs_of(requests: [Request], at: Size) -> List<Text> {
  earlier = requests[..at].filter(request => request.file == requests[at].file)
  requests[at].after + earlier.map(request => request.id)
}

pub type Files = Map<Text, List<u8>>

pub fn save(edit files: Files, file: Str, change: Change) {
  edit contents = files.get_or_insert(file, [])
  if change.kind is :replace { contents.clear() }
  contents.extend(change.bytes)
}

pub fn saved_immediately(requests: [Request]) -> Files {
  var files: Files = Map()
  for request in requests { save(edit files, request.file, request.change) }
  files
}

// The ids of the requests whose version of their file, or a later one, is in `files`. It fails the
// test if a file holds something that saving immediately would never have left in it.
pub fn visible(requests: [Request], files: Files) -> Set<Text> {
  var ids = Set<Text>()
  for file, contents in files {
    history = requests.filter(request => request.file == file)
    var is_a_version = false
    for count in 1..=history.size {
      if saved_immediately(history[..count])[file] != contents { continue }
      is_a_version = true
      for request in history[..count] { ids.add(request.id) }
    }

    expect is_a_version
  }

  ids
}

pub fn expect_dependencies_visible(requests: [Request], files: Files) {
  ids = visible(requests, files)
  for request in requests {
    if ids.has(request.id) { expect request.after.all(id => ids.has(id)) }
  }
}

// The input that asks for these requests.
pub fn trace_of(requests: [Request]) -> Text {
  var trace = ""
  for request in requests {
    line = json.object()
      .put("id", request.id)
      .put("file", request.file)
      .put(request.change.kind.name, request.change.bytes.utf8_lossy())
      .put("at_ms", request.arrival.ms())
      .put("wait_ms", request.wait.ms())
      .put("after", request.after)
    trace.add("{line.finish()}\n")
  }

  trace
}
