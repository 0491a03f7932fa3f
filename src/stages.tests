import ./requests { Request }
import ./testing/model { Files, Step }
import ./testing/samples { burst_of }

fn stages_of(requests: [Request]) -> Stages {
  Stages.new(Burst.new(samples.parts_of(requests), 0s))
}

test "independent writes share a stage" {
  var stages = Stages.new(burst_of(["a1", "b1", "c1 a1 b1", "d1 a1"]))
  expect stages.current == [0, 1]
  stages.advance()
  expect stages.current.sorted() == [2, 3]
  stages.advance()
  expect stages.current.is_empty() and stages.finished.size == stages.burst.writes.size
}

test "a write goes with those that have up to twice as long left, and takes its needs along" {
  waits = [("a1", 1h), ("b1", 201ms), ("c1", 200ms), ("d1", 1h), ("e1 d1", 100ms), ("f1 d1", 1h)]
  var stages =
    stages_of(waits.map(((shorthand, wait)) => { Request { ..samples.request(shorthand), wait } }))

  var offered = List<Text>()
  while not stages.current.is_empty() {
    offered.push(stages.current.map(id => samples.whole_update(stages.burst, id).file).join(" "))
    stages.advance()
  }

  expect offered == ["c d", "e", "b", "a f"]
}

test "a kill after any write is safe, and a whole burst matches saving immediately" (
  steps: List<Step>,
) {
  requests = model.requests_of(steps)
  var stages = stages_of(requests), files: Files = Map()
  while not stages.current.is_empty() {
    writes = stages.current.map(id => samples.whole_update(stages.burst, id))

    // Any write of a stage may be the only one that lands.
    for write in writes {
      var after_kill = copy files
      model.save(edit after_kill, write.file, write.change)
      model.expect_dependencies_visible(requests, after_kill)
      shown = model.visible(requests, after_kill)
      expect write.tickets.all(ticket => shown.has(ticket.id))
    }

    for write in writes { model.save(edit files, write.file, write.change) }
    stages.advance()
  }

  expect stages.finished.size == stages.burst.writes.size
  expect files == model.saved_immediately(requests)
}

test "files that don't depend on each other in a cycle are written once in a round" (
  steps: List<Step>,
) {
  var requests = model.requests_of(steps)
  file_of = Map.of(requests, request => (request.id, request.file))
  for edit request in requests {
    request.wait += 24h  // so that none has twice as long left as another
    request.after = request.after.filter(id => file_of[id] <= request.file)
  }

  expect stages_of(requests).burst.writes.size == model.saved_immediately(requests).size
}
