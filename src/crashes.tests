// Kills a run, cuts its power and fails its disk, at each of its file operations. Then a second run
// builds on what it left. For runs with `--resume`, see resuming.tests.
import sim
import server/scenarios { power_loss, read_file_bytes, start_command, wait }
import ./requests { Request }
import ./testing/model
import ./testing/printed
import ./testing/safety { as_requests, expect_safe, replay, workload }
import ./testing/samples
import ./testing/tool { files_on_disk, on_disk, with_tool }

fn expect_safe_after_kills(requests: [Request]) {
  with_tool(() => {
    acknowledged = simulate(except: [:power_loss], () => replay(requests))
    expect_safe(requests, on_disk(requests), acknowledged, may_be_garbled: false)
  })
}

fn expect_safe_after_power_cuts(requests: [Request]) {
  with_tool(() => {
    acknowledged = simulate(() => replay(requests))
    power_loss()
    expect_safe(requests, on_disk(requests), acknowledged, may_be_garbled: true)
  })
}

test "after a kill or a disk error, dependencies and acknowledged saves are visible"
    with scenarios {
  expect_safe_after_kills(workload())
}

test "after a power cut, dependencies and acknowledged saves are visible" with scenarios {
  expect_safe_after_power_cuts(workload())
}

test "a generated workload is safe from kills and disk errors" (seed: u64) with scenarios {
  set_time_limit(120s)
  expect_safe_after_kills(model.drawn_requests(seed, 14, 1s))
}

test "a generated workload is safe from power cuts" (seed: u64) with scenarios {
  set_time_limit(120s)
  expect_safe_after_power_cuts(model.drawn_requests(seed, 14, 1s))
}

// Requests for a run of their own, which can't name those of an earlier run.
fn standing_alone(requests: [Request]) -> List<Request> {
  ids = Set.of(requests.map(request => request.id))
  requests.map(request => Request { ..request, after: request.after.filter(id => ids.has(id)) })
}

// Interrupts a first run, and then has a second one save what `choose_second` picks, given the ids
// that were acknowledged. The power may stay on until after that, so that the second run builds on
// names and bytes that the first never synced.
fn expect_second_run_lasts(first: [Request], choose_second: fn([Text]) -> List<Request>) {
  except: List<sim.FaultKind> = if each(true, false) { [:power_loss] } else { [] }
  with_tool(() => {
    acknowledged = simulate(except: except, () => replay(first))
    left = on_disk(first)
    second = choose_second(acknowledged)
    expect simulate(only: [], () => replay(second)).size == second.size
    power_loss()

    expected = model.saved_immediately(as_requests(left) + second)
    var disk = on_disk(first)
    for request in second {
      expect read_file_bytes("data/{request.file}") == expected[request.file]
      _ = disk.swap_remove(request.file)
      if left.get(request.file) is some(contents) { disk[request.file] = contents }
    }

    // With the second run's changes set aside, the first run's promises still hold.
    expect_safe(first, disk, acknowledged, may_be_garbled: true)
  })
}

test "a second run saves what an interrupted one didn't acknowledge" with scenarios {
  first = workload()
  expect_second_run_lasts(first, acknowledged => {
    standing_alone(first.filter(request => not acknowledged.has(request.id)))
  })
}

// With just one request, no other write's sync can make up for one that it leaves out.
test "a second run's only save lasts, whatever the first run left" with scenarios {
  file = each("a", "x/y/a")
  (first, second) = (samples.request(each("a1", "+a1")), samples.request(each("a2", "+a2")))
  expect_second_run_lasts([Request { ..first, file }], _ => [Request { ..second, file }])
}

test "a second run's saves last, on generated workloads" (seed: u64) with scenarios {
  set_time_limit(120s)
  requests = model.drawn_requests(seed, 9, 1s)
  expect_second_run_lasts(requests[..6], _ => standing_alone(requests[6..]))
}

// The first run is killed between bursts, so the second has to copy the log that it marked.
test "a second run that's interrupted too loses nothing of the first's, or of its own"
    with scenarios {
  first = ["a1", "+l1 a1", "b1 l1"].map(shorthand => samples.request(shorthand))
  second = ["b2", "+l2 b2", "a2 l2"].map(shorthand => samples.request(shorthand))
  with_tool(() => {
    process = start_command("run data")
    process.type_text(model.trace_of(first))
    wait(1s)
    process.signal(:kill)
    expect process.wait_for_exit(1s) == 137
    earlier = printed.acknowledged(process.stdout())
    expect earlier.size == first.size

    acknowledged = earlier + simulate(() => replay(second))
    power_loss()
    expect_safe(first + second, on_disk(second), acknowledged, may_be_garbled: true)
  })
}

test "the next replacement of a file clears away what a kill left of the last" with scenarios {
  with_tool(() => {
    _ = simulate(() => replay([samples.request("a1")]))
    expect replay([samples.request("a2")]) == ["a2"]
    expect files_on_disk() == ["data/a"]
  })
}
