// Kills the real main, cuts its power and fails its disk, at each of its file operations.
import sim
import server/scenarios { power_loss, run_command }
import ./requests { Request }
import ./testing/model
import ./testing/printed
import ./testing/safety { replay, workload }
import ./testing/samples
import ./testing/tool { on_disk, with_tool }

// Settles the folder, and then sends again everything, or just what wasn't acknowledged. The power
// stays on until after settling, so that it has to make durable whatever it keeps.
fn expect_resumes(requests: [Request], acknowledged: [Text], sends_all: Bool) {
  settling = run_command("--resume replay data")
  expect settling.exit_code == 0 and settling.stdout.lines().size == 4
  power_loss()
  settled = on_disk(requests)

  again = requests.filter(request => sends_all or not acknowledged.has(request.id))
  second = run_command("--resume replay data", input: model.trace_of(again))
  expect second.exit_code == 0 and printed.acknowledged(second.stdout).size == again.size

  // Just the remembered requests showed, each whole, and they had all that they need.
  saved = requests.filter(request => {
    not again.has(request) or second.stdout.contains("ack {request.id} already saved")
  })

  ids = saved.map(request => request.id)
  expect settled == model.saved_immediately(saved) and acknowledged.all(id => ids.has(id))
  for at, request in requests {
    if ids.has(request.id) { expect model.needs_of(requests, at).all(id => ids.has(id)) }
  }

  power_loss()
  expect on_disk(requests) == model.saved_immediately(requests)
  expect run_command("forget data").stdout == "forgot {requests.size} requests\n"
}

fn expect_resumes_after_any_fault(requests: [Request], cuts_power: Bool, sends_all: Bool) {
  except: List<sim.FaultKind> = if cuts_power { [] } else { [:power_loss] }
  with_tool(() => {
    acknowledged = simulate(except: except, () => replay(requests, "--resume"))
    expect_resumes(requests, acknowledged, sends_all)
  })
}

test "after any fault, resuming leaves the files as one run would have" with scenarios {
  set_time_limit(120s)
  expect_resumes_after_any_fault(workload(), each(true, false), each(true, false))
}

test "a generated workload can be resumed after any fault" (
  seed: u64,
  cuts_power: Bool,
  sends_all: Bool,
) with scenarios {
  set_time_limit(120s)
  expect_resumes_after_any_fault(model.drawn_requests(seed, 8, 1s), cuts_power, sends_all)
}

// With so few requests, every fault is tried, and no other write's sync can make up for a lost one.
test "a run that builds on a record can be resumed after any fault" with scenarios {
  set_time_limit(120s)
  requests = [samples.request("+a1"), samples.request(each("+a2", "a2", "+b1", "b1"))]
  except: List<sim.FaultKind> = if each(true, false) { [:power_loss] } else { [] }
  with_tool(() => {
    earlier = replay(requests[..1], "--resume")
    later = simulate(except: except, () => replay(requests[1..], "--resume"))
    expect_resumes(requests, earlier + later, sends_all: true)
  })
}

test "what a resumed run acknowledges stays remembered, whatever becomes of its files"
    with scenarios {
  requests = [samples.request("a1"), samples.request("+l1 a1")]
  with_tool(() => {
    _ = simulate(except: [:power_loss], () => replay(requests, "--resume"))
    expect replay(requests, "--resume").size == 2
    power_loss()
    expect on_disk(requests) == model.saved_immediately(requests)
    for file in ["a", "l"] { scenarios.write_file("data/{file}", "something else") }
    again = run_command("--resume replay data", input: model.trace_of(requests))
    expect again.stdout.starts_with("ack a1 already saved\nack l1 already saved\n")
  })
}
