// `--skip-same`: first with storage alone, and then with the whole program.
import file_details
import io
import random
import system { FakeDisk }
import server/scenarios { power_loss, read_file, run_command, start_command, wait, write_file }
import ./bursts { Update }
import ./changes { Kind }
import ./requests { Request }
import ./storage { Report, Storage }
import ./testing/disk { add_lost_bytes, store }
import ./testing/model { Files }
import ./testing/neighbor
import ./testing/printed { compared }
import ./testing/safety { as_requests, replay }
import ./testing/samples { stage_of, write }
import ./testing/tool { expect_run, files_on_disk, on_disk, with_tool }

// Stores a stage in a run with `--skip-same`.
fn store_or_keep(updates: [Update]) -> (List<WriteId>, Report) {
  var storage = Storage.open("data", skips_same: true)
  kept = storage.keep_same(stage_of(updates))
  (kept.keys(), storage.write_stage(stage_of(updates), kept))
}

fn is_kept(update: Update) -> Bool {
  (kept, report) = store_or_keep([update])
  expect report == Report { durable: [0] }
  kept == [0]
}

test "only a replacement whose file holds just its bytes is kept"
    with Fs, Disk, FileInfo, FileControl = FakeDisk.new() {
  (held, sent, kind) = (each("", "a", "ab", "ac"), each("", "a", "ab"), each(Kind.all))
  expect not is_kept(write(:replace, "a", held))
  earlier = io.stat("data/a")
  is_same = kind is :replace and sent == held
  expect is_kept(write(kind, "a", sent)) == is_same
  expect io.read_text("data/a") == if kind is :append { held + sent } else { sent }
  if is_same { expect io.stat("data/a") == earlier }
}

test "a long file isn't kept if any one byte differs"
    with Fs, Disk, FileInfo, FileControl = FakeDisk.new() {
  sent = "x".repeat(200_000)
  var held = copy sent.bytes
  held[each(0, 65_535, 65_536, 100_000, 199_999)] = 'y'
  Fs.files["data/a"] = held
  expect not is_kept(write(:replace, "a", sent)) and Fs.files["data/a"] == sent
}

test "a file that can't be read is handled as it is without the option"
    with Fs, Disk, FileInfo, FileControl = FakeDisk.new() {
  Fs.files["outside/a"] = copy "1".bytes
  Fs.files["data/folder/inside"] = []
  io.save("data/unreadable", "1")
  file_details.chmod("data/unreadable", 0o200)
  file_details.make_symlink("../outside", "data/out")
  file_details.make_symlink("../outside/a", "data/link")
  updates = [write(:replace, each("folder", "unreadable", "unreadable/a", "link", "out/a"), "1")]
  (kept, report) = store_or_keep(updates)
  expect kept.is_empty() and report == store(updates)
}

test "a file is kept though it couldn't be replaced, or another in its batch can't"
    with Fs, Disk, FileInfo, FileControl = FakeDisk.new() {
  Fs.files["data/b/inside"] = []
  io.save("data/a", "1")
  if each(false, true) { file_details.chmod("data/a", 0o444) } else { Fs.free_bytes = 0 }
  (kept, report) = store_or_keep([write(:replace, "a", "1"), write(:replace, "b", "2")])
  expect kept == [0] and report.durable == [0] and report.failures.size == 1
}

test "a kept file survives a power cut, though its writer synced nothing"
    with Fs, Disk, FileInfo, FileControl = FakeDisk.new() {
  io.make_folders("data")
  io.make_folders("data/x/y", durable: false)
  io.save("data/x/y/a", "1", durable: false)
  expect is_kept(write(:replace, "x/y/a", "1"))
  Disk.restart(each(0..10))
  expect Fs.files["data/x/y/a"] == "1"
}

test "a log that may show lost bytes is replaced, once"
    with Fs, Disk, FileInfo, FileControl = FakeDisk.new() {
  _ = store([write(:append, "log", "1")])
  lost = "2".repeat(5000)
  add_lost_bytes("data/log", lost)

  update = write(:replace, "log", "1{lost}")
  expect not is_kept(update)
  expect is_kept(update)
  Disk.restart(each(0..4))
  expect Fs.files["data/log"] == "1{lost}" and io.list_names("data") == ["log"]
}

test "a file whose sync fails isn't kept, by that run or the next"
    with Fs, Disk, FileInfo, FileControl = FakeDisk.new() {
  contents = "1".repeat(5000)
  update = write(:replace, "a", contents)
  {
    var storage = Storage.open("data", skips_same: true)
    if each(false, true) { _ = storage.write_stage(stage_of([write(:append, "a", "")])) }
    io.open_to_write("data/a").add(contents)
    Fs.failing_syncs = 1
    expect storage.keep_same(stage_of([update])).is_empty()
    storage.close()
  }

  expect not is_kept(update)
  Disk.restart(each(0..4))
  expect Fs.files["data/a"] == contents
}

test "a file that already holds its replacement is kept, and isn't counted" with scenarios {
  trace = [
    `{"id":"a","file":"prefs","replace":"dark","wait_ms":1000,"at_ms":0}`,
    `{"id":"b","file":"prefs","replace":"dark","wait_ms":1000,"at_ms":2000}`,
    `{"id":"c","file":"prefs","replace":"darn","wait_ms":1000,"at_ms":4000}`,
  ]

  expected = """
    burst at 900ms: 1 request in 1 write
      stage 1: replace "prefs", 4 bytes, for a
    ack a
    burst at 2.9s: 1 request in 1 write
      stage 1: keep "prefs", 4 bytes, for b
    ack b
    burst at 4s: 1 request in 1 write
      stage 1: replace "prefs", 4 bytes, for c
    ack c
              scheduled   immediate
    wakeups           3           3
    writes            2           3
    bytes             8          12
    """
  with_tool(() => expect_run("--skip-same replay data", trace, expected))
}

test "it's the whole combined write that's compared, and what needs it follows" with scenarios {
  trace = [
    `{"id":"a","file":"prefs","replace":"dark","wait_ms":1000,"at_ms":0}`,
    `{"id":"b","file":"prefs","replace":"light","wait_ms":1000,"at_ms":2000}`,
    `{"id":"c","file":"prefs","replace":"da","wait_ms":1000,"at_ms":2000}`,
    `{"id":"d","file":"prefs","append":"rk","wait_ms":1000,"at_ms":2000}`,
    `{"id":"e","file":"log","append":"set\n","wait_ms":1000,"at_ms":2000,"after":["d"]}`,
  ]

  expected = """
    burst at 900ms: 1 request in 1 write
      stage 1: replace "prefs", 4 bytes, for a
    ack a
    burst at 2s: 4 requests in 2 writes
      stage 1: keep "prefs", 4 bytes, for b c d
    ack b
    ack c
    ack d
      stage 2: append "log", 4 bytes, for e
    ack e
              scheduled   immediate
    wakeups           2           2
    writes            2           5
    bytes             8          17
    """
  with_tool(() => expect_run("--skip-same replay data", trace, expected))
}

test "a file is compared at its stage, a missing one isn't empty, and no append is skipped"
    with scenarios {
  trace = [
    `{"id":"a","file":"draft","replace":"","wait_ms":1000,"at_ms":0}`,
    `{"id":"b","file":"draft","replace":"Hi","wait_ms":1000,"at_ms":2000}`,
    `{"id":"s","file":"outbox","append":"Hi","wait_ms":1000,"at_ms":2000,"after":["b"]}`,
    `{"id":"c","file":"draft","replace":"","wait_ms":1000,"at_ms":2000,"after":["s"]}`,
    `{"id":"t","file":"outbox","append":"Hi","wait_ms":1000,"at_ms":4000}`,
    `{"id":"d","file":"draft","replace":"","wait_ms":1000,"at_ms":4000,"after":["t"]}`,
  ]

  expected = """
    burst at 900ms: 1 request in 1 write
      stage 1: replace "draft", 0 bytes, for a
    ack a
    burst at 2.9s: 3 requests in 3 writes
      stage 1: replace "draft", 2 bytes, for b
    ack b
      stage 2: append "outbox", 2 bytes, for s
    ack s
      stage 3: replace "draft", 0 bytes, for c
    ack c
    burst at 4s: 2 requests in 2 writes
      stage 1: append "outbox", 2 bytes, for t
    ack t
      stage 2: keep "draft", 0 bytes, for d
    ack d
              scheduled   immediate
    wakeups           3           3
    writes            5           6
    bytes             6           6
    """
  with_tool(() => {
    expect_run("--skip-same replay data", trace, expected)
    expect read_file("data/draft") == "" and read_file("data/outbox") == "HiHi"
  })
}

test "a file is kept however it came by its bytes, and not if it has more or fewer" with scenarios {
  trace = [
    `{"id":"a","file":"prefs","replace":"dark","wait_ms":1000,"at_ms":0}`,
    `{"id":"b","file":"prefs","replace":"da","wait_ms":1000,"at_ms":2000}`,
    `{"id":"c","file":"prefs","append":"rk","wait_ms":1000,"at_ms":4000}`,
    `{"id":"d","file":"prefs","replace":"ZGFyaw==","base64":true,"wait_ms":1000,"at_ms":6000}`,
    `{"id":"e","file":"prefs","replace":"darker","wait_ms":1000,"at_ms":8000}`,
  ]

  expected = """
    burst at 900ms: 1 request in 1 write
      stage 1: replace "prefs", 4 bytes, for a
    ack a
    burst at 2.9s: 1 request in 1 write
      stage 1: replace "prefs", 2 bytes, for b
    ack b
    burst at 4.9s: 1 request in 1 write
      stage 1: append "prefs", 2 bytes, for c
    ack c
    burst at 6.9s: 1 request in 1 write
      stage 1: keep "prefs", 4 bytes, for d
    ack d
    burst at 8s: 1 request in 1 write
      stage 1: replace "prefs", 6 bytes, for e
    ack e
              scheduled   immediate
    wakeups           5           5
    writes            4           5
    bytes            14          18
    """
  with_tool(() => expect_run("--skip-same replay data", trace, expected))
}

test "without --skip-same, a file that hasn't changed is replaced" with scenarios {
  trace = [
    `{"id":"a","file":"prefs","replace":"dark","wait_ms":1000,"at_ms":0}`,
    `{"id":"b","file":"prefs","replace":"dark","wait_ms":1000,"at_ms":2000}`,
    `{"id":"c","file":"prefs","replace":"darn","wait_ms":1000,"at_ms":4000}`,
  ]

  expected = """
    burst at 900ms: 1 request in 1 write
      stage 1: replace "prefs", 4 bytes, for a
    ack a
    burst at 2.9s: 1 request in 1 write
      stage 1: replace "prefs", 4 bytes, for b
    ack b
    burst at 4s: 1 request in 1 write
      stage 1: replace "prefs", 4 bytes, for c
    ack c
              scheduled   immediate
    wakeups           3           3
    writes            3           3
    bytes            12          12
    """
  with_tool(() => expect_run("replay data", trace, expected))
}

test "--skip-same keeps just the files that match, and changes nothing else" (seed: u64)
    with scenarios {
  options = each("--lead 2ms", "--lead 2ms --resume")
  var rng = random.new(seed), requests = model.drawn_requests(seed, 40, 3ms)
  for edit request in requests {
    request.change.bytes = ["", "x", "x", "y"][rng.below(4)].bytes
  }

  by_id = Map.of(requests, request => (request.id, request))

  with_tool(() => {
    plain = run_command("replay plain {options}", input: model.trace_of(requests)).stdout
    var files: Files = Map(), expected = "", written = List<Int>()
    for line in plain.cut_text("          scheduled").0.lines() {
      var is_kept = false
      if printed.stage_line(line) is some(write) {
        joined = write.ids.map(id => by_id[id])
        (file, earlier) = (joined[0].file, copy files)
        for request in joined { model.save(edit files, file, request.change) }
        is_kept = write.action == "replace" and earlier.get(file) == files[file]
        if write.action == "append" {
          written.push(joined.sum(request => request.change.bytes.size))
        } else if not is_kept {
          written.push(files[file].size)
        }
      }

      expected.add(if is_kept { line.replace(": replace ", ": keep ") } else { line })
      expected.push('\n')
    }

    replay = run_command("replay data --skip-same {options}", input: model.trace_of(requests))
    output = replay.stdout
    expect replay.exit_code == 0 and output.cut_text("          scheduled").0 == expected
    expect compared(output, "wakeups") == compared(plain, "wakeups")
    expect compared(output, "writes") == [written.size, compared(plain, "writes")[1]]
    expect compared(output, "bytes") == [written.sum(), compared(plain, "bytes")[1]]
    power_loss()
    expect on_disk(requests) == model.saved_immediately(requests)
  })
}

test "a file is compared afresh, whatever another program does between bursts" with scenarios {
  with_tool(() => {
    process = start_command("--skip-same run data")
    for minute, held in ["dark", "darn", "dark", "dar", "darks", ""] {
      write_file("data/prefs", held)
      process.type_text(`{"file":"prefs","replace":"dark","wait_ms":1000,"id":` + "\"{minute}\"}\n")
      wait(1m)
      action = if held == "dark" { "keep" } else { "replace" }
      expect process.stdout().ends_with("{action} \"prefs\", 4 bytes, for {minute}\nack {minute}\n")
      expect read_file("data/prefs") == "dark"
    }
  })
}

test "a marked log is replaced though it matches, and is then kept" with scenarios {
  trace = [
    `{"id":"a","file":"log","replace":"old\n","wait_ms":1000,"at_ms":0}`,
    `{"id":"b","file":"log","replace":"old\n","wait_ms":1000,"at_ms":2000}`,
  ]

  expected = """
    burst at 900ms: 1 request in 1 write
      stage 1: replace "log", 4 bytes, for a
    ack a
    burst at 2s: 1 request in 1 write
      stage 1: keep "log", 4 bytes, for b
    ack b
              scheduled   immediate
    wakeups           2           2
    writes            1           2
    bytes             4           8
    """
  with_tool(
    files: [("data/log", "old\n"), ("data/.appending.125073191daf5431.saving~", "")],
    () => {
      expect_run("--skip-same replay data", trace, expected)
      expect files_on_disk() == ["data/log"]
    },
  )
}

test "a kept file's requests are remembered, and a resumed run's log can be kept" with scenarios {
  first_trace = [
    `{"id":"a","file":"app/prefs","replace":"dark","wait_ms":1000}`,
    `{"id":"b","file":"log","append":"set\n","wait_ms":1000,"after":["a"]}`,
  ]

  first_output = """
    burst at 0s: 2 requests in 2 writes
      stage 1: keep "app/prefs", 4 bytes, for a
    ack a
      stage 2: append "log", 4 bytes, for b
    ack b
              scheduled   immediate
    wakeups           1           1
    writes            1           2
    bytes             4           8
    """

  second_trace = [
    `{"id":"a","file":"app/prefs","replace":"dark","wait_ms":1000}`,
    `{"id":"c","file":"log","replace":"set\n","wait_ms":1000,"after":["b"]}`,
  ]

  second_output = """
    ack a already saved
    burst at 0s: 1 request in 1 write
      stage 1: keep "log", 4 bytes, for c
    ack c
              scheduled   immediate
    wakeups           1           1
    writes            0           1
    bytes             0           4
    """
  with_tool(files: [("data/app/prefs", "dark")], () => {
    expect_run("--resume --skip-same replay data", first_trace, first_output)
    expect_run("--resume --skip-same replay data", second_trace, second_output)
    expect read_file("data/log") == "set\n"
  })
}

// The power stays on between the runs, so the second finds names and bytes that were never synced.
test "replacing a file with what an interrupted run left lasts, with --skip-same" with scenarios {
  first = [Request { ..samples.request(each("a1", "+a1")), file: each("a", "x/y/a") }]
  options = each("--skip-same", "--skip-same --resume")
  with_tool(() => {
    _ = simulate(except: [:power_loss], () => replay(first))
    left = on_disk(first)
    expect replay(as_requests(left), options).size == left.size
    power_loss()
    expect on_disk(first) == left
  })
}

// The first request's file was put there by another program, which synced nothing.
fn with_unsynced_match(scene: fn([Request])) {
  requests = [Request { ..samples.request("a1"), file: "x/y/a" }, samples.request("+l1 a1")]
  with_tool(() => {
    neighbor.run(:mkdir, "data/x/y")
    neighbor.run(:save_unsynced, "data/x/y/a", "a1")
    scene(requests)
  })
}

test "after any fault, a kept file lasts if it was acknowledged, or if what needs it shows"
    with scenarios {
  with_unsynced_match(requests => {
    acknowledged = simulate(() => replay(requests, "--skip-same"))
    power_loss()
    if acknowledged.has("a1") or read_file("data/l") is not none {
      expect read_file("data/x/y/a") == "a1"
    }
  })
}

test "a file that one run failed to keep lasts once the next has acknowledged it" with scenarios {
  with_unsynced_match(requests => {
    _ = simulate(except: [:power_loss], () => replay(requests[..1], "--skip-same"))
    expect replay(requests[..1], "--skip-same") == ["a1"]
    power_loss()
    expect read_file("data/x/y/a") == "a1"
  })
}

test "a run whose file already matches can be resumed after a kill or a disk error" with scenarios {
  set_time_limit(120s)
  options = each("--skip-same --resume", "--resume")
  with_unsynced_match(requests => {
    _ = simulate(except: [:power_loss], () => replay(requests, options))
    expect replay(requests, options).size == 2
    power_loss()
    expect on_disk(requests) == model.saved_immediately(requests)
  })
}

test "a kept file's requests stay remembered, and settling leaves it alone" with scenarios {
  set_time_limit(120s)
  requests = [samples.request("a1"), samples.request("+l1 a1")]
  with_tool(files: [("data/a", "a1")], () => {
    identity = neighbor.show("data/a")
    command = "--skip-same --resume replay data"
    output = simulate(() => run_command(command, input: model.trace_of(requests)).stdout)
    again = run_command(command, input: model.trace_of(requests))
    expect again.exit_code == 0
    expect printed.acknowledged(output).all(id => again.stdout.contains("ack {id} already saved"))

    // A fault in reading or syncing the file has it replaced.
    if output.contains(`keep "a"`) { expect neighbor.show("data/a") == identity }

    power_loss()
    expect on_disk(requests) == model.saved_immediately(requests)
  })
}
