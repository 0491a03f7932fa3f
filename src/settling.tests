// What a run that resumes, or `forget`, does about unfinished writes and a damaged record.
import file_details
import io
import system { FakeDisk }
import server/scenarios {
  read_file, read_file_bytes, run_command, set_disk_fault, start_command, wait, write_file,
}
import ./bursts { WriteId }
import ./changes { Kind }
import ./saver { die_before, refusal, resumed_ids, save_in_new_run }
import ./testing/disk { interrupt }
import ./testing/samples { write }
import ./testing/tool { expect_run, files_on_disk, with_tool }

test "settling keeps whole writes, and takes back torn ones"
    with Fs, Disk, FileInfo, FileControl = FakeDisk.new() {
  _ = save_in_new_run([write(:append, "l", "l1"), write(:append, "m", "m1")])
  die_before([
    write(:append, "l", "l2"),
    write(:append, "m", "m2"),
    write(:replace, "a", "a1"),
    write(:replace, "b", "b1"),
  ])
  for (file, contents) in [("l", "l1l2"), ("m", "m1?"), ("a", "a1")] {
    io.save("data/{file}", contents)
  }

  for _ in 0..2 {
    expect resumed_ids() == ["a1", "l1", "l2", "m1"]
    Disk.restart(0)
    expect io.read("data/l") == "l1l2" and io.read("data/m") == "m1" and not io.exists("data/b")
  }
}

test "settling changes nothing if one of its files was changed, or the record is damaged"
    with Fs, Disk, FileInfo, FileControl = FakeDisk.new() {
  _ = save_in_new_run([write(:append, "l", "l1"), write(:append, "m", "m1")])
  die_before([write(:append, "l", "l2"), write(each(Kind.all), "m", "m2")])
  io.save("data/l", "l1l")
  spoiled = each("m", records.name)
  match each(0..3) {
    0 => io.save("data/{spoiled}", "something else")
    1 => io.save("data/{spoiled}", "")
    else => {
      io.rename("data/{spoiled}", "outside")
      file_details.make_symlink("../outside", "data/{spoiled}")
    }
  }

  files = copy Fs.files
  expect refusal(resumes: true).starts_with("data/{spoiled}")
  expect Fs.files == files
}

test "settling can be interrupted too, and the files still show just what's remembered"
    with Fs, Disk, FileInfo, FileControl = FakeDisk.new() {
  set_time_limit(120s)
  Fs.garbles_torn_writes = true
  _ = save_in_new_run([write(:append, "l", "l1"), write(:replace, "a", "a1")])
  updates = [write(:append, "l", "l2"), write(:replace, "a", "a2"), write(:append, "x/m", "m1")]

  var durable = List<WriteId>()
  (first, second) = (each(0..=36), each(0..=32))
  reached_first = interrupt(first, () => {
    durable = save_in_new_run(updates).durable catch _ { [] }
  })

  reached_second = interrupt(second, () => {
    _ = resumed_ids() catch _ {}
  })

  // So no change was left out.
  expect not (first == 36 and reached_first) and not (second == 32 and reached_second)

  ids = resumed_ids()
  Disk.restart(0)
  expect ids == resumed_ids() and ids.has("l1") and ids.has("a1")
  expect durable.all(id => ids.has(updates[id].tickets[0].id))
  expect io.read("data/l") == if ids.has("l2") { "l1l2" } else { "l1" }
  expect io.read("data/a") == if ids.has("a2") { "a2" } else { "a1" }
  expect if ids.has("m1") { io.read("data/x/m") == "m1" } else { not io.exists("data/x/m") }
}

test "forget needs a folder that no run has, but no record" with scenarios {
  with_tool(() => {
    expect_run("forget missing", [], "", exit_code: 2, error: "missing: no such file or folder")
    process = start_command("--resume run data")
    process.type_text(samples.trace(["a1"]))
    wait(1s)
    expect_run("forget data", [], "", exit_code: 2, error: "busy")
    process.signal(:kill)
    expect process.wait_for_exit(1s) == 137
    expect_run("forget data", [], "forgot 1 request")
    expect_run("forget data", [], "forgot 0 requests")
    expect files_on_disk() == ["data/a"]
  })
}

// Saves l1 and m1, and is then killed with l2 appended but not synced, and m2 not begun.
fn kill_in_second_stage() {
  first = samples.trace(["+l1", "+m1"])
  expect run_command("--resume replay data", input: first).exit_code == 0
  set_disk_fault(:slow(1s))
  process = start_command("--resume replay data")
  process.type_text(samples.trace(["+l2", "+m2"]))
  process.close_input()
  while read_file("data/l") != "l1l2" { wait(100ms) }
  process.signal(:kill)
  expect process.wait_for_exit(1m) == 137
  set_disk_fault(:ok)
}

test "forget settles what it can judge, and leaves what it can't" with scenarios {
  with_tool(() => {
    kill_in_second_stage()
    write_file("data/m", "changed")
    expect_run("--resume replay data", [], "", exit_code: 2, error: "data/m")
    expect read_file("data/l") == "l1l2"
    expect_run("forget data", [], "forgot 2 requests", error: "data/m")
    expect read_file("data/l") == "l1" and read_file("data/m") == "changed"
    expect files_on_disk() == ["data/l", "data/m"]
  })
}

test "forget counts what it can read of a damaged record" with scenarios {
  trace = samples.trace(["a1", "b1 a1", "c1 b1"])
  with_tool(() => {
    expect run_command("--resume replay data", input: trace).exit_code == 0
    whole = read_file_bytes("data/{records.name}") else panic("it has a record")
    var spoiled = copy whole
    spoiled[whole.size / 2 + 20] ^= 1
    (contents, count) = each((spoiled, 2), (copy whole[..whole.size - 1], 2), ([], 0))
    write_file("data/{records.name}", contents)
    expect_run("--resume replay data", [], "", exit_code: 2, error: records.name)
    expect_run("forget data", [], "forgot {count} requests", error: "damaged")
    expect files_on_disk() == ["data/a", "data/b", "data/c"]
  })
}

test "forget removes a record that can't be read at all" with scenarios {
  with_tool(() => {
    write_file("data/{records.name}/inside", "")
    expect_run("--resume replay data", [], "", exit_code: 2, error: records.name)
    expect_run("forget data", [], "forgot 0 requests", error: records.name)
    expect files_on_disk().is_empty()
  })
}

test "a record that's junk stops a run, until forget removes it" with scenarios {
  trace = [`{"id":"a","file":"log","append":"x","wait_ms":1000}`]
  with_tool(files: [("data/.record.0000000000000000.saving~", "junk")], () => {
    expect_run("--resume replay data", trace, "", exit_code: 2, error: "damaged")
    expect_run("forget data", [], "forgot 0 requests", error: "damaged")
    expect files_on_disk().is_empty()
  })
}
