import file_details
import system { FakeDisk }
import ./bursts { Update }
import ./changes { Kind }
import ./testing/samples { stage_of, write }

with Fs, Disk, FileInfo, FileControl = FakeDisk.new()

fn save_in_new_run(updates: [Update]) -> Outcome {
  var saver = open("data", true).0
  saver.save_stage(stage_of(updates))
}

// Starts a run, and returns the ids that it remembers.
fn resumed_ids() -> List<Text> {
  remembered = open("data", true).1 else panic("the run resumes")
  remembered.keys().sorted()
}

// Has a run die after it notes these writes, and before it tries them.
fn die_before(updates: [Update]) {
  var saver = open("data", true).0
  edit record = saver.record else panic("the run resumes")
  root = saver.storage.root
  record.begin(root, updates.map(update => prepare(root, update)))
}

fn refusal(resumes: Bool) -> Text {
  _ = open("data", resumes) catch e {
    return match e {
      Refused(refused) => refused.problems.join("\n")
      io.Error(error) => error.unquoted()
      settling.FailedWrite(_) => panic("the disk works")
    }
  }

  "accepted"
}

test "saved requests are remembered through a power cut, whatever becomes of their files" {
  expect save_in_new_run([write(:replace, "a", "a1"), write(:append, "l", "l1")]).durable == [0, 1]
  Disk.restart(each(0..10))
  io.remove("data/a")
  io.save("data/l", "something else")
  expect resumed_ids() == ["a1", "l1"] and refusal(resumes: false).contains("--resume")
}

test "no request's file is mistaken for the record" {
  file = each("record", ".record", "record.0000000000000000")
  expect save_in_new_run([write(each(Kind.all), file, "1")]).durable == [0]
  expect resumed_ids() == ["1"]
}

test "a run that tries no write leaves no record" {
  io.make_folders("data/a")
  expect save_in_new_run([write(each(Kind.all), "a", "a1")]).problems.size == 1
  expect refusal(resumes: false) == "accepted"
}

test "nothing is written if it can't be noted first" {
  _ = save_in_new_run([write(:append, "l", "l1")])
  var saver = open("data", true).0
  Fs.failing_syncs = 1
  outcome = saver.save_stage(stage_of([write(:append, "l", "l2")]))
  expect outcome.durable.is_empty() and outcome.problems.size == 1 and io.read("data/l") == "l1"
}

test "a failed write that left nothing doesn't stop the user from changing its file" {
  _ = save_in_new_run([write(:append, "l", "l1")])
  Fs.max_file_size = 10_000
  large = Update { ..write(each(Kind.all), "l", "x".repeat(20_000)), tickets: [] }
  expect save_in_new_run([large, write(:replace, "a", "a1")]).durable == [1]
  io.save("data/l", "")
  expect resumed_ids() == ["a1", "l1"]
}

test "a stage that uses one name for a file and a folder leaves a folder that can be resumed" {
  outcome = save_in_new_run([write(each(Kind.all), "x", "1"), write(each(Kind.all), "x/y", "2")])
  expect outcome.durable.size == 1 and resumed_ids() == ["{outcome.durable[0] + 1}"]
}

test "settling keeps whole writes, and takes back torn ones" {
  _ = save_in_new_run([write(:append, "l", "l1"), write(:append, "m", "m1")])
  die_before([
    write(:append, "l", "l2"),
    write(:append, "m", "m2"),
    write(:replace, "a", "a1"),
    write(:replace, "b", "b1"),
  ])
  for (file, contents) in [("l", "l1l2"), ("m", "m1?"), ("a", "a1")] {
    io.save("data/{file}", contents)
  }

  for _ in 0..2 {
    expect resumed_ids() == ["a1", "l1", "l2", "m1"]
    Disk.restart(0)
    expect io.read("data/l") == "l1l2" and io.read("data/m") == "m1" and not io.exists("data/b")
  }
}

test "settling changes nothing if one of its files was changed, or the record is damaged" {
  _ = save_in_new_run([write(:append, "l", "l1"), write(:append, "m", "m1")])
  die_before([write(:append, "l", "l2"), write(each(Kind.all), "m", "m2")])
  io.save("data/l", "l1l")
  spoiled = each("m", records.name)
  match each(0..3) {
    0 => io.save("data/{spoiled}", "something else")
    1 => io.save("data/{spoiled}", "")
    else => {
      io.rename("data/{spoiled}", "outside")
      file_details.make_symlink("../outside", "data/{spoiled}")
    }
  }

  files = copy Fs.files
  expect refusal(resumes: true).starts_with("data/{spoiled}")
  expect Fs.files == files
}

test "a log that an earlier run marked is copied once, and none after a kill between bursts" {
  {
    var plain = open("data", false).0
    _ = plain.save_stage(stage_of([write(:append, "l", "0")]))
  }

  var inodes: List<Int?> = [file_details.metadata("data/l", false)?.inode]
  for id in ["1", "2"] {
    expect save_in_new_run([write(:append, "l", id)]).durable == [0]
    inodes.push(file_details.metadata("data/l", false)?.inode)
  }

  expect inodes[0] != inodes[1] and inodes[1] == inodes[2] and io.read("data/l") == "012"
}

// A kill, a power cut or an error, at one of the changes to the disk that `work` makes.
fn interrupt(at: Size, work: fn()) -> Bool {
  start = Fs.changes_tried
  is_error = each(true, false)
  if is_error { Fs.failing_changes = [at] } else { Disk.power_loss_after = at }
  work()
  was_reached = Fs.changes_tried > start + at
  (Fs.failing_changes, Disk.power_loss_after) = ([], -1)
  if not is_error { Disk.restart(each(0..3)) }
  was_reached
}

test "settling can be interrupted too, and the files still show just what's remembered" {
  set_time_limit(120s)
  Fs.garbles_torn_writes = true
  _ = save_in_new_run([write(:append, "l", "l1"), write(:replace, "a", "a1")])
  updates = [write(:append, "l", "l2"), write(:replace, "a", "a2"), write(:append, "x/m", "m1")]

  var durable = List<WriteId>()
  (first, second) = (each(0..=36), each(0..=32))
  reached_first = interrupt(first, () => {
    durable = save_in_new_run(updates).durable catch _ { [] }
  })

  reached_second = interrupt(second, () => {
    _ = resumed_ids() catch _ {}
  })

  // So no change was left out.
  expect not (first == 36 and reached_first) and not (second == 32 and reached_second)

  ids = resumed_ids()
  Disk.restart(0)
  expect ids == resumed_ids() and ids.has("l1") and ids.has("a1")
  expect durable.all(id => ids.has(updates[id].tickets[0].id))
  expect io.read("data/l") == if ids.has("l2") { "l1l2" } else { "l1" }
  expect io.read("data/a") == if ids.has("a2") { "a2" } else { "a1" }
  expect if ids.has("m1") { io.read("data/x/m") == "m1" } else { not io.exists("data/x/m") }
}
