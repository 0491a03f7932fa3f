// What a saver notes and remembers, with `--resume`.
import file_details
import io
import system { FakeDisk }
import ./bursts { Update }
import ./changes { Kind }
import ./testing/samples { stage_of, write }

with Fs, Disk, FileInfo, FileControl = FakeDisk.new()

pub fn save_in_new_run(updates: [Update]) -> Outcome {
  var saver = open("data", true).0
  saver.save_stage(stage_of(updates))
}

// Starts a run, and returns the ids that it remembers.
pub fn resumed_ids() -> List<Text> {
  remembered = open("data", true).1 else panic("the run resumes")
  remembered.keys().sorted()
}

// Has a run die after it notes these writes, and before it tries them.
pub fn die_before(updates: [Update]) {
  var saver = open("data", true).0
  edit record = saver.record else panic("the run resumes")
  root = saver.storage.root
  record.begin(root, updates.map(update => prepare(root, update)))
}

pub fn refusal(resumes: Bool) -> Text {
  _ = open("data", resumes) catch e {
    return match e {
      Refused(refused) => refused.problems.join("\n")
      io.Error(error) => error.unquoted()
      settling.FailedWrite(_) => panic("the disk works")
    }
  }

  "accepted"
}

test "saved requests are remembered through a power cut, whatever becomes of their files" {
  expect save_in_new_run([write(:replace, "a", "a1"), write(:append, "l", "l1")]).durable == [0, 1]
  Disk.restart(each(0..10))
  io.remove("data/a")
  io.save("data/l", "something else")
  expect resumed_ids() == ["a1", "l1"] and refusal(resumes: false).contains("--resume")
}

test "no request's file is mistaken for the record" {
  file = each("record", ".record", "record.0000000000000000")
  expect save_in_new_run([write(each(Kind.all), file, "1")]).durable == [0]
  expect resumed_ids() == ["1"]
}

test "a run that tries no write leaves no record" {
  io.make_folders("data/a")
  expect save_in_new_run([write(each(Kind.all), "a", "a1")]).problems.size == 1
  expect refusal(resumes: false) == "accepted"
}

test "nothing is written if it can't be noted first" {
  _ = save_in_new_run([write(:append, "l", "l1")])
  var saver = open("data", true).0
  Fs.failing_syncs = 1
  outcome = saver.save_stage(stage_of([write(:append, "l", "l2")]))
  expect outcome.durable.is_empty() and outcome.problems.size == 1 and io.read("data/l") == "l1"
}

test "a failed write that left nothing doesn't stop the user from changing its file" {
  _ = save_in_new_run([write(:append, "l", "l1")])
  Fs.max_file_size = 10_000
  large = Update { ..write(each(Kind.all), "l", "x".repeat(20_000)), tickets: [] }
  expect save_in_new_run([large, write(:replace, "a", "a1")]).durable == [1]
  io.save("data/l", "")
  expect resumed_ids() == ["a1", "l1"]
}

test "a stage that uses one name for a file and a folder leaves a folder that can be resumed" {
  outcome = save_in_new_run([write(each(Kind.all), "x", "1"), write(each(Kind.all), "x/y", "2")])
  expect outcome.durable.size == 1 and resumed_ids() == ["{outcome.durable[0] + 1}"]
}

test "a log that an earlier run marked is copied once, and none after a kill between bursts" {
  {
    var plain = open("data", false).0
    _ = plain.save_stage(stage_of([write(:append, "l", "0")]))
  }

  var inodes: List<Int?> = [file_details.metadata("data/l", false)?.inode]
  for id in ["1", "2"] {
    expect save_in_new_run([write(:append, "l", id)]).durable == [0]
    inodes.push(file_details.metadata("data/l", false)?.inode)
  }

  expect inodes[0] != inodes[1] and inodes[1] == inodes[2] and io.read("data/l") == "012"
}
