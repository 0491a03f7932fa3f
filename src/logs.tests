import file_details
import file_trees
import system { FakeDisk }
import ./testing/disk { add_lost_bytes }

with Fs, Disk, FileInfo, FileControl = FakeDisk.new()

// A run that appends "1" to the log, and hasn't ended.
fn first_run(root: io.Folder) -> Logs {
  var logs = Logs.new()
  logs.append(root, "log", "1")
  logs
}

fn append_in_new_run(root: io.Folder, file: Str, bytes: [u8]) {
  var logs = Logs.new()
  logs.append(root, file, bytes)
  logs.remove_marks(root)
}

// Where the log is stored, which changes if it's copied.
fn inode() -> Int? { file_details.metadata("data/log", false)?.inode }

test "an append lasts, though a killed run left bytes whose sync had failed" {
  root = io.Folder.open_or_create("data")
  _ = first_run(root)
  lost = "2".repeat(5000)
  add_lost_bytes("data/log", lost)

  append_in_new_run(root, "log", "3")
  Disk.restart(each(0..4))
  expect Fs.files["data/log"] == "1{lost}3"
}

test "a mark stays after a failed sync, and until that file is appended to again" {
  root = io.Folder.open_or_create("data")
  var logs = first_run(root)
  Fs.failing_syncs = 1
  expect logs.append(root, "log", "2") fails io.Error { .. }
  logs.remove_marks(root)
  append_in_new_run(root, "other", "x")
  expect root.exists(mark_of("log"))

  append_in_new_run(root, "log", "3")
  expect root.list_names() == ["log", "other"] and Fs.files["data/log"] == "13"
}

test "a log is copied only after a run that didn't end in order, and keeps its permissions" {
  root = io.Folder.open_or_create("data")
  io.save_private("data/log", "0")
  original = inode()
  var logs = first_run(root)
  logs.append(root, "log", "2")
  was_killed = each(false, true)
  if not was_killed { logs.remove_marks(root) }

  append_in_new_run(root, "log", "3")
  expect (inode() != original) == was_killed
  expect Fs.files["data/log"] == "0123" and root.list_names() == ["log"]
  expect file_details.metadata("data/log", false)?.mode == 0o600
}

test "a mark is beside its file, and has a reserved name that fits" {
  (folder, some(name)) = mark_of("a/" + "a".repeat(255)).cut('/') else panic("it has a folder")
  expect folder == "a" and name.size <= 255 and file_trees.is_unfinished(name)
  expect mark_of("a") != mark_of("b")
}

test "an append doesn't show in a backup that was made by a hard link" {
  root = io.Folder.open_or_create("data")
  io.save("data/log", "0")
  file_details.make_hard_link("data/log", "backup")
  append_in_new_run(root, "log", "1")
  expect io.read("data/log") == "01" and io.read("backup") == "0"
}

test "two linked names each get just their own appends" {
  root = io.Folder.open_or_create("data")
  io.save("data/log", "")
  file_details.make_hard_link("data/log", "data/other")
  var logs = Logs.new()
  for (file, bytes) in [("log", "1"), ("other", "2"), ("log", "3")] {
    logs.append(root, file, bytes)
  }

  expect io.read("data/log") == "13" and io.read("data/other") == "2"
}

test "a run that keeps no marks leaves none after an append, even through a power cut" {
  root = io.Folder.open_or_create("data")
  io.save("data/log", "0")
  original = inode()
  for bytes in ["1", "2"] {
    var logs = Logs.new(keeps_marks: false)
    logs.append(root, "log", bytes)
  }

  Disk.restart(each(0..4))
  expect io.list_names("data") == ["log"] and io.read("data/log") == "012" and inode() == original
}

test "a run that keeps no marks still leaves one after a failed sync" {
  root = io.Folder.open_or_create("data")
  var logs = Logs.new(keeps_marks: false)
  logs.append(root, "log", "1")
  Fs.failing_syncs = 1
  expect logs.append(root, "log", "2") fails io.Error { .. }
  logs.remove_marks(root)
  expect is_marked(root, "log")
}

test "a marked log is made sound by one copy" {
  root = io.Folder.open_or_create("data")
  _ = first_run(root)
  marked = inode()
  make_sound(root, "log")
  copied = inode()
  make_sound(root, "log")
  expect marked != copied and inode() == copied
  expect root.list_names() == ["log"] and io.read("data/log") == "1"
}

test "a log is marked during each append, though its mark went with its folder" {
  root = io.Folder.open_or_create("data")
  var logs = Logs.new()
  for _ in 0..2 {
    root.remove_tree("cache")
    root.make_folders("cache")
    logs.append(root, "cache/log", "1")
    expect is_marked(root, "cache/log")
  }
}

test "a mark that comes with a swapped folder isn't taken for the run's own" {
  root = io.Folder.open_or_create("data")
  var logs = Logs.new(), killed = Logs.new()
  for folder in ["cache", "other"] { root.make_folders(folder) }
  killed.append(root, "other/log", "1")
  lost = "2".repeat(5000)
  add_lost_bytes("data/other/log", lost)

  logs.append(root, "cache/log", "x")
  expect root.swap("cache", "other")
  if each(false, true) { logs.remove_marks(root) }
  logs.append(root, "cache/log", "3")
  Disk.restart(each(0..4))
  expect Fs.files["data/cache/log"] == "1{lost}3"
}
