import file_details
import file_trees
import system { FakeDisk }
import ./logs
import ./testing/disk { add_lost_bytes, append_in_new_run }

with Fs, Disk, FileInfo, FileControl = FakeDisk.new()

// A run that appends "1" to the log, and hasn't ended.
fn first_run(root: io.Folder) -> Marks {
  var marks = Marks.new()
  logs.append(root, edit marks, "log", "1")
  marks
}

// Where the log is stored, which changes if it's copied.
fn inode() -> Int? { file_details.metadata("data/log", false)?.inode }

test "an append lasts, though a killed run left bytes whose sync had failed" {
  root = io.Folder.open_or_create("data")
  _ = first_run(root)
  lost = "2".repeat(5000)
  add_lost_bytes("data/log", lost)

  append_in_new_run(root, "log", "3")
  Disk.restart(each(0..4))
  expect Fs.files["data/log"] == "1{lost}3"
}

test "a mark stays after a failed sync, and until that file is appended to again" {
  root = io.Folder.open_or_create("data")
  var marks = first_run(root)
  Fs.failing_syncs = 1
  expect logs.append(root, edit marks, "log", "2") fails io.Error { .. }
  marks.remove_own(root)
  append_in_new_run(root, "other", "x")
  expect root.exists(path_of_mark("log"))

  append_in_new_run(root, "log", "3")
  expect root.list_names() == ["log", "other"] and Fs.files["data/log"] == "13"
}

test "a log is copied only after a run that didn't end in order, and keeps its permissions" {
  root = io.Folder.open_or_create("data")
  io.save_private("data/log", "0")
  original = inode()
  var marks = first_run(root)
  logs.append(root, edit marks, "log", "2")
  was_killed = each(false, true)
  if not was_killed { marks.remove_own(root) }

  append_in_new_run(root, "log", "3")
  expect (inode() != original) == was_killed
  expect Fs.files["data/log"] == "0123" and root.list_names() == ["log"]
  expect file_details.metadata("data/log", false)?.mode == 0o600
}

test "a mark is beside its file, and has a reserved name that fits" {
  (folder, some(name)) = path_of_mark("a/" + "a".repeat(255)).cut('/') else panic("it has a folder")
  expect folder == "a" and name.size <= 255 and file_trees.is_unfinished(name)
  expect path_of_mark("a") != path_of_mark("b")
}

test "a mark for one append is gone after it, even through a power cut" {
  root = io.Folder.open_or_create("data")
  io.save("data/log", "0")
  original = inode()
  for bytes in ["1", "2"] {
    var marks = Marks.new(:one_append)
    logs.append(root, edit marks, "log", bytes)
  }

  Disk.restart(each(0..4))
  expect io.list_names("data") == ["log"] and io.read("data/log") == "012" and inode() == original
}

test "a mark for one append stays if the sync fails" {
  root = io.Folder.open_or_create("data")
  var marks = Marks.new(:one_append)
  logs.append(root, edit marks, "log", "1")
  Fs.failing_syncs = 1
  expect logs.append(root, edit marks, "log", "2") fails io.Error { .. }
  marks.remove_own(root)
  expect is_marked(root, "log")
}

test "one copy clears a log's mark" {
  root = io.Folder.open_or_create("data")
  _ = first_run(root)
  marked = inode()
  logs.copy_if_marked(root, "log")
  copied = inode()
  logs.copy_if_marked(root, "log")
  expect marked != copied and inode() == copied
  expect root.list_names() == ["log"] and io.read("data/log") == "1"
}

test "a log is marked during each append, though its mark went with its folder" {
  root = io.Folder.open_or_create("data")
  var marks = Marks.new()
  for _ in 0..2 {
    root.remove_tree("cache")
    root.make_folders("cache")
    logs.append(root, edit marks, "cache/log", "1")
    expect is_marked(root, "cache/log")
  }
}

test "a mark that comes with a swapped folder isn't taken for the run's own" {
  root = io.Folder.open_or_create("data")
  var marks = Marks.new(), killed = Marks.new()
  for folder in ["cache", "other"] { root.make_folders(folder) }
  logs.append(root, edit killed, "other/log", "1")
  lost = "2".repeat(5000)
  add_lost_bytes("data/other/log", lost)

  logs.append(root, edit marks, "cache/log", "x")
  expect root.swap("cache", "other")
  if each(false, true) { marks.remove_own(root) }
  logs.append(root, edit marks, "cache/log", "3")
  Disk.restart(each(0..4))
  expect Fs.files["data/cache/log"] == "1{lost}3"
}
