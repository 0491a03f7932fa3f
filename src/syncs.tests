import system { FakeDisk }

with Fs, Disk, FileInfo, FileControl = FakeDisk.new()

// Files on two disks, with their folders. None has been synced.
fn unsynced_paths(count: Size) -> List<Text> {
  io.make_folders("data/a")
  io.make_folders("data/b")
  Fs.mount("data/b")
  var paths: List<Text> = ["", "a", "b"]
  for folder in ["a", "b"] {
    for number in 0..count {
      io.save("data/{folder}/{number}", "x", durable: false)
      paths.insert(0, "{folder}/{number}")
    }
  }

  paths
}

test "every path lasts, on each disk, whether or not that can be synced as a whole" {
  paths = unsynced_paths(each(1, 20))
  if paths.size > 32 and each(false, true) {
    FileControl.sync_filesystem.answer_next(:failed(:invalid))
  }

  sync_all(io.Folder.open_to_edit("data"), paths)
  Disk.restart(each(0..4))
  for path in paths[..paths.size - 3] { expect Fs.files["data/{path}"] == "x" }
}

test "many paths take one sync for each disk" {
  paths = unsynced_paths(20)
  start = Fs.changes_tried
  sync_all(io.Folder.open_to_edit("data"), paths)
  expect Fs.changes_tried == start + 2
}

test "a sync that fails isn't tried again" {
  paths = unsynced_paths(each(1, 20))
  Fs.failing_syncs = 1
  expect sync_all(io.Folder.open_to_edit("data"), paths) fails io.Error { .. }
}
