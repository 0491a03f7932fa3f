import file_details
import io
import system { FakeDisk }
import ./changes { Kind }
import ./testing/disk { store }
import ./testing/samples { write }

with Fs, Disk, FileInfo, FileControl = FakeDisk.new()

test "a finished stage survives a power cut" {
  _ = store([write(:replace, "a", "old"), write(:append, "log", "1")])
  report = store([
    write(:replace, "a", "new"),
    write(:replace, "b", ""),
    write(:replace, "x/y/c", "deep"),
    write(:append, "log", "2"),
    write(:append, "z/log", "first"),
  ])
  Disk.restart(each(0..10))
  expect report == Report { durable: [0, 1, 2, 3, 4] }
  expect Fs.files["data/a"] == "new" and Fs.files["data/b"] == ""
  expect Fs.files["data/x/y/c"] == "deep"
  expect Fs.files["data/log"] == "12" and Fs.files["data/z/log"] == "first"
}

test "one file that can't be written doesn't cost the rest of its batch" {
  Fs.files["data/b/inside"] = []
  report =
    store([write(:replace, "a", "1"), write(each(Kind.all), "b", "2"), write(:replace, "c", "3")])
  expect report.durable == [0, 2] and report.failures.size == 1
  expect Fs.files["data/a"] == "1" and Fs.files["data/c"] == "3"
}

test "a full disk leaves the old contents" {
  Fs.files["data/a"] = copy "old".bytes
  Fs.free_bytes = 2
  expect store([write(each(Kind.all), "a", "too much")]).durable.is_empty()
  expect Fs.files["data/a"] == "old"
}

test "no link is followed out of the folder" {
  Fs.files["outside/secret"] = copy "kept".bytes
  io.make_folders("data")
  file_details.make_symlink("../outside", "data/folder")
  file_details.make_symlink("../outside/secret", "data/file")
  report = store([write(each(Kind.all), each("file", "folder/secret", "folder/new/x"), "lost")])
  expect report.durable.is_empty()
  expect Fs.files["outside/secret"] == "kept" and io.list_names("outside") == ["secret"]
}

test "a replaced file keeps its permissions" {
  io.make_folders("data")
  io.save_private("data/a", "old")
  expect store([write(:replace, "a", "new")]).durable == [0]
  expect file_details.metadata("data/a", false)?.mode == 0o600
}

test "a folder has one scheduler at a time" {
  _first = Storage.open("data")
  expect Storage.open("data") fails io.Error { reason: :busy, .. }
}
