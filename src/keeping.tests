import file_details
import system { FakeDisk }
import ./changes { Kind }
import ./storage { Report, Storage }
import ./testing/disk { add_lost_bytes, store }
import ./testing/samples { stage_of, write }

with Fs, Disk, FileInfo, FileControl = FakeDisk.new()

// Stores a stage in a run with `--skip-same`.
fn store_or_keep(updates: [Update]) -> (List<WriteId>, Report) {
  var storage = Storage.open("data", skips_same: true)
  kept = storage.keep_same(stage_of(updates))
  (kept.keys(), storage.write_stage(stage_of(updates), kept))
}

fn is_kept(update: Update) -> Bool {
  (kept, report) = store_or_keep([update])
  expect report == Report { durable: [0] }
  kept == [0]
}

test "only a replacement whose file holds just its bytes is kept" {
  (held, sent, kind) = (each("", "a", "ab", "ac"), each("", "a", "ab"), each(Kind.all))
  expect not is_kept(write(:replace, "a", held))
  earlier = io.stat("data/a")
  is_same = kind is :replace and sent == held
  expect is_kept(write(kind, "a", sent)) == is_same
  expect io.read_text("data/a") == if kind is :append { held + sent } else { sent }
  if is_same { expect io.stat("data/a") == earlier }
}

test "a long file isn't kept if any one byte differs" {
  sent = "x".repeat(200_000)
  var held = copy sent.bytes
  held[each(0, 65_535, 65_536, 100_000, 199_999)] = 'y'
  Fs.files["data/a"] = held
  expect not is_kept(write(:replace, "a", sent)) and Fs.files["data/a"] == sent
}

test "a file that can't be read is handled as it is without the option" {
  Fs.files["outside/a"] = copy "1".bytes
  Fs.files["data/folder/inside"] = []
  io.save("data/unreadable", "1")
  file_details.chmod("data/unreadable", 0o200)
  file_details.make_symlink("../outside", "data/out")
  file_details.make_symlink("../outside/a", "data/link")
  updates = [write(:replace, each("folder", "unreadable", "unreadable/a", "link", "out/a"), "1")]
  (kept, report) = store_or_keep(updates)
  expect kept.is_empty() and report == store(updates)
}

test "a file is kept though it couldn't be replaced, or another in its batch can't" {
  Fs.files["data/b/inside"] = []
  io.save("data/a", "1")
  if each(false, true) { file_details.chmod("data/a", 0o444) } else { Fs.free_bytes = 0 }
  (kept, report) = store_or_keep([write(:replace, "a", "1"), write(:replace, "b", "2")])
  expect kept == [0] and report.durable == [0] and report.failures.size == 1
}

test "a kept file survives a power cut, though its writer synced nothing" {
  io.make_folders("data")
  io.make_folders("data/x/y", durable: false)
  io.save("data/x/y/a", "1", durable: false)
  expect is_kept(write(:replace, "x/y/a", "1"))
  Disk.restart(each(0..10))
  expect Fs.files["data/x/y/a"] == "1"
}

test "a log that may show lost bytes is replaced, once" {
  _ = store([write(:append, "log", "1")])
  lost = "2".repeat(5000)
  add_lost_bytes("data/log", lost)

  update = write(:replace, "log", "1{lost}")
  expect not is_kept(update)
  expect is_kept(update)
  Disk.restart(each(0..4))
  expect Fs.files["data/log"] == "1{lost}" and io.list_names("data") == ["log"]
}

test "a file whose sync fails isn't kept, by that run or the next" {
  contents = "1".repeat(5000)
  update = write(:replace, "a", contents)
  {
    var storage = Storage.open("data", skips_same: true)
    if each(false, true) { _ = storage.write_stage(stage_of([write(:append, "a", "")])) }
    io.open_to_write("data/a").add(contents)
    Fs.failing_syncs = 1
    expect storage.keep_same(stage_of([update])).is_empty()
    storage.close()
  }

  expect not is_kept(update)
  Disk.restart(each(0..4))
  expect Fs.files["data/a"] == contents
}
