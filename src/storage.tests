import file_details
import system { FakeDisk }
import tasks
import unix
import ./changes { Kind }
import ./testing/disk { store }
import ./testing/samples { stage_of, write }

with Fs, Disk, FileInfo, FileControl = FakeDisk.new()

test "a finished stage survives a power cut" {
  _ = store([write(:replace, "a", "old"), write(:append, "log", "1")])
  report = store([
    write(:replace, "a", "new"),
    write(:replace, "b", ""),
    write(:replace, "x/y/c", "deep"),
    write(:append, "log", "2"),
    write(:append, "z/log", "first"),
  ])
  Disk.restart(each(0..10))
  expect report == Report { durable: [0, 1, 2, 3, 4] }
  expect Fs.files["data/a"] == "new" and Fs.files["data/b"] == ""
  expect Fs.files["data/x/y/c"] == "deep"
  expect Fs.files["data/log"] == "12" and Fs.files["data/z/log"] == "first"
}

test "one file that can't be written doesn't cost the rest of its batch" {
  Fs.files["data/b/inside"] = []
  report =
    store([write(:replace, "a", "1"), write(each(Kind.all), "b", "2"), write(:replace, "c", "3")])
  expect report.durable == [0, 2] and report.failures.size == 1
  expect Fs.files["data/a"] == "1" and Fs.files["data/c"] == "3"
}

test "a full disk leaves the old contents" {
  Fs.files["data/a"] = copy "old".bytes
  Fs.free_bytes = 2
  expect store([write(each(Kind.all), "a", "too much")]).durable.is_empty()
  expect Fs.files["data/a"] == "old"
}

test "no link is followed out of the folder" {
  Fs.files["outside/secret"] = copy "kept".bytes
  io.make_folders("data")
  file_details.make_symlink("../outside", "data/folder")
  file_details.make_symlink("../outside/secret", "data/file")
  report = store([write(each(Kind.all), each("file", "folder/secret", "folder/new/x"), "lost")])
  expect report.durable.is_empty()
  expect Fs.files["outside/secret"] == "kept" and io.list_names("outside") == ["secret"]
}

test "a replaced file keeps its permissions" {
  io.make_folders("data")
  io.save_private("data/a", "old")
  expect store([write(:replace, "a", "new")]).durable == [0]
  expect file_details.metadata("data/a", false)?.mode == 0o600
}

test "a folder has one scheduler at a time" {
  _first = Storage.open("data")
  expect Storage.open("data") fails io.Error { reason: :busy, .. }
}

test "a reader's lock on a log holds up no save" {
  Fs.files["data/log"] = copy "1".bytes
  reader = io.open("data/log")
  reader.lock(shared: true)
  report = tasks.uncanceled(1s, () => store([write(:append, "log", "2")]))
  expect report == Report { durable: [0] } and Fs.files["data/log"] == "12"
  reader.unlock()
}

test "no kind of lock on a file delays or fails any kind of write to it" {
  Fs.files["data/a"] = copy "1".bytes

  // A run that isn't closed leaves a mark, so the next one copies the file.
  if each(false, true) { _ = store([write(:append, "a", "")]) }

  other = io.open_to_write("data/a")
  mode: system.Lock = each(:shared, :exclusive)
  if each(false, true) {
    other.lock(shared: mode is :shared)
  } else {
    expect Disk.lock(other.handle, 0, 100, mode) is :done
  }

  (kind, contents) = each((Kind.append, "12"), (Kind.replace, "2"))
  report = tasks.uncanceled(1s, () => store([write(kind, "a", "2"), write(:append, "b", "3")]))
  expect report == Report { durable: [0, 1] }
  other.close()
  Disk.restart(0)
  expect Fs.files["data/a"] == contents and Fs.files["data/b"] == "3"
}

type Name = a | b | c
type Action = save(Name, Kind) | back_up(Name) | link(from: Name, to: Name) | start_new_run

fn metadata_of(name: Name) -> unix.Metadata {
  file_details.metadata("data/{name.name}", false) else panic("each file exists")
}

test "a write changes only its own path, whatever is linked to it and whenever" (
  actions: List<Action>,
) {
  var storage = Storage.open("data"), expected = Map<Name, Text>(), backups = List<Text>()
  for name in Name.all {
    io.save("data/{name.name}", name.name)
    file_details.chmod("data/{name.name}", 0o762)
    expected[name] = name.name
  }

  for number, action in actions {
    match action {
      :save(name, kind) => {
        earlier = metadata_of(name)
        expect storage.write_stage(stage_of([write(kind, name.name, "<{number}>")])).durable == [0]
        expected[name] = (if kind is :append { expected[name] } else { "" }) + "<{number}>"
        is_in_place = metadata_of(name).inode == earlier.inode
        expect is_in_place == (kind is :append and earlier.links == 1)
        expect metadata_of(name).mode == 0o762
      }
      :back_up(name) => {
        file_details.make_hard_link("data/{name.name}", "./backup{backups.size}")
        backups.push(expected[name])
      }
      :link(from, to) => if from != to {
        io.remove("data/{to.name}")
        file_details.make_hard_link("data/{from.name}", "data/{to.name}")
        expected[to] = expected[from]
      }
      :start_new_run => storage.close()
    }

    for name, contents in expected { expect io.read_text("data/{name.name}") == contents }
    for at, contents in backups { expect io.read_text("./backup{at}") == contents }
  }
}
