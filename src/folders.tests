import system { FakeDisk }
import ./changes { Kind }
import ./storage { Storage }
import ./testing/samples { stage_of, write }

with Fs, Disk, FileInfo, FileControl = FakeDisk.new()

table Subfolder | path: Str {
  a             | "a"
  b             | "b"
  ac            | "a/c"
  ad            | "a/d"
  ace           | "a/c/e"
}

type FolderAction = save(Subfolder, Kind) | remove(Subfolder) | remake_between_bursts(Subfolder)

test "each write lands and lasts, whichever folders are removed and whenever" (
  actions: List<FolderAction>,
) {
  var storage = Storage.open("data"), expected = Map<Text, Text>()
  folder = io.Folder.open_to_edit("data")
  for number, action in actions {
    match action {
      :save(subfolder, kind) => {
        file = "{subfolder.path}/file"
        expect storage.write_stage(stage_of([write(kind, file, "<{number}>")])).durable == [0]
        earlier = if kind is :append { expected.get(file) else "" } else { "" }
        expected[file] = "{earlier}<{number}>"
      }
      :remove(subfolder) | :remake_between_bursts(subfolder) => {
        folder.remove_tree(subfolder.path)
        expected.retain((file, _) => not file.starts_with("{subfolder.path}/"))
        if action is :remake_between_bursts(_) {
          folder.make_folders(subfolder.path, durable: false)
          storage.start_burst()
        }
      }
    }
  }

  Disk.restart(0)
  for file, contents in expected { expect Fs.files["data/{file}"] == contents }
}

test "a later burst syncs each parent once, however many subfolders and stages it has" {
  var storage = Storage.open("data"), syncs = List<Int>()
  for starts_burst in [true, true, false] {
    if starts_burst { storage.start_burst() }
    earlier = Disk.sync.calls.size + Disk.sync_yielding.calls.size
    for number in 0..20 {
      expect storage.write_stage(stage_of([write(:append, "x/{number}/log", "1")])).durable == [0]
    }

    syncs.push(Disk.sync.calls.size + Disk.sync_yielding.calls.size - earlier)
  }

  expect syncs[1..] == [42, 40]
}

test "a subfolder is synced when it's first used, though its parent was earlier in the burst" {
  var storage = Storage.open("data")
  expect storage.write_stage(stage_of([write(:replace, "x/a/file", "1")])).durable == [0]
  io.make_folders("data/x/b", durable: false)
  expect storage.write_stage(stage_of([write(:replace, "x/b/file", "2")])).durable == [0]
  Disk.restart(0)
  expect Fs.files["data/x/b/file"] == "2"
}
