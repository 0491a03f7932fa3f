// Subfolders are made and last, whatever other programs do to them between bursts.
import io
import system { FakeDisk }
import server/scenarios {
  HostProcess, power_loss, read_file, run_command, start_command, wait, write_file,
}
import ./changes { Kind }
import ./storage { Storage }
import ./testing/neighbor { Action }
import ./testing/printed
import ./testing/samples { stage_of, untimed_line, write }
import ./testing/tool { expect_run, with_tool }

table Subfolder | path: Str {
  a             | "a"
  b             | "b"
  ac            | "a/c"
  ad            | "a/d"
  ace           | "a/c/e"
}

type FolderAction = save(Subfolder, Kind) | remove(Subfolder) | remake_between_bursts(Subfolder)

test "each write lands and lasts, whichever folders are removed and whenever" (
  actions: List<FolderAction>,
) with Fs, Disk, FileInfo, FileControl = FakeDisk.new() {
  var storage = Storage.open("data"), expected = Map<Text, Text>()
  folder = io.Folder.open_to_edit("data")
  for number, action in actions {
    match action {
      :save(subfolder, kind) => {
        file = "{subfolder.path}/file"
        expect storage.write_stage(stage_of([write(kind, file, "<{number}>")])).durable == [0]
        earlier = if kind is :append { expected.get(file) else "" } else { "" }
        expected[file] = "{earlier}<{number}>"
      }
      :remove(subfolder) | :remake_between_bursts(subfolder) => {
        folder.remove_tree(subfolder.path)
        expected.retain((file, _) => not file.starts_with("{subfolder.path}/"))
        if action is :remake_between_bursts(_) {
          folder.make_folders(subfolder.path, durable: false)
          storage.start_burst()
        }
      }
    }
  }

  Disk.restart(0)
  for file, contents in expected { expect Fs.files["data/{file}"] == contents }
}

test "a later burst syncs each parent once, however many subfolders and stages it has"
    with Fs, Disk, FileInfo, FileControl = FakeDisk.new() {
  var storage = Storage.open("data"), syncs = List<Int>()
  for starts_burst in [true, true, false] {
    if starts_burst { storage.start_burst() }
    earlier = Disk.sync.calls.size + Disk.sync_yielding.calls.size
    for number in 0..20 {
      expect storage.write_stage(stage_of([write(:append, "x/{number}/log", "1")])).durable == [0]
    }

    syncs.push(Disk.sync.calls.size + Disk.sync_yielding.calls.size - earlier)
  }

  expect syncs[1..] == [42, 40]
}

test "a subfolder is synced when it's first used, though its parent was earlier in the burst"
    with Fs, Disk, FileInfo, FileControl = FakeDisk.new() {
  var storage = Storage.open("data")
  expect storage.write_stage(stage_of([write(:replace, "x/a/file", "1")])).durable == [0]
  io.make_folders("data/x/b", durable: false)
  expect storage.write_stage(stage_of([write(:replace, "x/b/file", "2")])).durable == [0]
  Disk.restart(0)
  expect Fs.files["data/x/b/file"] == "2"
}

test "subfolders are made and used across bursts" with scenarios {
  with_tool(() => {
    expect_run(
      "--resume replay data",
      [
        `{"id":"a","file":"cache/img/x","replace":"1","wait_ms":1000,"at_ms":0}`,
        `{"id":"b","file":"cache/img/y","append":"22","wait_ms":1000,"at_ms":2000}`,
        `{"id":"c","file":"notes","replace":"333","wait_ms":1000,"after":["b"],"at_ms":4000}`,
      ],
      """
        burst at 900ms: 1 request in 1 write
          stage 1: replace "cache/img/x", 1 byte, for a
        ack a
        burst at 2.9s: 1 request in 1 write
          stage 1: append "cache/img/y", 2 bytes, for b
        ack b
        burst at 4s: 1 request in 1 write
          stage 1: replace "notes", 3 bytes, for c
        ack c
                  scheduled   immediate
        wakeups           3           3
        writes            3           3
        bytes             6           6
        """,
    )
  })
}

test "a file in a folder's place stops the run" with scenarios {
  with_tool(() => {
    write_file("data/cache", "a file")
    expect_run(
      "replay data",
      [
        `{"id":"a","file":"notes","replace":"1","wait_ms":1000,"at_ms":0}`,
        `{"id":"b","file":"cache/y","replace":"2","wait_ms":1000,"at_ms":2000}`,
        `{"id":"c","file":"notes","replace":"3","wait_ms":1000,"at_ms":4000}`,
      ],
      """
        burst at 900ms: 1 request in 1 write
          stage 1: replace "notes", 1 byte, for a
        ack a
        burst at 2.9s: 1 request in 1 write
          stage 1: replace "cache/y", 1 byte, for b
        """,
      exit_code: 1,
      error: "cache",
    )
  })
}

// Sends a request, and waits for it to be acknowledged.
fn expect_saved(process: HostProcess, shorthand: Str, file: Str) {
  process.type_text(untimed_line(shorthand, file))
  wait(1s)
  expect process.stderr() == ""
  expect printed.acknowledged(process.stdout()).last() == samples.request(shorthand).id
}

test "a cache that was cleared is made again" with scenarios {
  with_tool(() => {
    process = start_command("run data")
    expect_saved(process, "a", "cache/x")
    expect_saved(process, "b", "notes/x")
    neighbor.run(:remove, "data/cache")
    process.type_text(
      untimed_line("c", each("cache/x", "notes/x")) + untimed_line("d c", "cache/y")
    )
    process.close_input()
    expect process.wait_for_exit(1s) == 0 and process.stdout().count("burst") == 3
    expect read_file("data/cache/y") == "d"
  })
}

test "a save in a cache that was made again survives a power cut" with scenarios {
  with_tool(() => {
    process = start_command("run data")
    expect_saved(process, "a", "cache/x")
    neighbor.run(:remove, "data/cache")
    neighbor.run(:mkdir, "data/cache")
    expect_saved(process, "b", "cache/y")
    power_loss()
    expect read_file("data/cache/y") == "b"
  })
}

const each_option = ["", "--resume", "--skip-same", "--resume --skip-same"]

// Saves in x/y/z in three bursts, calls `meddle` with one of those folders after each of the first
// two, and then cuts the power. The last request appends or replaces, in an old file or a new one.
fn expect_last_save_lasts(meddle: fn(Str)) {
  (options, folder) = (each(each_option), each("data/x", "data/x/y", "data/x/y/z"))
  (kind, file) = (each("", "+"), each("x/y/z/old", "x/y/z/new"))
  with_tool(() => {
    process = start_command("run data {options}")
    for id in ["a", "b"] {
      expect_saved(process, "{kind}{id}", "x/y/z/old")
      meddle(folder)
    }

    expect_saved(process, "{kind}c a", file)
    power_loss()
    expect read_file("data/{file}") == "c"
    if options.contains("--resume") {
      again = run_command("replay data {options}", input: untimed_line("{kind}a", "x/y/z/old"))
      expect again.stdout.starts_with("ack a already saved\n")
    }
  })
}

test "a save lasts, whichever folder above it was removed or moved between bursts" with scenarios {
  expect_last_save_lasts(folder => {
    neighbor.run(:remove, "{folder}.1")
    neighbor.run(each(Action.remove, :move), folder)
  })
}

test "a save lasts, whichever folder above it was remade or swapped between bursts" with scenarios {
  expect_last_save_lasts(folder => {
    neighbor.run(:remove, "{folder}.1")
    neighbor.run(each(Action.remove, :move), folder)
    neighbor.run(:mkdir, "data/x/y/z")
  })
}

test "a file or a link in a folder's place fails the write" with scenarios {
  with_tool(() => {
    write_file("outside/y/kept", "")
    process = start_command("run data {each(each_option)}")
    expect_saved(process, "a", "cache/y/z")
    neighbor.run(:remove, "data/cache")
    neighbor.run(each(Action.replace, :symlink), "data/cache")
    process.type_text(untimed_line(each("b", "+b"), "cache/y/z"))
    expect process.wait_for_exit(1s) == 1 and process.stderr().starts_with("lull: data/cache")
    expect printed.acknowledged(process.stdout()) == ["a"] and read_file("outside/y/z") is none
  })
}
