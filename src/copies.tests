// A file is copied to spare its other hard links, or because it's marked. No copy may undo what
// another program does to the file meanwhile.
import file_details
import io
import sim
import system { FakeDisk }
import unix
import server/scenarios {
  CommandResult, power_loss, read_file, run_command, set_disk_fault, start_command, wait,
  write_file,
}
import ./changes { Kind }
import ./logs
import ./marks { Marks }
import ./requests { Request }
import ./storage { Storage }
import ./testing/disk { append_in_new_run }
import ./testing/neighbor { Action }
import ./testing/printed
import ./testing/safety { as_requests, expect_safe, replay }
import ./testing/samples { stage_of, untimed_line, write }
import ./testing/tool { expect_run, files_on_disk, on_disk, with_tool }

test "an append doesn't show in a backup that was made by a hard link"
    with Fs, Disk, FileInfo, FileControl = FakeDisk.new() {
  root = io.Folder.open_or_create("data")
  io.save("data/log", "0")
  file_details.make_hard_link("data/log", "backup")
  append_in_new_run(root, "log", "1")
  expect io.read("data/log") == "01" and io.read("backup") == "0"
}

test "two linked names each get just their own appends"
    with Fs, Disk, FileInfo, FileControl = FakeDisk.new() {
  root = io.Folder.open_or_create("data")
  io.save("data/log", "")
  file_details.make_hard_link("data/log", "data/other")
  var marks = Marks.new()
  for (file, bytes) in [("log", "1"), ("other", "2"), ("log", "3")] {
    logs.append(root, edit marks, file, bytes)
  }

  expect io.read("data/log") == "13" and io.read("data/other") == "2"
}

type Name = a | b | c
type LinkStep = save(Name, Kind) | back_up(Name) | link(from: Name, to: Name) | start_new_run

fn metadata_of(name: Name) -> unix.Metadata {
  file_details.metadata("data/{name.name}", false) else panic("each file exists")
}

test "a write changes only its own path, whatever is linked to it and whenever" (
  steps: List<LinkStep>,
) with Fs, Disk, FileInfo, FileControl = FakeDisk.new() {
  var storage = Storage.open("data"), expected = Map<Name, Text>(), backups = List<Text>()
  for name in Name.all {
    io.save("data/{name.name}", name.name)
    file_details.chmod("data/{name.name}", 0o762)
    expected[name] = name.name
  }

  for number, step in steps {
    match step {
      :save(name, kind) => {
        earlier = metadata_of(name)
        expect storage.write_stage(stage_of([write(kind, name.name, "<{number}>")])).durable == [0]
        expected[name] = (if kind is :append { expected[name] } else { "" }) + "<{number}>"
        is_in_place = metadata_of(name).inode == earlier.inode
        expect is_in_place == (kind is :append and earlier.links == 1)
        expect metadata_of(name).mode == 0o762
      }
      :back_up(name) => {
        file_details.make_hard_link("data/{name.name}", "./backup{backups.size}")
        backups.push(expected[name])
      }
      :link(from, to) => if from != to {
        io.remove("data/{to.name}")
        file_details.make_hard_link("data/{from.name}", "data/{to.name}")
        expected[to] = expected[from]
      }
      :start_new_run => storage.close()
    }

    for name, contents in expected { expect io.read_text("data/{name.name}") == contents }
    for at, contents in backups { expect io.read_text("./backup{at}") == contents }
  }
}

test "after any fault, a linked file's other names have none of its appends" with scenarios {
  left = as_requests(Map.of(["l", "sub/m", "n"], file => ("{file}", copy "0".bytes)))
  requests = [
    samples.request("+l1"),
    Request { ..samples.request("+m1"), file: "sub/m" },
    samples.request("+n1 l1"),
  ]

  with_tool(files: [("data/l", "0"), ("data/n", "0")], () => {
    neighbor.run(:mkdir, "data/sub")
    neighbor.run(:link, "data/l", "data/sub/m")
    neighbor.run(:link, "data/n", "backup")
    neighbor.run(:sync_tree, ".")
    acknowledged = simulate(() => replay(requests))
    power_loss()
    for file in ["data/l", "data/n"] { neighbor.run(:unshare, file) }
    expect read_file("backup") == "0"
    expect read_file("data/l") != "0m1" and read_file("data/sub/m") != "0l1"
    kept = left.map(request => request.id) + acknowledged
    expect_safe(left + requests, on_disk(requests), kept, may_be_garbled: true)
  })
}

test "a marked log is copied and appended to, and can then be kept" with scenarios {
  with_tool(() => {
    write_file("data/log", "old\n")
    write_file("data/.appending.125073191daf5431.saving~", "")
    expect_run("replay data", [`{"id":"a","file":"log","append":"new\n","wait_ms":1000}`], """
      burst at 0s: 1 request in 1 write
        stage 1: append "log", 4 bytes, for a
      ack a
                scheduled   immediate
      wakeups           1           1
      writes            1           1
      bytes             4           4
      """)

    expect_run(
      "--skip-same replay data",
      [`{"id":"b","file":"log","replace":"old\nnew\n","wait_ms":1000}`],
      """
        burst at 0s: 1 request in 1 write
          stage 1: keep "log", 8 bytes, for b
        ack b
                  scheduled   immediate
        wakeups           1           1
        writes            0           1
        bytes             0           8
        """,
    )
  })
}

// Whether a copy of this file has been begun, and not yet given its name.
fn has_draft(path: Str) -> Bool {
  (folder, some(name)) = path.cut_last('/') else panic("it's in a folder")
  files_on_disk().any(file => file.starts_with("{folder}/.{name}."))
}

test "a log that's rotated while it's copied keeps its new contents" with scenarios {
  with_tool(() => {
    write_file("data/log", "old")
    neighbor.run(:back_up, "data/log")
    set_disk_fault(:slow(1s))
    process = start_command("run data", piped_input: untimed_line("+a", "log"))
    while not has_draft("data/log") { wait(100ms) }
    set_disk_fault(:ok)
    neighbor.run(:rotate, "data/log")
    exit_code = process.wait_for_exit(1m)
    expect read_file("data/log") == "mine" and not has_draft("data/log")
    expect exit_code == 1 and process.stderr().starts_with("lull: data/log: ")
    expect printed.acknowledged(process.stdout()).is_empty()
  })
}

const log = "data/sub/log"

// Each reason to copy a file.
table Occasion    | command: Str           | copied: Str {
  linked          | "replay data"          | log
  linked_resuming | "--resume replay data" | log
  marked          | "replay data"          | log
  marked_resuming | "--resume replay data" | log
  settling        | "--resume replay data" | log
  forgetting      | "forget data"          | log
  linked_record   | "--resume replay data" | "data/.record.0000000000000000.saving~"
}

// Saves "a1" in the log of a new folder, and leaves that so that the next run has to make a copy.
fn set_up(occasion: Occasion) {
  neighbor.run(:remove, "data")
  first = match occasion {
    :linked | :marked | :marked_resuming => "replay data"
    else => "--resume replay data"
  }

  expect run_command(first, input: untimed_line("+a1", "sub/log")).exit_code == 0
  if occasion is :marked | :marked_resuming | :settling | :forgetting {
    set_disk_fault(:slow(1s))
    process = start_command(first, piped_input: untimed_line("+a2", "sub/log"))
    while read_file(log) != "a1a2" { wait(100ms) }
    process.signal(:kill)
    expect process.wait_for_exit(1m) == 137
    set_disk_fault(:ok)
  }

  if occasion is not :marked | :marked_resuming { neighbor.run(:back_up, occasion.copied) }
}

// Appends "a3" in a run that makes a copy, and calls `meddle` just before one of the copy's file
// operations. For each in turn, returns what `judge` says of the run and of the file as `meddle`
// left it.
fn at_each_step_of_copy(
  occasion: Occasion,
  meddle: concurrent fn(),
  judge: fn(CommandResult, Str) -> Bool,
) -> List<Bool> {
  var verdicts = List<Bool>(), operation = 0
  loop {
    operation += 1
    set_up(occasion)
    (ended, paused) = sim.pause_at_file_operation(
      operation,
      1m,
      () => run_command(occasion.command, input: untimed_line("+a3", "sub/log")),
      _ => {
        if not has_draft(occasion.copied) { return (false, "") }
        meddle()
        (true, neighbor.show(occasion.copied))
      },
    )

    (was_copying, left) = paused else panic("a run goes on after its copy")
    if was_copying {
      verdicts.push(judge(ended, left))
    } else if not verdicts.is_empty() {
      return verdicts
    }
  }
}

test "no copy undoes what another program does to its file, until just before the rename"
    with scenarios {
  set_time_limit(120s)
  occasion = each(Occasion.all)
  change = each(Action.rotate, :move, :replace, :remove, :append, :empty, :chmod, :overwrite)
  file = occasion.copied
  with_tool(() => {
    verdicts = at_each_step_of_copy(
      occasion,
      () => neighbor.run(change, file),
      (ended, left) => {
        expect not has_draft(file)

        // The append never began, so the next run has nothing to refuse or take back.
        if occasion is :linked_resuming | :marked_resuming {
          expect run_command(occasion.command).exit_code == 0
        }

        neighbor.show(file) == left
          and ended.exit_code == 1
          and ended.stderr.contains("lull: {file}: ")
          and printed.acknowledged(ended.stdout).is_empty()
      },
    )

    // Renaming the copy takes three operations after the last look at the file.
    expect verdicts.size > 3 and not verdicts[..verdicts.size - 3].has(false)
  })
}

test "a backup that's made during a copy doesn't fail it" with scenarios {
  occasion = each(Occasion.all)
  with_tool(() => {
    verdicts = at_each_step_of_copy(
      occasion,
      () => neighbor.run(:back_up, occasion.copied),
      (ended, _) => ended.exit_code == 0,
    )

    expect not verdicts.has(false)
  })
}

test "a copy fails if its folder is swapped, even for one with a link to the same log"
    with scenarios {
  with_tool(() => {
    verdicts = at_each_step_of_copy(
      :linked,
      () => neighbor.run(:swap_folder, "data/sub"),
      (ended, _) => ended.exit_code == 1 and printed.acknowledged(ended.stdout).is_empty(),
    )

    // Six operations follow the last opening of the folder, to look at the file and rename the
    // copy.
    expect verdicts.size > 6 and not verdicts[..verdicts.size - 6].has(false)
  })
}

test "settling leaves a linked log that's replaced during any of its syncs" with scenarios {
  with_tool(() => {
    set_up(:settling)
    set_disk_fault(:slow(1s))
    process = start_command("--resume replay data", piped_input: "")
    wait(500ms + each(0..8) * 1s)
    set_disk_fault(:ok)
    neighbor.run(:replace, log)
    expect process.wait_for_exit(1m) is not none and read_file(log) == "mine"
  })
}
