// Runs the real main while other programs rotate its logs, clear its caches and back it up.
import sim
import server/scenarios { read_file, run_command, set_disk_fault, start_command, wait }
import ./testing/neighbor { Action }
import ./testing/printed
import ./testing/samples { untimed_line }
import ./testing/tool { files_on_disk, with_tool }

// Whether a copy of this file has been begun, and not yet given its name.
fn has_draft(path: Str) -> Bool {
  (folder, some(name)) = path.cut_last('/') else panic("it's in a folder")
  files_on_disk().any(file => file.starts_with("{folder}/.{name}."))
}

test "a log that's rotated while it's copied keeps its new contents" with scenarios {
  with_tool(() => {
    scenarios.write_file("data/log", "old")
    neighbor.run(:back_up, "data/log")
    set_disk_fault(:slow(1s))
    process = start_command("run data", piped_input: untimed_line("+a", "log"))
    while not has_draft("data/log") { wait(100ms) }
    set_disk_fault(:ok)
    neighbor.run(:rotate, "data/log")
    exit_code = process.wait_for_exit(1m)
    expect read_file("data/log") == "mine" and not has_draft("data/log")
    expect exit_code == 1 and process.stderr().starts_with("lull: data/log: ")
    expect printed.acknowledged(process.stdout()).is_empty()
  })
}

const log = "data/sub/log"

// Each reason to copy a file.
table Occasion    | command: Str           | copied: Str {
  linked          | "replay data"          | log
  linked_resuming | "--resume replay data" | log
  marked          | "replay data"          | log
  marked_resuming | "--resume replay data" | log
  settling        | "--resume replay data" | log
  forgetting      | "forget data"          | log
  linked_record   | "--resume replay data" | "data/.record.0000000000000000.saving~"
}

// Saves "a1" in the log of a new folder, and leaves that so that the next run has to make a copy.
fn set_up(occasion: Occasion) {
  neighbor.run(:remove, "data")
  first = match occasion {
    :linked | :marked | :marked_resuming => "replay data"
    else => "--resume replay data"
  }

  expect run_command(first, input: untimed_line("+a1", "sub/log")).exit_code == 0
  if occasion is :marked | :marked_resuming | :settling | :forgetting {
    set_disk_fault(:slow(1s))
    process = start_command(first, piped_input: untimed_line("+a2", "sub/log"))
    while read_file(log) != "a1a2" { wait(100ms) }
    process.signal(:kill)
    expect process.wait_for_exit(1m) == 137
    set_disk_fault(:ok)
  }

  if occasion is not :marked | :marked_resuming { neighbor.run(:back_up, occasion.copied) }
}

// Appends "a3" in a run that makes a copy, and calls `meddle` just before one of the copy's file
// operations. For each in turn, returns what `judge` says of the run and of the file as `meddle`
// left it.
fn at_each_step_of_copy(
  occasion: Occasion,
  meddle: concurrent fn(),
  judge: fn(scenarios.CommandResult, Str) -> Bool,
) -> List<Bool> {
  var verdicts = List<Bool>(), operation = 0
  loop {
    operation += 1
    set_up(occasion)
    (ended, paused) = sim.pause_at_file_operation(
      operation,
      1m,
      () => run_command(occasion.command, input: untimed_line("+a3", "sub/log")),
      _ => {
        if not has_draft(occasion.copied) { return (false, "") }
        meddle()
        (true, neighbor.show(occasion.copied))
      },
    )

    (was_copying, left) = paused else panic("a run goes on after its copy")
    if was_copying {
      verdicts.push(judge(ended, left))
    } else if not verdicts.is_empty() {
      return verdicts
    }
  }
}

test "no copy undoes what another program does to its file, until just before the rename"
    with scenarios {
  set_time_limit(120s)
  occasion = each(Occasion.all)
  change = each(Action.rotate, :move, :replace, :remove, :append, :empty, :chmod, :overwrite)
  file = occasion.copied
  with_tool(() => {
    verdicts = at_each_step_of_copy(
      occasion,
      () => neighbor.run(change, file),
      (ended, left) => {
        expect not has_draft(file)

        // The append never began, so the next run has nothing to refuse or take back.
        if occasion is :linked_resuming | :marked_resuming {
          expect run_command(occasion.command).exit_code == 0
        }

        neighbor.show(file) == left
          and ended.exit_code == 1
          and ended.stderr.contains("lull: {file}: ")
          and printed.acknowledged(ended.stdout).is_empty()
      },
    )

    // Renaming the copy takes three operations after the last look at the file.
    expect verdicts.size > 3 and not verdicts[..verdicts.size - 3].has(false)
  })
}

test "a backup that's made during a copy doesn't fail it" with scenarios {
  occasion = each(Occasion.all)
  with_tool(() => {
    verdicts = at_each_step_of_copy(
      occasion,
      () => neighbor.run(:back_up, occasion.copied),
      (ended, _) => ended.exit_code == 0,
    )

    expect not verdicts.has(false)
  })
}

test "a copy fails if its folder is swapped, even for one with a link to the same log"
    with scenarios {
  with_tool(() => {
    verdicts = at_each_step_of_copy(
      :linked,
      () => neighbor.run(:swap_folder, "data/sub"),
      (ended, _) => ended.exit_code == 1 and printed.acknowledged(ended.stdout).is_empty(),
    )

    // Six operations follow the last opening of the folder, to look at the file and rename the
    // copy.
    expect verdicts.size > 6 and not verdicts[..verdicts.size - 6].has(false)
  })
}

test "settling leaves a linked log that's replaced during any of its syncs" with scenarios {
  with_tool(() => {
    set_up(:settling)
    set_disk_fault(:slow(1s))
    process = start_command("--resume replay data", piped_input: "")
    wait(500ms + each(0..8) * 1s)
    set_disk_fault(:ok)
    neighbor.run(:replace, log)
    expect process.wait_for_exit(1m) is not none and read_file(log) == "mine"
  })
}
