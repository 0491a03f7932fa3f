// Runs the real main while other programs rotate its logs, clear its caches and back it up.
import file_details
import io
import server/scenarios { main_host, read_file, run_command, set_disk_fault, start_command, wait }
import ./main as program
import ./model
import ./requests { Request }
import ./samples

// The other programs. Each takes one path.
fn neighbor(name: Str) -> u8 {
  path: Path = "{Env.args()[0]}"
  match name {
    "link" => file_details.make_hard_link(path, "./backup{io.list_names(".").size}")
    "rotate" => {
      io.rename(path, "{path}.1")
      io.save(path, "mine")
    }
    else => panic("there's no such program")
  } catch e {
    return io.report(1, "{e}")
  }

  0
}

fn with_neighbors(scene: fn()) {
  scenarios.run(program.main, autostart: false, other_programs: neighbor, scene)
}

// Returns what it printed.
fn run_neighbor(name: Str, path: Str) -> Text {
  ended = run_command(path, program: name)
  expect ended.stderr == "" and ended.exit_code == 0
  ended.stdout
}

// A request that arrives when it's read.
fn line(shorthand: Str, file: Str) -> Text {
  model.trace_of([Request { ..samples.request(shorthand), file }]).replace(`"at_ms":0,`, "")
}

// Whether a copy of this file has been begun, and not yet given its name.
fn has_draft(path: Str) -> Bool {
  (folder, some(name)) = path.cut_last('/') else panic("it's in a folder")
  main_host()
    .edit_disk(disk => disk.files.keys())
    .any(file => file.starts_with("{folder}/.{name}."))
}

test "a log that's rotated while it's copied keeps its new contents" with scenarios {
  with_neighbors(() => {
    scenarios.write_file("data/log", "old")
    _ = run_neighbor("link", "data/log")
    set_disk_fault(:slow(1s))
    process = start_command("run data", piped_input: line("+a", "log"))
    while not has_draft("data/log") { wait(100ms) }
    set_disk_fault(:ok)
    _ = run_neighbor("rotate", "data/log")
    exit_code = process.wait_for_exit(1m)
    expect read_file("data/log") == "mine" and not has_draft("data/log")
    expect exit_code == 1 and process.stderr().starts_with("lull: data/log: ")
    expect model.acknowledged(process.stdout()).is_empty()
  })
}
