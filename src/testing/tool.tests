// Runs the real main on a simulated machine. Its folder is always `data`.
import server/scenarios { HostProcess, main_host, read_file_bytes, run_command, start_command }
import ../main as program
import ../requests { Request }
import ./model { Files }
import ./neighbor

// The machine starts with these files, and has the neighbor installed too.
pub fn with_tool(files: [(Str, [u8])] = [], scene: fn()) {
  scenarios.run(program.main, autostart: false, files: files, other_programs: neighbor.start, scene)
}

// `output` is all of standard output but its last newline. `error` is a part of standard error,
// which otherwise has to be empty.
pub fn expect_run(command: Str, trace: [Str], output: Str, exit_code: Int = 0, error: Str = "") {
  ended = run_command(command, input: trace.join("\n"))
  expect ended.exit_code == exit_code
  expect ended.stdout == if output.is_empty() { "" } else { "{output}\n" }
  expect if error.is_empty() { ended.stderr == "" } else { ended.stderr.contains(error) }
}

// What these requests' files hold.
pub fn on_disk(requests: [Request]) -> Files {
  var files: Files = Map()
  for request in requests {
    if read_file_bytes("data/{request.file}") is some(contents) { files[request.file] = contents }
  }

  files
}

pub fn files_on_disk() -> List<Text> { main_host().edit_disk(disk => disk.files.keys()).sorted() }

// Starts `run data`, with a client that keeps its pipe open.
pub fn with_live_run(scene: fn(HostProcess)) { with_tool(() => scene(start_command("run data"))) }
