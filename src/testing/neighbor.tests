// Another program on the simulated machine, which uses the same files.
import codec
import file_details
import io
import server/scenarios { run_command }

// What it can do to the path that it's given. Some take a second argument.
pub type Action =
  | show           // prints a file's inode, mode, time and contents, if it exists
  | append         // adds "+", and doesn't sync it
  | replace        // durably puts "mine" in its place
  | save_unsynced  // puts the second argument in its place
  | overwrite      // changes a byte, and keeps the inode, the size and the modification time
  | empty
  | chmod
  | move    // renames it to PATH.1
  | rotate  // moves it, and then replaces it
  | remove
  | mkdir        // syncs nothing
  | swap_folder  // replaces a folder with one that has a hard link to the same `log`
  | link         // makes the second argument a hard link to it
  | back_up      // makes a hard link to it, under a new name outside the run's folder
  | unshare      // replaces it with a copy, since `read_file` finds a file under only one name
  | symlink      // makes it a symbolic link to ../outside
  | sync
  | sync_tree

pub fn run(action: Action, path: Str, second: Str = "") { _ = output_of(action, "{path} {second}") }

// Describes a file, so that a test can tell whether it was left alone.
pub fn show(path: Str) -> Text { output_of(:show, path) }

fn output_of(action: Action, arguments: Str) -> Text {
  ended = run_command(arguments, program: action.name)
  expect ended.stderr == "" and ended.exit_code == 0
  ended.stdout
}

// For a scenario's `other_programs`.
pub fn start(name: Str) -> u8 {
  action = Action.from_name(name) else panic("there's no such program")
  act(action) catch e { return io.report(1, "{e}") }
  0
}

fn act(action: Action) {
  arguments = Env.args()
  path: Path = "{arguments[0]}"
  match action {
    :show => if file_details.metadata(path, false) is some(found) {
      Console.print("{found.inode} {found.mode} {found.modified} {codec.hex(io.read(path))}")
    }
    :append => file_details.append(path, "+", 0o644)
    :replace => io.save(path, "mine")
    :save_unsynced => io.save(path, arguments[1], durable: false)
    :overwrite => {
      earlier = file_details.metadata_of(io.open(path))
      io.open_to_write(path).write_at(0, "?")
      file_details.set_times(path, earlier.modified, earlier.accessed)
    }
    :empty => io.open_to_write(path).resize(0)
    :chmod => file_details.chmod(path, 0o640)
    :move => io.rename(path, "{path}.1")
    :rotate => {
      io.rename(path, "{path}.1")
      io.save(path, "mine")
    }
    :remove => io.remove_tree(path)
    :mkdir => io.make_folders(path, durable: false)
    :swap_folder => {
      aside = new_backup_name()
      io.rename(path, aside)
      io.make_folders(path)
      file_details.make_hard_link("{aside}/log", "{path}/log")
    }
    :link => file_details.make_hard_link(path, "{arguments[1]}")
    :back_up => file_details.make_hard_link(path, new_backup_name())
    :unshare => io.save(path, io.read(path))
    :symlink => file_details.make_symlink("../outside", path)
    :sync => io.sync(path)
    :sync_tree => io.sync_tree(path)
  }
}

fn new_backup_name() -> Path { "./backup{io.list_names(".").size}" }
