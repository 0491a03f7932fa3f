// Sets up the fake disk, for the tests that call a module directly.
import io
import system { FakeDisk }
import ../bursts { Update }
import ../logs
import ../marks { Marks }
import ../storage { Report, Storage }
import ./samples { stage_of }

with Fs, Disk, FileInfo, FileControl = FakeDisk.new()

// Appends bytes whose sync fails. The file goes on showing them, though no later sync saves them.
pub fn add_lost_bytes(path: Path, bytes: [u8]) {
  file = io.open_to_write(path)
  file.add(bytes)
  Fs.failing_syncs = 1
  expect file.sync() fails io.Error { .. }
}

pub fn append_in_new_run(root: io.Folder, file: Str, bytes: [u8]) {
  var marks = Marks.new()
  logs.append(root, edit marks, file, bytes)
  marks.remove_own(root)
}

// Writes a stage in a new run, which then ends as if it had been killed.
pub fn store(updates: [Update]) -> Report {
  var storage = Storage.open("data")
  storage.write_stage(stage_of(updates))
}

// A kill, a power cut or an error, at one of the changes to the disk that `work` makes.
pub fn interrupt(at: Size, work: fn()) -> Bool {
  start = Fs.changes_tried
  is_error = each(true, false)
  if is_error { Fs.failing_changes = [at] } else { Disk.power_loss_after = at }
  work()
  was_reached = Fs.changes_tried > start + at
  (Fs.failing_changes, Disk.power_loss_after) = ([], -1)
  if not is_error { Disk.restart(each(0..3)) }
  was_reached
}
