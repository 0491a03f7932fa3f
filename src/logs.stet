// Appends in place, since copying a long log for each burst would waste what was saved.
//
// When a sync fails, Linux goes on showing the bytes that it lost, and a later sync that succeeds
// saves neither them nor what's added to their block. An Appender cuts them off, unless that fails
// too or the run is killed first. So a run marks each file before it first appends to it, and a run
// that finds an earlier one's mark copies the file. A mark isn't synced, since after a power cut a
// file shows only what's on the disk.
import fnv
import io

pub type Logs {
  sound: Set<Text>,  // the files that this run has marked, and that hold no lost bytes
}

pub fn Logs.new() -> Logs { Logs { sound: Set() } }

// The bytes are durable if this returns.
pub fn Logs.append(edit self, root: io.Folder, file: Str, bytes: [u8]) {
  claim if succeeds { io.Appender.sync returned _ }
  claim before io.Appender.sync(_) { last io.Appender.add(_, added) returned _ and added == bytes }
  claim io.Appender.add.calls.size <= 1
  claim before io.Appender.add(_, _) { last io.Folder.open_appender(path: file) returned _ }

  if not @sound.has(file) { mark_or_renew(root, file) }
  @sound.add(file)

  var log = root.open_appender(file)
  log.add(bytes)
  log.sync() catch e {
    _ = @sound.swap_remove(file)
    fail e
  }
}

// This waits for the end of the run, since removing a mark after each burst would wake storage
// again. One that can't be removed only costs the next run a copy.
pub fn Logs.remove_marks(edit self, root: io.Folder) {
  for file in @sound {
    root.remove(mark_of(file), durable: false) catch _ {}
  }

  @sound.clear()
}

fn mark_or_renew(root: io.Folder, file: Str) {
  _ = root.create_new(mark_of(file), none) catch e {
    if e.reason is not :exists { fail root.error(file, e.reason) }
    return renew(root, file)
  }
}

// Replaces the file with a copy of what it shows. A clone wouldn't do, as it shares the lost
// blocks.
fn renew(root: io.Folder, file: Str) {
  original = root.open(file) catch io.Error { reason: :missing, .. } { return }
  root.save_with(file, fill: add => original.read_with(piece => add(piece)))
}

// The mark is beside the file, under a name that no request can use, and that's never too long.
fn mark_of(file: Str) -> Text {
  name = file.cut_last('/').1 else file
  "{file.trim_suffix(name)}.appending.{fnv.hash_64(name).hex(16)}.saving~"
}
