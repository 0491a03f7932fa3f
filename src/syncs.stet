// Syncs whose failure a run may recover from. The library's own drop a handle whose sync has failed
// without closing it, and the runtime then tells the user that writes may be lost.
import io
import system
import unix { FileControl }

// Beyond this many, it's quicker to sync the whole disk.
const max_separate_syncs = 32

// Makes these files and folders durable.
pub fn sync_all(root: io.Folder, paths: [Text]) {
  // Each path is synced by itself, unless a whole disk was.
  claim if succeeds {
    FileControl.sync_filesystem returned :done or every path in paths {
      any io.File.sync(file) returned _ { file.name == root.name_of(path) }
    }
  }

  found = paths.map(path => root.stat(path) else fail root.error(path, :missing))
  var synced_disks = Set<Int>()
  if paths.size > max_separate_syncs {
    for at, stat in found {
      if stat.kind is not :folder or synced_disks.has(stat.device) { continue }
      with_open(root, paths[at], folder => if sync_disk(folder) { synced_disks.add(stat.device) })
    }
  }

  for at, stat in found {
    if not synced_disks.has(stat.device) { with_open(root, paths[at], file => file.sync()) }
  }
}

// Returns false if this kind of disk can't be synced as a whole.
fn sync_disk(folder: io.File) -> Bool {
  match FileControl.sync_filesystem(folder.handle) {
    :done => true
    :failed(:invalid) => false
    :failed(reason) => fail folder.error(reason)
    :canceled | :timed_out => fail folder.error(:canceled)
    :malformed => fail folder.error(:other)
  }
}

fn with_open(root: io.Folder, path: Str, sync: fn(io.File) fails io.Error) {
  file = match take Disk.open(root.handle.below(system.raw_name_bytes(path)), :manage, :default) {
    :ok(handle) => io.File.of(handle, root.name_of(path))
    :failed(reason) => fail root.error(path, reason)
  }

  sync(file) catch e {
    _ = Disk.close(file.handle)
    fail e
  }
}
