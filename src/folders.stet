// Makes the subfolders that a write needs, and makes their names durable with few syncs.
//
// A folder's name is made durable by syncing its parent. That's done when a run first uses the
// folder, even if it exists, since a killed run or another program may have just made it. In each
// later burst, one sync of the parent does for all the subfolders that the run has used. An inode
// wouldn't tell whether that's needed, since a folder that's made again often gets the same one.
import io
import ./paths { split_path }

pub type Folders { burst: Int, last_syncs: Map<Text, ParentSync> }

// When a parent was last synced, and the subfolders that are known to have been in it by then.
type ParentSync { burst: Int, subfolders: Set<Text> }

pub fn Folders.new() -> Folders { Folders { burst: 0, last_syncs: Map() } }

// Other programs may have removed, remade or swapped any subfolder since the last burst.
pub fn Folders.start_burst(edit self) { @burst += 1 }

// Makes sure that this folder, and each one above it, durably exists.
pub fn Folders.make(edit self, root: io.Folder, folder: Str) {
  if folder.is_empty() { return }

  var path = ""
  for name in folder.split('/') {
    path.add(name)
    (parent, _) = split_path(path)
    edit last_sync =
      @last_syncs.get_or_insert(parent, ParentSync { burst: @burst, subfolders: Set() })
    if not (last_sync.covers(path, @burst) and root.exists(path)) {
      _ = last_sync.subfolders.swap_remove(path)  // A failure may leave it made, but not synced.
      root.make_folders(path)
      last_sync.subfolders.add(path)
      last_sync.burst = @burst
    }

    path.push('/')
  }
}

fn ParentSync.covers(self, subfolder: Str, burst: Int) -> Bool {
  @burst == burst and @subfolders.has(subfolder)
}
