// Replaces a file with a copy of itself, before it's changed in place. That parts it from its other
// hard links, such as a backup's, and saves any lost bytes that it shows (see marks.stet).
// Logs and the record are both copied this way.
import file_changes
import file_details
import io
import system
import unix { Metadata }

pub fn has_other_names(root: io.Folder, file: Str) -> Bool {
  file_details.metadata_in(root, file) is some(found) and found.kind is :file and found.links > 1
}

// Replaces the file with a copy of what it shows. A clone wouldn't do, as it shares the lost
// blocks. If another program changes the file meanwhile, this leaves that, and fails.
pub fn replace_with_copy(root: io.Folder, file: Str, max_bytes: Size = system.no_limit) {
  // The copy gets its name only if the file was found unchanged, once the copy had been synced.
  claim before file_changes.PendingFile.commit_unsynced(_) {
    last is_unchanged(_, file, _, _) returned true
  }

  claim before is_unchanged(_, _, _, _) { Disk.sync_yielding returned :done }

  original = root.open(file) catch io.Error { reason: :missing, .. } { return }
  earlier = file_details.metadata_of(original)
  root.with_parent(file, (folder, name) => {
    file_changes.with_uncommitted_file_in(folder, name, file_changes.SaveOptions {}, draft => {
      fill_and_sync(draft, original, max_bytes)

      // Linux can't check and rename in one step, so nothing slow may come between the two.
      if not is_unchanged(root, file, folder, earlier) { fail root.error(file, :changed) }
      draft.commit_unsynced()
    })

    folder.sync()
  })
}

fn fill_and_sync(draft: file_changes.PendingFile, original: io.File, max_bytes: Size) {
  var at = 0
  original.read_with(0, max_bytes, piece => {
    draft.file.write_at_yielding(at, piece) catch reason { fail original.error(reason) }
    at += piece.size
  })

  match Disk.sync_yielding(draft.file, true) {
    :done => {}
    :failed(reason) => fail original.error(reason)
    :canceled | :timed_out => fail original.error(:canceled)
    :malformed => fail original.error(:other)
  }
}

// Whether the path still leads to that file, in that folder, and the file is as it was.
fn is_unchanged(root: io.Folder, file: Str, folder: io.Folder, earlier: Metadata) -> Bool {
  root.with_parent(file, (parent, name) => {
    is_same_folder = file_details.metadata_of(parent).is_same_file(file_details.metadata_of(folder))
    is_same_folder
      and file_details.metadata_in(parent, name) is some(later)
      and matches(earlier, later)
  })
}

// The `changed` time shows nearly every change. But a backup moves it too, by adding or removing a
// link, and a copy undoes neither.
fn matches(earlier: Metadata, later: Metadata) -> Bool {
  later.is_same_file(earlier)
    and (later.size, later.modified) == (earlier.size, earlier.modified)
    and (later.mode, later.user, later.group) == (earlier.mode, earlier.user, earlier.group)
    and (later.changed == earlier.changed or later.links != earlier.links)
}
