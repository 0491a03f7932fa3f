// Appends to a file, and takes an unfinished append back.
//
// It appends in place, since copying a long log for each burst would waste what was saved. It
// doesn't use an io.Appender, which would wait for other programs' locks.
//
// A log with a leftover mark is copied before it's appended to:
// - Without `--resume`, `append` copies it, and the mark becomes the run's own.
// - With `--resume`, the saver calls `copy_if_marked` before it notes the stage in the record. So
//   `append` finds a mark only if another program has just brought one, as by swapping a folder.
import file_details
import io
import ./copies { has_other_names, replace_with_copy }
import ./marks { Marks, is_marked, mark, unmark }
import ./stages { Failure }

// The bytes are durable if this returns.
pub fn append(root: io.Folder, edit marks: Marks, file: Str, bytes: [u8]) {
  claim if succeeds { io.File.sync returned _ and io.Folder.sync returned _ }
  claim before io.File.sync(synced) {
    any io.Folder.open_to_write(path: path) returned opened {
      path == file and opened.name == synced.name
    }
      and last file_details.append_in(_, file, added, _) returned _
      and added == bytes
  }

  claim file_details.append_in.calls.size <= 1

  // No append goes to a file that was found to have other names, until it has been copied.
  claim before file_details.append_in(_, path, _, _) {
    path == file
      and (last has_other_names(_, file) returned false or replace_with_copy(_, file) returned _)
  }

  // A link can be made at any time, so this looks before every append.
  if has_other_names(root, file) or marks.has_leftover(root, file) {
    replace_with_copy(root, file) catch e {
      fail Failure { problem: e.unquoted(), never_began: true }
    }
  }

  marks.begin_append(root, file)
  log = root.open_to_write(file, durable: false)
  start = log.size()

  // Unlike `log.add`, this can't overwrite what another program appends at the same moment.
  file_details.append_in(root, file, bytes) catch e {
    cut_off(log, start, bytes.size)
    fail e
  }

  {
    log.sync()

    // This comes before the folder's sync, or storage would wake later to save it.
    marks.end_append(root, file)
    root.with_parent(file, (parent, _) => parent.sync())
  } catch e {
    marks.disown(file)
    cut_off(log, start, bytes.size)
    fail e
  }

  // If another program moved the file meanwhile, the bytes may be in one that wasn't synced.
  is_unmoved = root.stat(file) is some(named) and named.is_same_file(log.stat())
  if not is_unmoved { fail root.error(file, :changed) }
}

// Makes sure that the file holds no lost bytes, so that any later mark is about later bytes.
pub fn copy_if_marked(root: io.Folder, file: Str) {
  if not is_marked(root, file) { return }
  replace_with_copy(root, file)
  unmark(root, file)
}

// Tries to remove what a failed append left, unless the file has grown by more than that.
fn cut_off(log: io.File, start: Size, added: Size) {
  size = log.size() catch _ { return }
  if start < size <= start + added { _ = Disk.truncate_and_reopen(log.handle, start) }
}

// Undoes an unfinished append to a file that had this size, or was missing. The caller has to sync
// the file's folder.
pub fn take_back(root: io.Folder, file: Str, earlier_size: Size?) {
  found = file_details.metadata_in(root, file) catch io.Error { reason: :invalid, .. } { return }
  if found is some(log) and log.kind is :file {
    match earlier_size {
      none => root.remove(file, durable: false)

      // It may have been cut before it was linked. If there's a mark, that cut's sync may have
      // failed, and cutting it again would change the backup's time.
      some(size) if log.links > 1 => {
        linked = root.open(file)
        if log.size > size or is_marked(root, file) { replace_with_copy(root, file, size) }
        linked.sync()  // If this came first, the copy would miss a change during it.
      }

      // It's cut even if it has that size, since the sync of an earlier cut may have failed.
      some(size) => {
        mark(root, file) catch _ {}  // A full disk mustn't stop the cut.
        opened = root.open_to_write(file, create: false)
        opened.resize(size)
        opened.sync()
      }
    }
  }

  if is_marked(root, file) { unmark(root, file) }
}
