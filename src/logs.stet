// Appends in place, since copying a long log for each burst would waste what was saved. It
// doesn't use an io.Appender, which would wait for other programs' locks.
//
// When a sync fails, Linux goes on showing the bytes that it lost, and a later sync that succeeds
// saves neither them nor what's added to their block. A failed append cuts them off, unless that
// fails too or the run is killed first. So a run marks each file before it first appends to it, and
// a run that finds an earlier one's mark copies the file. A mark isn't synced, since after a power
// cut a file shows only what's on the disk.
//
// A run that can be resumed removes each mark as soon as its append is synced, so that a kill
// between bursts leaves none.
import file_details
import fnv
import io
import ./copies { has_other_names, replace_with_copy }
import ./syncs

pub type Logs {
  // The marks that this run has left on files that hold no lost bytes. Each is known by its Stat,
  // since another program may remove its folder, or swap that for one with an earlier run's mark.
  own_marks: Map<Text, io.Stat>,
  keeps_marks: Bool,  // from one append to the next
}

pub fn Logs.new(keeps_marks: Bool = true) -> Logs { Logs { own_marks: Map(), keeps_marks } }

// A file had to be copied before an append, and couldn't be. So the append never began.
pub data NotCopied { error: io.Error }

// The bytes are durable if this returns.
pub fn Logs.append(edit self, root: io.Folder, file: Str, bytes: [u8]) {
  claim if succeeds { io.File.sync returned _ and io.Folder.sync returned _ }
  claim before io.File.sync(synced) {
    any io.Folder.open_to_write(path: path) returned opened {
      path == file and opened.name == synced.name
    }
      and last file_details.append_in(_, file, added, _) returned _
      and added == bytes
  }

  claim file_details.append_in.calls.size <= 1

  // No append goes to a file that was found to have other names, until it has been copied.
  claim before file_details.append_in(_, path, _, _) {
    path == file
      and (last has_other_names(_, file) returned false or replace_with_copy(_, file) returned _)
  }

  // A link can be made at any time, so this looks before every append.
  if has_other_names(root, file) or @doubts(root, file) {
    replace_with_copy(root, file) catch error { fail NotCopied { error } }
  }

  mark(root, file)
  if @keeps_marks and root.stat(mark_of(file)) is some(made) { @own_marks[file] = made }

  log = root.open_to_write(file, durable: false)
  start = log.size()

  // Unlike `log.add`, this can't overwrite what another program appends at the same moment.
  file_details.append_in(root, file, bytes) catch e {
    cut_off(log, start, bytes.size)
    fail e
  }

  {
    log.sync()

    // This comes before the folder's sync, or storage would wake later to save it.
    if not @keeps_marks { unmark(root, file) }
    root.with_parent(file, (parent, _) => parent.sync())
  } catch e {
    _ = @own_marks.swap_remove(file)
    cut_off(log, start, bytes.size)
    fail e
  }

  // If another program moved the file meanwhile, the bytes may be in one that wasn't synced.
  is_unmoved = root.stat(file) is some(named) and named.is_same_file(log.stat())
  if not is_unmoved { fail root.error(file, :changed) }
}

// Tries to remove what a failed append left, unless the file has grown by more than that.
fn cut_off(log: io.File, start: Size, added: Size) {
  size = log.size() catch _ { return }
  if start < size <= start + added { _ = Disk.truncate_and_reopen(log.handle, start) }
}

// Undoes an unfinished append to a file that had this size, or was missing. The caller has to sync
// the file's folder.
pub fn take_back(root: io.Folder, file: Str, earlier_size: Size?) {
  found = file_details.metadata_in(root, file) catch io.Error { reason: :invalid, .. } { return }
  if found is some(log) and log.kind is :file {
    match earlier_size {
      none => root.remove(file, durable: false)

      // It may have been cut before it was linked. If there's a mark, that cut's sync may have
      // failed, and cutting it again would change the backup's time.
      some(size) if log.links > 1 => {
        linked = root.open(file)
        if log.size > size or is_marked(root, file) { replace_with_copy(root, file, size) }
        linked.sync()  // If this came first, the copy would miss a change during it.
      }

      // It's cut even if it has that size, since the sync of an earlier cut may have failed.
      some(size) => {
        mark(root, file) catch _ {}  // A full disk mustn't stop the cut.
        opened = root.open_to_write(file, create: false)
        opened.resize(size)
        opened.sync()
      }
    }
  }

  if is_marked(root, file) { unmark(root, file) }
}

// This waits for the end of the run, since removing a mark after each burst would wake storage
// again. One that can't be removed only costs the next run a copy.
pub fn Logs.remove_marks(edit self, root: io.Folder) {
  for file, _ in @own_marks {
    {
      if not @doubts(root, file) { unmark(root, file) }
    } catch _ {}
  }

  @own_marks.clear()
}

pub fn is_marked(root: io.Folder, file: Str) -> Bool { root.exists(mark_of(file)) }

// Whether the file may show bytes that no sync can save.
pub fn Logs.doubts(self, root: io.Folder, file: Str) -> Bool {
  root.stat(mark_of(file)) is some(found) and @own_marks.get(file) != found
}

// Tries to leave a mark that outlasts the run, on a file whose sync may have failed.
pub fn Logs.cast_doubt(edit self, root: io.Folder, file: Str) {
  _ = @own_marks.swap_remove(file)
  mark(root, file) catch _ {}
}

// For files of one folder, once they're known to be durable.
pub fn Logs.clear_doubts(self, root: io.Folder, folder: Str, files: [Text]) {
  doubted = files.filter(file => @doubts(root, file))
  for file in doubted { unmark(root, file) }

  // Otherwise storage would wake later to save that.
  if not doubted.is_empty() { syncs.sync_all(root, [folder]) }
}

fn unmark(root: io.Folder, file: Str) { root.remove(mark_of(file), durable: false) }

// Makes sure that the file holds no lost bytes, so that any later mark is about later bytes.
pub fn make_sound(root: io.Folder, file: Str) {
  if not is_marked(root, file) { return }
  replace_with_copy(root, file)
  unmark(root, file)
}

fn mark(root: io.Folder, file: Str) {
  _ = root.create_new(mark_of(file), none) catch e {
    if e.reason is not :exists { fail root.error(file, e.reason) }
  }
}

// The mark is beside the file, under a name that no request can use, and that's never too long.
fn mark_of(file: Str) -> Text {
  name = file.cut_last('/').1 else file
  "{file.trim_suffix(name)}.appending.{fnv.hash_64(name).hex(16)}.saving~"
}
