// A mark is an empty hidden file, which says that the file beside it may show lost bytes.
//
// When a sync fails, Linux goes on showing the bytes that it lost, and a later sync that succeeds
// saves neither them nor what's added to their block. A failed append cuts them off, unless that
// fails too or the run is killed first. So a file is marked before it's appended to or cut, and
// also if `--skip-same` fails to sync it. A mark isn't synced, since after a power cut a file shows
// only what's on the disk.
//
// A mark is the run's *own* if the run put it there for an append, and has lost none of the file's
// bytes. Any other is a *leftover*, and its file has to be copied or replaced before it's trusted.
import fnv
import io
import ./paths { split_path }
import ./syncs

// How long an append's mark stays, if all goes well.
pub type Lifetime =
  | whole_run   // Without `--resume`, removing it any sooner would only cost more writes.
  | one_append  // With `--resume`, a kill between bursts has to leave none.

pub type Marks {
  // Each is known by its Stat, since another program may remove its folder, or swap that for one
  // with an earlier run's mark.
  own: Map<Text, io.Stat>,
  lifetime: Lifetime,
}

pub fn Marks.new(lifetime: Lifetime = :whole_run) -> Marks { Marks { own: Map(), lifetime } }

pub fn Marks.has_leftover(self, root: io.Folder, file: Str) -> Bool {
  root.stat(path_of_mark(file)) is some(found) and @own.get(file) != found
}

// The file mustn't show lost bytes, since a leftover mark becomes the run's own here.
pub fn Marks.begin_append(edit self, root: io.Folder, file: Str) {
  mark(root, file)
  if @lifetime is :whole_run and root.stat(path_of_mark(file)) is some(made) { @own[file] = made }
}

// For an append that has been synced.
pub fn Marks.end_append(self, root: io.Folder, file: Str) {
  if @lifetime is :one_append { unmark(root, file) }
}

// For a file whose sync may have failed. Any mark that it has, or is given, is then a leftover.
pub fn Marks.disown(edit self, file: Str) { _ = @own.swap_remove(file) }

// For files of one folder, once they're known to be durable.
pub fn Marks.remove_leftovers(self, root: io.Folder, folder: Str, files: [Text]) {
  marked = files.filter(file => @has_leftover(root, file))
  for file in marked { unmark(root, file) }

  // Otherwise storage would wake later to save that.
  if not marked.is_empty() { syncs.sync_all(root, [folder]) }
}

// This waits for the end of the run, since removing a mark after each burst would wake storage
// again. One that can't be removed only costs the next run a copy.
pub fn Marks.remove_own(edit self, root: io.Folder) {
  for file, _ in @own {
    {
      if not @has_leftover(root, file) { unmark(root, file) }
    } catch _ {}
  }

  @own.clear()
}

pub fn is_marked(root: io.Folder, file: Str) -> Bool { root.exists(path_of_mark(file)) }

pub fn mark(root: io.Folder, file: Str) {
  _ = root.create_new(path_of_mark(file), none) catch e {
    if e.reason is not :exists { fail root.error(file, e.reason) }
  }
}

pub fn unmark(root: io.Folder, file: Str) { root.remove(path_of_mark(file), durable: false) }

// A mark borrows the form of a draft's name, `.NAME.HASH.saving~`, which no request can use. With
// "appending" for NAME, it's never too long. But a file that's really named `appending` then has a
// draft of the same name as its mark, so replacing or copying it removes the mark. README.md gives
// that as a limit. The name can't change, since earlier runs have left marks under it.
fn path_of_mark(file: Str) -> Text {
  (_, name) = split_path(file)
  "{file.trim_suffix(name)}.appending.{fnv.hash_64(name).hex(16)}.saving~"
}
