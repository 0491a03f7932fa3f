// Makes a stage's writes durable, in one folder that no path or link can lead out of.
import file_changes
import io
import ./bursts { Write, WriteId }
import ./logs { Logs }
import ./stages { Outcome }

pub type Storage {
  root: io.Folder,
  lock: io.Lock,  // A second scheduler in the folder wouldn't keep to this one's order.
  durable_folders: Set<Text>,
  logs: Logs,
}

pub fn Storage.open(path: Path) -> Storage {
  root = io.Folder.open_or_create(path)
  lock = root.lock(wait: 0s)
  Storage { root, lock, durable_folders: Set(), logs: Logs.new() }
}

// Ends the run in good order. Leaving this out loses nothing, but makes the next run do more.
pub fn Storage.close(edit self) { @logs.remove_marks(@root) }

// A write that fails doesn't stop the others in its stage, since none of them needs it.
pub fn Storage.write_stage(edit self, writes: [Write], stage: [WriteId]) -> Outcome {
  var outcome = Outcome {}
  for batch in batches(writes, stage) {
    // A failed batch doesn't say which files were saved. But it's harmless to replace one twice.
    if batch.size > 1 and @attempt(writes, batch) is none {
      outcome.durable.extend(batch)
      continue
    }

    for id in batch {
      match @attempt(writes, [id]) {
        none => outcome.durable.push(id)
        some(error) => outcome.problems.push(error.unquoted())
      }
    }
  }

  outcome
}

// The replacements in one folder share their syncs. Each append is a batch by itself.
fn batches(writes: [Write], stage: [WriteId]) -> List<List<WriteId>> {
  var replacements = Map<Text, List<WriteId>>(), appends = List<List<WriteId>>()
  for id in stage {
    match writes[id].change.kind {
      :replace => replacements.get_or_insert(split_path(writes[id].file).0, []).push(id)
      :append => appends.push([id])
    }
  }

  replacements.values() + appends
}

// Returns none if the whole batch is durable.
fn Storage.attempt(edit self, writes: [Write], batch: [WriteId]) -> io.Error? {
  first = writes[batch[0]]
  (folder, _) = split_path(first.file)
  {
    @make_folders(folder)
    match first.change.kind {
      :replace => @root.with_parent(first.file, (parent, _) => replace_files(parent, writes, batch))
      :append => @logs.append(@root, first.file, first.change.bytes)
    }
  } catch e {
    return e
  }

  none
}

// Each file is written under a hidden name, synced and renamed, and then the folder is synced.
fn replace_files(folder: io.Folder, writes: [Write], batch: [WriteId]) {
  options = file_changes.SaveOptions { mode: 0o666 }
  file_changes.save_many(
    (edit saves) => for id in batch {
      (_, name) = split_path(writes[id].file)
      saves.stage(folder, name, options, add => add(writes[id].change.bytes))
    }
  )
}

// Each level is synced once in a run, even if it exists, since a killed run may have just made it.
fn Storage.make_folders(edit self, folder: Str) {
  if folder.is_empty() { return }

  var path = ""
  for name in folder.split('/') {
    path.add(name)
    if not @durable_folders.has(path) { @root.make_folders(path) }
    @durable_folders.add(path)
    path.push('/')
  }
}

// A file's folder, which is "" for the root, and its name.
fn split_path(file: Str) -> (Str, Str) {
  (folder, some(name)) = file.cut_last('/') else return ("", file)
  (folder, name)
}
