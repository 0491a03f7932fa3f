// Makes a stage's writes durable, in one folder that no path or link can lead out of.
import file_changes
import io
import ./bursts { WriteId }
import ./folders { Folders }
import ./keeping
import ./logs
import ./marks { Lifetime, Marks }
import ./paths { split_path }
import ./stages { Failure, Kept, Stage, is_replacement }

pub type Storage {
  pub readonly root: io.Folder,
  lock: io.Lock,  // A second scheduler in the folder wouldn't keep to this one's order.
  folders: Folders,
  marks: Marks,
  skips_same: Bool,
}

pub fn Storage.open(
  path: Path,
  mark_lifetime: Lifetime = :whole_run,
  skips_same: Bool = false,
) -> Storage {
  root = io.Folder.open_or_create(path)
  lock = root.lock(wait: 0s)
  Storage { root, lock, folders: Folders.new(), marks: Marks.new(mark_lifetime), skips_same }
}

pub fn Storage.start_burst(edit self) { @folders.start_burst() }

// Ends the run in good order. Leaving this out loses nothing, but makes the next run do more.
pub fn Storage.close(edit self) { @marks.remove_own(@root) }

// Returns the writes that needn't be made, which is none of them without `--skip-same`.
pub fn Storage.keep_same(edit self, stage: Stage) -> Kept {
  claim if old @skips_same {
    last keeping.keep_same(_, _, compared) returned found
      and identical(compared, stage)
      and identical(found, result)
  } else {
    result.is_empty()
  }

  if @skips_same { keeping.keep_same(@root, edit @marks, stage) } else { Set() }
}

// What became of each of a stage's writes.
pub data Report { durable: List<WriteId> = [], failures: Map<WriteId, Failure> = Map() }

pub fn Report.problems(self) -> List<Text> {
  claim result.size == @failures.size

  @failures.values().map(failure => failure.problem)
}

// A write that fails doesn't stop the others in its stage, since none of them needs it.
pub fn Storage.write_stage(edit self, stage: Stage, kept: Kept = Set()) -> Report {
  // A write is reported durable only if an attempt at it succeeded, and none is dropped silently.
  claim every id in result.durable {
    any Storage.attempt(_, _, batch, _) returned none { batch.has(id) }
  }

  claim if result.failures.is_empty() {
    every id, _ in stage { result.durable.has(id) }
  }

  // Only a replacement is ever tried again, since a second append would double its bytes.
  claim before Storage.attempt(_, _, batch, _) {
    every id in batch {
      is_replacement(stage, id)
        or every Storage.attempt(_, _, earlier, _) returned _ { not earlier.has(id) }
    }
  }

  var report = Report {}
  all_batches = batches(stage)
  for done, batch in all_batches {
    // Each batch so far has landed, or has had a failure.
    invariant if report.failures.is_empty() {
      every earlier in all_batches[..done] {
        every id in earlier { report.durable.has(id) }
      }
    }

    // The only appends that have been tried are those batches'.
    invariant every Storage.attempt(_, _, tried, _) returned _ {
      every id in tried { is_replacement(stage, id) or all_batches[..done].has([id]) }
    }

    // A failed batch doesn't say which files were saved. But it's harmless to replace one twice.
    if batch.size > 1 and @attempt(stage, batch, kept) is none {
      report.durable.extend(batch)
      continue
    }

    for tried, id in batch {
      invariant if report.failures.is_empty() {
        every earlier in all_batches[..done] {
          every id in earlier { report.durable.has(id) }
        } and every id in batch[..tried] { report.durable.has(id) }
      }

      match @attempt(stage, [id], kept) {
        none => report.durable.push(id)
        some(failure) => report.failures[id] = failure
      }
    }
  }

  report
}

// The replacements in one folder share their syncs. Each append is a batch by itself.
fn batches(stage: Stage) -> List<List<WriteId>> {
  claim every id, _ in stage {
    any batch in result { batch.has(id) }
  }

  claim every batch in result {
    every id in batch {
      is_replacement(stage, id) or batch == [id] and result.count_of(batch) <= 1
    }
  }

  var replacements = Map<Text, List<WriteId>>(), appends = List<List<WriteId>>()
  ids = stage.keys()
  prove every id: WriteId { ids.count_of(id) <= 1 }
  for done, id in ids {
    invariant every _, batch in replacements {
      every member in batch { is_replacement(stage, member) }
    }

    invariant every batch in appends { batch.size == 1 }
    invariant every other: WriteId { appends.count_of([other]) <= ids[..done].count_of(other) }
    invariant every earlier in ids[..done] {
      appends.has([earlier]) or any _, batch in replacements { batch.has(earlier) }
    }

    match stage[id].change.kind {
      :replace => replacements.get_or_insert(split_path(stage[id].file).0, []).push(id)
      :append => appends.push([id])
    }
  }

  replacements.values() + appends
}

// Returns none if the whole batch is durable.
fn Storage.attempt(edit self, stage: Stage, batch: [WriteId], kept: Kept) -> Failure? {
  proved require batch.size == 1 or every id in batch { is_replacement(stage, id) }
  claim if result is none {
    match stage[batch[0]].change.kind {
      :replace => replace_files(_, _, batch, kept) returned _
      :append => logs.append(_, _, stage[batch[0]].file, stage[batch[0]].change.bytes) returned _
    }
  }

  first = stage[batch[0]]
  (folder, _) = split_path(first.file)
  {
    @folders.make(@root, folder)
    match first.change.kind {
      :replace => {
        @root.with_parent(first.file, (parent, _) => replace_files(parent, stage, batch, kept))

        // A mark that can't be removed only costs another replacement.
        if @skips_same {
          @marks.remove_leftovers(@root, folder, batch.map(id => stage[id].file)) catch _ {}
        }
      }
      :append => logs.append(@root, edit @marks, first.file, first.change.bytes)
    }
  } catch e {
    return match e {
      io.Error(error) => Failure { problem: error.unquoted() }
      Failure(failure) => failure
    }
  }

  none
}

// Each file is written under a hidden name, synced and renamed, and then the folder is synced.
fn replace_files(folder: io.Folder, stage: Stage, batch: [WriteId], kept: Kept) {
  // Just the files that aren't kept are written.
  claim if succeeds {
    every id in batch {
      kept.has(id) or any file_changes.SaveBatch.stage(_, _, name, _, _) returned _ {
        name == split_path(stage[id].file).1
      }
    }
  }

  claim before file_changes.SaveBatch.stage(_, _, name, _, _) {
    any id in batch {
      not kept.has(id) and stage.has(id) and name == split_path(stage[id].file).1
    }
  }

  options = file_changes.SaveOptions { mode: 0o666 }
  file_changes.save_many(
    (edit saves) => for id in batch {
      if kept.has(id) { continue }
      (_, name) = split_path(stage[id].file)
      saves.stage(folder, name, options, add => add(stage[id].change.bytes))
    }
  )
}
