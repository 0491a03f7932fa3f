// With `--skip-same`, decides which of a stage's files are kept, and so needn't be written.
import io
import ./bursts { Update, WriteId }
import ./changes { applied }
import ./marks { Marks, mark }
import ./paths { folders_above }
import ./stages { Kept, Stage, is_replacement }
import ./syncs

// Finds the files that already hold their replacements, and makes them durable, since whoever wrote
// them may not have.
pub fn keep_same(root: io.Folder, edit marks: Marks, stage: Stage) -> Kept {
  // Skipping a write changes nothing: it would have left its file with just what was read from it.
  claim every id in result {
    is_replacement(stage, id) and any io.Folder.read(_, path, _) returned held {
      path == stage[id].file and applied(stage[id].change.value, held) == held
    }
  }

  // A kept file has been synced, and wasn't suspected of showing bytes that a sync can't save.
  claim every id in result {
    any syncs.sync_all(_, paths) returned _ { paths.has(stage[id].file) }
      and any Marks.has_leftover(_, _, file) returned false { file == stage[id].file }
  }

  var same = List<WriteId>()
  for id, update in stage {
    invariant every found in same {
      is_replacement(stage, found)
        and any io.Folder.read(_, path, _) returned held {
          path == stage[found].file and held == stage[found].change.bytes
        }
        and any Marks.has_leftover(_, _, file) returned false { file == stage[found].file }
    }

    if already_holds(root, marks, update) { same.push(id) }
  }

  if same.is_empty() { return Set() }

  files = same.map(id => stage[id].file)
  syncs.sync_all(root, files + folders_above(files)) catch _ {
    // A second sync would succeed without saving what this one lost, so they have to be replaced.
    for file in files {
      marks.disown(file)
      mark(root, file) catch _ {}
    }

    return Set()
  }

  Set.of(same)
}

// A file that can't be read is left to the write, which reports whatever stops it too.
fn already_holds(root: io.Folder, marks: Marks, update: Update) -> Bool {
  if update.change.kind is :append { return false }

  bytes = update.change.bytes
  (root.read(update.file, bytes.size) == bytes
      and not marks.has_leftover(root, update.file)) catch _ {
    false
  }
}
