// Settles what a kill, a power cut or a failed write left unfinished in a folder.
//
// The writes that are unsettled are to different files, and none needs another, since a stage only
// begins once all that it needs is remembered. So each can be settled by itself.
import io
import ./attempts { Judgment }
import ./record as records { Contents, Record }
import ./requests { Remembered }

// Why a run can't use a folder.
pub data Refused { problems: List<Text> }

// Settling couldn't write to the record, or to a file.
pub data FailedWrite { error: io.Error }

// Returns the record to add to, and the requests that are saved.
pub fn resume(root: io.Folder) -> (Record, Remembered) {
  // A folder that's refused isn't changed.
  claim if fails Refused(_) {
    attempts.settle never called and records.save never called and Record.make_durable never called
  }

  // A record that was found has been made durable before any of it is relied on.
  claim if succeeds {
    result.1.is_empty() or Record.make_durable returned _ or records.save returned _
  }

  var contents = read_record(root) else return (Record.new(), Map())
  (judgments, problems) = judge_all(root, contents)
  if not problems.is_empty() { fail Refused { problems } }

  record = settle_folder(root, judgments, edit contents) catch error { fail FailedWrite { error } }
  (record, contents.remembered)
}

fn settle_folder(root: io.Folder, judgments: [Judgment], edit contents: Contents) -> Record {
  proved require every judgment in judgments { judgment.verdict is not :changed }

  if contents.record is some(record) {
    record.make_durable(root)
    return record
  }

  // The record changes last, so a run that's interrupted here leaves the same job to the next.
  settle_all(root, judgments, edit contents)
  records.save(root, contents.remembered)
}

pub data Forgotten { count: Size, left: List<Text> }

// Settles what it can judge, and then removes the record. The caller holds the folder's lock.
pub fn forget(root: io.Folder) -> Forgotten {
  var forgotten = Forgotten { count: 0, left: [] }
  found = read_record(root) catch e {
    forgotten.left.push(e.unquoted())
    none
  }

  if take found is some(parsed) {
    var contents = parsed
    (judgments, problems) = judge_all(root, contents)
    settle_all(root, judgments, edit contents)
    forgotten = Forgotten { count: contents.remembered.size, left: problems }
  }

  attempts.clear_draft(root, records.name)
  root.remove_tree(records.name)
  forgotten
}

fn read_record(root: io.Folder) -> Contents? {
  file = root.read(records.name) catch io.Error { reason: :missing, .. } { return none }
  records.parse(file)
}

// Returns the writes that can be settled, and what's wrong with the rest and with the record.
fn judge_all(root: io.Folder, contents: Contents) -> (List<Judgment>, List<Text>) {
  var judgments = List<Judgment>(), problems = List<Text>()
  if contents.is_damaged {
    problems.push("{root.name_of(records.name)}: the record is damaged")
  }

  for attempt in contents.unsettled {
    verdict = attempt.judge(root) catch e {
      problems.push(e.unquoted())
      continue
    }

    if verdict is :changed {
      problems.push("{root.name_of(attempt.file)}: it has changed since a save was interrupted")
    } else {
      judgments.push(Judgment { attempt, verdict })
    }
  }

  (judgments, problems)
}

fn settle_all(root: io.Folder, judgments: [Judgment], edit contents: Contents) {
  proved require every judgment in judgments { judgment.verdict is not :changed }

  attempts.settle(root, judgments)
  for judgment in judgments {
    if judgment.verdict is :saved { contents.remember(judgment.attempt.receipts) }
  }
}
