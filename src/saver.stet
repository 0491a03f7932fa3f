// Saves stages, and with `--resume` has the folder remember their requests.
import io
import ./attempts { Attempt, Judgment }
import ./bursts { Update, WriteId }
import ./logs
import ./record as records { Record }
import ./requests { Remembered }
import ./settling { Refused }
import ./stages { Kept, Outcome, Stage }
import ./storage { Report, Storage }

pub type Saver { storage: Storage, record: Record? }

// If the run resumes, this settles the folder, and returns what it remembers too.
pub fn open(path: Path, resumes: Bool, skips_same: Bool = false) -> (Saver, Remembered?) {
  storage = Storage.open(path, if resumes { :one_append } else { :whole_run }, skips_same)
  if resumes {
    (record, remembered) = settling.resume(storage.root)
    return (Saver { storage, record }, remembered)
  }

  if storage.root.stat(records.name) is not none {
    problem = "{storage.root.name}: it remembers requests, so use --resume, or `lull forget` them"
    fail Refused { problems: [problem] }
  }

  (Saver { storage, record: none }, none)
}

pub fn Saver.start_burst(edit self) { @storage.start_burst() }

pub fn Saver.close(edit self) { @storage.close() }

pub fn Saver.keep_same(edit self, stage: Stage) -> Kept { @storage.keep_same(stage) }

// `kept` is what `keep_same` has just returned for this stage.
pub fn Saver.save_stage(edit self, stage: Stage, kept: Kept = Set()) -> Outcome {
  // Storage is given just this stage's writes, once, and has reported all that's called durable.
  claim Storage.write_stage.calls.size <= 1
  claim before Storage.write_stage(_, given, _) {
    every id, update in given { stage.has(id) and identical(stage[id], update) }
  }

  claim every id in result.durable {
    any Storage.write_stage(_, _, _) returned report { report.durable.has(id) }
  }

  // Storage is told to keep just those files.
  claim before Storage.write_stage(_, _, skipped) { identical(skipped, kept) }

  // With no record, storage's report is passed on as it is.
  claim if old @record is none {
    last Storage.write_stage(_, _, _) returned report
      and result.durable == report.durable
      and result.problems == report.problems()
  }

  // No write is dropped silently.
  claim if result.problems.is_empty() {
    every id, _ in stage { result.durable.has(id) }
  }

  // With a record, no write is tried before its stage is noted, or reported before that's sealed.
  claim before Storage.write_stage(_, _, _) { old @record is none or Record.begin returned _ }
  claim before Record.finish(_, _, _, _) { Storage.write_stage returned _ }
  claim old @record is none or result.durable.is_empty() or Record.finish returned _

  if edit @record is some(record) {
    return write_and_remember(edit @storage, edit record, stage, kept)
  }

  report = @storage.write_stage(stage, kept)
  Outcome { durable: report.durable, problems: report.problems() }
}

fn write_and_remember(
  edit storage: Storage,
  edit record: Record,
  stage: Stage,
  kept: Kept,
) -> Outcome {
  claim if result.problems.is_empty() {
    every id, _ in stage { result.durable.has(id) }
  }

  var noted = Map<WriteId, Attempt>(), ready: Stage = Map(), problems = List<Text>()
  for id, update in stage {
    invariant if problems.is_empty() {
      every done, _ in stage { _rest.has(done) or ready.has(done) }
    }

    noted[id] = prepare(storage.root, update) catch e {
      problems.push(e.unquoted())
      continue
    }

    ready[id] = update
  }

  if ready.is_empty() { return Outcome { problems } }
  record.begin(storage.root, noted.values()) catch e {
    return Outcome { problems: problems + [e.unquoted()] }
  }

  report = storage.write_stage(ready, kept)
  problems.extend(report.problems())
  for id in report.durable { _ = noted.swap_remove(id) }
  finish(edit record, storage.root, noted, report) catch e {
    return Outcome { problems: problems + [e.unquoted()] }
  }

  Outcome { durable: report.durable, problems }
}

// A marked log is copied before its append is noted. Otherwise settling would take the earlier
// run's mark for this append's, and remove it with the lost bytes still in the log.
fn prepare(root: io.Folder, update: Update) -> Attempt {
  if update.change.kind is :append { logs.copy_if_marked(root, update.file) }
  attempts.describe(root, update)
}

// A failed write that left nothing is settled at once. Otherwise the next run would refuse the
// folder if the user mended the cause, as by emptying a log that had filled the disk.
fn finish(edit record: Record, root: io.Folder, failed: Map<WriteId, Attempt>, report: Report) {
  var unsettled = List<Attempt>()
  for id, attempt in failed {
    // Whatever has become of its file is another program's doing, and mustn't be taken back.
    if report.failures[id].never_began { continue }

    is_settled = settle_if_absent(root, attempt) catch _ { false }
    if not is_settled { unsettled.push(attempt) }
  }

  ids = failed.values().flat_map(attempt => attempt.receipts.map(receipt => receipt.id))
  record.finish(root, ids, unsettled)
}

fn settle_if_absent(root: io.Folder, attempt: Attempt) -> Bool {
  if attempt.judge(root) is not :absent { return false }
  attempts.settle(root, [Judgment { attempt, verdict: :absent }])
  true
}
