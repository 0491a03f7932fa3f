// What's noted of a write before it's tried, and how that tells afterward what became of it.
//
// It goes by sizes and contents, and not by inodes or times, which change when a folder is copied
// or a disk is mounted again.
import file_changes
import io
import xxh
import ./bursts { Update }
import ./changes { Kind }
import ./logs
import ./marks
import ./paths { folders_above }
import ./requests { Digest }

// A file is recognized by this much of its end, since reading all of a long log would be too slow.
const end_size = 64 << 10

pub data Receipt { id: Text, digest: Digest }
pub data Fingerprint { size: Size, hash: u64 }

pub data Attempt {
  file: Text,
  kind: Kind,
  earlier: Fingerprint?,  // the file's size and the hash of its end, unless it was missing
  written: Fingerprint,   // of the write's own bytes
  receipts: List<Receipt>,
}

// Looks at the file that a write is about to change, and changes nothing.
pub fn describe(root: io.Folder, update: Update) -> Attempt {
  change = update.change
  var earlier: Fingerprint? = none
  if open(root, update.file, change.kind) is some(file) {
    size = file.size()
    earlier = Fingerprint { size, hash: hash_of_end(file, size) }
  }

  written = Fingerprint { size: change.bytes.size, hash: xxh.xxh64(change.bytes) }
  receipts = update.tickets.map(ticket => {
    Receipt { id: ticket.id, digest: ticket.digest else panic("a run that resumes makes digests") }
  })

  Attempt { file: update.file, kind: change.kind, earlier, written, receipts }
}

// A log is opened to write, so that one which could never be cut back is refused from the start.
fn open(root: io.Folder, file: Str, kind: Kind) -> io.File? {
  match kind {
    :replace => root.open(file)
    :append => root.open_to_write(file, create: false)
  } catch io.Error { reason: :missing, .. } {
    return none
  }
}

fn hash_of(file: io.File, at: Size, size: Size) -> u64 {
  var hash = xxh.Xxh64.new()
  file.read_with(at, size, piece => hash.add(piece))
  hash.digest()
}

fn hash_of_end(file: io.File, end: Size) -> u64 {
  size = min(end, end_size)
  hash_of(file, end - size, size)
}

pub type Verdict =
  | saved    // All of the write is there.
  | absent   // None of it is.
  | torn     // The log has grown, by bytes that may be incomplete, garbled or lost.
  | changed  // The write can't have left the file like this.

data Findings {
  size: Size,
  has_earlier: Bool,  // whether what the file ended with is still in its place
  has_written: Bool,  // whether the file ends with all of the write, in its place
  is_marked: Bool,    // If so, an append may have had a sync fail.
}

fn Attempt.earlier_size(self) -> Size { @earlier?.size else 0 }

// `found` is none if there's no such file.
fn Attempt.verdict(self, found: Findings?) -> Verdict {
  // A write is kept only if it's whole, and an append only if its sync can't have failed.
  claim if result is :saved {
    found is some(file) and file.has_written and not (@kind is :append and file.is_marked)
  }

  // Settling never cuts a file that has lost what it held, or has gained more than the append.
  claim if result is not :changed and @kind is :append and found is some(file) {
    file.has_earlier and file.size <= (@earlier?.size else 0) + @written.size
  }

  // Whatever an append left of its own bytes, the folder isn't refused.
  claim if @kind is :append and found is some(file) and file.has_earlier {
    if file.size <= (@earlier?.size else 0) + @written.size { result is not :changed }
  }

  file = found else return if @earlier is none { :absent } else { :changed }
  match @kind {
    :replace if file.has_written => :saved
    :replace if file.has_earlier and @earlier?.size == file.size => :absent
    :replace => :changed
    :append if not file.has_earlier or file.size > @earlier_size() + @written.size => :changed
    :append if file.has_written and not file.is_marked => :saved
    :append => if file.size == @earlier_size() { :absent } else { :torn }
  }
}

pub fn Attempt.judge(self, root: io.Folder) -> Verdict {
  opened = open(root, @file, @kind) catch e {
    // These are how a write fails if another one takes its name for a folder, or the reverse, or if
    // its name is too long.
    if e.reason is :is_folder | :not_folder | :invalid { return @verdict(none) }
    fail e
  }

  file = opened else return @verdict(none)
  size = file.size()
  start = if @kind is :append { @earlier_size() } else { 0 }
  has_earlier = match @earlier {
    some(earlier) => size >= earlier.size and hash_of_end(file, earlier.size) == earlier.hash
    none => true
  }

  has_written =
    size == start + @written.size and hash_of(file, start, @written.size) == @written.hash
  @verdict(Findings { size, has_earlier, has_written, is_marked: marks.is_marked(root, @file) })
}

pub data Judgment { attempt: Attempt, verdict: Verdict }

// Makes the writes that are saved durable, and durably takes back what there is of the others. If
// this is interrupted, they can be judged and settled again.
pub fn settle(root: io.Folder, judgments: [Judgment]) {
  proved require every judgment in judgments { judgment.verdict is not :changed }

  var to_sync = Set<Text>()
  for judgment in judgments {
    attempt = judgment.attempt
    if judgment.verdict is :saved {
      // What matched a replacement may be a log that an earlier run failed to sync.
      logs.copy_if_marked(root, attempt.file)
      to_sync.add(attempt.file)
    } else if attempt.kind is :append {
      // Copying the files before it may have taken a while.
      if attempt.judge(root) != judgment.verdict { fail root.error(attempt.file, :changed) }
      logs.take_back(root, attempt.file, attempt.earlier?.size)
    }

    clear_draft(root, attempt.file)

    // Another program may have made or restored its folders, and never synced them.
    to_sync.extend(folders_above([attempt.file]))
  }

  file_changes.sync_reachable(root, to_sync.keys())
}

// Tries to remove the hidden file that a killed save of this one left, which starting a save does.
pub fn clear_draft(root: io.Folder, file: Str) {
  file_changes.with_uncommitted_file_in(root, file, file_changes.SaveOptions {}, _ => {}) catch _ {}
}
