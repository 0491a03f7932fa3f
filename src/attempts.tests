import file_details
import system { FakeDisk }
import ./testing/disk { add_lost_bytes }
import ./testing/samples { write }

with Fs, Disk, FileInfo, FileControl = FakeDisk.new()

fn folder() -> io.Folder { io.Folder.open_or_create("data") }

fn put(file: Str, contents: Str?) {
  if contents is some(text) { folder().save(file, text) } else { folder().remove(file) }
}

fn described(kind: Kind, file: Str, text: Str) -> Attempt {
  describe(folder(), write(kind, file, text))
}

// A write of "new" to a file that held `earlier`, and now holds `later`.
fn interrupted(kind: Kind, earlier: Str?, later: Str?) -> Attempt {
  put("a", earlier)
  attempt = described(kind, "a", "new")
  put("a", later)
  attempt
}

fn judged(kind: Kind, earlier: Str?, later: Str?) -> Verdict {
  interrupted(kind, earlier, later).judge(folder())
}

fn settle_now(attempt: Attempt) {
  verdict = attempt.judge(folder())
  if verdict is :changed { panic("nothing else has changed the file") }
  settle(folder(), [Judgment { attempt, verdict }])
}

test "a replacement is saved, absent or changed" {
  expect judged(:replace, "old", "new") == :saved and judged(:replace, none, "new") == :saved
  expect judged(:replace, "old", "old") == :absent and judged(:replace, none, none) == :absent
  expect judged(:replace, "old", none) == :changed and judged(:replace, none, "") == :changed
  expect judged(:replace, "old", each("", "ne", "odd", "old!", "new!")) == :changed
}

test "an append is torn only if it could have left all that differs" {
  expect judged(:append, "old", "oldnew") == :saved and judged(:append, none, "new") == :saved
  expect judged(:append, "old", "old") == :absent and judged(:append, none, "") == :absent
  expect judged(:append, "old", each("oldn", "old\0\0\0")) == :torn
  expect judged(:append, "old", none) == :changed and judged(:append, none, "new!") == :changed
  expect judged(:append, "old", each("", "ol", "odd", "oddnew", "oldnew!")) == :changed
}

test "a long log is recognized by its last 64 KiB" {
  rest = "x".repeat(65535)
  expect judged(:append, "ab{rest}", "a?{rest}n") == :changed
  expect judged(:append, "ab{rest}", "?b{rest}n") == :torn
}

test "a whole append whose sync failed is taken back, with its mark" {
  put("a", "old")
  attempt = described(:append, "a", "new")
  marks.mark(folder(), "a")
  add_lost_bytes("data/a", "new")

  expect attempt.judge(folder()) == :torn
  settle_now(attempt)
  Disk.restart(each(0..4))
  expect io.read("data/a") == "old" and io.list_names("data") == ["a"]
}

test "a file that a torn append made is removed" {
  settle_now(interrupted(:append, none, each("", "ne")))
  Disk.restart(each(0..4))
  expect io.list_names("data").is_empty()
}

test "taking back an append leaves the file's other names alone" {
  attempt = interrupted(:append, "old", "oldne")
  file_details.make_hard_link("data/a", "backup")
  settle_now(attempt)
  expect io.read("data/a") == "old" and io.read("backup") == "oldne"
}

test "no link is followed to judge a write" {
  attempt = interrupted(each(Kind.all), "old", none)
  io.save("outside", "oldne")
  file_details.make_symlink("../outside", "data/a")
  expect attempt.judge(folder()) fails io.Error { reason: :link, .. }
}

test "a write that could never be made is absent" {
  long = "n".repeat(300)
  file = each("x", "x/y/z", "x/{long}", "x/{long}/z")
  attempt = Attempt { ..described(each(Kind.all), "a", "new"), file }
  folder().make_folders("x")
  put("x/y", "kept")
  expect attempt.judge(folder()) == :absent
  settle_now(attempt)
  expect io.read("data/x/y") == "kept"
}

// Settling may take a long time to copy one log before it comes to the next.
test "a log that changes after it was judged isn't cut" {
  earlier = each(some("old"), none)
  attempt = interrupted(:append, earlier, earlier)
  later = each("+", "mine", "old+", "old and more")
  put("a", later)
  judgment = Judgment { attempt, verdict: :absent }
  expect settle(folder(), [judgment]) fails io.Error { reason: :changed, .. }
  expect io.read("data/a") == later
}

test "a cut that a killed run left unsynced lasts, though the log has been linked since" {
  attempt = interrupted(:append, "old", "oldne")
  folder().open_to_write("a").resize(3)
  file_details.make_hard_link("data/a", "backup")
  settle_now(attempt)
  Disk.restart(each(0..4))
  expect io.read("data/a") == "old" and io.read("backup") == "old"
}

test "what's taken back stays gone, wherever settling was stopped and whenever it's backed up" {
  put("a", "old")
  attempt = described(:append, "a", "n".repeat(10_000))
  put("a", "old" + "n".repeat(each(1, 9000)))
  if each(false, true) { file_details.make_hard_link("data/a", "first") }

  (change, is_killed) = (each(0..=16), each(false, true))
  start = Fs.changes_tried
  if is_killed { Fs.snapshot_at = change } else { Fs.failing_changes = [change] }
  settle_now(attempt) catch _ {}
  expect Fs.changes_tried <= start + 16  // So no change was left out.
  Fs.failing_changes = []

  with Fs, Disk, FileInfo, FileControl = Fs.at_snapshot() {
    Fs.snapshot_at = -1
    file_details.make_hard_link("data/a", "second")
    io.sync(".")
    backup = (io.read("second"), io.stat("second"))
    settle_now(attempt)
    expect (io.read("second"), io.stat("second")) == backup
    Disk.restart(each(0..4))
    expect io.read("data/a") == "old" and io.list_names("data") == ["a"]
  }
}

test "a linked log that an append never reached is settled without a copy" {
  attempt = interrupted(:append, "old", "old")
  file_details.make_hard_link("data/a", "backup")
  Fs.free_bytes = 0
  settle_now(attempt)
  expect io.is_same_file("data/a", "backup") and io.list_names("data") == ["a"]
}
