import file_details
import file_trees
import system { FakeDisk }
import ./attempts { Fingerprint }

with Fs, Disk, FileInfo, FileControl = FakeDisk.new()

expect file_trees.is_unfinished(name)

fn attempt(id: Str) -> Attempt {
  Attempt {
    file: id,
    kind: :append,
    earlier: none,
    written: Fingerprint { size: 1, hash: 2 },
    receipts: [Receipt { id, digest: [id[0]; 16] }],
  }
}

fn Record.add_stage(edit self, root: io.Folder, id: Str) {
  @begin(root, [attempt(id)])
  @finish(root, [], [])
}

// A record of the stages a and b, which are finished, and c, which has begun.
fn three_stages(root: io.Folder) -> Record {
  var record = Record.new()
  for id in ["a", "b"] { record.add_stage(root, id) }
  record.begin(root, [attempt("c")])
  record
}

fn folder() -> io.Folder { io.Folder.open_or_create("data") }

test "finished stages are remembered through a power cut, and one that has begun is unsettled" {
  _ = three_stages(folder())
  Disk.restart(each(0..10))
  contents = parse(folder().read(name))
  expect contents.remembered == Map.of_pairs([("a", ['a'; 16]), ("b", ['b'; 16])])
  expect contents.unsettled == [attempt("c")]
  expect not contents.is_damaged and contents.record is none
}

test "failed writes aren't remembered, and stay unsettled through later stages" {
  root = folder()
  var record = Record.new()
  record.begin(root, [attempt("a"), attempt("b"), attempt("c")])
  record.finish(root, ["b", "c"], [attempt("c")])
  record.add_stage(root, "d")
  contents = parse(root.read(name))
  expect contents.remembered.keys().sorted() == ["a", "d"] and contents.unsettled == [attempt("c")]
}

test "a rewritten record can be read and added to" {
  root = folder()
  count = each(0, 1, 2001)
  _ = save(root, Map.of(List.filled_by(count, id => "{id}"), id => (id, [7; 16])))
  var record = parse(root.read(name)).record else panic("nothing is unsettled")
  record.make_durable(root)
  record.add_stage(root, "a")
  expect parse(root.read(name)).remembered.size == count + 1
  expect file_details.metadata_in(root, name)?.mode == 0o600
}

test "a record that's cut short anywhere is damaged" {
  _ = three_stages(folder())
  file = folder().read(name)
  for size in 0..file.size { expect parse(file[..size]).is_damaged }
}

test "a changed byte is found, unless it's in a seal and the other one will do" {
  _ = three_stages(folder())
  file = folder().read(name)
  for at in 0..file.size {
    var spoiled = copy file
    spoiled[at] ^= 1
    contents = parse(spoiled)
    expect contents.is_damaged == not (magic.size <= at < header_size)
    if not contents.is_damaged {
      expect contents.remembered.keys() == ["a", "b"] and contents.unsettled == [attempt("c")]
    }
  }
}

test "a torn or garbled last entry isn't damage" (garbage: List<u8>) {
  root = folder()
  var record = Record.new()
  record.add_stage(root, "a")
  file = root.read(name)
  entry = encode_entry(:begun([attempt("b")]), file.size)
  for size in 1..entry.size - 32 {
    contents = parse(file + entry[..size] + garbage.first_items(16))
    expect contents.remembered.keys() == ["a"] and contents.unsettled.is_empty()
    expect not contents.is_damaged and contents.record is none
  }
}

test "nothing is added after a failed sync" {
  root = folder()
  var record = Record.new()
  record.add_stage(root, "a")
  Fs.failing_syncs = 1
  for id in ["b", "c"] { expect record.add_stage(root, id) fails io.Error { .. } }
}

test "a seal whose sync failed is made durable by the next run" {
  root = folder()
  var record = three_stages(root)
  Fs.failing_syncs = 1
  expect record.finish(root, [], []) fails io.Error { .. }
  next = parse(root.read(name)).record else panic("the seal still reads back")
  next.make_durable(root)
  Disk.restart(each(0..4))
  expect parse(folder().read(name)).remembered.keys() == ["a", "b", "c"]
}

test "a backup that links to the record doesn't change with it" {
  root = folder()
  var record = three_stages(root)
  file_details.make_hard_link("data/{name}", "backup")
  earlier = io.read("backup")
  record.finish(root, [], [])
  expect io.read("backup") == earlier and parse(root.read(name)).remembered.size == 3
}
