// The file in which a folder remembers its requests: a header, and then entries with checksums.
//
// A stage's attempts are added and synced before any of them is tried. When they're over, a seal in
// the header is moved past them and synced, and only then are they acknowledged. So what's sealed
// is saved, what follows has to be settled, and a record that was cut short or spoiled can be told
// from one whose last entry is torn. There are two seals, and the one that holds isn't overwritten.
import bytes { Bytes }
import io
import xxh
import ./attempts { Attempt, Receipt }
import ./copies
import ./requests { Remembered }

// It has the form of an unfinished save's name, which no request can use.
pub const name = ".record.0000000000000000.saving~"

const magic = "lull 1\n\0"
const seal_size = 20
const header_size = magic.size + 2 * seal_size
const entry_header_size = 16

// Damage to a rewritten record then hides few requests from `forget`'s count.
const receipts_per_entry = 1000

pub type Event =
  | begun(List<Attempt>)
  | failed(ids: List<Text>, unsettled: List<Attempt>)  // the exceptions to the entry before it
  | saved(List<Receipt>)

pub data Entry { event: Event }

pub Entry is Bytes { is_saved = true }

// Entries are whole up to `synced`, and their attempts are over up to `finished`.
data Seal { finished: Size, synced: Size }

fn Seal.encode(self) -> List<u8> {
  var encoded = List<u8>()
  encoded.put_le64(u64(@finished))
  encoded.put_le64(u64(@synced))
  encoded.put_le32(xxh.xxh32(encoded))
  encoded
}

type Slot = Int where 0 <= it <= 1

fn position_of(slot: Slot) -> Size { magic.size + slot * seal_size }

fn seal_in(file: [u8], slot: Slot) -> Seal? {
  encoded = try file.slice(position_of(slot), position_of(slot) + seal_size)
  if encoded.le32(16) != xxh.xxh32(encoded[..16]) { return none }
  Seal { finished: try Size.of(try encoded.le64(0)), synced: try Size.of(try encoded.le64(8)) }
}

// The checksum covers the entry's position too.
fn encode_entry(take event: Event, at: Size) -> List<u8> {
  body = bytes.encode(Entry { event })
  var encoded = List<u8>()
  encoded.put_le64(u64(body.size))
  encoded.put_le64(xxh.xxh64(body, u64(at)))
  encoded + body
}

// Returns where the entry says that it ends, if that's in the file.
fn entry_end(file: [u8], at: Size) -> Size? {
  size = try Size.of(try file.le64(at))
  if size > file.size - at - entry_header_size { return none }
  at + entry_header_size + size
}

fn entry_in(file: [u8], at: Size) -> Event? {
  body = file[at + entry_header_size..try entry_end(file, at)]
  if file.le64(at + 8) != xxh.xxh64(body, u64(at)) { return none }
  (try bytes.try_decode<Entry>(body)).event
}

pub type Contents {
  pub remembered: Remembered = Map(),
  pub readonly unsettled: List<Attempt> = [],
  pub readonly is_damaged: Bool = false,  // If so, the rest is what could be read.
  pub readonly record: Record? = none,    // if it can be added to as it is
}

pub fn Contents.remember(edit self, receipts: [Receipt]) {
  for receipt in receipts { @remembered[receipt.id] = receipt.digest }
}

pub fn parse(file: [u8]) -> Contents {
  newest = [Slot(0), Slot(1)]
    .filter_map(slot => (slot, try seal_in(file, slot)))
    .max_by(((_, seal)) => (seal.finished, seal.synced))
  seal = newest?.1 else Seal { finished: file.size, synced: file.size }
  var contents = Contents {
    is_damaged: newest is none or not file.starts_with(magic) or seal.synced > file.size,
  }

  var at: Size = header_size, unfinished = List<Attempt>()
  while at < file.size {
    end = entry_end(file, at) else file.size
    match take entry_in(file, at) {
      none => if at < seal.synced { contents.is_damaged = true }
      some(:saved(receipts)) => contents.remember(receipts)
      some(:begun(attempts)) => {
        // No stage begins until the last is sealed, so then the seal is wrong.
        if at > seal.finished { contents.is_damaged = true }
        for attempt in replace(edit unfinished, []) { contents.remember(attempt.receipts) }
        if at >= seal.finished {
          unfinished = attempts
        } else {
          for attempt in attempts { contents.remember(attempt.receipts) }
        }
      }
      some(:failed(ids, unsettled)) => if at < seal.finished {
        for id in ids { _ = contents.remembered.swap_remove(id) }
        contents.unsettled.append(unsettled)
      }
    }

    at = if at < seal.finished { min(end, seal.finished) } else { end }
  }

  contents.unsettled.append(unfinished)
  if newest is some((slot, _)) and seal.finished == file.size and contents.unsettled.is_empty() {
    contents.record = Record { size: file.size, spare: 1 - slot }
  }

  contents
}

pub type Record {
  size: Size,  // 0 until the file is made
  spare: Slot = 0,
  failure: io.Error? = none,  // Nothing can be added after one, since its bytes may be lost.
}

// For a folder that has none. It's made by the first stage, so as not to wake storage before that.
pub fn Record.new() -> Record { Record { size: 0 } }

// Durably replaces the record with one that has just these requests.
pub fn save(root: io.Folder, remembered: Remembered) -> Record {
  receipts = remembered.map((id, digest) => Receipt { id, digest })
  var entries = List<u8>()
  for chunk in receipts.chunks(receipts_per_entry) {
    entries.append(encode_entry(:saved(chunk), header_size + entries.size))
  }

  size = header_size + entries.size
  seal = Seal { finished: size, synced: size }.encode()

  // It's private, since a digest would let others test their guesses at a private file.
  root.save_with(name, mode: 0o600, fill: add => {
    add(concat([magic, seal, seal]))
    add(entries)
  })

  Record { size }
}

// Makes sure that what was read is durable. The last run may have been killed before it synced the
// seal or the file's name. If that sync failed, only writing to the seal's block again saves it.
pub fn Record.make_durable(self, root: io.Folder) {
  file = @open(root)
  file.sync()
  spare = file.read_exact(position_of(@spare), seal_size) else fail file.error(:changed)
  file.write_at(position_of(@spare), spare)
  file.sync()
  root.sync()
}

// Durably notes a stage's attempts. None may be tried unless this succeeds.
pub fn Record.begin(edit self, root: io.Folder, take attempts: List<Attempt>) {
  claim if succeeds { old @failure is none and io.File.sync returned _ }
  claim if fails { @failure is not none }

  if @failure is some(error) { fail error }
  {
    if @size == 0 { self = save(root, Map()) }
    file = @open(root)
    finished = @size
    @add(file, :begun(attempts))

    // This needs no sync, since it only helps to tell damage from a torn entry.
    file.write_at(position_of(@spare), Seal { finished, synced: @size }.encode())
  } catch e {
    @failure = e
    fail e
  }
}

// Durably remembers the requests of the stage that has begun, apart from the `failed` ones. The
// next run settles the `unsettled` attempts.
pub fn Record.finish(edit self, root: io.Folder, failed: [Text], unsettled: [Attempt]) {
  claim if fails { @failure is not none } else { io.File.sync returned _ }

  {
    file = @open(root)
    if not failed.is_empty() { @add(file, :failed(failed, unsettled)) }
    file.write_at(position_of(@spare), Seal { finished: @size, synced: @size }.encode())
    file.sync()
    @spare = 1 - @spare
  } catch e {
    @failure = e
    fail e
  }
}

// It's opened for each change, since a backup may have linked to it meanwhile.
fn Record.open(self, root: io.Folder) -> io.File {
  if copies.has_other_names(root, name) { copies.replace_with_copy(root, name) }
  file = root.open_to_write(name, create: false)
  if file.size() != @size { fail file.error(:changed) }
  file
}

fn Record.add(edit self, file: io.File, take event: Event) {
  encoded = encode_entry(event, @size)
  file.write_at(@size, encoded)
  file.sync()
  @size += encoded.size
}
