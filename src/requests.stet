// A request to save, and the line of JSON that it arrives as.
import codec
import file_trees
import json { Json }
import sha256
import system
import time
import ./changes { Change, Kind }

pub type Delay = Duration where it >= 0s, "can't be negative"

// Stands for a request's file, kind and contents. It's half of a SHA-256 hash.
pub type Digest = [u8; 16]

// The requests that earlier runs saved, by their ids.
pub type Remembered = Map<Text, Digest>

// Times are counted from the start of the run.
pub data Request {
  id: Text,
  file: Text,
  change: Change,
  arrival: Duration = 0s,
  wait: Delay = 0s,
  after: List<Text> = [],  // the ids of the earlier requests that have to land first
  digest: Digest? = none,  // if the folder is to remember it
}

pub fn Request.deadline(self) -> Duration { @arrival + @wait }

pub data Invalid { reason: Text }

data Line {
  id: Text,
  file: Text,
  replace: Text?,
  append: Text?,
  base64: Bool = false,
  at_ms: time.Milliseconds?,
  wait_ms: time.Milliseconds,
  after: List<Text> = [],
}

Line is Json

// Reads a run's requests in order, and checks each against those before it.
pub type Parser {
  ids: Set<Text>,
  latest_arrival: Duration,
  remembered: Remembered?,  // none if the run doesn't resume
}

pub fn Parser.new(take remembered: Remembered? = none) -> Parser {
  Parser { ids: Set(), latest_arrival: 0s, remembered }
}

// Whether an earlier run saved a request with this id.
pub fn Parser.remembers(self, id: Str) -> Bool { @remembered is some(saved) and saved.has(id) }

// A line that gives no time arrives `now`, or with the request before it if that's later.
pub fn Parser.parse(edit self, source: [u8], now: Duration) -> Request {
  // A burst relies on these. It takes a dependency that it doesn't hold to have landed already.
  claim if succeeds {
    not (old @ids).has(result.id)
      and every id in result.after { (old @ids).has(id) or @remembers(id) }
  }

  // A remembered id is accepted only with the digest that it was saved with.
  claim identical(@remembered, old @remembered)
  claim if succeeds and @remembered is some(saved) {
    result.digest is some(digest) and if saved.has(result.id) { saved[result.id] == digest }
  }

  claim every id: Text {
    @ids.has(id) == ((old @ids).has(id) or succeeds and id == result.id)
  }

  claim if succeeds { old @latest_arrival <= result.arrival == @latest_arrival }

  // Strict, since a misspelled "after" would otherwise drop a dependency.
  line = json.decode_strict<Line>(source) catch e { fail Invalid { reason: "{e}" } }

  check(is_word(line.id), "an id has to be one word")
  check(not @ids.has(line.id), "an earlier request has this id")
  if line.after.first_where(id => not @ids.has(id) and not @remembers(id)) is some(unknown) {
    fail Invalid { reason: "no earlier request has the id {json.quote(unknown)}" }
  }

  arrival: Duration = line.at_ms else max(now, @latest_arrival)
  check(arrival >= 0s, "at_ms can't be negative")
  check(arrival >= @latest_arrival, "at_ms is before the previous request's arrival")
  wait = Delay.of(line.wait_ms) else fail Invalid { reason: "wait_ms can't be negative" }
  file = line.checked_file()
  change = line.change()
  digest = @checked_digest(line.id, file, change)

  @ids.add(line.id)
  @latest_arrival = arrival
  Request { id: line.id, file, change, arrival, wait, after: line.after, digest }
}

fn Parser.checked_digest(self, id: Str, file: Str, change: Change) -> Digest? {
  saved = try @remembered

  // No file's name has a zero byte.
  var hash = sha256.Sha256.new()
  hash.add("{change.kind.name}\0{file}\0")
  whole = hash.digest_with(change.bytes)
  var digest: Digest = [0; 16]
  for at, edit byte in digest { byte = whole[at] }

  if saved.get(id) is some(earlier) {
    check(earlier == digest, "it differs from the saved request with this id")
  }

  digest
}

// Each file has only one spelling. With two, its saves would be combined as if they were two
// files', and could land out of order.
fn Line.checked_file(self) -> Text {
  for name in @file.split('/') {
    is_plain = name is not ("" | "." | "..") and not name.bytes.has(0)
    check(is_plain, "file has to be a plain relative path, such as notes/today.txt")
    check(not file_trees.is_unfinished(name), "that file name is reserved for unfinished saves")
  }

  system.decode_file_name(@file.bytes)
}

fn Line.change(self) -> Change {
  match (@replace, @append) {
    (some(text), none) => @decoded(:replace, text)
    (none, some(text)) => @decoded(:append, text)
    else => fail Invalid { reason: "give either replace or append" }
  }
}

fn Line.decoded(self, kind: Kind, text: Str) -> Change {
  if not @base64 { return Change { kind, bytes: text.bytes } }
  bytes = codec.from_base64(text) else fail Invalid { reason: "the contents aren't base64" }
  Change { kind, bytes }
}

fn is_word(text: Str) -> Bool {
  not text.is_empty() and text.chars.all(c => not c.is_space() and not c.is_unsafe_to_print())
}

fn check(holds: Bool, reason: Str) {
  if not holds { fail Invalid { reason } }
}
