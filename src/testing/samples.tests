// Requests, bursts and stages for the tests of every module.
import ../bursts { Burst, Update, WriteId }
import ../changes { Change, Kind }
import ../pending { Part, Pending, Ticket }
import ../requests { Request }
import ../stages { Stage }
import ./model

// "b1 a1" is the request b1, which comes after a1 and replaces the file b with "b1". "+b1" appends.
pub fn request(shorthand: Str) -> Request {
  words = shorthand.trim_prefix("+").words().map(word => "{word}")
  id = words[0]
  change = Change {
    kind: if shorthand.starts_with("+") { :append } else { :replace },
    bytes: id.bytes,
  }

  Request { id, file: id.first_bytes(1), change, after: words[1..] }
}

pub fn parts_of(requests: [Request]) -> List<Part> {
  var waiting = Pending.new()
  for request in requests { waiting.add(request) }
  waiting.into_parts()
}

pub fn whole_update(burst: Burst, id: WriteId) -> Update {
  burst.update(id, burst.writes[id].parts.size)
}

pub fn burst_of(shorthands: [Str]) -> Burst {
  Burst.new(parts_of(shorthands.map(shorthand => request(shorthand))), 0s)
}

// A write of one request, whose id is its contents.
pub fn write(kind: Kind, file: Str, id: Str) -> Update {
  ticket = Ticket { id, deadline: 0s, digest: [0; 16] }
  Update { file, change: Frozen.of(Change { kind, bytes: id.bytes }), tickets: [ticket] }
}

pub fn stage_of(updates: [Update]) -> Stage {
  Map.of_pairs(List.filled_by(updates.size, id => (WriteId(id), updates[id])))
}

// The input that asks for these requests.
pub fn trace(shorthands: [Str]) -> Text {
  model.trace_of(shorthands.map(shorthand => request(shorthand)))
}

// A line that appends its id to the log. `timing` is the rest of its fields.
pub fn append_line(id: Str, timing: Str) -> Text {
  `{"file":"log","id":"ID","append":"ID",`.replace("ID", id) + timing + "}\n"
}

// A request that arrives when it's read.
pub fn untimed_line(shorthand: Str, file: Str) -> Text {
  model.trace_of([Request { ..request(shorthand), file }]).replace(`"at_ms":0,`, "")
}
