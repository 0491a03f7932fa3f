// Requests for the tests of every module.
import ./bursts { Burst, Update, WriteId }
import ./changes { Change }
import ./pending { Part, Pending }
import ./requests { Request }

// "b1 a1" is the request b1, which comes after a1 and replaces the file b with "b1". "+b1" appends.
pub fn request(shorthand: Str) -> Request {
  words = shorthand.trim_prefix("+").words().map(word => "{word}")
  id = words[0]
  change = Change {
    kind: if shorthand.starts_with("+") { :append } else { :replace },
    bytes: id.bytes,
  }

  Request { id, file: id.first_bytes(1), change, after: words[1..] }
}

pub fn parts_of(requests: [Request]) -> List<Part> {
  var waiting = Pending.new()
  for request in requests { waiting.add(request) }
  waiting.into_parts()
}

pub fn whole_update(burst: Burst, id: WriteId) -> Update {
  burst.update(id, burst.writes[id].parts.size)
}

pub fn burst_of(shorthands: [Str]) -> Burst {
  Burst.new(parts_of(shorthands.map(shorthand => request(shorthand))), 0s)
}
