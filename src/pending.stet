// Holds the requests that are waiting for a burst, as parts that its writes are then made of.
//
// A request that needs nothing new can always be saved with its file's previous one, so the two
// become one part, and superseded contents are freed. Otherwise it starts a new part. The earlier
// contents are kept then, since they may have to be saved without it.
import ./changes { Change }
import ./requests { Digest, Request }

// A part's position among those that are pending.
pub type PartId = Size

// What's kept of a request once its change is in a part.
pub data Ticket { id: Text, deadline: Duration, digest: Digest? = none }

pub data Part {
  file: Text,
  change: Frozen<Change>,  // so that storage can be given the bytes without a copy
  tickets: List<Ticket>,
  previous: PartId?,   // of the same file
  needs: Set<PartId>,  // that one, and its dependencies
}

pub fn Part.deadline(self) -> Duration {
  @tickets.min_by(ticket => ticket.deadline)?.deadline else panic("each part has a request")
}

pub type Pending {
  pub readonly parts: List<Part> = [],
  part_of_file: Map<Text, PartId> = Map(),  // its latest
  part_of_request: Map<Text, PartId> = Map(),
}
  claim every file, id in @part_of_file { id < @parts.size and @parts[id].file == file }
  claim every _, id in @part_of_request { id < @parts.size }
  claim need_only_earlier(@parts)

// Whether each part needs only earlier ones, including its file's previous one.
pub spec fn need_only_earlier(parts: [Part]) -> Bool {
  every id, part in parts {
    every need in part.needs { need < id }
      and if part.previous is some(previous) {
        part.needs.has(previous) and parts[previous].file == part.file
      }
  }
}

// Whether the part `then` can't be visible without `first`: it's the same part, or it needs it.
spec fn follows(parts: [Part], then: PartId, first: PartId) -> Bool {
  then == first or then < parts.size and parts[then].needs.has(first)
}

// Whether the earlier parts need just what they did.
pub spec fn keeps_needs(earlier: [Part], later: [Part]) -> Bool {
  earlier.size <= later.size
    and every id, part in earlier { identical(later[id].needs, part.needs) }
}

spec fn is_combined(combined: Change, earlier: Part?, later: Change) -> Bool {
  if later.kind is :append and earlier is some(held) {
    combined.kind == held.change.kind and combined.bytes == held.change.bytes + later.bytes
  } else {
    combined == later
  }
}

// Whether `later` is `earlier` with the request's change and its ticket, both in one part of its
// file. They go after whatever that part held, and no other part's contents or tickets change.
pub spec fn holds_too(earlier: Pending, later: Pending, request: Request) -> Bool {
  id = later.part_of_request.get(request.id) else return false
  part = later.parts.get(id) else return false
  held = earlier.parts.get(id)
  ticket = Ticket {
    id: request.id,
    deadline: request.arrival + request.wait,
    digest: request.digest,
  }

  part.file == request.file
    and later.part_of_file.get(request.file) == id
    and is_combined(part.change.value, held, request.change)
    and part.tickets == (held?.tickets else []) + [ticket]
    and later.parts.size == max(earlier.parts.size, id + 1)
    and id <= earlier.parts.size
    and every other, was in earlier.parts {
      now = later.parts[other]
      now.file == was.file
        and (other == id or now.change == was.change and now.tickets == was.tickets)
    }
}

// Whether the request's part follows its dependencies and its file's previous version, in `later`.
pub spec fn orders_too(earlier: Pending, later: Pending, request: Request) -> Bool {
  id = later.part_of_request.get(request.id) else return false
  every dependency in request.after {
    if earlier.part_of_request.get(dependency) is some(first) { follows(later.parts, id, first) }
  }
    and if earlier.part_of_file.get(request.file) is some(previous) {
      follows(later.parts, id, previous)
    }
}

pub fn Pending.new() -> Pending { Pending {} }

pub fn Pending.into_parts(take self) -> List<Part> { @parts }

pub fn Pending.add(edit self, take request: Request) {
  claim holds_too(old self, self, old request)
  claim orders_too(old self, self, old request)

  // No earlier request moves to another part, and no other file's latest part changes.
  claim every id: Text {
    id == (old request).id or @part_of_request.get(id) == (old @part_of_request).get(id)
  }

  claim every file: Text {
    file == (old request).file or @part_of_file.get(file) == (old @part_of_file).get(file)
  }

  // No earlier request loses a need, or comes to wait for what this one needs.
  claim keeps_needs(old @parts, @parts)

  // A new part needs nothing but what its request does.
  claim every id in old @parts.size..@parts.size {
    every need in @parts[id].needs {
      (old @part_of_file).get((old request).file) == need
        or any dependency in (old request).after { (old @part_of_request).get(dependency) == need }
    }
  }

  // A request that isn't found here landed in an earlier burst.
  needs = request.after.filter_map(id => @part_of_request.get(id))
  ticket = Ticket { id: request.id, deadline: request.deadline(), digest: request.digest }
  latest = @part_of_file.get(request.file)
  if latest is some(id) and needs.all(need => need == id or @parts[id].needs.has(need)) {
    @part_of_request[request.id] = id
    @parts[id].tickets.push(ticket)
    @parts[id].change.edit_value(held => held.absorb(request.change))
    return
  }

  var part = Part {
    file: request.file,
    change: Frozen.of(request.change),
    tickets: [ticket],
    previous: latest,
    needs: Set.of(needs),
  }

  if latest is some(previous) { part.needs.add(previous) }
  @part_of_request[request.id] = @parts.size
  @part_of_file[request.file] = @parts.size
  @parts.push(part)
}
