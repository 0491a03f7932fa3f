// Combines the requests that share a wakeup into a few writes, and records which need which.
//
// A request normally joins its file's latest write. But say that B1 comes after A1, and A2 after
// B1. If A2 joined A1, neither file could go first. So a request that would close a cycle starts a
// new write, and the older version goes to the disk as well.
part proofs/cycles

import ./changes { Change }
import ./requests { Request }

// The search for a cycle gives up after this many links, or a large burst would take quadratic
// time. That costs one more write, which nothing follows yet, so the file's next searches are
// short.
const max_search = 1000

// A write's position in its burst.
pub type WriteId = Size

// What's kept of a request once its change is part of a write.
pub data Ticket { id: Text, deadline: Duration }

pub data Write {
  file: Text,
  change: Change,
  tickets: List<Ticket>,
  needs: Set<WriteId>,  // the writes that have to be durable before this one starts
}

pub type Burst {
  pub readonly writes: List<Write> = [],
  pub readonly followers: List<List<WriteId>> = [],  // for each write, those that need it
  write_of_file: Map<Text, WriteId> = Map(),         // its latest
  write_of_request: Map<Text, WriteId> = Map(),
}
  claim every file, id in @write_of_file { id < @writes.size and @writes[id].file == file }
  claim every _, id in @write_of_request { id < @writes.size }
  claim is_linked(@writes, @followers)
  claim has_no_cycle(@writes)

// Whether `followers` lists just the writes that need each write.
pub spec fn is_linked(writes: [Write], followers: [List<WriteId>]) -> Bool {
  followers.size == writes.size
    and every then, write in writes {
      every first in write.needs { first < writes.size and followers[first].has(then) }
    }
    and every first, list in followers {
      every then in list { then < writes.size and writes[then].needs.has(first) }
    }
}

// Any writes of a burst.
pub spec data Group { ids: SpecSet<WriteId> }

// Whether each write of the group needs another of them, so that none could ever start. The writes
// of a cycle would be such a group.
pub spec fn is_stuck(writes: [Write], group: Group) -> Bool {
  every id in group.ids.keys() {
    id < writes.size and any need in writes[id].needs { group.ids.has(need) }
  }
}

pub spec fn has_no_cycle(writes: [Write]) -> Bool {
  opaque
  every group: Group {
    if is_stuck(writes, group) { group.ids.is_empty() }
  }
}

// Whether the write `then` can't be visible without `first`: it's the same write, or it needs it.
spec fn follows(writes: [Write], then: WriteId, first: WriteId) -> Bool {
  then == first or then < writes.size and writes[then].needs.has(first)
}

pub spec fn keeps_needs(earlier: [Write], later: [Write]) -> Bool {
  earlier.size <= later.size and every id, write in earlier {
    every need in write.needs { later[id].needs.has(need) }
  }
}

spec fn is_combined(combined: Change, earlier: Change?, later: Change) -> Bool {
  if later.kind is :append and earlier is some(held) {
    combined.kind == held.kind and combined.bytes == held.bytes + later.bytes
  } else {
    combined == later
  }
}

// Whether `later` is `earlier` with the request's change and its ticket, both in one write of its
// file. They go after whatever that write held, and no other write's contents or tickets change.
pub spec fn holds_too(earlier: Burst, later: Burst, request: Request) -> Bool {
  id = later.write_of_request.get(request.id) else return false
  write = later.writes.get(id) else return false
  held = earlier.writes.get(id)
  ticket = Ticket { id: request.id, deadline: request.arrival + request.wait }
  write.file == request.file
    and later.write_of_file.get(request.file) == id
    and is_combined(write.change, held?.change, request.change)
    and write.tickets == (held?.tickets else []) + [ticket]
    and later.writes.size == max(earlier.writes.size, id + 1)
    and id <= earlier.writes.size
    and every other, was in earlier.writes {
      now = later.writes[other]
      now.file == was.file
        and (other == id or now.change == was.change and now.tickets == was.tickets)
    }
}

// Whether the request's write follows its dependencies and its file's previous version, in `later`.
pub spec fn orders_too(earlier: Burst, later: Burst, request: Request) -> Bool {
  id = later.write_of_request.get(request.id) else return false
  every dependency in request.after {
    if earlier.write_of_request.get(dependency) is some(first) { follows(later.writes, id, first) }
  }
    and if earlier.write_of_file.get(request.file) is some(previous) {
      follows(later.writes, id, previous)
    }
}

pub fn Burst.new() -> Burst { Burst {} }

pub fn Burst.add(edit self, take request: Request) {
  claim holds_too(old self, self, old request)
  claim orders_too(old self, self, old request)

  // No earlier request moves to another write, no other file's latest write changes, and no write
  // loses a need.
  claim every id: Text {
    id == (old request).id or @write_of_request.get(id) == (old @write_of_request).get(id)
  }

  claim every file: Text {
    file == (old request).file or @write_of_file.get(file) == (old @write_of_file).get(file)
  }

  claim keeps_needs(old @writes, @writes)

  // A request that isn't found here landed in an earlier burst.
  needs = request.after.filter_map(id => @write_of_request.get(id))
  target = @choose_write(request.file, needs)
  spec chosen = @writes
  for done, need in needs {
    invariant keeps_needs(chosen, @writes)
    invariant @writes.size == chosen.size and every id, write in chosen {
      now = @writes[id]
      now.file == write.file and now.change == write.change and now.tickets == write.tickets
    }

    invariant can_order_all(@writes, needs, target)
    invariant every first in needs[..done] { follows(@writes, target, first) }

    if need != target {
      spec earlier = @writes
      @order(first: need, then: target)
      proof others_can_still_be_ordered(earlier, @writes, need, target, needs)
    }
  }

  @write_of_request[request.id] = target
  @writes[target].tickets.push(Ticket { id: request.id, deadline: request.deadline() })
  @writes[target].change.absorb(request.change)
}

fn Burst.choose_write(edit self, file: Str, needs: [WriteId]) -> WriteId {
  proved require every need in needs { need < @writes.size }
  claim can_order_all(@writes, needs, result)

  latest = @write_of_file.get(file)
  if latest is some(joined) and not @may_close_cycle(joined, needs) { return joined }

  next = @start_write(file)
  if latest is some(previous) {
    proof last_can_follow_any(@writes, next, [previous])
    @order(first: previous, then: next)
  }

  next
}

// The write starts as an empty append, which changes nothing.
fn Burst.start_write(edit self, file: Str) -> WriteId {
  id = @writes.size
  @writes.push(Write {
    file,
    change: Change { kind: :append, bytes: [] },
    tickets: [],
    needs: Set(),
  })

  @followers.push([])
  @write_of_file[file] = id
  id
}

fn Burst.order(edit self, first: WriteId, then: WriteId) {
  proved require first < @writes.size and then < @writes.size and can_order(@writes, first, then)
  claim gains_need(old @writes, @writes, first, then)

  spec earlier = @writes
  if @writes[then].needs.add(first) { @followers[first].push(then) }
  proof new_need_makes_no_cycle(earlier, @writes, first, then)
}

// Whether one of `needs` already waits for `write`, directly or through other writes. It's also
// true if the search gives up.
fn Burst.may_close_cycle(self, write: WriteId, needs: [WriteId]) -> Bool {
  proved require write < @writes.size and every need in needs { need < @writes.size }
  claim result or can_order_all(@writes, needs, write)

  // There's no cycle yet, so only a new need that itself waits for something can close one.
  suspects = Set.of(needs.filter(need => {
    need != write and not @writes[write].needs.has(need) and not @writes[need].needs.is_empty()
  }))

  prove every need in needs {
    need == write or suspects.has(need) or can_order(@writes, need, write)
  } by {
    free_write_can_go_first(@writes, @writes.size, need, write)
  }

  if suspects.is_empty() { return false }

  var seen = Set<WriteId>(), to_visit: List<WriteId> = [write], searched = 0
  while to_visit.pop() is some(visited) {
    invariant every id in seen { not suspects.has(id) }
    invariant every id: WriteId {
      if id == write or seen.has(id) { to_visit.has(id) or is_visited(@followers, seen, id) }
    }

    for done, follower in @followers[visited] {
      invariant every id in to_visit { id < @writes.size }
      invariant every id in seen { not suspects.has(id) }
      invariant every id in @followers[visited][..done] { seen.has(id) }
      invariant every id: WriteId {
        if id == write or seen.has(id) {
          id == visited or to_visit.has(id) or is_visited(@followers, seen, id)
        }
      }

      searched += 1
      if suspects.has(follower) or searched > max_search { return true }
      if seen.add(follower) { to_visit.push(follower) }
    }
  }

  proof unseen_can_go_first(@writes, @followers, seen, write)
  false
}
