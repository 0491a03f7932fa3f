// Combines the parts that share a wakeup into a few writes, and records which need which.
//
// A burst goes in rounds, with the most urgent parts in the first. A part that can wait only goes
// in an earlier round if it can share a write there, without making that wait for a later round.
//
// In a round, a part normally joins its file's latest write. But say that B1 comes after A1, and A2
// after B1. If A2 joined A1, neither file could go first. So a part that would close a cycle starts
// a new write, and the older version goes to the disk as well.
part proofs/cycles, proofs/rounds

import ./changes { Change, applied }
import ./pending { Part, PartId, Ticket, need_only_earlier }
import ./urgency

// The search for a cycle gives up after this many links, or a large burst would take quadratic
// time. That costs one more write, which nothing follows yet, so the file's next searches are
// short.
const max_search = 1000

// A write's position in its burst.
pub type WriteId = Size

pub data Write {
  parts: List<PartId>,  // all of one file, in the order of their changes
  needs: Set<WriteId>,  // the writes that have to go before this one
  cutoff: Duration,     // of its round, which has all the parts that are due by then
}

// Where a part is: in which write, and at which position among that write's parts.
pub data Place { write: WriteId, at: Size }

// What storage is given for a write.
pub data Update { file: Text, change: Frozen<Change>, tickets: List<Ticket> }

pub type Burst {
  pub readonly parts: List<Part>,
  pub readonly places: List<Place?>,  // for each part
  pub readonly writes: List<Write> = [],
  pub readonly followers: List<List<WriteId>> = [],  // for each write, those that need it
}
  claim need_only_earlier(@parts)
  claim is_placed(@parts, @places, @writes)
  claim is_ordered(@parts, @places, @writes)
  claim is_linked(@writes, @followers)
  claim has_no_cycle(@writes)

  // No write needs one of a later round.
  claim every write in @writes {
    every need in write.needs { need < @writes.size and @writes[need].cutoff <= write.cutoff }
  }

// Whether the writes hold just the parts that have a place, each once, in that place, and with
// others of its file.
pub spec fn is_placed(parts: [Part], places: [Place?], writes: [Write]) -> Bool {
  places.size == parts.size
    and every id, place in places {
      if place is some(own) {
        own.write < writes.size and writes[own.write].parts.get(own.at) == id
      }
    }
    and every id, write in writes {
      every at, part in write.parts {
        part < parts.size
          and places[part] is some(own)
          and own.write == id
          and own.at == at
          and write.parts[0] < parts.size
          and parts[part].file == parts[write.parts[0]].file
      }
    }
}

// Whether all that each part needs is earlier in its write, or in a write that its own needs.
pub spec fn is_ordered(parts: [Part], places: [Place?], writes: [Write]) -> Bool {
  places.size == parts.size and every id, part in parts {
    every need in part.needs {
      if places[id] is some(then) {
        need < places.size and places[need] is some(first) and is_before(writes, first, then)
      }
    }
  }
}

spec fn is_before(writes: [Write], first: Place, then: Place) -> Bool {
  follows(writes, then.write, first.write) and (first.write != then.write or first.at < then.at)
}

// Whether `followers` lists just the writes that need each write.
pub spec fn is_linked(writes: [Write], followers: [List<WriteId>]) -> Bool {
  followers.size == writes.size
    and every then, write in writes {
      every first in write.needs { first < writes.size and followers[first].has(then) }
    }
    and every first, list in followers {
      every then in list { then < writes.size and writes[then].needs.has(first) }
    }
}

// Any writes of a burst.
pub spec data Group { ids: SpecSet<WriteId> }

// Whether each write of the group needs another of them, so that none could ever start. The writes
// of a cycle would be such a group.
pub spec fn is_stuck(writes: [Write], group: Group) -> Bool {
  every id in group.ids.keys() {
    id < writes.size and any need in writes[id].needs { group.ids.has(need) }
  }
}

pub spec fn has_no_cycle(writes: [Write]) -> Bool {
  opaque
  every group: Group {
    if is_stuck(writes, group) { group.ids.is_empty() }
  }
}

// Whether the write `then` can't go before `first`: it's the same write, or it needs it.
spec fn follows(writes: [Write], then: WriteId, first: WriteId) -> Bool {
  then == first or then < writes.size and writes[then].needs.has(first)
}

// Whether a part is in the round with this cutoff, or in an earlier one.
spec fn is_saved_by(burst: Burst, id: PartId, cutoff: Duration) -> Bool {
  id < burst.places.size
    and burst.places[id] is some(own)
    and own.write < burst.writes.size
    and burst.writes[own.write].cutoff <= cutoff
}

// `start` is the time at which the burst begins.
pub fn Burst.new(take parts: List<Part>, start: Duration) -> Burst {
  proved require need_only_earlier(parts)
  claim identical(result.parts, old parts) and result.writes.size <= result.parts.size
  claim every place in result.places { place is not none }

  // Whatever comes after a request, it's saved no later than any round that its deadline falls in.
  claim every id, part in result.parts {
    every ticket in part.tickets {
      every write in result.writes {
        if ticket.deadline <= write.cutoff { is_saved_by(result, id, write.cutoff) }
      }
    }
  }

  due = urgency.due_times(parts)
  var waiting = List.filled_by(parts.size, id => PartId(id))
  var burst = Burst { places: List.filled(parts.size, none), parts }

  // Each round has over twice as long left as the last, so there are few.
  while waiting.map(id => due[id]).min() is some(most_urgent) {
    invariant every write in burst.writes {
      every id, time in due {
        if time <= write.cutoff { is_saved_by(burst, id, write.cutoff) }
      }
    }

    waiting = burst.add_round(waiting, due, urgency.cutoff(start, most_urgent))
  }

  burst
}

// Returns the parts that are left for later rounds.
fn Burst.add_round(
  edit self,
  waiting: [PartId],
  due: [Duration],
  cutoff: Duration,
) -> List<PartId> {
  proved require is_rest(waiting, @places) and every write in @writes { write.cutoff <= cutoff }
  proved require due.size == @parts.size and every id, part in @parts {
    every need in part.needs { need < due.size and due[need] <= due[id] }
  }

  claim extends(old self, self, cutoff) and is_rest(result, @places)
  claim every id in result { due[id] > cutoff }
  claim @writes.size + result.size <= old @writes.size + waiting.size

  var later = List<PartId>()
  for done, id in waiting {
    invariant extends(old self, self, cutoff)

    invariant every at in done..waiting.size {
      @places[waiting[at]] is none and every left in later { left < waiting[at] }
    }

    invariant every at in 0..done { @places[waiting[at]] is not none or later.has(waiting[at]) }

    if @try_to_join(id, cutoff) { continue }
    if due[id] <= cutoff { @start_write(id, cutoff) } else { later.push(id) }
  }

  later
}

// What a file holds after these parts' changes in turn, if it held `contents` before.
pub spec fn applied_all(parts: [Part], ids: [PartId], contents: [u8]) -> [u8] {
  last = ids.last() else return contents
  part = parts.get(last) else return contents
  applied(part.change.value, applied_all(parts, ids[..ids.size - 1], contents))
}

// Whether the update does the work of these parts, and has just their requests.
pub spec fn is_update_of(update: Update, parts: [Part], ids: [PartId]) -> Bool {
  every id in ids { id < parts.size and parts[id].file == update.file }
    and update.tickets == ids.flat_map(id => parts.get(id)?.tickets else [])
    and every contents: List<u8> {
      applied(update.change.value, contents) == applied_all(parts, ids, contents)
    }
}

// Combines the first `count` of a write's parts.
pub fn Burst.update(self, id: WriteId, count: Size) -> Update {
  claim is_update_of(result, @parts, @writes[id].parts[..count])

  ids = @writes[id].parts[..count]
  first = @parts[ids[0]]
  var update = Update { file: first.file, change: first.change, tickets: first.tickets }
  for at in 1..ids.size {
    part = @parts[ids[at]]
    update.tickets.extend(part.tickets)
    match part.change.kind {
      :replace => update.change = part.change
      :append => update.change.edit_value(held => held.absorb(part.change.value))
    }
  }

  update
}

// Whether the part in the place `own`, or one before it, needs the part in a place of another
// write.
pub spec fn relies_on(burst: Burst, own: Place, other: Place) -> Bool {
  other.write != own.write
    and own.write < burst.writes.size
    and any at, part in burst.writes[own.write].parts {
      at <= own.at and part < burst.parts.size and any need in burst.parts[part].needs {
        need < burst.places.size and burst.places[need] == other
      }
    }
}

// `saved` has how many of each write's parts are durable.
pub spec fn is_saved(saved: [Size], place: Place) -> Bool {
  place.write < saved.size and place.at < saved[place.write]
}

// Whether this many of a write's parts rely only on what's saved, and no more of them do.
pub spec fn is_savable_count(burst: Burst, id: WriteId, saved: [Size], count: Size) -> Bool {
  id < burst.writes.size
    and count <= burst.writes[id].parts.size
    and every own: Place, other: Place {
      if own.write == id and own.at < count and relies_on(burst, own, other) {
        is_saved(saved, other)
      }
    }
    and every own: Place {
      if own.write == id and count <= own.at < burst.writes[id].parts.size {
        any other: Place {
          relies_on(burst, own, other)
            and not is_saved(saved, other)
            and burst.writes[id].needs.has(other.write)
        }
      }
    }
}

// How many of a write's parts can be saved, given how many of each write's have been. That's those
// before the first that needs an unsaved part of another write.
pub fn Burst.savable_count(self, id: WriteId, saved: [Size]) -> Size {
  proved require saved.size == @writes.size
  claim is_savable_count(self, id, saved, result)

  parts = @writes[id].parts
  first_lost = parts.find_where(part => @parts[part].needs.any(need => {
    place = @place_of(need)
    place.write != id and place.at >= saved[place.write]
  }))

  first_lost else parts.size
}

// How many bytes the writes hold.
pub fn Burst.bytes(self) -> Int {
  @writes.sum(write => {
    first_kept = write.parts.find_last_where(id => @parts[id].change.kind is :replace) else 0
    write.parts[first_kept..].sum(id => @parts[id].change.bytes.size)
  })
}

fn Burst.place_of(self, id: PartId) -> Place {
  @places[id] else panic("a part is placed before any that needs it")
}

// The writes that hold what a part needs.
fn Burst.needed_writes(self, id: PartId) -> List<WriteId> {
  claim every write in result { write < @writes.size }
  claim every need in @parts[id].needs { @places[need] is some(first) and result.has(first.write) }

  @parts[id].needs.map(need => @place_of(need).write)
}

// Adds the part to its file's latest write, if that's in this round and can take it.
fn Burst.try_to_join(edit self, id: PartId, cutoff: Duration) -> Bool {
  proved require id < @places.size and @places[id] is none
  proved require every write in @writes { write.cutoff <= cutoff }
  claim extends(old self, self, cutoff) and @writes.size == old @writes.size
  claim if result { gains_place(old @places, @places, id) } else { identical(self, old self) }

  if not @parts[id].needs.all(need => @places[need] is not none) { return false }

  previous = @parts[id].previous else return false
  latest = @place_of(previous).write
  needs = @needed_writes(id)
  if @writes[latest].cutoff != cutoff or @may_close_cycle(latest, needs) { return false }

  @place(id, latest, needs)
  true
}

fn Burst.start_write(edit self, id: PartId, cutoff: Duration) {
  proved require is_next(self, id) and every write in @writes { write.cutoff <= cutoff }
  claim extends(old self, self, cutoff) and @writes.size == old @writes.size + 1
  claim gains_place(old @places, @places, id)

  (next, needs) = (@writes.size, @needed_writes(id))
  @writes.push(Write { parts: [], needs: Set(), cutoff })
  @followers.push([])
  proof last_can_follow_any(@writes, next, needs)
  @place(id, next, needs)
}

fn Burst.place(edit self, id: PartId, target: WriteId, needs: [WriteId]) {
  proved require is_next(self, id)
    and target < @writes.size
    and can_order_all(@writes, needs, target)
  proved require every need in needs {
    need < @writes.size and @writes[need].cutoff <= @writes[target].cutoff
  }

  proved require every need in @parts[id].needs {
    @places[need] is some(first) and needs.has(first.write)
  }

  proved require every part in @writes[target].parts { @parts[part].file == @parts[id].file }
  claim extends(old self, self, old @writes[target].cutoff) and @writes.size == old @writes.size
  claim gains_place(old @places, @places, id)

  spec chosen = @writes
  for done, need in needs {
    invariant @writes.size == chosen.size and every other, write in chosen {
      @writes[other].parts == write.parts and @writes[other].cutoff == write.cutoff
    }

    invariant can_order_all(@writes, needs, target)
    invariant every first in needs[..done] { follows(@writes, target, first) }

    if need != target {
      spec earlier = @writes
      @order(first: need, then: target)
      proof others_can_still_be_ordered(earlier, @writes, need, target, needs)
    }
  }

  @places[id] = Place { write: target, at: @writes[target].parts.size }
  @writes[target].parts.push(id)
}

fn Burst.order(edit self, first: WriteId, then: WriteId) {
  proved require first < @writes.size and then < @writes.size and can_order(@writes, first, then)
  proved require @writes[first].cutoff <= @writes[then].cutoff
  claim gains_need(old @writes, @writes, first, then)

  spec earlier = @writes
  if @writes[then].needs.add(first) { @followers[first].push(then) }
  proof new_need_makes_no_cycle(earlier, @writes, first, then)
}

// Whether one of `needs` already waits for `write`, directly or through other writes. It's also
// true if the search gives up.
fn Burst.may_close_cycle(self, write: WriteId, needs: [WriteId]) -> Bool {
  proved require write < @writes.size and every need in needs { need < @writes.size }
  claim result or can_order_all(@writes, needs, write)

  // There's no cycle yet, so only a new need that itself waits for something can close one.
  suspects = Set.of(needs.filter(need => {
    need != write and not @writes[write].needs.has(need) and not @writes[need].needs.is_empty()
  }))

  prove every need in needs {
    need == write or suspects.has(need) or can_order(@writes, need, write)
  } by {
    free_write_can_go_first(@writes, @writes.size, need, write)
  }

  if suspects.is_empty() { return false }

  var seen = Set<WriteId>(), to_visit: List<WriteId> = [write], searched = 0
  while to_visit.pop() is some(visited) {
    invariant every id in seen { not suspects.has(id) }
    invariant every id: WriteId {
      if id == write or seen.has(id) { to_visit.has(id) or is_visited(@followers, seen, id) }
    }

    for done, follower in @followers[visited] {
      invariant every id in to_visit { id < @writes.size }
      invariant every id in seen { not suspects.has(id) }
      invariant every id in @followers[visited][..done] { seen.has(id) }
      invariant every id: WriteId {
        if id == write or seen.has(id) {
          id == visited or to_visit.has(id) or is_visited(@followers, seen, id)
        }
      }

      searched += 1
      if suspects.has(follower) or searched > max_search { return true }
      if seen.add(follower) { to_visit.push(follower) }
    }
  }

  proof unseen_can_go_first(@writes, @followers, seen, write)
  false
}
