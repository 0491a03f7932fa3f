// Why a burst's writes never wait for each other in a cycle.
part of bursts

// Whether whatever needs a write of the group is in the group too.
spec fn is_closed(writes: [Write], group: Group) -> Bool {
  every id, write in writes {
    every need in write.needs {
      if group.ids.has(need) { group.ids.has(id) }
    }
  }
}

// Whether the group holds `then` and all that waits for it, but not `first`.
spec fn separates(writes: [Write], group: Group, first: WriteId, then: WriteId) -> Bool {
  is_closed(writes, group) and group.ids.has(then) and not group.ids.has(first)
}

// Whether `then` may need `first`: it already does, or `first` doesn't wait for it.
spec fn can_order(writes: [Write], first: WriteId, then: WriteId) -> Bool {
  then < writes.size and writes[then].needs.has(first)
    or any group: Group { separates(writes, group, first, then) }
}

spec fn can_order_all(writes: [Write], needs: [WriteId], then: WriteId) -> Bool {
  every first in needs { first == then or can_order(writes, first, then) }
}

spec fn gains_need(earlier: [Write], later: [Write], first: WriteId, then: WriteId) -> Bool {
  later.size == earlier.size and every id, write in later {
    every need: WriteId {
      write.needs.has(need) == (earlier[id].needs.has(need) or id == then and need == first)
    }
  }
}

proof fn has_no_stuck_group(writes: [Write], group: Group) {
  require has_no_cycle(writes), is_stuck(writes, group)
  claim group.ids.is_empty()
}

// The part of a stuck group that doesn't wait for `then` was stuck before. So it's empty, `first`
// isn't in the group, and the whole group was stuck before.
proof fn stays_unstuck(
  earlier: [Write],
  later: [Write],
  first: WriteId,
  then: WriteId,
  waiting: Group,
  group: Group,
) {
  require has_no_cycle(earlier), gains_need(earlier, later, first, then)
  require separates(earlier, waiting, first, then), is_stuck(later, group)
  claim group.ids.is_empty()

  spec rest = Group { ids: group.ids.difference(waiting.ids) }
  prove every id: WriteId {
    rest.ids.has(id) == (group.ids.has(id) and not waiting.ids.has(id))
  }

  prove every id in rest.ids.keys() {
    id < earlier.size and any need in earlier[id].needs { rest.ids.has(need) }
  } by {
    prove group.ids.has(id) and id != then
    prove any need in later[id].needs { group.ids.has(need) }
    prove every need in later[id].needs {
      earlier[id].needs.has(need) and not waiting.ids.has(need)
    }
  }

  has_no_stuck_group(earlier, rest)
  prove not group.ids.has(first)
  has_no_stuck_group(earlier, group)
}

proof fn new_need_makes_no_cycle(earlier: [Write], later: [Write], first: WriteId, then: WriteId) {
  require has_no_cycle(earlier), gains_need(earlier, later, first, then)
  require can_order(earlier, first, then)
  claim has_no_cycle(later)

  prove every group: Group {
    if is_stuck(later, group) { group.ids.is_empty() }
  } by {
    if then < earlier.size and earlier[then].needs.has(first) {
      has_no_stuck_group(earlier, group)
    } else {
      prove every waiting: Group {
        if separates(earlier, waiting, first, then) { group.ids.is_empty() }
      } by {
        stays_unstuck(earlier, later, first, then, waiting, group)
      }
    }
  }
}

pub spec fn ids_below(count: Size) -> SpecSet<WriteId> {
  claim every id: WriteId { result.has(id) == (id < count) }

  if count == 0 { SpecSet<WriteId>() } else { ids_below(count - 1).with_key(count - 1) }
}

proof fn can_order_by(writes: [Write], group: Group, first: WriteId, then: WriteId) {
  require separates(writes, group, first, then)
  claim can_order(writes, first, then)
}

// A write that nothing needs can be made to need any other.
proof fn last_can_follow_any(writes: [Write], last: WriteId, needs: [WriteId]) {
  require every write in writes { not write.needs.has(last) }
  claim can_order_all(writes, needs, last)

  spec alone = Group { ids: SpecSet<WriteId>().with_key(last) }
  prove every first in needs { first == last or can_order(writes, first, last) } by {
    if first != last { can_order_by(writes, alone, first, last) }
  }
}

// A write that needs nothing can be needed by any other.
proof fn free_write_can_go_first(writes: [Write], count: Size, first: WriteId, then: WriteId) {
  require count == writes.size, first < count, then < count
  claim if first != then and writes[first].needs.is_empty() { can_order(writes, first, then) }

  if first != then and writes[first].needs.is_empty() {
    can_order_by(writes, Group { ids: ids_below(count).without(first) }, first, then)
  }
}

spec fn is_visited(followers: [List<WriteId>], seen: Set<WriteId>, id: WriteId) -> Bool {
  id < followers.size and every follower in followers[id] { seen.has(follower) }
}

// A search from `start` that has finished has seen all that waits for it.
proof fn unseen_can_go_first(
  writes: [Write],
  followers: [List<WriteId>],
  seen: Set<WriteId>,
  start: WriteId,
) {
  require is_linked(writes, followers)
  require every id: WriteId {
    if id == start or seen.has(id) { is_visited(followers, seen, id) }
  }

  claim every first: WriteId {
    first == start or seen.has(first) or can_order(writes, first, start)
  }

  spec reached = Group { ids: SpecSet.of(seen.keys()).with_key(start) }
  prove is_closed(writes, reached)
  prove every first: WriteId {
    first == start or seen.has(first) or can_order(writes, first, start)
  } by {
    if first != start and not seen.has(first) { can_order_by(writes, reached, first, start) }
  }
}

// A new need of `then` adds nothing to what waits for `then`.
proof fn others_can_still_be_ordered(
  earlier: [Write],
  later: [Write],
  added: WriteId,
  then: WriteId,
  needs: [WriteId],
) {
  require gains_need(earlier, later, added, then), can_order_all(earlier, needs, then)
  claim can_order_all(later, needs, then)
}
