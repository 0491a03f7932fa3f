// What holds while a burst's parts are being placed, round by round.
part of bursts

// Whether `waiting` lists just the parts that have no place, in order.
spec fn is_rest(waiting: [PartId], places: [Place?]) -> Bool {
  every id in waiting { id < places.size and places[id] is none }
    and every id, place in places { place is not none or waiting.has(id) }
    and every then in 0..waiting.size {
      every first in 0..then { waiting[first] < waiting[then] }
    }
}

// Whether `later` is `earlier` with nothing taken away or moved, and with new writes only in this
// round.
spec fn extends(earlier: Burst, later: Burst, cutoff: Duration) -> Bool {
  identical(later.parts, earlier.parts)
    and earlier.writes.size <= later.writes.size
    and every id, write in later.writes {
      write.cutoff == if id < earlier.writes.size { earlier.writes[id].cutoff } else { cutoff }
    }
    and later.places.size == earlier.places.size
    and every id, place in earlier.places { place is none or later.places[id] == place }
}

// Whether `later` is `earlier` with a place for this part.
spec fn gains_place(earlier: [Place?], later: [Place?], id: PartId) -> Bool {
  later.size == earlier.size
    and id < later.size
    and later[id] is not none
    and every other, place in later { other == id or place == earlier[other] }
}

// Whether a part has no place yet, and all that it needs has one.
spec fn is_next(burst: Burst, id: PartId) -> Bool {
  id < burst.parts.size
    and id < burst.places.size
    and burst.places[id] is none
    and every need in burst.parts[id].needs {
      need < burst.places.size and burst.places[need] is not none
    }
}
