// Puts a burst's writes in a safe order.
//
// A stage is a group of writes whose needs have all had their turn. They can reach the disk in any
// order, so they can share their syncs, and a kill among them is harmless. A round's writes are put
// off until the earlier rounds are done.
import ./bursts { Burst, Place, Update, Write, WriteId, is_saved, relies_on }

pub type Stages {
  pub readonly burst: Burst,
  pub readonly current: List<WriteId>,  // empty once there's nothing more that can be written
  pub readonly finished: Set<WriteId>,
  pub readonly put_off: List<WriteId> = [],  // ready, but in later rounds
  unmet_needs: List<Set<WriteId>>,           // for each write
  cutoff: Duration,                          // of the current round
  // the writes of the stages before this one
  pub readonly earlier: ProofOnly<List<WriteId>> = proof_only([]),
}
  // No write is offered until all that it needs has finished.
  claim every id in @current {
    id < @burst.writes.size and every need in @burst.writes[id].needs { @finished.has(need) }
  }

  claim @unmet_needs.size == @burst.writes.size
  claim every id, write in @burst.writes {
    every need in write.needs { @finished.has(need) or @unmet_needs[id].has(need) }
  }

  claim every id, unmet in @unmet_needs {
    every need in unmet {
      @burst.writes[id].needs.has(need) and not @finished.has(need)
    }
  }

  // A write is offered once its needs have finished, and only once.
  claim every id: WriteId {
    @earlier.count_of(id) + @current.count_of(id) + @put_off.count_of(id)
      == times_ready(@unmet_needs, id)
  }

  // No write is put off for one that's less urgent.
  claim every id in @current { @burst.writes[id].cutoff <= @cutoff }
  claim every id in @put_off {
    id < @burst.writes.size and @burst.writes[id].cutoff > @cutoff
  }

spec fn times_ready(unmet_needs: [Set<WriteId>], id: WriteId) -> Int {
  if id < unmet_needs.size and unmet_needs[id].is_empty() { 1 } else { 0 }
}

// A stage's writes, and how many parts of each are to be saved.
pub type Counts = Map<WriteId, Size>

pub spec fn includes(counts: Counts, place: Place) -> Bool {
  counts.get(place.write) is some(count) and place.at < count
}

// What storage is given for a stage.
pub type Stage = Map<WriteId, Update>

pub spec fn is_replacement(stage: Stage, id: WriteId) -> Bool {
  stage.has(id) and stage[id].change.kind is :replace
}

// A stage's replacements that needn't be made, since their files durably hold those bytes already.
pub type Kept = Set<WriteId>

// Why a write isn't durable.
pub data Failure {
  problem: Text,
  never_began: Bool = false,  // If so, its file had to be copied first, and couldn't be.
}

// How an attempt to save a stage went.
pub data Outcome { durable: List<WriteId> = [], problems: List<Text> = [] }

pub fn Stages.new(take burst: Burst) -> Stages {
  claim identical(result.burst, old burst) and result.finished.is_empty()
  claim result.earlier.is_empty()
  claim if result.current.is_empty() { result.put_off.is_empty() }

  unmet_needs = burst.writes.map(write => write.needs)
  var ready = List<WriteId>()
  for id, needs in unmet_needs {
    if needs.is_empty() { ready.push(id) }
  }

  (cutoff, current, put_off) = split_by_round(ready, burst.writes)
  Stages { burst, current, finished: Set(), put_off, unmet_needs, cutoff }
}

// Returns the earliest round's cutoff, its writes, and the rest.
fn split_by_round(ready: [WriteId], writes: [Write]) -> (Duration, List<WriteId>, List<WriteId>) {
  cutoff = ready.map(id => writes[id].cutoff).min() else forever
  (
    cutoff,
    ready.filter(id => writes[id].cutoff <= cutoff),
    ready.filter(id => writes[id].cutoff > cutoff),
  )
}

// What can be saved of the current stage, given how many of each write's parts are durable.
pub fn Stages.savable(self, saved: [Size]) -> Counts {
  proved require saved.size == @burst.writes.size
  claim every id, _ in result { @current.has(id) and not @earlier.has(id) }
  claim every own: Place, other: Place {
    if includes(result, own) and relies_on(@burst, own, other) { is_saved(saved, other) }
  }

  claim every own: Place {
    if @burst.places.has(own) and @current.has(own.write) {
      includes(result, own) or any other: Place {
        relies_on(@burst, own, other) and not is_saved(saved, other) and @finished.has(other.write)
      }
    }
  }

  var counts: Counts = Map()
  for done, id in @current {
    invariant every other, _ in counts { @current[..done].has(other) }
    invariant every other in @current[..done] {
      bursts.is_savable_count(@burst, other, saved, counts.get(other) else 0)
    }

    count = @burst.savable_count(id, saved)
    if count > 0 { counts[id] = count }
  }

  counts
}

pub fn updates(burst: Burst, counts: Counts) -> Stage {
  claim every id: WriteId { result.has(id) == counts.has(id) }
  claim every id, update in result {
    id < burst.writes.size
      and counts[id] <= burst.writes[id].parts.size
      and bursts.is_update_of(update, burst.parts, burst.writes[id].parts[..counts[id]])
  }

  var stage: Stage = Map()
  for id, count in counts { stage[id] = burst.update(id, count) }
  stage
}

// Moves to the next stage, whether or not the current one's writes succeeded.
pub fn Stages.advance(edit self) {
  claim identical(@burst, old @burst)
  claim every id: WriteId {
    @finished.has(id) == ((old @finished).has(id) or (old @current).has(id))
  }

  claim @earlier == old @earlier + old @current
  claim if @current.is_empty() { @put_off.is_empty() }

  @earlier = proof_only(@earlier + @current)
  for id in replace(edit @current, []) { @finish(id) }
  if @current.is_empty() {
    (@cutoff, @current, @put_off) = split_by_round(@put_off, @burst.writes)
  }
}

fn Stages.finish(edit self, id: WriteId) {
  claim identical(@burst, old @burst) and @earlier == old @earlier
  claim every other: WriteId {
    @finished.has(other) == (other == id or (old @finished).has(other))
  }

  @finished.add(id)
  for done, follower in @burst.followers[id] {
    invariant @unmet_needs.size == @burst.writes.size
    invariant every other, unmet in @unmet_needs {
      every need: WriteId {
        unmet.has(need)
          == ((old @unmet_needs)[other].has(need)
            and not (need == id and @burst.followers[id][..done].has(other)))
      }
    }

    invariant every other: WriteId {
      @earlier.count_of(other) + @current.count_of(other) + @put_off.count_of(other)
        == times_ready(@unmet_needs, other)
    }

    edit unmet = @unmet_needs[follower]
    if unmet.swap_remove(id) and unmet.is_empty() {
      if @burst.writes[follower].cutoff <= @cutoff {
        @current.push(follower)
      } else {
        @put_off.push(follower)
      }
    }
  }
}

// Once there's nothing left to offer, and all that was offered has finished, every write has been
// offered exactly once.
pub proof fn finishes_burst(stages: Stages) {
  require stages.put_off.is_empty()
  claim if stages.current.is_empty() and every id in stages.earlier { stages.finished.has(id) } {
    every id in 0..stages.burst.writes.size { stages.earlier.count_of(id) == 1 }
  }

  if not stages.current.is_empty() or any id in stages.earlier { not stages.finished.has(id) } {
    return
  }

  // The writes that were never offered would be stuck.
  spec writes = stages.burst.writes
  spec waiting = bursts.Group {
    ids: bursts.ids_below(writes.size).difference(SpecSet.of(stages.earlier)),
  }

  prove every id in waiting.ids.keys() {
    id < writes.size and any need in writes[id].needs { waiting.ids.has(need) }
  } by {
    spec need = stages.unmet_needs[id].keys()[0]
    prove stages.unmet_needs[id].has(need)
  }

  prove waiting.ids.is_empty()
}
