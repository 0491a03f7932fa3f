// Puts a burst's writes in a safe order.
//
// A stage is a group of writes whose needs are all durable. They can reach the disk in any order,
// so they can share their syncs, and a kill among them is harmless.
import ./bursts { Burst, WriteId }

pub type Stages {
  pub readonly burst: Burst,
  pub readonly current: List<WriteId>,  // empty once there's nothing more that can be written
  pub readonly landed: Set<WriteId>,
  unmet_needs: List<Set<WriteId>>,  // for each write
  // the writes of the stages before this one
  pub readonly earlier: ProofOnly<List<WriteId>> = proof_only([]),
}
  // No write is offered until all that it needs has landed.
  claim every id in @current {
    id < @burst.writes.size and every need in @burst.writes[id].needs { @landed.has(need) }
  }

  claim @unmet_needs.size == @burst.writes.size
  claim every id, write in @burst.writes {
    every need in write.needs { @landed.has(need) or @unmet_needs[id].has(need) }
  }

  claim every id, unmet in @unmet_needs {
    every need in unmet { @burst.writes[id].needs.has(need) and not @landed.has(need) }
  }

  // A write is offered once its needs have landed, and only once.
  claim every id: WriteId {
    @earlier.count_of(id) + @current.count_of(id) == times_due(@unmet_needs, id)
  }

spec fn times_due(unmet_needs: [Set<WriteId>], id: WriteId) -> Int {
  if id < unmet_needs.size and unmet_needs[id].is_empty() { 1 } else { 0 }
}

// How an attempt to write a stage went.
pub data Outcome { durable: List<WriteId> = [], problems: List<Text> = [] }

pub fn Stages.new(take burst: Burst) -> Stages {
  claim identical(result.burst, old burst) and result.landed.is_empty()
  claim result.earlier.is_empty()

  unmet_needs = burst.writes.map(write => write.needs)
  var current = List<WriteId>()
  for id, needs in unmet_needs {
    if needs.is_empty() { current.push(id) }
  }

  Stages { burst, current, landed: Set(), unmet_needs }
}

// Moves to the next stage. `durable` are the current stage's writes that succeeded. Whatever needs
// one of the others is never offered.
pub fn Stages.advance(edit self, durable: [WriteId]) {
  claim identical(@burst, old @burst)
  claim every id: WriteId {
    @landed.has(id) == ((old @landed).has(id) or durable.has(id))
  }

  claim @earlier == old @earlier + old @current

  @earlier = proof_only(@earlier + @current)
  @current.clear()
  for id in durable { @land(id) }
}

pub fn Stages.all_landed(self) -> Bool { @landed.size == @burst.writes.size }

fn Stages.land(edit self, id: WriteId) {
  claim identical(@burst, old @burst) and @earlier == old @earlier
  claim every other: WriteId {
    @landed.has(other) == (other == id or (old @landed).has(other))
  }

  @landed.add(id)
  for done, follower in @burst.followers[id] {
    invariant @unmet_needs.size == @burst.writes.size
    invariant every other, unmet in @unmet_needs {
      every need: WriteId {
        unmet.has(need)
          == ((old @unmet_needs)[other].has(need)
            and not (need == id and @burst.followers[id][..done].has(other)))
      }
    }

    invariant every other: WriteId {
      @earlier.count_of(other) + @current.count_of(other) == times_due(@unmet_needs, other)
    }

    edit unmet = @unmet_needs[follower]
    if unmet.swap_remove(id) and unmet.is_empty() { @current.push(follower) }
  }
}

// Once there's nothing left to offer, and all that was offered has landed, every write has been
// offered exactly once.
pub proof fn finishes_burst(stages: Stages) {
  claim if stages.current.is_empty() and every id in stages.earlier { stages.landed.has(id) } {
    every id in 0..stages.burst.writes.size { stages.earlier.count_of(id) == 1 }
  }

  if not stages.current.is_empty() or any id in stages.earlier { not stages.landed.has(id) } {
    return
  }

  // The writes that were never offered would be stuck.
  spec writes = stages.burst.writes
  spec waiting = bursts.Group {
    ids: bursts.ids_below(writes.size).difference(SpecSet.of(stages.earlier)),
  }

  prove every id in waiting.ids.keys() {
    id < writes.size and any need in writes[id].needs { waiting.ids.has(need) }
  } by {
    spec need = stages.unmet_needs[id].keys()[0]
    prove stages.unmet_needs[id].has(need)
  }

  prove waiting.ids.is_empty()
}
