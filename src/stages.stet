// Puts a burst's writes in a safe order.
//
// A stage is a group of writes whose needs are all durable. They can reach the disk in any order,
// so they can share their syncs, and a kill among them is harmless.
import ./bursts { Burst, WriteId }

pub type Stages {
  pub readonly burst: Burst,
  pub readonly current: List<WriteId>,  // empty once there's nothing more that can be written
  landed: Set<WriteId>,
  unmet_needs: List<Set<WriteId>>,  // for each write
}
  // No write is offered until all that it needs has landed.
  claim every id in @current {
    id < @burst.writes.size and every need in @burst.writes[id].needs { @landed.has(need) }
  }

  claim @unmet_needs.size == @burst.writes.size
  claim every id, write in @burst.writes {
    every need in write.needs { @landed.has(need) or @unmet_needs[id].has(need) }
  }

// How an attempt to write a stage went.
pub data Outcome { durable: List<WriteId> = [], problems: List<Text> = [] }

pub fn Stages.new(take burst: Burst) -> Stages {
  claim identical(result.burst, old burst) and result.landed.is_empty()

  unmet_needs = burst.writes.map(write => write.needs)
  var current = List<WriteId>()
  for id, needs in unmet_needs {
    if needs.is_empty() { current.push(id) }
  }

  Stages { burst, current, landed: Set(), unmet_needs }
}

// Moves to the next stage. `durable` are the current stage's writes that succeeded. Whatever needs
// one of the others is never offered.
pub fn Stages.advance(edit self, durable: [WriteId]) {
  claim identical(@burst, old @burst)
  claim every id: WriteId {
    @landed.has(id) == ((old @landed).has(id) or durable.has(id))
  }

  @current.clear()
  for id in durable { @land(id) }
}

pub fn Stages.all_landed(self) -> Bool { @landed.size == @burst.writes.size }

fn Stages.land(edit self, id: WriteId) {
  @landed.add(id)
  for follower in @burst.followers[id] {
    edit unmet = @unmet_needs[follower]
    if unmet.swap_remove(id) and unmet.is_empty() { @current.push(follower) }
  }
}
