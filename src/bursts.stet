// Combines the requests that share a wakeup into as few writes as their dependencies allow.
//
// A request normally joins its file's latest write. But say that B1 comes after A1, and A2 after
// B1. If A2 joined A1, neither file could go first. So a request that would close a cycle starts a
// new write, and the older version goes to the disk as well.
import ./changes { Change }
import ./requests { Request }

// A write's position in its burst.
pub type WriteId = Size

// What's kept of a request once its change is part of a write.
pub data Ticket { id: Text, deadline: Duration }

pub data Write {
  file: Text,
  change: Change,
  tickets: List<Ticket>,
  needs: Set<WriteId>,  // the writes that have to be durable before this one starts
}

pub type Burst {
  pub readonly writes: List<Write> = [],
  pub readonly followers: List<List<WriteId>> = [],  // for each write, those that need it
  write_of_file: Map<Text, WriteId> = Map(),         // its latest
  write_of_request: Map<Text, WriteId> = Map(),
}

pub fn Burst.new() -> Burst { Burst {} }

pub fn Burst.add(edit self, take request: Request) {
  // A request that isn't found here landed in an earlier burst.
  needs = request.after.filter_map(id => @write_of_request.get(id))
  target = @choose_write(request.file, needs)
  for need in needs {
    if need != target { @order(first: need, then: target) }
  }

  @write_of_request[request.id] = target
  @writes[target].tickets.push(Ticket { id: request.id, deadline: request.deadline() })
  @writes[target].change.absorb(request.change)
}

fn Burst.choose_write(edit self, file: Str, needs: [WriteId]) -> WriteId {
  latest = @write_of_file.get(file) else return @start_write(file)
  if not @would_close_cycle(latest, needs) { return latest }

  next = @start_write(file)
  @order(first: latest, then: next)
  next
}

// The write starts as an empty append, which changes nothing.
fn Burst.start_write(edit self, file: Str) -> WriteId {
  id = @writes.size
  @writes.push(Write {
    file,
    change: Change { kind: :append, bytes: [] },
    tickets: [],
    needs: Set(),
  })

  @followers.push([])
  @write_of_file[file] = id
  id
}

fn Burst.order(edit self, first: WriteId, then: WriteId) {
  if @writes[then].needs.add(first) { @followers[first].push(then) }
}

// Whether one of `needs` already waits for `write`, directly or through other writes.
fn Burst.would_close_cycle(self, write: WriteId, needs: [WriteId]) -> Bool {
  // There's no cycle yet, so only a new need that itself waits for something can close one.
  suspects = Set.of(needs.filter(need => {
    need != write and not @writes[write].needs.has(need) and not @writes[need].needs.is_empty()
  }))

  if suspects.is_empty() { return false }

  var seen = Set<WriteId>(), to_visit: List<WriteId> = [write]
  while to_visit.pop() is some(visited) {
    for follower in @followers[visited] {
      if suspects.has(follower) { return true }
      if seen.add(follower) { to_visit.push(follower) }
    }
  }

  false
}
