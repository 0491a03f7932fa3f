// Reads the input from a task of its own, so that a request that's sent during a burst gets the
// time at which it was sent.
import io
import system
import tasks
import ./timeline { Timeline }

// Reading pauses while this much is waiting, so that a flood stays in its pipe or its file.
const max_waiting_bytes = 1 << 20

// After a signal, reading goes on for a moment, to get what had been sent before it. That's counted
// in turns, since a stall on a busy machine could use up a single time limit.
const last_turns = 20
const turn_time = 5ms

const changed = tasks.Notify.new()

pub type Delivery = line(bytes: List<u8>, read_at: Duration) | ended | broken(problem: Text)

// Roughly the memory that it takes.
fn Delivery.size(self) -> Int {
  64 + if self is :line(bytes, _) { bytes.size } else { 0 }
}

pub type Waiting { deliveries: Deque<Delivery>, bytes: Int }

pub fn Waiting.new() -> Waiting { Waiting { deliveries: Deque(), bytes: 0 } }

fn Waiting.size(self) -> Int { @bytes }

fn Waiting.push(edit self, take delivery: Delivery) {
  @bytes += delivery.size()
  @deliveries.push_back(delivery)
  changed.wake_all()
}

fn Waiting.pop(edit self) -> Delivery? {
  delivery = try @deliveries.pop_front()
  @bytes -= delivery.size()
  changed.wake_all()
  delivery
}

pub shared port Inbox = Waiting { size, push, pop }

// Reads while `work` runs, which gets what was read from `next`.
pub fn read_during<R: Owned, E>(
  edit reader: io.Reader,
  timeline: Timeline,
  work: concurrent fn() -> R fails E,
) -> R {
  alongside(() => deliver_all(edit reader, timeline), work)
}

// Throws the input away while `work` runs, even after a signal, so that no sender is blocked.
pub fn discard_during<R: Owned>(edit reader: io.Reader, work: concurrent fn() -> R) -> R {
  tasks.uncanceled(forever, () => alongside(() => discard_all(edit reader), work))
}

// Cancels `reading` once `work` is over.
fn alongside<R: Owned, E>(reading: fn(), work: concurrent fn() -> R fails E) -> R {
  tasks.all(reading, () => {
    answer = work()
    tasks.cancel_siblings()
    answer
  }).1
}

// An ordinary file has no sender to block.
fn discard_all(edit reader: io.Reader) {
  if reader.size() is not none { return }
  while not tasks.is_canceled() {
    piece = reader.next() catch _ { return }
    if piece is none { return }
  }
}

// Returns none if nothing comes in time. A signal doesn't end the wait, but leads to :ended.
pub fn next(timeout: Duration) -> Delivery? {
  if Inbox.size() == 0 and timeout > 0s {
    _ = tasks.uncanceled(forever, () => changed.wait_until(timeout, () => Inbox.size() > 0))
  }

  Inbox.pop()
}

fn deliver_all(edit reader: io.Reader, timeline: Timeline) {
  var end = deliver_lines(edit reader, timeline, max_waiting_bytes)
  for _ in 0..last_turns {
    if end is not none { break }
    end = tasks.uncanceled(turn_time, () => deliver_lines(edit reader, timeline, system.no_limit))
  }

  Inbox.push(end else :ended)
}

// Returns how the input ended, or none if the task was canceled first. The reader keeps a line that
// has only partly arrived.
fn deliver_lines(edit reader: io.Reader, timeline: Timeline, max_bytes: Int) -> Delivery? {
  while changed.wait_until(forever, () => Inbox.size() < max_bytes) {
    next_line = reader.read_line() catch e {
      return if tasks.is_canceled() { none } else { :broken(e.unquoted()) }
    }

    line = next_line else return :ended
    Inbox.push(:line(line, timeline.now()))
  }

  none
}
