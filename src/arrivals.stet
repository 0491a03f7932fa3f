// Turns the input and the clock into events, in the order of their times.
import io
import tasks
import ./requests { Parser, Request }
import ./timeline { Timeline }

pub type Event =
  | arrived(Request)
  | due                    // It's time for a burst.
  | ended                  // The input is over, or a signal has asked the run to stop.
  | broken(problem: Text)  // The input can't be used from here on.

pub type Arrivals {
  reader: io.Reader,
  parser: Parser,
  pub readonly timeline: Timeline,
  line_number: Int = 0,
  upcoming: Request? = none,  // one that was read before its time
}

pub fn Arrivals.new(take reader: io.Reader, timeline: Timeline) -> Arrivals {
  Arrivals { reader, parser: Parser.new(), timeline }
}

// Waits for the next request, or returns :due if `wake_at` comes first. A request that's here by
// then goes first, so that it shares the burst. A flood can't hold the burst up, since nothing more
// is read into the buffer once it's due.
pub fn Arrivals.next(edit self, wake_at: Duration?) -> Event {
  event: Event = if @upcoming.take() is some(held) { :arrived(held) } else { @read(wake_at) }
  :arrived(request) = event else return event

  if wake_at is some(time) and max(time, @timeline.now()) < request.arrival {
    @upcoming = request
    return if @timeline.wait_until(time) { :due } else { :ended }
  }

  if @timeline.wait_until(request.arrival) { event } else { :ended }
}

fn Arrivals.read(edit self, wake_at: Duration?) -> Event {
  loop {
    timeout = @timeline.timeout_for(wake_at)
    if tasks.limit_waits(timeout, () => @read_request()) is some(event) { return event }
    if tasks.is_canceled() { return :ended }
    if wake_at is some(time) and time <= @timeline.now() { return :due }
  }
}

// Returns none if its wait is interrupted. The reader keeps a line that has only partly arrived.
fn Arrivals.read_request(edit self) -> Event? {
  loop {
    next_line = @reader.read_line() catch e {
      return if tasks.is_canceled() { none } else { :broken(e.unquoted()) }
    }

    line = next_line else return :ended
    @line_number += 1
    if line.trim().is_empty() { continue }

    request = @parser.parse(line, @timeline.now()) catch e {
      return :broken("line {@line_number}: {e.reason}")
    }

    return :arrived(request)
  }
}
