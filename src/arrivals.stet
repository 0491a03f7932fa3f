// Turns the input into events, in the order of their times.
import io
import ./requests { Parser, Request }

pub type Event =
  | arrived(Request)
  | due  // It's time for a burst.
  | ended
  | broken(problem: Text)  // The input can't be used from here on.

pub type Arrivals {
  reader: io.Reader,
  parser: Parser,
  pub readonly now: Duration = 0s,
  line_number: Int = 0,
  upcoming: Request? = none,  // one that was read before its time
}

pub fn Arrivals.new(take reader: io.Reader) -> Arrivals {
  Arrivals { reader, parser: Parser.new() }
}

// Returns the next request, or :due if `wake_at` comes first. In a tie the request goes first, so
// that it shares the burst.
pub fn Arrivals.next(edit self, wake_at: Duration?) -> Event {
  event: Event = if @upcoming.take() is some(held) { :arrived(held) } else { @read() }
  :arrived(request) = event else return event

  if wake_at is some(time) and time < request.arrival {
    @upcoming = request
    @now = time
    return :due
  }

  @now = request.arrival
  event
}

fn Arrivals.read(edit self) -> Event {
  loop {
    next_line = @reader.read_line() catch e { return :broken(e.unquoted()) }
    line = next_line else return :ended
    @line_number += 1
    if line.trim().is_empty() { continue }

    request = @parser.parse(line, @now) catch e {
      return :broken("line {@line_number}: {e.reason}")
    }

    return :arrived(request)
  }
}
