// Turns the input and the clock into events, in the order of their times.
import ./inbox
import ./requests { Parser, Request }
import ./timeline { Timeline }

pub type Event =
  | arrived(Request)
  | due                    // It's time for a burst.
  | ended                  // The input is over, or a signal has asked the run to stop.
  | broken(problem: Text)  // The input can't be used from here on.

pub type Arrivals {
  parser: Parser,
  pub readonly timeline: Timeline,
  line_number: Int = 0,
  upcoming: Request? = none,  // one that was read before its time
}

pub fn Arrivals.new(timeline: Timeline) -> Arrivals { Arrivals { parser: Parser.new(), timeline } }

// Waits for the next request, or returns :due if `wake_at` comes first. A request that's here by
// then goes first, so that it shares the burst. A flood can't hold the burst up, since nothing more
// is waited for once it's due.
pub fn Arrivals.next(edit self, wake_at: Duration?) -> Event {
  event: Event = if @upcoming.take() is some(held) { :arrived(held) } else { @read(wake_at) }
  :arrived(request) = event else return event

  if wake_at is some(time) and max(time, @timeline.now()) < request.arrival {
    @upcoming = request
    return if @timeline.wait_until(time) { :due } else { :ended }
  }

  if @timeline.wait_until(request.arrival) { event } else { :ended }
}

fn Arrivals.read(edit self, wake_at: Duration?) -> Event {
  loop {
    match inbox.next(@timeline.timeout_for(wake_at)) {
      some(:line(line, read_at)) => {
        @line_number += 1
        if not line.trim().is_empty() { return @parse(line, read_at) }
      }
      some(:ended) => return :ended
      some(:broken(problem)) => return :broken(problem)
      none => if wake_at is some(time) and time <= @timeline.now() { return :due }
    }
  }
}

fn Arrivals.parse(edit self, line: [u8], read_at: Duration) -> Event {
  request = @parser.parse(line, read_at) catch e {
    return :broken("line {@line_number}: {e.reason}")
  }

  :arrived(request)
}
