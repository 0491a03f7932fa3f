// Turns the input and the clock into events, in the order of their times.
import ./inbox
import ./requests { Parser, Remembered, Request }
import ./timeline { Timeline }

pub type Event =
  | arrived(Request)
  | repeated(Request)      // An earlier run saved it.
  | due                    // It's time for a burst.
  | ended                  // The input is over, or a signal has asked the run to stop.
  | broken(problem: Text)  // The input can't be used from here on.

pub type Arrivals {
  parser: Parser,
  pub readonly timeline: Timeline,
  is_file: Bool,  // If so, a burst can wait for the next line, since no client has to send it.
  line_number: Int = 0,
  upcoming: Request? = none,    // one that was read before its time
  due_since: Duration? = none,  // when a burst was found to be due, if it's waiting for the file
}

pub fn Arrivals.new(
  timeline: Timeline,
  is_file: Bool = false,
  take remembered: Remembered? = none,
) -> Arrivals {
  Arrivals { parser: Parser.new(remembered), timeline, is_file }
}

// Waits for the next request, or returns :due if `wake_at` comes first. A request that's here by
// the burst's time goes first, so that it shares the burst. A flood can't hold the burst up: once
// it's due, a pipe isn't waited for, and a file is only read as far as that time.
pub fn Arrivals.next(edit self, wake_at: Duration?) -> Event {
  // A request is a repeat just if an earlier run saved one with its id.
  claim if result is :repeated(request) { @parser.remembers(request.id) }
  claim if result is :arrived(request) { not @parser.remembers(request.id) }

  event: Event = if @upcoming.take() is some(held) { :arrived(held) } else { @read(wake_at) }
  :arrived(request) = event else return event
  if not @timeline.wait_until(min(request.arrival, wake_at else request.arrival)) { return :ended }

  now = @due_since else @timeline.now()
  if @is_file and wake_at is some(time) and time <= now { @due_since = now }
  if request.arrival > now {
    @upcoming = request
    return :due
  }

  if @parser.remembers(request.id) { :repeated(request) } else { :arrived(request) }
}

// Returns the time of the burst that's about to be written.
pub fn Arrivals.start_burst(edit self) -> Duration { @due_since.take() else @timeline.now() }

fn Arrivals.read(edit self, wake_at: Duration?) -> Event {
  loop {
    match inbox.next(if @is_file { forever } else { @timeline.timeout_for(wake_at) }) {
      some(:line(line, read_at)) => {
        @line_number += 1
        if not line.trim().is_empty() { return @parse(line, read_at) }
      }
      some(:ended) => return :ended
      some(:broken(problem)) => return :broken(problem)
      none => if wake_at is some(time) and time <= @timeline.now() { return :due }
    }
  }
}

fn Arrivals.parse(edit self, line: [u8], read_at: Duration) -> Event {
  request = @parser.parse(line, read_at) catch e {
    return :broken("line {@line_number}: {e.reason}")
  }

  :arrived(request)
}
