// The lines of standard output.
import json
import ./bursts { Burst, Update }
import ./pending { Ticket }
import ./scheduler { Cost }

pub fn burst_line(time: Duration, burst: Burst) -> Text {
  requests = burst.parts.sum(part => part.tickets.size).with_noun("request", "requests")
  "burst at {time}: {requests} in {burst.writes.size.with_noun("write", "writes")}"
}

pub fn write_line(stage: Int, update: Update, is_kept: Bool) -> Text {
  action = if is_kept { "keep" } else { update.change.kind.name }
  size = update.change.bytes.size.with_noun("byte", "bytes")
  ids = update.tickets.map(ticket => ticket.id).join(" ")
  "  stage {stage}: {action} {json.quote(update.file)}, {size}, for {ids}"
}

pub fn ack_line(ticket: Ticket, now: Duration) -> Text {
  // A save is called on time only if it was, and otherwise it's called late.
  claim (result == "ack {ticket.id}") == (now <= ticket.deadline)
  claim if now > ticket.deadline { result.starts_with("ack {ticket.id} late by ") }

  if now <= ticket.deadline { return "ack {ticket.id}" }
  "ack {ticket.id} late by {now - ticket.deadline}"
}

pub fn repeat_line(id: Str) -> Text { "ack {id} already saved" }

pub fn comparison(scheduled: Cost, immediate: Cost) -> Text {
  [
    row("", "scheduled", "immediate"),
    row("wakeups", "{scheduled.wakeups}", "{immediate.wakeups}"),
    row("writes", "{scheduled.writes}", "{immediate.writes}"),
    row("bytes", "{scheduled.bytes}", "{immediate.bytes}"),
  ].join("\n")
}

fn row(title: Str, left: Str, right: Str) -> Text {
  "{title.pad_end(7)} {left.pad_start(11)} {right.pad_start(11)}"
}
