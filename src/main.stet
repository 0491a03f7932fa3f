// lull plan [REQUESTS]
// lull replay FOLDER [REQUESTS]
// lull run FOLDER [REQUESTS]
//
// Combines timed requests to save files into a few bursts. README.md describes the requests.
import cli
import io
import sockets
import system
import tasks
import ./arrivals { Arrivals }
import ./inbox { Inbox }
import ./printer
import ./report
import ./requests { Delay }
import ./session
import ./stages { Outcome, Stage }
import ./storage { Storage }
import ./timeline { Timeline }

// After a signal, the last burst gets this long before the program ends as if it had been killed.
const shutdown_grace = 1m

// Combines many small saves into a few bursts, within their deadlines and in a safe order.
data Options {
  lead: Delay = 100ms,  // start a burst this long before its earliest deadline
  command: Command,
}

type Command =
  | plan(requests: cli.File?)                      // show the bursts, without waiting or writing
  | replay(folder: cli.File, requests: cli.File?)  // write the plan's bursts, without waiting
  | run(folder: cli.File, requests: cli.File?)     // take requests and write bursts in real time

Options is cli.Cli { lead as "--lead DURATION", command as "COMMAND" }

fn plan(requests: cli.File?, lead: Delay) -> List<Text> {
  claim never uses files except [files.read]

  timeline: Timeline = :simulated(0s)
  inbox.read_during(io.reader_or_stdin(requests?.path()), timeline, () => {
    var arrivals = Arrivals.new(timeline)
    session.run(
      edit arrivals,
      lead,
      line => Console.print(line),
      stage => Outcome { durable: stage.keys() },
    )
  })
}

fn save(folder: cli.File, requests: cli.File?, lead: Delay, timeline: Timeline) -> List<Text> {
  reader = io.reader_or_stdin(requests?.path())
  is_file = requests is not none and reader.size() is not none
  inbox.read_during(reader, timeline, () => save_arrivals(folder, lead, timeline, is_file))
}

fn save_arrivals(folder: cli.File, lead: Delay, timeline: Timeline, is_file: Bool) -> List<Text> {
  var arrivals = Arrivals.new(timeline, is_file)
  var storage = Storage.open(folder.path())
  var problems = List<Text>()
  output_error = printer.with_printer(print => {
    problems = session.run(edit arrivals, lead, print, stage => {
      store_and_acknowledge(edit storage, stage, timeline, print)
    })
  })

  tasks.uncanceled(forever, () => storage.close())
  if output_error is some(error) { problems.push("output was lost: {error.unquoted()}") }
  problems
}

fn store_and_acknowledge(
  edit storage: Storage,
  stage: Stage,
  timeline: Timeline,
  print: fn(Str),
) -> Outcome {
  // The requests that are acknowledged are just those whose writes storage has reported durable.
  claim before report.ack_line(ticket, _) {
    any Storage.write_stage(_, _) returned outcome {
      any id in outcome.durable { stage.has(id) and stage[id].tickets.has(ticket) }
    }
  }

  claim every id in result.durable {
    every ticket in stage[id].tickets { report.ack_line(ticket, _) called }
  }

  claim last Storage.write_stage(_, _) returned outcome and outcome == result

  // A signal ends the input, but what's pending is still saved.
  outcome = tasks.uncanceled(forever, () => storage.write_stage(stage))
  now = timeline.now()
  for id in outcome.durable {
    for ticket in stage[id].tickets { print(report.ack_line(ticket, now)) }
  }

  outcome
}

fn complain(problem: Str) { Log.line("lull: {system.unquoted_line(problem)}") }

fn run_command_line(options: Options) -> u8 {
  problems = match options.command {
    :plan(requests) => plan(requests, options.lead)
    :replay(folder, requests) => save(folder, requests, options.lead, :simulated(0s))
    :run(folder, requests) => save(folder, requests, options.lead, Timeline.start())
  } catch e {
    complain(e.unquoted())
    return 2
  }

  for problem in problems { complain(problem) }
  if problems.is_empty() { 0 } else { 1 }
}

fn main() -> u8 {
  options = cli.read<Options>("lull") catch e { return cli.report(e) }
  (exit_code, received) = sockets.until_signal([:int, :term, :hup], shutdown_grace, () => {
    with Inbox = inbox.Waiting.new() { run_command_line(options) }
  })

  if received is some(signal) { Signals.exit_with_signal(signal) }
  exit_code
}
