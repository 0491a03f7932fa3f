// lull plan [REQUESTS]
// lull [--resume] [--skip-same] replay FOLDER [REQUESTS]
// lull [--resume] [--skip-same] run FOLDER [REQUESTS]
// lull forget FOLDER
//
// Combines timed requests to save files into a few bursts. README.md describes the requests.
import cli
import io
import sockets
import tasks
import ./arrivals { Arrivals }
import ./endings { Ending, ending_after, print_problems, print_problems_without_blocking }
import ./inbox { Inbox }
import ./printer
import ./requests { Delay }
import ./saver as savers { Saver }
import ./session
import ./settling { FailedWrite, Refused }
import ./storage { Storage }
import ./stores { DryRun, FolderStore }
import ./timeline { Timeline }

// After a signal, the last burst gets this long before the program ends as if it had been killed.
const shutdown_grace = 1m

// Combines many small saves into a few bursts, within their deadlines and in a safe order.
data Options {
  lead: Delay = 100ms,  // start a burst this long before its earliest deadline
  resume: Bool,         // have the folder remember what's saved, so that it can be sent again
  skip_same: Bool,      // leave a file alone if it already holds its replacement
  command: Command,
}

type Command =
  | plan(requests: cli.File?)  // show the bursts, without waiting or writing
  | replay(folder: cli.File, requests: cli.File?)  // write the plan's bursts, without waiting
  | run(folder: cli.File, requests: cli.File?)  // take requests and write bursts in real time
  | forget(folder: cli.File)  // settle the folder, and remove its record of what's saved

Options is cli.Cli { lead as "--lead DURATION", command as "COMMAND" }

fn plan(requests: cli.File?, lead: Delay) -> Ending {
  claim never uses files except [files.read]

  timeline: Timeline = :simulated(0s)
  var reader = io.reader_or_stdin(requests?.path())
  problems = inbox.read_during(edit reader, timeline, () => {
    var arrivals = Arrivals.new(timeline), store = DryRun {}
    session.run(edit arrivals, lead, edit store, line => Console.print(line))
  })

  print_problems(problems)
  ending_after(problems)
}

fn save(folder: cli.File, requests: cli.File?, options: Options, timeline: Timeline) -> Ending {
  var reader = io.reader_or_stdin(requests?.path())
  is_file = requests is not none and reader.size() is not none
  printer.with_printer((print, finish_printing) => {
    problems = inbox.read_during(edit reader, timeline, () => {
      save_arrivals(folder, options, timeline, is_file, print)
    })

    // The folder is free by now, but the client may not read until it has sent everything.
    inbox.discard_during(edit reader, () => {
      print_problems_without_blocking(problems)
      error = finish_printing() else return ending_after(problems)
      print_problems_without_blocking(["output was lost: {error.unquoted()}"])
      Ending.failed
    })
  })
}

fn save_arrivals(
  folder: cli.File,
  options: Options,
  timeline: Timeline,
  is_file: Bool,
  print: concurrent fn(Str),
) -> List<Text> {
  // The files that storage is told to keep are those that it has just found for this stage.
  claim before Saver.save_stage(_, stage, kept) {
    last Storage.keep_same(_, compared) returned found
      and identical(compared, stage)
      and identical(found, kept)
  }

  // A signal doesn't stop settling, since what was sent before it has to be saved.
  (saver, remembered) = tasks.uncanceled(forever, () => {
    savers.open(folder.path(), options.resume, options.skip_same)
  })

  var store = FolderStore { saver, timeline }
  var arrivals = Arrivals.new(timeline, is_file, remembered)
  problems = session.run(edit arrivals, options.lead, edit store, print)
  tasks.uncanceled(forever, () => store.saver.close())
  problems
}

fn forget(folder: cli.File) -> Ending {
  root = io.Folder.open_to_edit(folder.path())
  _lock = root.lock(wait: 0s)
  forgotten = settling.forget(root) catch error { fail FailedWrite { error } }
  print_problems(forgotten.left.map(problem => {
    "{problem}, so what can't be judged was left as it is"
  }))

  Console.print("forgot {forgotten.count.with_noun("request", "requests")}")
  :succeeded
}

fn run_command_line(options: Options) -> Ending {
  match options.command {
    :plan(requests) => plan(requests, options.lead)
    :replay(folder, requests) => save(folder, requests, options, :simulated(0s))
    :run(folder, requests) => save(folder, requests, options, Timeline.start())
    :forget(folder) => forget(folder)
  } catch e {
    (ending, problems) = match e {
      io.Error(error) => (Ending.not_started, [error.unquoted()].list())
      Refused(refused) => (Ending.not_started, refused.problems)
      FailedWrite(failed) => (Ending.failed, [failed.error.unquoted()].list())
    }

    print_problems(problems)
    ending
  }
}

// Names the options that were given, of those that need a folder.
table folder_options(resume: Bool, skip_same: Bool) -> LogLine? {
  true  | true  => "--resume or --skip-same"
  true  | false => "--resume"
  false | true  => "--skip-same"
  false | false => none
}

fn main() -> u8 {
  options = cli.read<Options>("lull") catch e { return cli.report(e) }
  if options.command is :plan(_)
      and folder_options(options.resume, options.skip_same) is some(names) {
    return cli.report(cli.invalid("lull", "plan can't take {names}, since it has no folder"))
  }

  (ending, received) = sockets.until_signal([:int, :term, :hup], shutdown_grace, () => {
    with Inbox = inbox.Waiting.new() { run_command_line(options) }
  })

  if received is some(signal) { Signals.exit_with_signal(signal) }
  ending.exit_code
}
