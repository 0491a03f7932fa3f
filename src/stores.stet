// Where a session sends its stages: to a folder, or for a plan, nowhere.
import tasks
import ./report
import ./saver { Saver }
import ./stages { Kept, Outcome, Stage }
import ./timeline { Timeline }

// For each stage of a burst, the session calls `keep_same`, prints the stage, and then saves it.
pub trait Store {
  start_burst(edit self) {}

  // Returns the writes that needn't be made, since their files durably hold those bytes already.
  keep_same(edit self, _stage: Stage) -> Kept { Set() }

  // Makes the other writes. Any acknowledgments go to `print`.
  save_stage(edit self, stage: Stage, kept: Kept, print: fn(Str)) -> Outcome
}

// Takes each write to have landed, and acknowledges none.
pub data DryRun {}

pub DryRun is Store {
  fn save_stage(edit self, stage: Stage, _kept: Kept, _print: fn(Str)) -> Outcome {
    Outcome { durable: stage.keys() }
  }
}

// The timeline tells whether a save is late.
pub data FolderStore { saver: Saver, timeline: Timeline }

// A signal ends the input, but what's pending is still saved. So none of this can be canceled.
pub FolderStore is Store {
  fn start_burst(edit self) { @saver.start_burst() }

  fn keep_same(edit self, stage: Stage) -> Kept {
    tasks.uncanceled(forever, () => @saver.keep_same(stage))
  }

  fn save_stage(edit self, stage: Stage, kept: Kept, print: fn(Str)) -> Outcome {
    // The requests that are acknowledged are just those whose writes storage has reported durable.
    claim before report.ack_line(ticket, _) {
      any Saver.save_stage(_, _, _) returned outcome {
        any id in outcome.durable { stage.has(id) and stage[id].tickets.has(ticket) }
      }
    }

    claim every id in result.durable {
      every ticket in stage[id].tickets { report.ack_line(ticket, _) called }
    }

    claim last Saver.save_stage(_, _, _) returned outcome and outcome == result

    outcome = tasks.uncanceled(forever, () => @saver.save_stage(stage, kept))
    now = @timeline.now()
    for id in outcome.durable {
      for ticket in stage[id].tickets { print(report.ack_line(ticket, now)) }
    }

    outcome
  }
}
