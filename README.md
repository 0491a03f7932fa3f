# lull

A save scheduler for Linux. It reads timed requests to replace or append to files, drops superseded contents, and writes the rest in a few bursts, within their deadlines and in an order that's safe to kill. It acknowledges each request once it's durable, and compares its cost with saving everything immediately.

    stet build                                   # writes tmp/main
    tmp/main plan traces/phone.jsonl             # shows the bursts, without waiting or writing
    tmp/main replay tmp/fast traces/phone.jsonl  # writes them to a folder, without waiting
    tmp/main run tmp/live traces/phone.jsonl     # writes them in real time

The plan is:

    burst at 4.9s: 6 requests in 4 writes
      stage 1: replace "draft.txt", 6 bytes, for draft1 draft2
      stage 2: replace "photos/1.jpg", 4 bytes, for photo
      stage 3: append "album.txt", 6 bytes, for album
      stage 4: append "steps.log", 8 bytes, for steps1 steps2
    burst at 9.01s: 3 requests in 3 writes
      stage 1: replace "draft.txt", 14 bytes, for draft3
      stage 2: append "outbox.txt", 15 bytes, for send
      stage 3: replace "draft.txt", 0 bytes, for clear
              scheduled   immediate
    wakeups           2           9
    writes            7           9
    bytes            53          55

`replay` and `run` also print `ack ID` as each request becomes durable, or `ack ID late by 3ms` if that was after its deadline.

## Requests
Each request is a line of JSON. With no file they come from standard input, so an app can keep a pipe open to `run`.

    echo '{"id":"a","file":"notes.txt","append":"hello","wait_ms":5000}' | tmp/main run tmp/live

| Field | Meaning |
|-|-|
| `id` | One word, unique in the run |
| `file` | A path inside the folder. Missing folders are made |
| `replace` or `append` | The new contents, or what to add |
| `wait_ms` | How long after its arrival it has to be durable |
| `after` | Optional. The ids of earlier requests that must land first |
| `at_ms` | Optional. When it arrives, counted from the start of the run, and not before the previous request. Without it, it arrives when `run` reads it, which it does during a burst too, or in `plan` and `replay`, with the previous request |
| `base64` | Optional. `true` if the contents are in base64 |

## How it works
Storage is left alone until 100 ms before the earliest deadline, and then all that's pending is saved. A burst goes in rounds: the most urgent request, those with up to twice as long left, and all that they need, including their files' earlier requests, and then the rest likewise. For a slower disk, or if many saves are due together, start earlier, as with `--lead 1s`. The end of the input, SIGTERM, SIGINT or SIGHUP saves what's pending at once.

A later request shares an earlier one's write only if it needs nothing from a later round. Otherwise the file is written again, later in the burst. Within a round, a file's requests become one write, unless files depend on each other in a cycle. Above, the outbox has to follow `draft3`, and clearing the draft has to follow the outbox, so the draft is written twice. Each stage is synced before the next begins, so there's no journal. A replacement is renamed into place, whole. An append is made in place, so a kill can leave the first part of an unacknowledged one, and a power cut can garble that part. After a kill or a failed sync, the next run copies each of that run's logs before it appends to it, since Linux may still be showing bytes that never reached the disk.

Before any append to a file that has other hard links, its path gets a copy of its own, with the same permissions. The other names keep the old contents, and the copy isn't in the counts.

When a write fails, its requests are unsaved, as is each one that depends on an unsaved request or follows one in its file. The rest of the burst is saved and acknowledged, even what had been superseded, and then the run stops.

The exit code is 1 after a bad request, a failed write or lost output, and 2 if the run couldn't start.

## Limits
- **Sleep.** A deadline doesn't wake a sleeping phone, and nothing is saved just before a sleep. What came due is saved on waking, and reported as late. A battery that dies first loses what's pending.
- **Locks.** Appends and replacements ignore other programs' locks on a file, so a reader that holds one can still see part of an append. A folder has one run at a time.
- **Pipes.** If the trace is an ordinary file that's named on the command line, every request whose `at_ms` has come by a burst's time gets into that burst, whatever its size. From a pipe or standard input, a burst that's due doesn't wait for unread input, so `run` can wake more often than its plan.

## What's proved, and what isn't
Proved, for every input:
- **Requests.** An accepted request has a new id, depends only on earlier requests, and doesn't arrive before the previous one. Reading its fields from JSON is only tested.
- **Combining.** Each request that reaches the loop is put in just one write of its burst. Its id and deadline go with that write. What's worked out for a write, whole or cut short, leaves the file just as those changes would have one after the other.
- **Order.** A request's dependencies in the burst, and its file's previous version, are earlier in its write, or in writes that it needs. A burst's writes never need each other in a cycle.
- **Rounds.** No write needs one of a later round, and no request is put in a later round than one that its deadline falls in. Where each round ends, that it leaves out what can wait, and that the rounds are written in turn, are only tested.
- **Stages.** No write is handed to storage twice, and no request before all that it needs from other writes has been reported durable. However the input ends, what's pending is flushed, and no burst follows one in which a write failed.
- **Failures.** A request is left out only if it, or an earlier request of its file, needs one that wasn't saved. So what a later change depends on never loses an earlier save.
- **Acknowledgments.** They're made for just the requests whose writes storage reported durable. Storage reports an append only after its bytes were added to its file and synced, never tries one twice, and drops no write without reporting a problem. A save is called late just when the time that was read for it is after its deadline. Reading that time, and printing the line, are only tested.
- **Deadlines.** No request postpones the next burst. It's set for the lead before the earliest pending deadline, or for that request's arrival if that's later. Waking at that time is only tested, and no claim says when a save lands.
- **Cost.** The counts of wakeups and writes never exceed those for saving immediately, where the first request after each burst is always charged a new wakeup. For any lead, no schedule that leaves that lead has fewer wakeups, provided that each request that has arrived by a burst's time gets into that burst. That it does is only tested, and when `run` reads a pipe or standard input, one whose line hasn't been read by then doesn't.
- `plan` changes no file.

The proofs stop at the calls to the file library, and leave out the few lines that connect the loop to the options and to storage. They don't say that a call ends or never panics.

Checked at run time: no path outside the folder is written, and a burst that reports no problem has landed whole.

Only tested:
- **What the disk holds,** and so that replacements are durable, and that the order and acknowledged saves survive. A simulation tries kills, power cuts and disk errors on one fixed workload and on generated ones. It follows them with a second run and a power cut, and interrupts a second run too. A script kills the real program, and runs it again.
- **That the files end up as saving immediately would leave them,** against a plain model, on generated traces.
- **Timing.** That `plan` and `run` start each burst on the millisecond and have the fewest wakeups, and that a late save is told how late it was. That urgent saves go first, and that a wait counts from when the request was sent, through a burst or the machine's sleep. A slow disk can still make a save late, and NOTES.md has the other causes.
- **That SIGTERM, SIGINT and SIGHUP save what's pending, and what was sent just before,** in the simulation and in the real program.
- **That a write leaves a file's other hard links alone, and ignores locks,** in the simulation and in the real program. Links are looked for just before each append, so one that's made during it can still show that append.
- That paths and symbolic links that lead out of the folder are refused, that files with no cycle among them are written once in a small round, and the figures that the comparison prints.
