# lull

A save scheduler for Linux. It reads timed requests to replace or append to files, drops superseded contents, and writes the rest in a few bursts, within their deadlines and in an order that's safe to kill. It acknowledges each request once it's durable, and compares its cost with saving everything immediately.

    stet build                                   # writes tmp/main
    tmp/main plan traces/phone.jsonl             # shows the bursts, without waiting or writing
    tmp/main replay tmp/fast traces/phone.jsonl  # writes them to a folder, without waiting
    tmp/main run tmp/live traces/phone.jsonl     # writes them in real time

The plan is:

    burst at 4.9s: 6 requests in 4 writes
      stage 1: replace "draft.txt", 6 bytes, for draft1 draft2
      stage 1: append "steps.log", 8 bytes, for steps1 steps2
      stage 1: replace "photos/1.jpg", 4 bytes, for photo
      stage 2: append "album.txt", 6 bytes, for album
    burst at 9.01s: 3 requests in 3 writes
      stage 1: replace "draft.txt", 14 bytes, for draft3
      stage 2: append "outbox.txt", 15 bytes, for send
      stage 3: replace "draft.txt", 0 bytes, for clear
              scheduled   immediate
    wakeups           2           9
    writes            7           9
    bytes            53          55

`replay` and `run` also print `ack ID` as each request becomes durable, or `ack ID late by 3ms` if that was after its deadline.

## Requests
Each request is a line of JSON. With no file they come from standard input, so an app can keep a pipe open to `run`.

    echo '{"id":"a","file":"notes.txt","append":"hello","wait_ms":5000}' | tmp/main run tmp/live

| Field | Meaning |
|-|-|
| `id` | One word, unique in the run |
| `file` | A path inside the folder. Missing folders are made |
| `replace` or `append` | The new contents, or what to add |
| `wait_ms` | How long after its arrival it has to be durable |
| `after` | Optional. The ids of earlier requests that must land first |
| `at_ms` | Optional. When it arrives, counted from the start of the run, and not before the previous request. Without it, it arrives when `run` reads it, or in `plan` and `replay`, with the previous request |
| `base64` | Optional. `true` if the contents are in base64 |

## How it works
Storage is left alone until 100 ms before the earliest deadline, and then all that's pending is saved. For a slower disk or larger bursts, start earlier, as with `--lead 1s`. The end of the input, SIGTERM, SIGINT or SIGHUP saves what's pending at once.

A file's requests become one write, unless files depend on each other in a cycle. Above, the outbox has to follow `draft3`, and clearing the draft has to follow the outbox, so the draft is written twice. Each stage is synced before the next begins, so there's no journal. A replacement is renamed into place, whole. An append is made in place, so a kill can leave the first part of an unacknowledged one, and a power cut can garble that part. After a kill or a failed sync, the next run copies each of that run's logs before it appends to it, since Linux may still be showing bytes that never reached the disk.

The exit code is 1 after a bad request, a failed write or lost output, and 2 if the run couldn't start.

## What's proved, and what isn't
Proved, for every input:
- Two combined changes leave a file just as they would have one after the other. Adding an append to a burst drops and reorders no bytes.
- No request postpones the next burst, and the time set for it is never after a pending deadline.
- Within a burst, a request's write includes or needs the writes of its dependencies and of its file's previous version. No write enters a stage until all that it needs has been reported durable.
- The counts of wakeups and writes never exceed those for saving immediately.
- `plan` changes no file.

Checked at run time: every write of a burst is reached, unless one has failed, and nothing outside the folder is written.

Only tested:
- That the loop starts each burst on time, finishes it before the next, and acknowledges only what's durable. A slow disk can still make a save late.
- That the files on the disk keep to the order. A simulation tries kills, power cuts and disk errors throughout two bursts, and a script kills the real program.
- That the files end up as saving immediately would leave them, and that with no lead, no schedule has fewer wakeups. Both are compared with plain models, on generated traces.
