# lull

lull saves an app's files in a few bursts, so that a phone's storage can sleep for longer. It's a command for Linux.

Storage uses little power while it sleeps, but each save wakes it, and it stays awake for a while afterward. So many small saves, spread over time, cost far more battery than the same saves made together. Most of them can wait a few seconds, and some are out of date by then.

An app sends lull requests to replace a file or append to one. Each says how long it can wait, and which earlier saves must land first. lull waits as long as it can, drops contents that have been superseded, and writes the rest in an order that's safe to kill. It acknowledges each request once that's *durable*, which means that it would survive a power cut. At the end, it compares its cost with saving everything immediately.

## Try it
Build it, and ask for the plan of a sample *trace*, which is a file of requests. A plan waits for nothing and writes nothing.

    stet build
    tmp/main plan traces/phone.jsonl

That prints:

    burst at 4.9s: 6 requests in 4 writes
      stage 1: replace "draft.txt", 6 bytes, for draft1 draft2
      stage 2: replace "photos/1.jpg", 4 bytes, for photo
      stage 3: append "album.txt", 6 bytes, for album
      stage 4: append "steps.log", 8 bytes, for steps1 steps2
    burst at 9.01s: 3 requests in 3 writes
      stage 1: replace "draft.txt", 14 bytes, for draft3
      stage 2: append "outbox.txt", 15 bytes, for send
      stage 3: replace "draft.txt", 0 bytes, for clear
              scheduled   immediate
    wakeups           2           9
    writes            7           9
    bytes            53          55

The nine requests wake storage twice, in place of nine times. Each wakeup is a *burst*, which is written in *stages*. A stage is a group of writes that don't need each other, and it's made durable before the next one begins. Each line names the requests that its write is for.

To save for real, give `run` a folder. It reads standard input, so an app can keep a pipe open to it.

    echo '{"id":"a","file":"notes.txt","append":"hello","wait_ms":5000}' | tmp/main run tmp/live
    cat tmp/live/notes.txt

The input ends there, so the request is saved at once, and the file holds `hello`. Besides the lines of a plan, `run` prints `ack a` when the request is durable, or `ack a late by 3ms` if that was after its deadline.

`run` can also take a trace, and follow it in real time. `replay` writes the same files without waiting.

    tmp/main run tmp/live traces/phone.jsonl
    tmp/main replay tmp/fast traces/phone.jsonl

| Option | What it does |
|-|-|
| `--lead 1s` | It starts each burst this long before the earliest deadline, in place of 100 ms. Use it for a slower disk, or if many saves are due together. |
| `--skip-same` | It leaves alone the [files that haven't changed](#files-that-havent-changed). |
| `--resume` | It lets an app [send its requests again](#resuming) after an interruption. |

The exit code is 1 after a bad request, a failed write or lost output, and 2 if the run couldn't start. Before you rely on lull, read its [limits](#limits), and [what's proved and what's only tested](#whats-proved).

## Requests
Each request is a line of JSON, with these fields.

| Field | Meaning |
|-|-|
| `id` | One word, unique in the run |
| `file` | A path inside the folder. Missing folders are made, even if they were removed during the run |
| `replace` or `append` | The new contents, or what to add |
| `wait_ms` | How long after its arrival it has to be durable |
| `after` | Optional. The ids of earlier requests that must land first. With `--resume`, any remembered id will do |
| `at_ms` | Optional. When it arrives, counted from the start of the run, and not before the previous request. Without it, it arrives when `run` reads it, which it does during a burst too, or in `plan` and `replay`, with the previous request |
| `base64` | Optional. `true` if the contents are in base64 |

A bad line ends the input, since skipping it could leave a hole in a file. What came before it is saved.

## How it works
**Bursts.** Storage is left alone until the lead before the earliest deadline, and then all that's pending is saved. The end of the input, SIGTERM, SIGINT or SIGHUP saves what's pending at once.

**Rounds.** A burst saves its urgent requests first, in *rounds* of one or more stages. The first round has the most urgent request, those with up to twice as long left, and all that they need, including their files' earlier requests. The rest follow in the same way.

**Combining.** Within a round, a file's requests become one write, unless files depend on each other in a cycle. In the plan above, the outbox has to follow `draft3`, and clearing the draft has to follow the outbox, so the draft is written twice. A later request shares an earlier one's write only if it needs nothing from a later round. Otherwise the file is written again, later in the burst.

**Writing.** Each stage is synced before the next begins, so the order needs no journal. A replacement is renamed into place, whole. An append is made in place, so a kill can leave the first part of an unacknowledged one, and a power cut can garble that part. Each burst syncs the folders above the files that it writes, so a subfolder can be cleared, remade or swapped between bursts.

**Marks.** After a failed sync, Linux can go on showing bytes that never reached the disk, and no later sync saves them. So before a run appends to a file, which this page calls a *log*, it puts a *mark* beside it. That's an empty hidden file, `.appending.HASH.saving~`. The run removes it when it ends, or with `--resume`, as soon as the append is synced. A kill, a power cut or a failed sync can leave the mark there. The next run then copies that log before it first appends to it, unless it takes the unfinished append back (see [Resuming](#resuming)).

**Copies.** A log is also copied before any append if it has other hard links, such as a backup's. Its path gets the copy, with the same permissions, and the other names keep the old contents. No copy is in the counts. If another program moves, replaces, removes or changes a file while it's being copied, for any reason, the copy is dropped and the write fails.

**Failed writes.** When a write fails, its requests are unsaved, as is each one that depends on an unsaved request or follows one in its file. The rest of the burst is saved and acknowledged, even what had been superseded, and then the run stops.

**Stopping.** Once its last burst is over, `run` or `replay` frees the folder and tells any problem on standard error, even if its output is unread. It throws later input away, and exits when its output has been delivered.

## Files that haven't changed
With `--skip-same`, `replay` and `run` leave a file alone if it already holds exactly its replacement, including any appends that joined that. The file is *kept*, with its inode and modification time. Its requests are acknowledged as usual, and with `--resume` they're remembered. `plan` refuses the option.

    tmp/main --skip-same replay tmp/fast traces/phone.jsonl

After the replay above, that prints `stage 2: keep "photos/1.jpg", 4 bytes, for photo` among its lines.

The file is read when its stage comes, so it doesn't matter who wrote it. One that's missing or can't be read is handled as it is without the option, and an append is never skipped. A kept file adds nothing to the scheduled writes or bytes, but its burst is still a wakeup.

An acknowledgment still means durable, so a kept file is synced, with the folders above it. That has nothing to write unless someone left them unsynced. If a stage has more than 32 such files and folders, their whole disk is synced instead. Should the sync fail, the stage's matching files are marked, and replaced after all. A file with a mark that an earlier run or a failed sync left is replaced too, even if it matches. With this option that removes the mark, so it happens once.

## Resuming
An app can't tell whether a request that wasn't acknowledged has landed, and an append that it sends again in a new run is added again. With `--resume`, it needn't know. It can send again, in order, everything or just what wasn't acknowledged, and the files end up as after one run.

    tmp/main --resume replay tmp/kept traces/phone.jsonl  # saves them
    tmp/main --resume replay tmp/kept traces/phone.jsonl  # ack draft1 already saved, and so on
    tmp/main forget tmp/kept                              # forgot 9 requests

**The record.** `replay` and `run` have the folder remember each request that they save, in the hidden file `.record.0000000000000000.saving~`. Despite its name it isn't a leftover, so don't remove it. It holds ids, paths, sizes and hashes, and no contents. A run without `--resume` refuses a folder that has one, and `plan` refuses the option.

**Repeats.** A request with a remembered id is answered `ack ID already saved` when it arrives, and plays no part in bursts or counts. If its file, kind or contents differ, it's a bad line.

**Settling.** Before it takes a request, a run settles the writes that a kill, a power cut or a failure left unfinished. Each ends up whole, durable and remembered, or else taken back, with its ids free. If another program has changed one of those files, or the record is damaged, the run changes nothing, names the file, and exits 2.

**Forgetting.** `forget FOLDER` settles the folder and removes its record. It leaves what it can't judge, says so, counts what it could read, and still exits 0. It exits 2 if the folder is missing or a run has it.

**Cost.** Each stage takes 2 more syncs, one before its writes and one after, so a burst with many stages may need a longer `--lead`. Making the record takes 2, in the first burst, and a run that finds one takes 3 as it starts. A stage with a failed write takes 1 more, and up to 2 for each such write. Settling takes at most 1 for each unfinished write and 1 for each folder above it, which many share, and 2 to rewrite the record, apart from any copies of linked or marked files. A million remembered requests with short ids, saved in a few bursts, took 24 MB on disk and 100 MB of memory, and the run started in 0.2 s. With UUIDs and a burst each, that was 146 MB, 244 MB and 0.5 s.

## Limits
- **What a copy can see.** A file is checked once its copy is synced, just before the copy is renamed over it. A change in that last instant is lost.
  - The check goes by the file's identity, size, times, mode and owner. So it can miss an edit that keeps the size, if that's made through a memory mapping, or in the same tick of the disk's clock as the edit before it. If the number of links changes too, it misses a new attribute, or an edit whose modification time is put back.
  - A program that keeps the log open goes on writing to the old file after the copy.
- **What a copy costs.** It needs room for the whole log, with any holes filled in, and other saves wait for it. So on a nearly full disk, a kill or a backup can make each append to a log fail until there's room.
- **Folders.** A save may not survive a power cut if its subfolder is remade or swapped during its own burst. If the run's whole folder is moved, the run follows it.
- **What settling can tell.** It knows a file by its size and its last 64 KiB from before the write, and by a hash of the write's own bytes, so a folder can be copied or restored. It looks only at files with an unfinished write.
  - It misses a change further back that keeps the size.
  - It can't tell another program's bytes from a garbled append if they're where the append was to go and no longer than it, so it cuts them off without a word. That's so even if a kill came before the append began, or if they made an earlier settling's copy fail. If the append was to make the file, it removes the file.
  - A file that was put back just as it was before the write counts as never written. So does a new one that was removed.
  - If a power cut undoes an earlier change that another program hadn't synced, that counts as a change.
  - It finds a record that's spoiled or cut short, but not one that was removed, or swapped for an older one, so an append that's then sent again is doubled. Damage to one of the header's two seals, or to the last entry just after a power cut, looks like an interrupted write, and is settled as one.
- **What keeping can tell.** `--skip-same` knows that a file may show bytes that aren't on the disk only by a mark that a run left under the file's name. So it can keep such a file if the sync was another program's, or if a run's sync of a matching file failed and it then neither marked nor replaced the file, as when it's killed at that moment.
- **Sleep.** A deadline doesn't wake a sleeping phone, and nothing is saved just before a sleep. What came due is saved on waking, and reported as late. A battery that dies first loses what's pending.
- **Locks.** Appends and replacements ignore other programs' locks on a file, so a reader that holds one can still see part of an append. A folder has one run at a time.
- **Pipes.** If the trace is an ordinary file that's named on the command line, every request whose `at_ms` has come by a burst's time gets into that burst, whatever its size. From a pipe or standard input, a burst that's due doesn't wait for unread input, so `run` can wake more often than its plan. `plan` itself stops reading while its output is unread.
- **Lateness.** Besides a slow disk, these can make a save late:
  - It arrives during a burst, and waits for all of that, even the saves with time to spare.
  - It shares its write with a large append that could have waited.
  - A request of tens of megabytes is being read, even one whose `at_ms` hasn't come.
  - Its stage has more than 32 replacements in one folder, or more than 32 kept files and their folders. The whole disk is then synced, with other programs' writes.
- **Lateness that isn't reported.** No input is read while a write, a rename or an open is stalled, as by another program's lease. A request that's sent then has its wait counted from afterward, so it can be late and be called on time.
- **Traces.** A change to a trace file during its run usually isn't noticed. `run` can refuse one that `plan` accepts, if it has large requests and only some have `at_ms`.
- **Repeats.** A repeat's new `after` is ignored, even by the requests that depend on it.
- **Memory.** Every superseded version of a file can stay in memory until its burst, if they depend on different saves.
- **Two kinds of log.** One that's append-only (`chattr +a`) can't be appended to. One that's named `appending` can lose its mark, and so its protection against a failed sync, if replacing or copying it fails.
- **A false warning.** If a folder's sync fails for several replacements at once, they're saved again one by one. Standard error may still say that a file's "last writes may be lost", though what's acknowledged is durable.

## What's proved
The proofs are about what the scheduler decides, and what it tells *storage*, the code that writes the files, to do. They hold for every input. What really ends up on the disk is [only tested](#whats-only-tested).

- **Requests.** An accepted request has an id that's new in its run, depends only on earlier or remembered requests, and doesn't arrive before the previous one. That every good line is accepted, read rightly and passed to the scheduler is only tested.
- **Combining.** Each request that reaches the scheduler, unless it's a repeat, is put in just one write of its burst, with its id and deadline. A combined write has the same effect as its requests one after the other, even if a failure leaves out the later ones.
- **Order.** A request is planned after its dependencies and its file's previous request: later in the same write, or in a write that waits for theirs. Writes never wait for each other in a cycle.
- **Rounds.** No write waits for one of a later round, and no request is put off past a round that covers its deadline. Where each round ends, that it leaves out what can wait, and that the rounds are written in turn, are only tested.
- **Stages.** No write is in two stages, and no request is in a stage until all that it needs from other writes has been reported durable. However the input ends, what's pending gets a last burst. No burst follows one in which a write failed.
- **Failures.** A request is left out only if it, or an earlier request of its file, needs one that wasn't saved. So an earlier save is still tried when something that a later change depends on fails.
- **Acknowledgments.** Apart from repeats, a request is acknowledged only if storage reported its write durable, and all of a stage's are if it had no problem. Storage reports each write as durable, or else reports a problem. It reports an append durable only after its bytes were added to its file and synced, and never tries one twice.
- **Deadlines.** No request postpones the next burst. It's set for the lead before the earliest pending deadline, or for that request's arrival if that's later. A save is called late just when the clock's reading is after its deadline. Reading the clock and waking on time are only tested, and nothing is proved about when a save lands.
- **Cost.** The counts of wakeups and writes never exceed those for saving immediately, where the first request after each burst is always charged a new wakeup. No schedule with the same lead has fewer wakeups, provided that each burst takes every request that has arrived by its time. That it does is only tested, and from a pipe or standard input it may not (see Limits).
- **Repeats.** `already saved` is said only of a request whose id is remembered, and such a request joins no burst. A remembered id is accepted only with the hash that it was saved with. What goes into that hash, and reading the record, are only tested.
- **Remembering.** With `--resume`, no write is tried until the step that notes its stage in the record has succeeded, and none is acknowledged until the step that notes the stage's end has. That those steps write the right things, and that it's the record that they sync, are only tested.
- **Settling.** A run that refuses a folder settles none of it. A write is judged saved only if it was found whole. A log is judged safe to cut only if its earlier end was found in place, with no more after it than the append's length. Examining the files, and then refusing, cutting or remembering as was judged, are only tested.
- **Keeping.** `--skip-same` chooses to keep a file only if its write is a replacement, and in that stage the file was read as exactly those bytes, and it or a whole disk was synced. That it's the right disk, that every such file is kept, that no other is skipped, and that the folders above it are synced, are only tested.
- **Copying.** A copy takes its file's place only if it was synced, and a check after that found the file unchanged. What that check notices is only tested.
- **Plans.** `plan` changes no file.

It isn't proved that a replacement which is reported durable was made, with the right bytes and in the right folder. Nor are the few lines that pass on the options, print the output, and hand each stage to storage once. Those are only tested. The proofs stop at the calls to the file library, and don't say that a call ends or never panics.

Two more things are checked as the program runs. No path leads out of the folder that the run opened, and in a burst with no problem, every request was reported durable.

## What's only tested
Most tests run the whole program on a simulated machine, which can kill it, cut its power and fail its disk. Scripts run the built program on a real disk. Power cuts are tried only in the simulation.

- **Durability.** Replacements are durable, and the order and the acknowledged saves survive an interruption. The simulation tries kills, power cuts and disk errors on one fixed workload and on generated ones. It follows them with a second run and a power cut, and interrupts a second run too. A script kills the real program, and runs it again.
- **Contents.** The files end up as saving immediately would leave them. That's compared with a plain model, on generated traces.
- **Resuming.** Resuming leaves the files as one run would, and what's remembered is durable with all that it depends on. The simulation tries the same faults with `--resume`, then settles, cuts the power and sends again. It interrupts settling at each change to the disk too. A script kills the real program up to 40 times in one folder. Other tests check that storage is left alone between bursts, that linked backups don't change, that damage is found, and that `forget` works as described.
- **Keeping.** `--skip-same` leaves the same files, and changes only `keep` and the counts in the output. That's compared with a plain model and with a run without the option, on generated traces. The simulation and a script check that another program's change is seen, and that a kept file's inode and time stay. In the simulation, with `--resume` and without, a kept file survives a power cut though its writer synced nothing or was interrupted.
- **Timing.** `plan` and `run` start each burst on the millisecond and have the fewest wakeups, and a late save is told how late it was. A burst's urgent saves go first, and a wait counts from when the request was sent, through a slow sync or the machine's sleep. Limits and NOTES.md have the exceptions, and what can still make a save late.
- **Signals.** SIGTERM, SIGINT and SIGHUP save what's pending, and what was sent just before. The simulation and a script both check that.
- **Hard links and locks.** A write leaves a file's other hard links alone, and ignores locks. The simulation and a script both check that. Links are looked for just before each append, so one that's made during it can still show that append.
- **Copies.** A copy leaves another program's change alone. The simulation tries that at each step of each kind of copy, and a script tries it on the real program.
- **Subfolders and settling.** In the simulation, a save lasts in a subfolder that was removed, remade or swapped. What settling takes back stays gone, whether or not the log is linked.
- **Stopping.** Scripts check that a run that has stopped blocks neither its sender nor a new run, and that one which recovers from a kept file's failed sync says nothing.
- **The rest.** Paths and symbolic links that lead out of the folder are refused. Files with no cycle among them are written once in a small round. The comparison prints the right figures.

## Working on it
`stet prove --thorough` checks the proofs, and `stet test --thorough --scripts` runs all the tests. NOTES.md has the rules that must always hold, and the finer points that this page leaves out.

A test file in src/ is named for its module, or for a feature that spans several: rounds, signals, failed_writes, crashes and resuming. The tests' shared helpers and their slow model are in src/testing/, and the scripts are in test/.
