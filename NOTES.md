# Notes

## Open questions about the spec
None.

## Rules that must always hold
1. After any kill or failed write, no update is visible without the updates it depends on, or later versions of them.
2. Changing a file again never postpones a deadline that I was already given.
3. My appended bytes are never dropped or reordered: the files end up as if each request had been saved immediately.
4. A save that was acknowledged survives a kill, a power cut and any settling. That's so whatever an earlier run left in the folder, and even if its subfolder was removed or remade before its burst.
5. Waiting never costs more writes or wakeups than saving immediately, and no schedule that leaves the same lead before each deadline has fewer wakeups. If `run` reads standard input or a pipe, that's for requests that have been read by their burst's time.
6. Nothing outside the folder that I named is changed, by a request, by remembering or by settling.
7. What a file's later change depends on never loses its earlier save, or makes that wait for a later round.
8. With `--resume`, however often runs are interrupted, if I send again in order everything, or just what wasn't acknowledged, the files end up as after one uninterrupted run.
9. `already saved` is said only of a request that's durable, with all that it depends on.
10. Remembering and settling never wake storage between bursts.
11. `--skip-same` never skips a replacement whose file differs by even one byte, even when another program changed the file between bursts. So if no write fails, the files end up with the same contents as without it.
12. Copying a log never undoes what another program did to it meanwhile, within the limit that README.md gives.
13. A run that has stopped saving never blocks my sending, or a new run.

## Other rules
- After a failed write, the burst's other writes keep their planned order. Its first line stays as planned, and the stage lines show what's really written, numbered without gaps. No comparison is printed.
- Once a run that has stopped exits, a sender may find the pipe closed. If both streams go to one place, a problem's message may come before the last of the output, or inside a line of more than 4 KiB.
- A superseded request is acknowledged when the version that replaced it is durable. Its contents stay in memory until the burst ends, if a later change to its file needs another pending save that it didn't.
- A file with more than 1,000 dependencies on it in one round, direct or not, may be written again as if it were in a cycle.
- The time that a request has left is counted from its burst's time, and all that are overdue share the first round. A request that has shared an earlier round's write plays no part in choosing the next round. A stage's requests are acknowledged together at its end, and lateness is measured then.
- A request can't be saved before it arrives, so in `run` one that can wait less than the disk takes is reported as late. Times are rounded down to the millisecond. Being late doesn't change the exit code.
- The time that the machine sleeps counts toward every wait. A burst that came due during a sleep starts within a second of waking.
- Input is read during a burst too, though not while a write, a rename or an open is stalled, and only until about 1 MiB of it is waiting. A request with no `at_ms` that's behind more than that arrives when there's room for it.
- When `run` reads a named, ordinary file, a burst's time is the moment at which it's found to be due. It takes just the requests that have arrived by then. Reading them can delay its writes, which shows as lateness, and not in its time. But reading a very large request can delay finding that it's due.
- A write, in the counts, is one replacement of a file or one append to it, however many system calls that takes. The figures for saving immediately are worked out, and not measured, with a wakeup for each millisecond in which a request arrives. A request that's read after a burst is charged a new wakeup in both columns, even if it has the same time as the one before it.
- After a signal, input is read for about 100 ms more, so that what was sent before it is saved. A request whose `at_ms` hasn't come is dropped, and so is all that follows it. The last burst gets a minute, and then the program ends by that signal. Another SIGINT, 200 ms or more after the first signal, ends it at once.
- A burst is planned when it's due, which uses up some of the lead. That took 15 ms for 100,000 pending files, and 200 ms when their dependencies had to be searched for cycles.
- Saving goes on if nobody reads the acknowledgments. They wait in memory, as do the ids of all the run's requests.
- No symbolic link in the folder is followed. A file that's replaced or copied keeps its permissions, apart from the set-ID and sticky bits.
- Two paths are taken to be two files, so don't name one file in two cases on a disk that ignores case. If a burst uses one name for both a file and a folder, either write may be the one that fails.
- An append fails if another program moves or replaces its file while it's being written.
- A hard link that's made or removed elsewhere doesn't fail a copy. If settling finds that a log has changed since it was judged, it leaves the log, and that's a failed write.
- With `--resume`, an append whose copy failed leaves nothing to settle, so its ids are free, and the next run leaves its file alone.
- A kill can leave the draft of a replacement or a copy. That's a hidden file that ends in `.saving~`, which the next replacement of that file removes, as settling does. Keeping the file doesn't. Requests can't use such names.
- A mark that's moved or copied along with its folder is left there, and costs a copy.
- The record is made by the first write, so a run that tries none leaves none. Only its owner can read it. If it has other hard links, it's copied before it's changed.
- With `--resume`, a write fails if its file can't be read. Once the record can't be written, the rest of the burst fails too.
- Settling keeps a write that's there whole, unless it's an append whose sync may have failed. It takes back any other. That removes an append's mark, and a file that the append made, but not its folders. If it can't write, that's a failed write, and the run takes no request.
- A linked log is taken back by a copy, unless it has its earlier size and no mark. Then it's only synced.
- The time that settling takes counts toward `at_ms`, like the rest of a run's start, so it can make the first saves late.
- `forget` ignores `--resume` and `--skip-same`. If it can't write, it keeps the record and exits 1.
- With `--skip-same`, a file that matches is kept even if it couldn't have been replaced, as when it's read-only or the disk is full.
