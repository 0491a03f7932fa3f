# Reviews

## 2027-01-08, of 9216675
I tried the built program on odd names, ids and numbers, links and named pipes, closed and full streams, size and descriptor limits, floods, a folder inside another's, a trace inside its folder, a record cut or spoiled at every byte, folders changed during a run, and bursts of 100,000 files or 600,000 requests. On 2,000 random traces, with and without `--resume` and `--skip-same`, about 6,000 runs were killed or had a system call fail. None broke the order or lost an acknowledged save, and resuming always ended with the right files.

### Bugs, worst first
**1. Once another program removes a subfolder, the run can't save there, and stops.** An app that clears its cache does this.

    (echo '{"id":"a","file":"cache/x","replace":"1","wait_ms":200}'; sleep 1
     rm -r data/cache
     echo '{"id":"b","file":"cache/y","replace":"2","wait_ms":200}'; sleep 1
     echo '{"id":"c","file":"notes","replace":"3","wait_ms":200}') | tmp/main run data

- Right: `b` and `c` are saved. README.md says "Missing folders are made", and a new run does save `b`.
- Seen: `data/cache/y: no such file or folder`, and exit 1. Neither is saved. It's the same for an append, and with either option.

**2. If that subfolder is made again, a power cut can lose an acknowledged save.** Use the input above, with `rm -r data/cache; mkdir data/cache`.
- Right: `cache/y` survives a power cut after `ack b` (rule 4).
- Seen: strace shows `ack b` with no sync of `data` since the `mkdir`. I cut the power only on the simulated disk. There I saved `cache/x` through a `Storage`, removed the folder, made it again with `durable: false`, and saved `cache/y` through the same `Storage`. It was reported durable, and after `Disk.restart(0)` it was gone.

**3. A large request that hasn't arrived yet makes an earlier save late.** Give `run` this as a trace file, with 50 MB in base64 for the dots:

    {"id":"u","file":"draft","replace":"1","at_ms":0,"wait_ms":200}
    {"id":"v","file":"video","replace":"...","base64":true,"at_ms":3000,"wait_ms":60000}

- Right: `burst at 100ms` and `ack u`, as with a small video. NOTES.md lets only requests that have arrived delay a burst's writes, and says that this doesn't show in its time.
- Seen: in three runs the burst came at 254 to 335 ms, and `u` was 56 to 136 ms late. With 300 MB of text it was 1.3 s late. At 30 MB the burst slipped but `u` was on time, and 10 MB had no effect.

**4. A log named `appending` can lose its protection against a failed sync.** In one plain `run`, append to that file, replace it and append again, in three bursts. Kill the run, and append in a new one.
- Right: the kill leaves a mark, and the new run copies the log first, as README.md and NOTES.md say, and as happens for the name `log`.
- Seen: no mark, and no copy. I saw no data lost, which would also take a failed sync and a power cut.

### For the owner to decide
I saw each of these. They may be deliberate, but could hurt a user.
- **Settling silently deletes another program's data, even if the append never began.** With `--resume`, I killed a stage during its replacement of `p`, before its 100-byte append to `log`. After `echo mine >> data/log`, the next run cut that line off, said nothing, and exited 0. Where `log` was new, it removed the file. README.md gives this limit. Should it refuse, or at least say what it took back?
- **A run follows its folder when that's moved.** After `mv data old; cp -a old data`, later saves were acknowledged, but landed only in `old`, and a second run could start in `data`. Is that within rule 6?
- **Copying a log cuts off a program that has it open.** After a kill, the next plain run copied `log`. What another program then appended, through the file that it had open, never showed in `log`.
- **Syncing the whole disk makes saves wait for other programs' writes.** With 1.5 GB unsynced elsewhere on the disk, 20 unchanged files in 20 folders were 477 ms late with `--skip-same`, and on time without it. A plain run also syncs the whole disk, from 33 replacements in one folder, which README.md doesn't say. Forty were 415 ms late.
- **A large append that can wait makes its file's urgent one late.** One byte that could wait 500 ms was 44 ms late, since 200 MB with an hour to spare shared its write.
- **`run` can refuse a trace file that `plan` accepts.** I gave two 2 MB requests with `at_ms` 500, one with no `at_ms`, and another at 500. The third arrived when there was room to read it, as NOTES.md says. So the fourth was a bad line, and the rest of the trace was dropped.
