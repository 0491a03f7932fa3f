# Reviews
These describe the program as it was. Bugs 1, 2, 5, 6 and 9 have since been fixed, and README.md gives what remains of the other findings as limits.

## 2027-01-08, of 9216675
I tried the built program on odd names, ids and numbers, links and named pipes, closed and full streams, size and descriptor limits, floods, a folder inside another's, a trace inside its folder, a record cut or spoiled at every byte, folders changed during a run, and bursts of 100,000 files or 600,000 requests. On 2,000 random traces, with and without `--resume` and `--skip-same`, about 6,000 runs were killed or had a system call fail. None broke the order or lost an acknowledged save, and resuming always ended with the right files.

### Bugs, worst first
**1. Once another program removes a subfolder, the run can't save there, and stops.** An app that clears its cache does this.

    (echo '{"id":"a","file":"cache/x","replace":"1","wait_ms":200}'; sleep 1
     rm -r data/cache
     echo '{"id":"b","file":"cache/y","replace":"2","wait_ms":200}'; sleep 1
     echo '{"id":"c","file":"notes","replace":"3","wait_ms":200}') | tmp/main run data

- Right: `b` and `c` are saved. README.md says "Missing folders are made", and a new run does save `b`.
- Seen: `data/cache/y: no such file or folder`, and exit 1. Neither is saved. It's the same for an append, and with either option.

**2. If that subfolder is made again, a power cut can lose an acknowledged save.** Use the input above, with `rm -r data/cache; mkdir data/cache`.
- Right: `cache/y` survives a power cut after `ack b` (rule 4).
- Seen: strace shows `ack b` with no sync of `data` since the `mkdir`. I cut the power only on the simulated disk. There I saved `cache/x` through a `Storage`, removed the folder, made it again with `durable: false`, and saved `cache/y` through the same `Storage`. It was reported durable, and after `Disk.restart(0)` it was gone.

**3. A large request that hasn't arrived yet makes an earlier save late.** Give `run` this as a trace file, with 50 MB in base64 for the dots:

    {"id":"u","file":"draft","replace":"1","at_ms":0,"wait_ms":200}
    {"id":"v","file":"video","replace":"...","base64":true,"at_ms":3000,"wait_ms":60000}

- Right: `burst at 100ms` and `ack u`, as with a small video. NOTES.md lets only requests that have arrived delay a burst's writes, and says that this doesn't show in its time.
- Seen: in three runs the burst came at 254 to 335 ms, and `u` was 56 to 136 ms late. With 300 MB of text it was 1.3 s late. At 30 MB the burst slipped but `u` was on time, and 10 MB had no effect.

**4. A log named `appending` can lose its protection against a failed sync.** In one plain `run`, append to that file, replace it and append again, in three bursts. Kill the run, and append in a new one.
- Right: the kill leaves a mark, and the new run copies the log first, as README.md and NOTES.md say, and as happens for the name `log`.
- Seen: no mark, and no copy. I saw no data lost, which would also take a failed sync and a power cut.

### For the owner to decide
I saw each of these. They may be deliberate, but could hurt a user.
- **Settling silently deletes another program's data, even if the append never began.** With `--resume`, I killed a stage during its replacement of `p`, before its 100-byte append to `log`. After `echo mine >> data/log`, the next run cut that line off, said nothing, and exited 0. Where `log` was new, it removed the file. README.md gives this limit. Should it refuse, or at least say what it took back?
- **A run follows its folder when that's moved.** After `mv data old; cp -a old data`, later saves were acknowledged, but landed only in `old`, and a second run could start in `data`. Is that within rule 6?
- **Copying a log cuts off a program that has it open.** After a kill, the next plain run copied `log`. What another program then appended, through the file that it had open, never showed in `log`.
- **Syncing the whole disk makes saves wait for other programs' writes.** With 1.5 GB unsynced elsewhere on the disk, 20 unchanged files in 20 folders were 477 ms late with `--skip-same`, and on time without it. A plain run also syncs the whole disk, from 33 replacements in one folder, which README.md doesn't say. Forty were 415 ms late.
- **A large append that can wait makes its file's urgent one late.** One byte that could wait 500 ms was 44 ms late, since 200 MB with an hour to spare shared its write.
- **`run` can refuse a trace file that `plan` accepts.** I gave two 2 MB requests with `at_ms` 500, one with no `at_ms`, and another at 500. The third arrived when there was room to read it, as NOTES.md says. So the fourth was a bad line, and the rest of the trace was dropped.

## 2027-01-08, second review, of fbafc02
I looked where the first review didn't: files that change while they're copied, slow system calls, requests sent during a burst, a failure while the output is unread, a backup between two settlings, and a trace that changes during its run.

These held: owners, access lists and attributes are kept; a second disk below the folder is synced, as is the folder's own name after a kill; and saving goes on with an unread socket or terminal, under `nohup`, and after SIGSTOP. Bursts of 200,000 tangled requests were planned in under 2 s. After a million bursts with `--resume` and UUIDs for ids, the record was 146 MB, and a run started in 0.5 s and 244 MB.

### Bugs, worst first
They're numbered on from the four above, which aren't fixed yet.

**5. Copying a log silently destroys what another program puts there meanwhile.** Here the log is rotated during its first append after a backup.

    mkdir data; head -c 500M /dev/zero > data/log; sync data/log; cp -al data backup
    echo '{"id":"a","file":"log","append":"A","wait_ms":5000}' | tmp/main run data &
    sleep 0.05; mv data/log data/log.1; echo mine > data/log; wait

- Right: `mine` survives. NOTES.md says "An append fails if another program moves or replaces its file while it's being written."
- Seen: `ack a`, and no message, three times out of three. `mine` is in neither file, and `log` holds the old 500 MB again. It's the same with no backup, if the last plain run was killed.
- Also seen, with and without `--resume`, and with exit 0: a file that was renamed over the log during the copy was lost, and so were bytes that were appended to it. A log that was removed came back.

**6. After a bad line or a failed write, the run hangs without a word if its acknowledgments are unread.** This client sends everything, and then reads.

    (seq -f '{"id":"a%g","file":"log","append":"x","wait_ms":200}' 10000; echo oops
     seq -f '{"id":"b%g","file":"log","append":"x","wait_ms":200}' 30000; touch sent) |
      tmp/main run data | (until [ -e sent ]; do sleep 1; done; cat)

- Right: the problem is told on standard error, and the client isn't left blocked. NOTES.md allows unread acknowledgments, and README.md says that the run stops, with exit 1.
- Seen: both sides hung until I killed the run, after 20 s, with nothing on standard error. With a failed write in place of the bad line, it took in 12,583 more requests, saved none, and kept the folder from a new run (`it's busy`). With nothing bad in its input, such a client finishes.

**7. A save that's seconds late is acknowledged as on time, if it was sent while the disk was slow to write.**

    (echo '{"id":"a","file":"f","replace":"new","wait_ms":200}'; sleep 0.5
     echo '{"id":"b","file":"other","replace":"new","wait_ms":500}'; sleep 3) |
      strace -f -o /dev/null -e inject=pwrite64:delay_enter=2s:when=1 tmp/main run data

- Right: `b` is saved at 2.1 s, and called about 1.1 s late, as happens when it's `fsync` that's slow. README.md says that "a wait counts from when the request was sent, through a burst".
- Seen: `b`'s wait began after the stall, so it was saved at 2.5 s, with a plain `ack b`. A slow `renameat` does the same.
- Without strace: I made `a` an append, while another program held a read lease on `f` (`F_SETLEASE`) and didn't give it up. All saving stopped for 45 s, and `b`, 44 s late, got a plain `ack b`.

**8. An urgent save that arrives during a burst waits for all of it, even the saves with an hour to spare.** Send `run` one-byte appends to `logs/0` … `logs/4999` with `wait_ms` 3600000, and a replacement of `draft` with 500. Half a second later, replace `draft` again with 200.
- Right: both drafts are on time, since each takes about 3 ms and all else can wait. SPEC.md honors each deadline, and NOTES.md doesn't give this among the causes of lateness.
- Seen: the second was 579, 901 and 1,219 ms late in three runs, and was reported so.

**9. Bytes that settling took back can return after a power cut, if the log has a hard link.** This is rare, as it takes two kills, a backup and the cut. Start with `A` saved in `log` by `--resume`.

    killed() { strace -f -o /dev/null -P $PWD/data/log -e inject=fsync:signal=KILL tmp/main --resume replay data; }
    echo '{"id":"b","file":"log","append":"BBBB","wait_ms":5000}' | killed
    killed < /dev/null; cp -al data backup; tmp/main --resume replay data < /dev/null

- Right: the log durably holds `A`, so sending `b` again adds it once (rule 8).
- Seen: strace shows that the last run settles without syncing the log, which it does sync if there's no backup. I cut the power only on the simulated disk, with that state set up by hand: an append of `BCDE` torn at `ABC`, cut to `A` with no sync, and linked. After settling, `Disk.restart(0)` and sending again, the log held `ABCBCDE`. Without the link it held `ABCDE`.

### For the owner to decide
I saw each of these. They may be deliberate, but could hurt a user.
- **On a nearly full disk, one kill or flat battery can stop a log until room is made.** On the simulated disk, with a 1 MB log and 500 kB free, a one-byte append failed with `the disk is full` in three plain runs in a row. NOTES.md says that the copy takes room, but the message doesn't mention a copy.
- **A copy fills in a sparse log.** A three-byte append to a linked 1 GB log that took 4 kB made it take 1 GB, and made another file's save 1.9 s late.
- **Clearing out leftovers removes the record.** After `rm data/.*.saving~`, an append that was sent again was doubled, with no warning. README.md warns of this. Should the record's name look less like a leftover's?
- **A trace that changes during its run usually isn't noticed.** I rewrote a 4 MB one in place. One request was saved with part of its old contents and part of its new, and the exit code was 0. A line that was added to a trace before its end was reached was silently ignored.
- **A repeat's new `after` is silently dropped,** as NOTES.md says. I sent `p`, a repeat after `p`, and `c` after that repeat. `p` failed, and `c` was saved.
- **Superseded contents can fill memory with just two dependencies.** A thousand 1 MB versions of one file, after `a` and after `b` by turns, took 963 MB, though only the last was written.
- **An append-only log (`chattr +a`) can't be appended to.** The run stops with `access is denied`, though `>>` works.
