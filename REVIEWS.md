# Reviews

## 2027-01-09, of c0778fc
**No bug found.**

### What was tried, on the built program
- About 14,500 runs of `apply` against a separate model written from README.md and NOTES.md, with
  every request, odd words and spacing, full counters, lines around 1,024 bytes and tiny budgets.
  About 5,500 were stopped by a kill or a disk error at a random system call. Every reply and every
  recovered table matched, no answered position was lost, and the log ended within its budget.
- Each file of a small table cut short at every byte, changed at every byte, and doubled. Each gave
  the exact table or a report of damage.
- Files replaced, emptied or deleted during a run; links; a table inside another; odd folder names;
  `dump` piped into `apply`; closed, full and non-blocking streams; signals in the middle of a line.
- The smallest and largest options, ten million subscribers, numbers in regular patterns, and
  15 million renumbers among three million, in which no batch of 500 waited more than 7 ms.
- Real power failures weren't tried.

### For the owner to decide
Each was seen, and could hurt a user. The first five begin with a new table `t` that has had
`join +1`, `join +2` and `increment 0 5`, so it's at position 3.

1. **Without a good `committed` file, a damaged or missing log loses answered updates, with exit
   code 0.** README.md names this gap for a power failure, but an incomplete copy has it too.
   - Copy only `t/snapshot` to another folder. `recover` takes that for an empty table, verified, at
     position 0.
   - Add 10 and 100 to subscriber 0, empty `committed`, and change byte 85 of the log. `recover` says
     `120 torn bytes dropped` and cuts them off for good, though two of those three records are whole.
     The counter is 0, and was 115.
2. **Resuming after someone else has sent a line skips a charge, with no warning.** Begin a file of
   `increment 0 1`, `increment 0 10` and `increment 0 100`, and stop after its first line. Send
   `increment 1 7` from elsewhere. `sh resume.sh t FILE 3` exits with 0, and the 10 is never charged.
   README.md forbids this, but nothing detects it, and the lock doesn't last between runs.
3. **Nothing ties a table's files to each other.** Make a second table with the same three lines and
   `increment 1 77`, and copy its log over `t`'s. `dump t` shows the 77 and no damage. Likewise,
   after `cp -al t b`, which NOTES.md warns against, a charge to `b` also appears in `t`.
4. **Files that are moved aside during a run take later updates with them.** While `apply` runs, and
   after its first update, move the folder's three files elsewhere and put copies in their place. The
   next update is answered `ok 5`, but the next run says `ready 4` and lacks it. This ignores the
   lock. If the log is deleted or renamed over instead, `apply` stops unanswered, as it should.
5. **A late charge can't be moved to someone who has left,** which is the open question in NOTES.md.
   After `leave +1`, `join +1` and `increment +1 60`, `move +1 0 60` is refused. That's the ticket's
   own case, where the number changed hands because its owner left.
6. **`apply t < f >> f` never ends.** It reads its own replies and refuses each, which makes another.
   In 2 seconds, a file of one line grew to 9 MB and used 62,000 positions. No subscriber is harmed,
   but nothing stops it short of a full disk. It could refuse an input that's also its output.
7. **With a small budget, a reply can wait for several whole saves.** Lines that arrive together are
   answered together. With `--log-budget 90K` and 100,000 subscribers, the first of 4,000 increments
   from a file was answered after four snapshots had been published. NOTES.md lets a tiny budget slow
   updates down, but its rule 7 says that they don't wait for a whole save.

### What's called proved
These slips were made in a scratch copy, and every claim was still proved. README.md now calls each
job only tested. The committed code has none of them, and the tests fail on each kind.
- Keeping 1,000 bytes of an unfinished line, so that one that's too long can be accepted.
- Refusing a good update before it reaches the table.
- Publishing a snapshot before the commit, by passing the log's position for the committed one.
- Syncing the old snapshot in place of the new one.

## 2027-01-09, of 8fbc33d
**Two bugs found.** This review looked where the one above didn't. Below, `resume.sh` is README.md's
script, and `t` is again a table at position 3, after `join +1`, `join +2` and `increment 0 5`.

### Bugs
1. **A power failure can give out an answered position again, if the table is named through a link
   that isn't the last part of the name.**
   - Input: `old/t` is a table at position 9, `new/t` is a copy, and `srv/current` is a link to
     `../old`. All of that is on the disk. Point the link at `../new` with no sync, as `ln -sfn` does.
     Send `increment 2 16` to `apply srv/current/t`, which answers `ok 10`. Cut the power, and run
     `apply srv/current/t` again.
   - Right answer: `ready 10`, with the 16 charged. Rule 1 in NOTES.md says that a position is never
     lost or given out again, "however the folder was named". It does give that answer if the link
     leads straight to the table, and the command is `apply srv/current`.
   - What it did: `ready 9`, with the counter at 4 and not 20, and then `ok 10` for another update,
     with exit code 0. The name leads to the old table again, and the charge is left in `new/t`. The
     same happens with `apply other/chain`, where that's a link to a link that was just repointed.
   - The power was cut on the tests' simulated machine, with the real `main`, beginning from
     `with_busy_table` in src/crashes.tests. On the built program, `strace` agrees: it answers `ok`
     without ever syncing `srv`. A real file system may happen to save the link sooner.
2. **README.md's script for resuming takes minutes to pass one runaway line.** Its answer is right.
   - Input: a file of `join +1`, a line of 200 MB of `a a a …`, and `increment 0 5`. Send the first
     two lines to a new table `u`, and then run `sh resume.sh u FILE 0`. `awk` is Debian's default,
     mawk. No other was at hand.
   - Right answer: `ok 3` in a second or so, and in little memory. `apply` dealt with that line in
     0.06 s, the owner has met one of 100 MB, and rule 9 says that memory doesn't grow with a line.
   - What it did: `ok 3` after 187 s, with no sign of progress, and 380 MB of memory. It took 8 s for
     a line of 50 MB and 38 s for 100 MB. Every later resume of the file has to pass that line again.

### What else was tried, on the built program
None of this found a fault.
- **Power failures,** by playing the system calls of 5,000 runs onto a model disk that loses or tears
  whatever wasn't synced, also during recovery. Each of 36,000 resulting folders recovered to the
  exact table, with every answered position. Real power failures still weren't tried.
- **The report.** For each of those folders, every line of `recover --details` and every section of
  the snapshot matched a separate model.
- **The budget at every instant** of those runs, counting deleted segments that were still open.
- **Tables from four earlier builds,** crashed and carried forward from build to build.
- Writes cut short by each file size limit up to 900 bytes, and too few file descriptors.
- Four `create`s at once, and four clients racing `apply`, `recover` and `dump`.
- A terminal as input, with Ctrl-D or a hangup in the middle of a line.
- Names that aren't UTF-8 above and in the folder, `link/../t`, and a deleted working folder.
- A segment of 2.2 GB with a torn end, and a snapshot of a million sections.

### For the owner to decide
Each was seen, and could hurt a user. The seven above are still open.

1. **`resume.sh` can skip charges and exit with 0.** Take a file of four increments, begun at 3.
   - Given a pipe for the file, as in `<(zcat requests.gz)`, it sent none of the three that were left.
   - With P left out, it took P for 0, and skipped three lines that had never been sent.
   - With a P of 4 when the table was ready at 3, as after going back to a backup, it sent nothing.
2. **There's no safe way to back up a table that's in service.** While `apply` runs, `dump` is
   refused, and the shared `flock` that NOTES.md asks for can't be had. Yet SPEC.md's table is too
   busy to pause. Of 1,000 copies by `cp -r` without the lock, with a budget of 360K, 996 were exact
   earlier tables and 4 were reported as damaged. For one of those 4, `cp` had exited with 0.
3. **Restoring a backup over a table's folder can fail to restore it, with no warning.** Make `t` with
   `--log-budget 1080`, run `cp -a t b`, send `increment 0 100`, and run `cp -a b/. t/`. `dump t` still
   shows 105, since the later segment is replayed too. That's when the backup ends just at the end of
   a segment. Otherwise, if later segments are there, the table is reported as damaged. README.md
   doesn't say to restore into an empty folder.
4. **The log doesn't keep the permissions that the snapshot does.** In a folder with mode 755, run
   `create`, `chmod 600` on its files, and `join +4411`. The new segment has mode 644, so anyone can
   read the number. `create` did advise `chmod 700` on the folder.
5. **A read-only `snapshot` stops the table long after it has said `ready`.** After `chmod 400` on it,
   `apply` serves until the next snapshot is finished, and then exits with 4, `access is denied`.
   Nothing is lost. This one was seen on the simulated machine.
6. **A stray file can be taken for damage.** With an unrelated `t/log.202701091200`, as from
   `log.$(date +%Y%m%d%H%M)`, the table won't open: `log record 4 is missing or damaged`. Nothing is
   missing, and the message doesn't name the file, whose removal is all that's needed.
