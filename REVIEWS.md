# Reviews

## 2027-01-09, of c0778fc
**No bug found.**

### What was tried, on the built program
- About 14,500 runs of `apply` against a separate model written from README.md and NOTES.md, with
  every request, odd words and spacing, full counters, lines around 1,024 bytes and tiny budgets.
  About 5,500 were stopped by a kill or a disk error at a random system call. Every reply and every
  recovered table matched, no answered position was lost, and the log ended within its budget.
- Each file of a small table cut short at every byte, changed at every byte, and doubled. Each gave
  the exact table or a report of damage.
- Files replaced, emptied or deleted during a run; links; a table inside another; odd folder names;
  `dump` piped into `apply`; closed, full and non-blocking streams; signals in the middle of a line.
- The smallest and largest options, ten million subscribers, numbers in regular patterns, and
  15 million renumbers among three million, in which no batch of 500 waited more than 7 ms.
- Real power failures weren't tried.

### For the owner to decide
Each was seen, and could hurt a user. The first five begin with a new table `t` that has had
`join +1`, `join +2` and `increment 0 5`, so it's at position 3.

1. **Without a good `committed` file, a damaged or missing log loses answered updates, with exit
   code 0.** README.md names this gap for a power failure, but an incomplete copy has it too.
   - Copy only `t/snapshot` to another folder. `recover` takes that for an empty table, verified, at
     position 0.
   - Add 10 and 100 to subscriber 0, empty `committed`, and change byte 85 of the log. `recover` says
     `120 torn bytes dropped` and cuts them off for good, though two of those three records are whole.
     The counter is 0, and was 115.
2. **Resuming after someone else has sent a line skips a charge, with no warning.** Begin a file of
   `increment 0 1`, `increment 0 10` and `increment 0 100`, and stop after its first line. Send
   `increment 1 7` from elsewhere. `sh resume.sh t FILE 3` exits with 0, and the 10 is never charged.
   README.md forbids this, but nothing detects it, and the lock doesn't last between runs.
3. **Nothing ties a table's files to each other.** Make a second table with the same three lines and
   `increment 1 77`, and copy its log over `t`'s. `dump t` shows the 77 and no damage. Likewise,
   after `cp -al t b`, which NOTES.md warns against, a charge to `b` also appears in `t`.
4. **Files that are moved aside during a run take later updates with them.** While `apply` runs, and
   after its first update, move the folder's three files elsewhere and put copies in their place. The
   next update is answered `ok 5`, but the next run says `ready 4` and lacks it. This ignores the
   lock. If the log is deleted or renamed over instead, `apply` stops unanswered, as it should.
5. **A late charge can't be moved to someone who has left,** which is the open question in NOTES.md.
   After `leave +1`, `join +1` and `increment +1 60`, `move +1 0 60` is refused. That's the ticket's
   own case, where the number changed hands because its owner left.
6. **`apply t < f >> f` never ends.** It reads its own replies and refuses each, which makes another.
   In 2 seconds, a file of one line grew to 9 MB and used 62,000 positions. No subscriber is harmed,
   but nothing stops it short of a full disk. It could refuse an input that's also its output.
7. **With a small budget, a reply can wait for several whole saves.** Lines that arrive together are
   answered together. With `--log-budget 90K` and 100,000 subscribers, the first of 4,000 increments
   from a file was answered after four snapshots had been published. NOTES.md lets a tiny budget slow
   updates down, but its rule 7 says that they don't wait for a whole save.

### What's called proved
These slips were made in a scratch copy, and every claim was still proved. README.md now calls each
job only tested. The committed code has none of them, and the tests fail on each kind.
- Keeping 1,000 bytes of an unfinished line, so that one that's too long can be accepted.
- Refusing a good update before it reaches the table.
- Publishing a snapshot before the commit, by passing the log's position for the committed one.
- Syncing the old snapshot in place of the new one.
