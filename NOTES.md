# Notes

## Rules that must always hold
1. A position that a client has been told, in `ready`, `ok` or `refused`, is never lost or given out
   again, whether the program is killed or the power fails, and however the folder was named. The
   exception is a link that was just repointed, if it's reached only through another link or the
   working folder, or the name has a `..` after another part. The program has no access to sync such
   a link, and is to be given none, so its user syncs it.
2. Recovery gives exactly the table that the committed updates produce in order. Each is made once
   and whole, so nobody is counted twice, and no swap or move is left half done. What one counter
   loses by a move, the other gains, and no third counter changes.
3. No counter goes below 0.
4. No number ever has two owners, and no id is ever given to anyone else. Someone who has left owns
   no number, and their counter doesn't change. A number that was freed stays free, even after
   recovery, until an update takes it.
5. A charge by number goes once, to whoever owned the number at that line, whoever owns it later
   and whenever the program crashes.
6. Log records are deleted only after a complete, durable snapshot makes them unnecessary.
7. The log never outgrows its budget, even if every line is refused.
8. Updates don't wait for a whole save: the snapshot is spread evenly between them. If the budget is
   tiny beside the table, rule 7 wins, and updates slow down. None is refused for that.
9. A client that resumes by position has each of its lines dealt with exactly once, whichever
   replies were lost and whichever lines were refused. Given the right P, README.md's script does
   that, or else refuses and sends none.
10. Memory doesn't grow with the length of a line. Neither it nor the files keep growing as
    subscribers renumber, leave and rejoin.
11. A crash or a power failure alone never makes a table look damaged, and a `create` that was
    interrupted has either made the table or can be run again.
12. No other table's update shows up in this one, and an incomplete copy doesn't pass for a whole
    table, within the limits that README.md gives.

## Other rules

### Requests
- Words are parted by spaces, tabs, carriage returns and form feeds, which may also begin a line.
- A number is `+` and 1 to 15 digits, of which the first isn't 0. An amount is 0 or more. Only a
  `move` takes `all` for one, in lower case. If FROM's counter is 0, that moves 0.
- A request is refused for the first of these that applies:
  1. The line is malformed, or else a word is, from left to right. In place of an id, a word that
     begins with `+` is judged as a number, and any other that's malformed is `no such subscriber`.
  2. For each subscriber named, from left to right: there's no such id, or the number has no owner.
     Then they have left, unless it's a `get` or a `rejoin`, or it's a `rejoin` and they haven't.
  3. The number to be given has an owner, even the same subscriber. A swap or a move names one
     subscriber twice, in whatever ways.
  4. A move is for more than FROM's counter holds.
  5. An increment or a move would take a counter past 2^63 − 1.
- A `move` can't reach someone who has left, even with a late charge that's theirs. It's refused
  with `that subscriber has left`, so they have to rejoin first.
- A line that's too long is answered only once its ending arrives.

### The log and the snapshot
- The budget counts the bytes in the log's files, at every instant, and not snapshots. It can't be
  changed once the table has been created.
- A refusal that takes a position counts towards the budget and the snapshot's pace as an update
  does. The log keeps neither its line nor its reason.
- A snapshot moves only as positions are taken. One that's unfinished when `apply` ends is begun
  again by the next.
- Deleted segments give their space back over the next commits, at least as fast as the log grows,
  or else when `apply` ends.
- If a write or a sync fails, as on a full disk, `apply` stops. The next run recovers as after a
  crash.
- An earlier build can't read a new table. Nor can it be relied on to read one of its own that has
  since logged a refusal, a `renumber`, a `leave`, a `rejoin` or a `move`.

### Recovery and its report
- A folder with log segments and no snapshot is a damaged table.
- After a crash and before the next `apply` or `recover`, `dump` may show unanswered updates that a
  power failure could still undo.
- `--details` names subscribers by id, and gives a move's amount in digits, however the request did.
- The report goes by position, even for an increment or a move of 0. A move is `already there` only
  if both its subscribers were copied after it, and is `applied` if the snapshot lacked either side.
- The report has a line `renumbers:`, `leaves:`, `rejoins:` or `moves:`, in that order, only if the
  log has such a record. Its `snapshot:` and `section` lines include those who have left.
  `verified:` doesn't, and is followed by `former subscribers: N` if there are any.

### The folder
- One command has a table at a time, though several dumps may share it. The others exit at once.
- A command keeps to the folder that it locked, even if that's moved and another takes its name. The
  folder may be reached by a symbolic link, but the files in it can't be links.
- Hard links won't do for a copy, since the last segment and `committed` are written in place.
- `create`, `apply` and `recover` begin by syncing each part of the folder's name as it was given,
  but for rule 1's exception, and every folder on its real path. `apply` and `recover` then sync the
  table's files, so a table that was just copied or moved is safe to use. A folder above it that
  can't be synced, as when the user may not read it, is passed over.
- `create` makes a missing folder private to its user, and refuses one that isn't empty. For an
  empty folder that others can use, it only advises `chmod 700`. A folder counts as empty if it has
  only `snapshot.partial`, or a `committed` that's empty or at position 0, or both.
