# Notes

## Open questions
- Should a `move` be able to reach someone who has left? A late charge may well be theirs. It's
  refused with `that subscriber has left`, as rule 11 and "today's reasons" ask, so they have to
  rejoin first.
- Has recovery "nothing to do" for a move of 0? It goes by position, as for an increment of 0: the
  move is `already there` only if both its subscribers were copied after it.
- May the program have more access, to sync a link in a name such as `srv/current/../new/t`? The
  ticket asks for a link "wherever in the name" it stands, but with such a `..` the present access
  denies that sync, as it does for a link to a link. So rule 1 gives both as its limit.

## Rules that must always hold
1. A position that a client has been told, in `ready`, `ok` or `refused`, is never lost or given out
   again, whether the program is killed or the power fails, and however the folder was named. The
   limit is a link that was just repointed, if it's reached only through another link, or the name
   has a `..` after another part. Run `sync` on the folder that holds such a link before `apply`.
2. Recovery gives exactly the table that the committed updates produce in order. Nobody is counted
   twice for one increment or move.
3. A swap or a move is never left half done.
4. No number ever has two owners, and one that was freed is still free after recovery, unless a
   later update took it.
5. Log records are deleted only after a complete, durable snapshot makes them unnecessary.
6. The log never outgrows its budget, even if every line is refused.
7. Updates don't wait for a whole save: the snapshot is spread evenly between them.
8. A client that resumes by position has each of its lines dealt with exactly once, whichever
   replies were lost and whichever lines were refused. Given the right P, README.md's script does
   that, or else refuses and sends none.
9. Memory doesn't grow with the length of a line. Neither it nor the files keep growing as
   subscribers renumber, leave and rejoin.
10. A charge by number goes once, to whoever owned the number at that line, whoever owns it later
    and whenever the program crashes.
11. An id is never given to anyone else. While someone has left, they own no number and their
    counter doesn't change.
12. What one counter loses by a move, the other gains, and no third counter changes.
13. No counter goes below 0.
14. A crash or a power failure alone never makes a table look damaged, and a `create` that was
    interrupted has either made the table or can be run again.
15. No other table's update shows up in this one, and an incomplete copy doesn't pass for a whole
    table, within the limits that README.md gives.

## Other rules
- A subscriber has one counter. `leave` and `renumber` free their number for the very next line.
  Someone who has left keeps their row for good, and `rejoin` may give them any free number.
- The log's budget counts the bytes in the log's files, at every instant, and not snapshots. It's
  chosen when the table is created, and can't be changed later.
- If the budget is tiny beside the table, the budget wins: more sections are copied between one
  update and the next, and updates slow down. None is refused.
- If recovery finds damage, or a number with two owners, it says so, changes nothing and serves
  nothing. It doesn't guess.
- Ids count from 0 in the order of joining, and a `join` always makes a new one. A counter starts at
  0, and stays with its subscriber when they swap, renumber, leave or rejoin.
- A number is `+` and 1 to 15 digits, of which the first isn't 0. An amount is 0 or more.
  Only a `move` takes `all` for one, in lower case. If FROM's counter is 0, that moves 0.
- A request is refused for the first of these that applies:
  1. The line is malformed, or else a word is, from left to right. In place of an id, a word that
     begins with `+` is judged as a number, and any other that's malformed is `no such subscriber`.
  2. For each subscriber named, from left to right: there's no such id, or the number has no owner.
     Then they have left, unless it's a `get` or a `rejoin`, or it's a `rejoin` and they haven't.
  3. The number to be given has an owner, even the same subscriber. A swap or a move names one
     subscriber twice, in whatever ways.
  4. A move is for more than FROM's counter holds.
  5. An increment or a move would take a counter past 2^63 − 1.
- The log and `--details` name subscribers by id, and give a move's amount in digits, however the
  request did.
- A move is reported as `applied` even if the snapshot lacked just one of its sides.
- The report has a line `renumbers:`, `leaves:`, `rejoins:` or `moves:`, in that order, only if the
  log has such a record. Its `snapshot:` and `section` lines include those who have left.
  `verified:` doesn't, and is followed by `former subscribers: N` if there are any.
- Tables from earlier builds open as they are, and keep their layout. Those builds can't read a new
  table, and can't be relied on to read one of theirs that has since had a `renumber`, a `leave`, a
  `rejoin` or a `move`.
- Every line gets one reply, in order. A blank line is refused, and so is a last line with no line
  ending, since it may have been cut short.
- A line that's too long is answered only once its ending arrives.
- Words are parted by spaces, tabs, carriage returns and form feeds, which may also begin a line.
- A refusal that takes a position counts towards the log's budget and the snapshot's pace as an
  update does, and changes no subscriber. The log keeps neither its line nor its reason. A build
  from before refusals were logged can't read such a log.
- One command has a table at a time, though several dumps may share it. The others exit at once.
  To copy a table's folder, hold a shared `flock` on it, or the copy may be damaged. Hard links
  won't do for a copy, since the last segment and `committed` are written in place.
- A command keeps to the folder that it locked, even if that's moved and another takes its name. The
  folder may be reached by a symbolic link, but the files in it can't be links.
- `create`, `apply` and `recover` begin by syncing each part of the folder's name as it was given,
  within rule 1's limit, and every folder on its real path. `apply` and `recover` then sync the
  table's files, so a table that was just copied or moved is safe to use. A folder above it that
  can't be synced, as when the user may not read it, is passed over.
- A folder with log segments and no snapshot is a damaged table.
- Deleted segments give their space back over the next commits, at least as fast as the log grows,
  or else when `apply` ends.
- `create` makes a missing folder private to its user, and refuses one that isn't empty. It advises
  `chmod 700` only for an empty folder that others can use, and leaves its mode as it is. A folder
  counts as empty if it has only `snapshot.partial`, or a `committed` that's empty or at position 0,
  or both.
- If a write or a sync fails, as on a full disk, `apply` stops. The next run recovers as after a
  crash.
- A snapshot moves only as positions are taken. One that's unfinished when `apply` ends is begun
  again by the next, which catches up with the pace before it prints `ready`.
- After a crash and before the next `apply` or `recover`, `dump` may show unanswered updates that a
  power failure could still undo.
