# Notes

## Open questions
SPEC.md is a brief, so these were decided here. The owner may want them otherwise.
- **Which updates are there?** Increments and swaps, as SPEC.md says, and joins, so that a table
  can be filled. Nobody leaves, and a subscriber has one counter.
- **What does the log's budget count?** The bytes in the log's files, at every instant. Snapshots
  aren't counted. The budget is chosen when the table is created, and can't be changed later.
- **What if the budget is tiny beside the table?** The budget wins: more sections are copied
  between one update and the next, and updates slow down. None is refused.
- **What if recovery finds damage, or a number with two owners?** It says so, changes nothing and
  serves nothing. It doesn't guess.
- **Should a refusal take a position?** It takes none. So a client that sends ahead, and loses a
  refusal in a power failure or a broken connection, miscounts what was made and can send an
  increment twice. README.md says how to avoid that. Logging refusals, or stopping at the first,
  would rule it out, but changes the protocol.
- **How long may an update wait?** No limit is set, beyond rule 7. A join that makes the index of
  numbers grow waits longer in a larger table, and the deletion of old segments takes longer with a
  larger budget. Either can reach a tenth of a second, and README.md has the figures.

## Rules that must always hold
1. An update that was answered `ok` is never lost, whether the program is killed or the power fails.
2. Recovery gives exactly the table that the committed updates produce in order. Nobody is counted
   twice for one increment.
3. A swap is never left half done.
4. Each phone number has one owner.
5. Log records are deleted only after a complete, durable snapshot makes them unnecessary.
6. The log never outgrows its budget.
7. Updates don't wait for a whole save: the snapshot is spread evenly between them.

## Other rules
- Ids count from 0 in the order of joining. A counter starts at 0, and stays with its subscriber in
  a swap.
- A number is `+` and 1 to 15 digits, of which the first isn't 0. An amount is 0 or more.
- An update is refused if it joins with a number that has an owner, names a subscriber who isn't
  there, swaps a subscriber with themselves, or would take a counter past 2^63 − 1.
- Every line gets one reply, in order. A blank line is refused, and so is a last line with no line
  ending, since it may have been cut short.
- One command has a table at a time, though several dumps may share it. The others exit at once.
  To copy a table's folder, hold a shared `flock` on it, or the copy may be damaged.
- `create` makes a missing folder private to its user, and refuses one that isn't empty.
- If a write or a sync fails, as on a full disk, `apply` stops. The next run recovers as after a crash.
- A snapshot moves only as updates come. One that's unfinished when `apply` ends is begun again by
  the next, which catches up with the pace before it prints `ready`.
- After a crash and before the next `apply` or `recover`, `dump` may show unanswered updates that a
  power failure could still undo.
- Damage to the end of the log is reported as far as the position in the file `committed`. A power
  failure can leave that behind, and damage past it is taken for a torn end and dropped.
