# Notes

## Open questions
SPEC.md is a brief, so these were decided here. The owner may want them otherwise.
- **Which updates are there?** Increments and swaps, as SPEC.md says, and joins, so that a table
  can be filled. Nobody leaves, and a subscriber has one counter.
- **What does the log's budget count?** The bytes in the log's files, at every instant. Snapshots
  aren't counted. The budget is chosen when the table is created, and can't be changed later.
- **What if the budget is tiny beside the table?** The budget wins: more sections are copied
  between one update and the next, and updates slow down. None is refused.
- **What if recovery finds damage, or a number with two owners?** It says so, changes nothing and
  serves nothing. It doesn't guess.

## Rules that must always hold
1. An update that was answered `ok` is never lost, whether the program is killed or the power fails.
2. Recovery gives exactly the table that the committed updates produce in order. Nobody is counted
   twice for one increment.
3. A swap is never left half done.
4. Each phone number has one owner.
5. Log records are deleted only after a complete, durable snapshot makes them unnecessary.
6. The log never outgrows its budget.
7. Updates don't wait for a whole save: the snapshot is spread evenly between them.
