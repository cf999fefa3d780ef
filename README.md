# subtable

A subscriber table for Linux that writes its snapshot a section at a time while updates continue.
Each section notes the log position at which it was copied, so the snapshot as a whole may be a
table that never existed. Recovery works out which logged changes each section already has, applies
just the missing halves, verifies that each phone number has one owner, and reports its replay.

Build it with `stet build -o subtable`.

## Try it
A tiny budget and sections of one subscriber show a snapshot at work within a few updates.

    $ ./subtable create demo --log-budget 360 --section-rows 1
    $ printf '%s\n' 'join +4411' 'join +4422' 'increment 0 5' 'increment 1 7' \
        'increment 0 10' 'swap 0 1' 'increment 1 20' 'increment 0 100' | ./subtable apply demo 2>/dev/null
    ready 0
    ok 1 subscriber 0
    ok 2 subscriber 1
    ok 3
    ok 4
    ok 5
    ok 6
    ok 7
    ok 8
    $ ./subtable recover demo --details
    section 0 (subscribers 0 to 0): copied at position 5
    section 1 (subscribers 1 to 1): copied at position 7
    record 5 (increment 0 10): already there
    record 6 (swap 0 1): completed by giving +4422 to subscriber 0
    record 7 (increment 1 20): already there
    record 8 (increment 0 100): applied
    snapshot: 2 subscribers in 2 sections, copied at positions 5 to 7
    log: 4 records after position 4, 0 torn bytes dropped
    joins: 0 applied, 0 already there
    increments: 1 applied, 2 already there
    swaps: 0 applied, 1 completed, 0 already there
    verified: 2 subscribers, and each number has one owner
    recovered to position 8
    $ ./subtable dump demo
    0 +4422 115
    1 +4411 27

In that snapshot both subscribers have +4411, since the swap fell between the two copies.

## A number changing hands
+4411 passes from subscriber 0 to subscriber 1, and each charge goes to whoever owns it at the time.

    $ ./subtable create hands
    $ printf '%s\n' 'join +4411' 'join +4422' 'increment +4411 5' 'leave +4411' 'get 0' \
        'renumber +4422 +4411' 'increment +4411 7' 'get +4411' 'rejoin 0 +4422' |
        ./subtable apply hands 2>/dev/null
    ready 0
    ok 1 subscriber 0
    ok 2 subscriber 1
    ok 3
    ok 4
    0 left 5
    ok 5
    ok 6
    1 +4411 7
    ok 7
    $ ./subtable dump hands
    0 +4422 5
    1 +4411 7

## Moving a wrong charge
A call of subscriber 0's is reported after their number has passed to subscriber 1.

    $ ./subtable create late
    $ printf '%s\n' 'join +4411' 'renumber 0 +4499' 'join +4411' 'increment +4411 60' \
        'move +4411 0 60' | ./subtable apply late 2>/dev/null
    ready 0
    ok 1 subscriber 0
    ok 2
    ok 3 subscriber 1
    ok 4
    ok 5 moved 60
    $ ./subtable dump late
    0 +4499 60
    1 +4411 0

## Commands
| Command | What it does |
|-|-|
| `create FOLDER` | Makes an empty table. `--log-budget` is 64M by default, and at least 360 bytes. `--section-rows` is 1024 |
| `apply FOLDER` | Recovers, reports that on standard error, prints `ready POSITION`, and answers each line of standard input |
| `recover FOLDER` | Recovers, makes the result durable and reports the replay. `--details` adds each section and record |
| `dump FOLDER` | Prints each subscriber's id, number or `left`, and counter. It changes no file |

| Request | Reply | If it's refused |
|-|-|-|
| `join +NUMBER` | `ok POSITION subscriber ID` | `refused POSITION: REASON` |
| `increment ID AMOUNT` | `ok POSITION` | `refused POSITION: REASON` |
| `swap ID ID` | `ok POSITION` | `refused POSITION: REASON` |
| `renumber ID +NUMBER` | `ok POSITION` | `refused POSITION: REASON` |
| `leave ID` | `ok POSITION` | `refused POSITION: REASON` |
| `rejoin ID +NUMBER` | `ok POSITION` | `refused POSITION: REASON` |
| `move FROM TO AMOUNT` | `ok POSITION moved AMOUNT` | `refused POSITION: REASON` |
| `get ID` | `ID +NUMBER COUNTER`, or `ID left COUNTER` | `refused: REASON` |

`renumber` gives a subscriber a number that has no owner, and frees their old one. `leave` frees
their number, and they keep their id and counter. `rejoin` brings them back, with any number that
has no owner. `move` takes AMOUNT off the counter of the subscriber with the id FROM, and adds it to
TO's. Its AMOUNT may be `all`, for whatever FROM's counter holds, and the reply gives it in digits.
Wherever a request takes an id, `+NUMBER` may stand for whoever owns that number just before the
line. NOTES.md lists the reasons for a refusal, in order.

Every whole line takes the next position, even a blank or malformed one, unless its first word is
`get`. A line of more than 1,024 bytes, counting its ending, takes one whatever it holds, and is
answered `refused POSITION: the line is too long`. A last line with no ending takes none, however
long it is, and is answered `refused: REASON`. If the log has refusals, the report counts them in a
line `refusals: N`, and `--details` lists each.

The exit code is 1 if a request was refused, 2 for a wrong command line, a folder that doesn't suit
the command or a table that's in use, 3 for a damaged table, and 4 if reading or writing failed.

## Resuming after a crash
A position that you've been told is on the disk, and it's safe to kill `apply` at any time. Some
lines may then have been dealt with but not answered. If you began sending at position P, and the
next run is ready at Q, the first Q − P of your lines that take a position have been dealt with.
Send what follows them. You needn't have seen any reply, but nobody else may have sent lines since P.

This script does that for a file, as in `sh resume.sh demo requests 8`. P is what `ready` said when
the file was first begun, however many crashes there have been since.

```sh
set -e
export LC_ALL=C
refuse() { echo "resume.sh: $1" >&2; exit 2; }

[ $# -eq 3 ] || refuse "usage: sh resume.sh FOLDER FILE P"
folder=$1 file=$2 begun_at=$3
case $begun_at in
  '' | *[!0-9]* | 0?*) refuse "P must be written as ready prints it" ;;
esac
[ -f "$file" ] && [ -r "$file" ] || refuse "FILE must be a regular file that you can read"

ready=$(./subtable apply "$folder" < /dev/null)
position=${ready#ready }
[ "$begun_at" -le "$position" ] || refuse "the table is at $position, which is before P"
dealt_with=$((position - begun_at))
whole_lines=$(wc -l < "$file")

# awk holds a whole line, so cut passes on just enough of one to show that it's too long.
skip=$(cut -b 1-1024 < "$file" | awk -v left="$dealt_with" -v whole_lines="$whole_lines" '
  left == 0 || NR > whole_lines { exit }
  { skip++ }
  length($0) + 1 > 1024 || !/^[ \t\r\f]*get([ \t\r\f]|$)/ { left-- }
  END { if (left > 0) exit 1; printf "%.0f", skip }') ||
  refuse "the table is at $position, which is further past P than FILE could take it"
tail -n +$((skip + 1)) < "$file" | ./subtable apply "$folder"
```

The script sends nothing, says why and exits with 2 if:
- it isn't given exactly three arguments
- P isn't written as `ready` prints it, in digits with no leading 0
- the file isn't a readable regular file. A pipe won't do, since it's read more than once
- the table is before P, or is further past P than the file has lines that take a position.

**A wrong P that fits goes unnoticed.** If it's too low, lines are skipped, and if it's too high,
lines are sent twice.

A `get` among the skipped lines isn't asked again, and a refusal's reason can't be had again.

## Copying and restoring a table
Copy every file in the folder. A table that lacks `committed` is damaged, since nothing else shows
how far its log should reach. The one exception is an earlier build's table with no log and its
snapshot at position 0, because those builds made the file only at first use. So the snapshot alone
from a young table of theirs still passes for an empty one.

Making an empty `committed` accepts whatever log is there. If the end of the log is missing or
damaged, the updates in it are then lost with no warning, even those that were answered. Another
table's records count as damaged ones.

`create` draws a random id, which ties a table's files together. A mixture of two tables' files is
reported as damaged, or else gives exactly the table whose snapshot it has. That needn't hold:
- if both tables come from earlier builds, which gave them no id. Using one doesn't give it one
- between copies of one table, which share their id
- if `committed` is also empty, stale or spoiled
- for the one pair of new tables in four billion that draw the same id.

So **restore a backup only into an empty folder.** Copied over the table that it came from, it can
leave later updates in place, with no warning.

## How it works
- Requests that arrive together share one write and one `fsync`. The log has 40 bytes for each
  position, be it an update or a refusal.
- The budget is cut into nine segments. A snapshot begins after every four, and is spread evenly
  over the next four. The ninth is room for recovery to copy a segment that a crash left in doubt.
- The snapshot grows in `snapshot.partial`. When it's whole and the log has been committed as far
  as its newest section, it's synced and renamed, and only then are the segments before it deleted.
- Deleted segments and the replaced snapshot are kept open, and freed about a megabyte at a time.
- A swap's record has the number that each side ends up with, so either half can be applied alone.
  So can either side of a move, whose record has the amount that was moved, even for `all`.
- An owner is found in a hash index, and the log has their id. So replay never has to know who owned
  a number, and the index is built again only from the finished table.

On a 4-core virtual machine with a fast disk, ten million subscribers took 720 MB of memory and
about a second to recover. `slow/waits.py ./subtable` measures how long a batch of 500 updates waits
for its replies. On that machine:

| Updates | Budget | Typical | Worst |
|-|-|-|-|
| Increments and swaps among ten million | 64M | 0.5 ms | 7 ms |
| The same | 1G | 0.4 ms | 6 ms |
| Joins, up to ten million | 64M | 0.2 ms | 160 ms |

## Limits
- **One pause isn't spread out.** The index of numbers doubles whenever the count of numbers in use
  first reaches a power of two, and updates wait for that. It took 25 to 40 ms at 2.1 million, 50 to
  75 ms at 4.2 and 105 to 160 ms at 8.4. No limit is set on how long an update may wait.
- **Those who have left keep their rows,** in memory and in each snapshot. So every `join` makes the
  table larger, where a `rejoin` doesn't.
- **A commit doesn't sync the file `committed`,** which saves a second sync in each. Damage to the
  end of the log is reported only as far as the position in that file, and a power failure can leave
  it behind or spoil it. Damage past it is then taken for a torn end, and dropped with all that
  follows, even positions that were answered. That takes both faults at once.
- **Some links are out of the program's reach.** It syncs each link in the name that it's given, as
  `current` is in `srv/current/t`. But its access ends with that name and the table's real path. So
  it can't sync a link that's reached only through another link, or through the working folder, or
  one in a name that has a `..` after another part, such as `srv/current/../new/t`. A power failure
  can turn such a link back to the old table, which then gives out answered positions again. **After
  repointing one, sync the folder that holds it,** as in `ln -sfn ../new srv/current && sync srv`,
  before the next `apply`.

## What's proved, and what's tested
The proofs cover the table in memory, and the order in which the program writes, syncs and deletes.
None says what's on the disk after a crash. They also leave out two jobs that most of the rules below
rely on, and which are only tested:
- **Lines and replies:** splitting the input into lines, working out what each asks, passing that to
  the table, and what the reply says, including its position, amount or reason.
- **Files:** that the right bytes go to the right place in the right file, and are read back.

### Proved, for every input
**Updates**
- The table refuses an update just when one of the reasons in NOTES.md applies, and is then
  unchanged. Otherwise it makes the change that was asked for, and adds it to the log. So the table
  is always the result of the logged changes, in order.
- No number has two owners. Looking one up finds its owner, and fails only if it has none.
- An accepted charge by number is added once to that owner's counter and to no other, and is logged
  by their id.
- What one counter loses by a move, the other gains: the amount that was asked for, or for `all`,
  the whole of FROM's counter. No third counter changes, and nor does any number.
- No counter goes below 0.
- A `join` never gets an id that has been used. Someone who has left keeps their counter, and has no
  number until they rejoin.
- A number that's given up by `leave` or `renumber` is free at once, and a free number stays free
  until an update asks for it.

**Positions and replies**
- A line that should take a position takes just the next one, even if it's refused. No other line
  takes any. Telling which lines should is only tested.
- A refused line changes no subscriber.
- Replies are sent only after a commit, which writes to the log and then syncs it. That the commit
  holds a record for each position in those replies is only tested.
- A line is refused as too long just when it has more than 1,024 bytes. For a line that arrives in
  pieces, that's only tested, but it's proved that at most 1,024 bytes are kept between reads.

**Snapshots and recovery**
- A snapshot replaces the last one only when it's complete: it has everyone who had joined by its
  start, and each section has its rows as they stood at the position that it notes. That the snapshot
  and the log up to its newest section are both synced first is only tested.
- Given such a snapshot and the changes since its start, replay succeeds, and gives exactly the table
  that all the changes produce in order, across any restarts. So no increment or move is repeated, no
  swap or move is half done and no freed number comes back.
- Encoding a log record or a section, and then decoding it, gives back the same values. The
  snapshot's header and checksums are only tested.
- A log segment is deleted only if the snapshot has every change in it. After a restart, that
  snapshot is synced first. Replacing a torn segment with a copy is only tested.

**The budget and waiting**
- The log's records, and a spare segment, fit in the budget, and there's always room for the next
  update or refusal. The files' sizes are only tested.
- `apply` catches up on the snapshot before it prints `ready`. After that, each update or refusal
  copies at most an even share of the sections, rounded up. A snapshot is shared among about one
  update for every 90 bytes of the budget.

  This doesn't limit a reply's wait. Lines that arrive together are answered together, after all
  their shares, and with a small budget those can add up to several snapshots.
- A snapshot that's replaced is kept open, so that it can be freed gradually. How fast it's freed is
  only tested. Freeing it or a deleted segment never shortens a file that has another hard link.

**Sharing a folder**
- A command reads a table only after locking its folder, and changes it only after locking it
  exclusively. `dump` changes no file. That the lock is kept to the end, and keeps other commands
  out, is only tested.
- Files are reached through the folder once it's open, and never by the folder's name.
- `create` checks that an existing folder is empty before it can advise `chmod 700`. The check itself
  is only tested.

### Checked at each recovery
Recovery reports damage, and serves nothing, unless:
- `committed` is there, but for the exception under Copying, and isn't another table's
- the snapshot's checksums are right, as are those of the log records that it replays, which depend
  on the table's id
- the log has no gap, and reaches both the snapshot's newest section and the last position known to
  be committed (see Limits)
- no change is replayed on someone who had left, other than their `rejoin`
- each move names two subscribers, and no counter is taken below 0 or past its limit
- each number has one owner.

### Also only tested
- No position that was answered is lost or repeated after a crash, even in a table that was just
  copied, or is named by a link that was just repointed (see Limits).
- Resuming by position, and the script for it, with its refusals, time and memory.
- An incomplete copy, or a mixture of two tables' files, is the whole table or is damaged.
- A crash never makes a table look damaged, and an interrupted `create` can be run again.
- Telling a torn end of the log from damage.
- The report, permissions, and that the files' layout doesn't change.
- Memory and the files don't grow as numbers change hands.

The tests compare with a plain model, simulate kills, power failures and a failing disk at each file
operation, damage each file, mix two tables' files, run two commands at once, kill the built program
at random, and run a million subscribers through it. No test limits how long an update waits. Those
times were measured by hand, as was the memory for a line of 1 GB, which is under 1 MB.
