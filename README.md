# subtable

A subscriber table for Linux that writes its snapshot a section at a time while updates continue.
Each section notes the log position at which it was copied, so the snapshot as a whole may be a
table that never existed. Recovery works out which logged changes each section already has, applies
just the missing halves, verifies that each phone number has one owner, and reports its replay.

Build it with `stet build -o subtable`.

## Try it
A tiny budget and sections of one subscriber show a snapshot at work within a few updates.

    $ ./subtable create demo --log-budget 360 --section-rows 1
    $ printf '%s\n' 'join +4411' 'join +4422' 'increment 0 5' 'increment 1 7' \
        'increment 0 10' 'swap 0 1' 'increment 1 20' 'increment 0 100' | ./subtable apply demo 2>/dev/null
    ready 0
    ok 1 subscriber 0
    ok 2 subscriber 1
    ok 3
    ok 4
    ok 5
    ok 6
    ok 7
    ok 8
    $ ./subtable recover demo --details
    section 0 (subscribers 0 to 0): copied at position 5
    section 1 (subscribers 1 to 1): copied at position 7
    record 5 (increment 0 10): already there
    record 6 (swap 0 1): completed by giving +4422 to subscriber 0
    record 7 (increment 1 20): already there
    record 8 (increment 0 100): applied
    snapshot: 2 subscribers in 2 sections, copied at positions 5 to 7
    log: 4 records after position 4, 0 torn bytes dropped
    joins: 0 applied, 0 already there
    increments: 1 applied, 2 already there
    swaps: 0 applied, 1 completed, 0 already there
    verified: 2 subscribers, and each number has one owner
    recovered to position 8
    $ ./subtable dump demo
    0 +4422 115
    1 +4411 27

In that snapshot both subscribers have +4411, since the swap fell between the two copies.

## A number changing hands
+4411 passes from subscriber 0 to subscriber 1, and each charge goes to whoever owns it at the time.

    $ ./subtable create hands
    $ printf '%s\n' 'join +4411' 'join +4422' 'increment +4411 5' 'leave +4411' 'get 0' \
        'renumber +4422 +4411' 'increment +4411 7' 'get +4411' 'rejoin 0 +4422' |
        ./subtable apply hands 2>/dev/null
    ready 0
    ok 1 subscriber 0
    ok 2 subscriber 1
    ok 3
    ok 4
    0 left 5
    ok 5
    ok 6
    1 +4411 7
    ok 7
    $ ./subtable dump hands
    0 +4422 5
    1 +4411 7

## Moving a wrong charge
A call of subscriber 0's is reported after their number has passed to subscriber 1.

    $ ./subtable create late
    $ printf '%s\n' 'join +4411' 'renumber 0 +4499' 'join +4411' 'increment +4411 60' \
        'move +4411 0 60' | ./subtable apply late 2>/dev/null
    ready 0
    ok 1 subscriber 0
    ok 2
    ok 3 subscriber 1
    ok 4
    ok 5 moved 60
    $ ./subtable dump late
    0 +4499 60
    1 +4411 0

## Commands
| Command | What it does |
|-|-|
| `create FOLDER` | Makes an empty table. `--log-budget` is 64M by default, and at least 360 bytes. `--section-rows` is 1024 |
| `apply FOLDER` | Recovers, reports that on standard error, prints `ready POSITION`, and answers each line of standard input |
| `recover FOLDER` | Recovers, makes the result durable and reports the replay. `--details` adds each section and record |
| `dump FOLDER` | Prints each subscriber's id, number or `left`, and counter. It changes no file |

| Request | Reply | If it's refused |
|-|-|-|
| `join +NUMBER` | `ok POSITION subscriber ID` | `refused POSITION: REASON` |
| `increment ID AMOUNT` | `ok POSITION` | `refused POSITION: REASON` |
| `swap ID ID` | `ok POSITION` | `refused POSITION: REASON` |
| `renumber ID +NUMBER` | `ok POSITION` | `refused POSITION: REASON` |
| `leave ID` | `ok POSITION` | `refused POSITION: REASON` |
| `rejoin ID +NUMBER` | `ok POSITION` | `refused POSITION: REASON` |
| `move FROM TO AMOUNT` | `ok POSITION moved AMOUNT` | `refused POSITION: REASON` |
| `get ID` | `ID +NUMBER COUNTER`, or `ID left COUNTER` | `refused: REASON` |

`renumber` gives a subscriber a number that has no owner, and frees their old one. `leave` frees
their number, and they keep their id and counter. `rejoin` brings them back, with any number that
has no owner. `move` takes AMOUNT off the counter of the subscriber with the id FROM, and adds it to
TO's. Its AMOUNT may be `all`, for whatever FROM's counter holds, and the reply gives it in digits.
Wherever a request takes an id, `+NUMBER` may stand for whoever owns that number just before the
line. NOTES.md lists the reasons for a refusal, in order.

Every whole line takes the next position, even a blank or malformed one, unless its first word is
`get`. A line of more than 1,024 bytes, counting its ending, takes one whatever it holds, and is
answered `refused POSITION: the line is too long`. A last line with no ending takes none, however
long it is, and is answered `refused: REASON`. If the log has refusals, the report counts them in a
line `refusals: N`, and `--details` lists each.

The exit code is 1 if a request was refused, 2 for a wrong command line, a folder that doesn't suit
the command or a table that's in use, 3 for a damaged table, and 4 if reading or writing failed.

## Resuming after a crash
A position that you've been told is on the disk, and it's safe to kill `apply` at any time. Some
lines may then have been dealt with but not answered. If you began sending at position P, and the
next run is ready at Q, the first Q − P of your lines that take a position have been dealt with.
Send what follows them. You needn't have seen any reply, but nobody else may have sent lines since P.

This script does that for a file, as in `sh resume.sh demo requests 8`. P is what `ready` said when
the file was first begun, however many crashes there have been since.

```sh
set -e
folder=$1 file=$2 begun_at=$3
ready=$(./subtable apply "$folder" < /dev/null)
skip=$(LC_ALL=C awk -v left=$((${ready#ready } - begun_at)) '
  left == 0 { exit }
  { skip++ }
  length($0) + 1 > 1024 || !/^[ \t\r\f]*get([ \t\r\f]|$)/ { left-- }
  END { print skip + 0 }' < "$file")
tail -n +$((skip + 1)) < "$file" | ./subtable apply "$folder"
```

A `get` among the skipped lines isn't asked again, and a refusal's reason can't be had again.

## How it works
- Requests that arrive together share one write and one `fsync`. The log has 40 bytes for each
  position, be it an update or a refusal.
- The budget is cut into nine segments. A snapshot begins after every four, and is spread evenly
  over the next four. The ninth is room for recovery to copy a segment that a crash left in doubt.
- The snapshot grows in `snapshot.partial`. When it's whole and the log has been committed as far
  as its newest section, it's synced and renamed, and only then are the segments before it deleted.
- Deleted segments and the replaced snapshot are kept open, and freed about a megabyte at a time.
- A swap's record has the number that each side ends up with, so either half can be applied alone.
  So can either side of a move, whose record has the amount that was moved, even for `all`.
- An owner is found in a hash index, and the log has their id. So replay never has to know who owned
  a number, and the index is built again only from the finished table.

On a 4-core virtual machine with a fast disk, ten million subscribers took 720 MB of memory and
about a second to recover. `slow/waits.py ./subtable` measures how long a batch of 500 updates waits
for its replies. On that machine:

| Updates | Budget | Typical | Worst |
|-|-|-|-|
| Increments and swaps among ten million | 64M | 0.5 ms | 7 ms |
| The same | 1G | 0.4 ms | 6 ms |
| Joins, up to ten million | 64M | 0.2 ms | 160 ms |

## Limits
- **One pause isn't spread out.** The index of numbers doubles whenever the count of numbers in use
  first reaches a power of two, and updates wait for that. It took 25 to 40 ms at 2.1 million, 50 to
  75 ms at 4.2 and 105 to 160 ms at 8.4. No limit is set on how long an update may wait.
- **Those who have left keep their rows,** in memory and in each snapshot. So every `join` makes the
  table larger, where a `rejoin` doesn't.
- **The file `committed` isn't synced,** which saves a second sync in each commit. Damage to the end
  of the log is reported only as far as the position in that file, and a power failure can leave it
  behind or spoil it. Damage past it is then taken for a torn end, and dropped with all that
  follows, even positions that were answered. That takes both faults at once.

## What's proved, and what's tested
The proofs are about values in memory and the order of calls. They stop at the files: none says
what's on the disk after a crash.

**Proved, for every input:**
- The table refuses an update just for the reasons in NOTES.md, and is then unchanged. An accepted
  one changes it as was asked, and is added to the log. So the live table is always what the logged
  changes make of the recovered one, in order. Which reason a refusal gives is only tested.
- Looking up a number finds the subscriber who owns it, and fails only if nobody does. An accepted
  charge by number is added once to that owner's counter and to no other, and is logged by their id.
- What one counter loses by a move, the other gains: the amount that was asked for, or for `all`,
  the whole of FROM's counter. No third counter changes, and nor does any number. That the reply
  gives that amount is only tested.
- No run of accepted updates takes a counter below 0.
- A `join` never gets an id that has been used. Someone who has left keeps their counter, and has no
  number until they rejoin.
- A number that's given up by `leave` or `renumber` is free at once, and a free number stays free
  until an update asks for it.
- A line that should take a position takes just the next one, whether it's made or refused, and no
  other line takes any. A refused line changes no subscriber. Telling which lines should, and that
  the reply gives that position, are only tested.
- A whole line is refused as too long just when it has more than 1,024 bytes, and no more input than
  that is kept from one read to the next. The memory that's used was measured by hand: under 1 MB
  for a line of 1 GB.
- Each section is given the live rows, with the position at which they stand. A snapshot is
  published only if every row in it is true in that way, and it has everyone who had joined by its
  start.
- Given such a snapshot and the changes since its start, replay doesn't turn them down, and gives
  exactly the table that all the changes produce in order, across any restarts. So no increment or
  move is repeated, no swap or move is half done and no freed number comes back. This assumes that
  the files give back that snapshot and those changes.
- A log record decodes to the change that was encoded, and a section's bytes to its position and
  rows. Where they go in the files, and the snapshot's header and checksums, are only tested.
- No number has two owners, in the live table or a recovered one.
- Replies are written only after a commit, and a commit writes the bytes that are waiting and then
  syncs that file. That those are the new records, and that each position in a reply has one, is
  only tested.
- A snapshot is published only when all its sections have been copied, it has been synced and it
  isn't ahead of the committed log. Recovery never accepts one that's ahead of the log it has read.
- A segment is deleted only if it ends at or before the start of a snapshot that was just published,
  or was read at startup and synced along with its folder. Finding segments by their names, and the
  copy that recovery puts in place of a torn one, are only tested.
- The records that the log keeps, and a spare segment, fit in the budget, and pacing always leaves
  room for the next update or refusal. The files' sizes are only tested.
- `apply` catches up with the snapshot's pace before it's ready. After that, an update waits for at
  most its even share of sections, rounded up, where a snapshot is shared among about one update for
  every 90 bytes of the budget. This counts sections, and says nothing of time.
- The snapshot that's replaced is kept open, so that it isn't freed at once. Neither it nor a
  deleted segment is cut down while it has another name. How fast they're freed is only tested.
- No command changes a table's files before it has taken an exclusive lock, and `dump` changes none.
  The table is read only once it's locked, and every file is reached through an open folder, never
  by the folder's name. That the lock is kept to the end, and keeps other commands out, is only
  tested.
- `create` makes the call that may advise `chmod 700` only if it found no folder, or has locked it
  and checked that it's empty. That check is only tested.

**Also only tested:** that no position that was answered is lost or repeated after a crash, even in
a table that was just copied, however it's named; resuming by position, and the script for it;
telling a torn end from damage; that the files' layout doesn't change; permissions; parsing; the
wording of replies; the report; and that memory and the files don't grow as numbers change hands.
The tests compare with a plain model, simulate kills, power failures and a failing disk at each file
operation, damage each file, run two commands at once, kill the built program at random, and run a
million subscribers through it. No test limits how long an update waits: those times were measured
by hand.

**Checked at each recovery:** every checksum, that the log has no gap and reaches both the last
position known to be committed and the snapshot's newest section, that no change is replayed on
someone who had left, unless it's their `rejoin`, that each move names two subscribers, that no
counter is taken below 0 or past its limit, and that each number has one owner.
