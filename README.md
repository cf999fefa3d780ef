# subtable

subtable keeps a telecom's table of subscribers on Linux. Each subscriber has an id, a phone number
and a counter of what they've been charged. You send it updates as lines of text, and it answers
each one once it's safely on the disk. It saves the table a little at a time, so it needn't pause
for a save. After a crash it recovers every update that it answered, and makes none of them twice.

## Try it
Build it with `stet build -o subtable`. Then make a table in the folder `demo`, add two subscribers,
charge them, and print the table.

    $ ./subtable create demo
    $ printf '%s\n' 'join +4411' 'join +4422' 'increment +4411 60' 'increment 1 15' 'get +4411' |
        ./subtable apply demo 2>/dev/null
    ready 0
    ok 1 subscriber 0
    ok 2 subscriber 1
    ok 3
    ok 4
    0 +4411 60
    $ ./subtable dump demo
    0 +4411 60
    1 +4422 15

`apply` is the main job. It answers each line of its standard input, for as long as that stays open.
It also starts with a report on standard error, which these examples hide.

The next run carries on from there. Here +4411 passes from subscriber 0 to subscriber 1. A call that
subscriber 0 made is then reported late, so its charge reaches the new owner and has to be moved.

    $ printf '%s\n' 'renumber 0 +4499' 'renumber 1 +4411' 'increment +4411 7' 'move +4411 0 7' \
        'leave 1' 'increment 1 5' 'get 1' 'rejoin 1 +4422' | ./subtable apply demo 2>/dev/null
    ready 4
    ok 5
    ok 6
    ok 7
    ok 8 moved 7
    ok 9
    refused 10: that subscriber has left
    1 left 15
    ok 11
    $ ./subtable dump demo
    0 +4499 67
    1 +4422 15

## Terms
- A **position** is a line's place in the table's history, counting from 1. It's the number after
  `ok` or `refused`, and `ready` gives the last one so far. A client resumes by it after a crash.
- The **log** has a record of what happened at each recent position. It's kept in files called
  **segments**, such as `log.000000000001`, and has to fit in a size called its **budget**.
- To **commit** is to write the latest records to the log, and sync them to the disk. The file
  `committed` notes how far the log is known to reach.
- A **snapshot** is a saved copy of the table, in the file `snapshot`. It's written between updates,
  one **section** of subscribers at a time. Once it's whole, the log from before it began is
  deleted.
- **Recovery** rebuilds the table by reading the snapshot and **replaying** what it lacks from the
  log. Every command but `create` begins with it. A table is **damaged** if its files hold something
  that no crash could have left there.
- An **earlier build** is a version of subtable from before `create` gave each table a random id.
  The tables that those made still open, and keep their layout, so they never get an id.

## Commands
| Command | What it does |
|-|-|
| `create FOLDER` | Makes an empty table. `--log-budget` is 64M by default, and at least 360 bytes. `--section-rows` is 1024 |
| `apply FOLDER` | Recovers, reports that on standard error, prints `ready POSITION`, and answers each line of standard input |
| `recover FOLDER` | Recovers, makes the result durable and reports the replay. `--details` adds each section and record |
| `dump FOLDER` | Prints each subscriber's id, number or `left`, and counter. It changes no file |

| Request | Reply | If it's refused |
|-|-|-|
| `join +NUMBER` | `ok POSITION subscriber ID` | `refused POSITION: REASON` |
| `increment ID AMOUNT` | `ok POSITION` | `refused POSITION: REASON` |
| `swap ID ID` | `ok POSITION` | `refused POSITION: REASON` |
| `renumber ID +NUMBER` | `ok POSITION` | `refused POSITION: REASON` |
| `leave ID` | `ok POSITION` | `refused POSITION: REASON` |
| `rejoin ID +NUMBER` | `ok POSITION` | `refused POSITION: REASON` |
| `move FROM TO AMOUNT` | `ok POSITION moved AMOUNT` | `refused POSITION: REASON` |
| `get ID` | `ID +NUMBER COUNTER`, or `ID left COUNTER` | `refused: REASON` |

Ids count from 0 in the order of joining, and a `join` always makes a new one, with a counter of 0.
A counter stays with its subscriber, whatever happens to their number.
- `increment` adds AMOUNT to a counter, and `swap` exchanges two subscribers' numbers.
- `renumber` gives a subscriber a number that has no owner, and frees their old one at once.
- `leave` frees their number at once, and they keep their id and counter. `rejoin` brings them back,
  with any number that has no owner.
- `move` takes AMOUNT off the counter of the subscriber with the id FROM, and adds it to TO's. Its
  AMOUNT may be `all`, for whatever FROM's counter holds, and the reply gives it in digits.

Wherever a request takes an id, `+NUMBER` may stand for whoever owns that number just before the
line. NOTES.md gives the form of a number, and lists the reasons for a refusal in order.

Every line gets one reply, in order. Every whole line also takes the next position, unless its first
word is `get`. That includes a blank or malformed one, which is refused. A line of more than 1,024
bytes, counting its ending, takes a position whatever it holds, and is answered
`refused POSITION: the line is too long`. A last line with no ending may have been cut short. So it
takes none, however long it is, and is answered `refused: REASON`. If the log has refusals, the
report counts them in a line `refusals: N`, and `--details` lists each.

The exit code is 1 if a request was refused, 2 for a wrong command line, a folder that doesn't suit
the command or a table that's in use, 3 for a damaged table, and 4 if reading or writing failed.

## Resuming after a crash
A position that you've been told is on the disk, and it's safe to kill `apply` at any time. Some
lines may then have been dealt with but not answered. If you began sending at position P, and the
next run is ready at Q, the first Q − P of your lines that take a position have been dealt with.
Send what follows them. You needn't have seen any reply, but nobody else may have sent any since P.

This script does that for a file, as in `sh resume.sh demo requests 8`. P is what `ready` said when
the file was first begun, however many crashes there have been since.

```sh
set -e
export LC_ALL=C
refuse() { echo "resume.sh: $1" >&2; exit 2; }

[ $# -eq 3 ] || refuse "usage: sh resume.sh FOLDER FILE P"
folder=$1 file=$2 begun_at=$3
case $begun_at in
  '' | *[!0-9]* | 0?*) refuse "P must be written as ready prints it" ;;
esac
[ -f "$file" ] && [ -r "$file" ] || refuse "FILE must be a regular file that you can read"

ready=$(./subtable apply "$folder" < /dev/null)
position=${ready#ready }
[ "$begun_at" -le "$position" ] || refuse "the table is at $position, which is before P"
dealt_with=$((position - begun_at))
whole_lines=$(wc -l < "$file")

# awk holds a whole line, so cut passes on just enough of one to show that it's too long.
skip=$(cut -b 1-1024 < "$file" | awk -v left="$dealt_with" -v whole_lines="$whole_lines" '
  left == 0 || NR > whole_lines { exit }
  { skip++ }
  length($0) + 1 > 1024 || !/^[ \t\r\f]*get([ \t\r\f]|$)/ { left-- }
  END { if (left > 0) exit 1; printf "%.0f", skip }') ||
  refuse "the table is at $position, which is further past P than FILE could take it"
tail -n +$((skip + 1)) < "$file" | ./subtable apply "$folder"
```

The script sends nothing, says why and exits with 2 if:
- it isn't given exactly three arguments
- P isn't written as `ready` prints it, in digits with no leading 0
- the file isn't a readable regular file. A pipe won't do, since it's read more than once
- the table is before P, or is further past P than the file has lines that take a position.

**A wrong P that fits goes unnoticed.** If it's too low, lines are skipped, and if it's too high,
lines are sent twice.

A `get` among the skipped lines isn't asked again, and a refusal's reason can't be had again.

## Copying and restoring a table
Stop `apply`, and copy every file in the folder while you hold a shared `flock` on it, as in
`flock -s demo cp -r demo backup`. A table that lacks `committed` is damaged, since nothing else
shows how far its log should reach. The one exception is an earlier build's table with no log and
its snapshot at position 0, because those builds made the file only at first use. So the snapshot
alone from a young table of theirs still passes for an empty one.

Making an empty `committed` accepts whatever log is there. If the end of the log is missing or
damaged, the updates in it are then lost with no warning, even those that were answered. Another
table's records count as damaged ones.

`create` draws a random id, which ties a table's files together. A mixture of two tables' files is
reported as damaged, or else gives exactly the table whose snapshot it has. That needn't hold:
- if both tables come from earlier builds, and so have no id
- between copies of one table, which share their id
- if `committed` is also empty, stale or spoiled
- for the one pair of new tables in four billion that draw the same id.

So **restore a backup only into an empty folder.** Copied over the table that it came from, it can
leave later updates in place, with no warning.

## How it works
Each section of a snapshot notes the position at which it was copied. The sections are copied at
different times, so the snapshot as a whole may be a table that never existed. Recovery uses those
positions to work out which logged changes each section already has, and applies just the rest. It
then verifies that each phone number has one owner, and reports its replay.

A tiny budget and sections of one subscriber show that within a few updates.

    $ ./subtable create tiny --log-budget 360 --section-rows 1
    $ printf '%s\n' 'join +4411' 'join +4422' 'increment 0 5' 'increment 1 7' \
        'increment 0 10' 'swap 0 1' 'increment 1 20' 'increment 0 100' |
        ./subtable apply tiny 2>/dev/null
    ready 0
    ok 1 subscriber 0
    ok 2 subscriber 1
    ok 3
    ok 4
    ok 5
    ok 6
    ok 7
    ok 8
    $ ./subtable recover tiny --details
    section 0 (subscribers 0 to 0): copied at position 5
    section 1 (subscribers 1 to 1): copied at position 7
    record 5 (increment 0 10): already there
    record 6 (swap 0 1): completed by giving +4422 to subscriber 0
    record 7 (increment 1 20): already there
    record 8 (increment 0 100): applied
    snapshot: 2 subscribers in 2 sections, copied at positions 5 to 7
    log: 4 records after position 4, 0 torn bytes dropped
    joins: 0 applied, 0 already there
    increments: 1 applied, 2 already there
    swaps: 0 applied, 1 completed, 0 already there
    verified: 2 subscribers, and each number has one owner
    recovered to position 8
    $ ./subtable dump tiny
    0 +4422 115
    1 +4411 27

In that snapshot both subscribers have +4411, since the swap fell between the two copies. So the
replay gave subscriber 0 their half of the swap, and left subscriber 1 alone.

- Requests that arrive together share one write and one `fsync`. The log has 40 bytes for each
  position, be it an update or a refusal.
- The budget is cut into nine segments. A snapshot begins after every four, and is spread evenly
  over the next four. The ninth is room for recovery to copy a segment that a crash left in doubt.
- The snapshot grows in `snapshot.partial`. When it's whole and the log has been committed as far
  as its newest section, it's synced and renamed, and only then are the segments before it deleted.
- Deleted segments and the replaced snapshot are kept open, and freed about a megabyte at a time.
- A swap's record has the number that each side ends up with, so either half can be applied alone.
  So can either side of a move, whose record has the amount that was moved, even for `all`.
- An owner is found in a hash index, and the log has their id. So replay never has to know who owned
  a number, and the index is built again only from the finished table.

## Speed
On a 4-core virtual machine with a fast disk, ten million subscribers took 720 MB of memory and
about a second to recover. `slow/waits.py ./subtable` measures how long a batch of 500 updates waits
for its replies. **Waits vary** from machine to machine and from run to run, so these figures are
only what has been seen. No limit is set on how long an update may wait.

| Updates | Budget | Typical | Worst |
|-|-|-|-|
| Increments and swaps among ten million | 64M | 0.5 to 1 ms | 5 to 7 ms |
| The same | 1G | 0.4 ms | 6 ms |
| Joins, up to ten million | 64M | 0.2 to 0.4 ms | 160 to 340 ms |

## Limits
- **A table can't be dumped or safely copied while `apply` runs.** Nor may its files be moved then,
  or later updates go with them.
- **Nothing detects another sender between a crash and a resume.** Their lines are counted as yours,
  so as many of yours are skipped.
- **New log segments don't take the snapshot's permissions,** so keep the folder private.
- **A read-only snapshot stops `apply` late.** It serves until the next snapshot is finished, and
  then exits with 4.
- **A stray file named `log.` and 12 digits can be taken for damage.** Move it out of the folder.
- **`apply t < f >> f` never ends,** since it reads its own replies and refuses each.
- **One pause isn't spread out.** The index of numbers doubles whenever the count of numbers in use
  first reaches a power of two, and updates wait for that. It has taken 25 to 85 ms at 2.1 million,
  50 to 175 ms at 4.2 million and 105 to 340 ms at 8.4 million, where 220 to 300 ms is common.
- **With a small budget, a reply can wait for several whole snapshots.** Lines that arrive together
  are answered together, after all their shares of the copying.
- **Those who have left keep their rows,** in memory and in each snapshot. So every `join` makes the
  table larger, where a `rejoin` doesn't.
- **A commit doesn't sync the file `committed`,** which saves a second sync in each. Damage to the
  end of the log is reported only as far as the position in that file, and a power failure can leave
  it behind or spoil it. Damage past it is then taken for a torn end, and dropped with all that
  follows, even positions that were answered. That takes both faults at once.
- **Some links are out of the program's reach.** It syncs each link in the name that it's given, as
  `current` is in `srv/current/t`. But its access ends with that name and the table's real path. So
  it can't sync a link that's reached only through another link, or through the working folder, or
  one in a name that has a `..` after another part, such as `srv/current/../new/t`. A power failure
  can turn such a link back to the old table, which then gives out answered positions again. **After
  repointing one, sync the folder that holds it,** as in `ln -sfn ../new srv/current && sync srv`,
  before the next `apply`.

## What's proved, and what's tested
The proofs cover the table in memory, and the order in which the program writes, syncs and deletes.
They don't cover how a line is read and answered, or what's on the disk after a crash. Those jobs
are only tested, and most of the proved rules rely on them. The last list below names each.

### Proved, for every input
**Updates**
- The table refuses an update just when one of the reasons in NOTES.md applies, and is then
  unchanged. Otherwise it makes the change that was asked for, and adds it to the log. So the table
  is always the result of the logged changes, in order.
- No number has two owners. Looking one up finds its owner, and fails only if it has none.
- An accepted charge by number is added once to that owner's counter and to no other, and is logged
  by their id.
- What one counter loses by a move, the other gains: the amount that was asked for, or for `all`,
  the whole of FROM's counter. No third counter changes, and nor does any number.
- No counter goes below 0.
- A `join` never gets an id that has been used. Someone who has left keeps their counter, and has no
  number until they rejoin.
- A number that's given up by `leave` or `renumber` is free at once, and a free number stays free
  until an update asks for it.

**Positions and replies**
- A line that's judged to need a position takes just the next one, even if it's refused. No other
  line takes any.
- A refused line changes no subscriber.
- Replies are sent only after a commit, which writes to the log and then syncs it.
- The parser refuses a whole line as too long just when it's given more than 1,024 bytes. At most
  1,024 bytes of input are kept between reads.

**Snapshots and recovery**
- A snapshot replaces the last one only when it's complete: it has everyone who had joined by its
  start, and each section has its rows as they stood at the position that it notes.
- Given such a snapshot and the changes since its start, replay succeeds, and gives exactly the
  table that all the changes produce in order, across any restarts. So no increment or move is
  repeated, no swap or move is half done and no freed number comes back.
- Encoding a log record or a section's position and rows, and then decoding it, gives back the same
  values.
- A log segment is deleted only if the snapshot has every change in it. After a restart, that
  snapshot is synced first.

**The budget and waiting**
- The log's records, at 40 bytes each, fit in the budget with a spare segment, and there's always
  room for the next update or refusal.
- `apply` catches up on the snapshot before it prints `ready`. After that, each update or refusal
  copies at most an even share of the sections, rounded up. A snapshot is shared among about one
  update for every 90 bytes of the budget.
- A snapshot that's replaced is kept open, so that it can be freed gradually. Freeing it or a
  deleted segment never shortens a file that has another hard link.

**Sharing a folder**
- A command reads a table only after locking its folder, and changes it only after locking it
  exclusively. `dump` changes no file.
- Files are reached through the folder once it's open, and never by the folder's name.
- `create` runs its check that an existing folder is empty before it can advise `chmod 700`.

### Checked at each recovery
Recovery reports damage, changes nothing and serves nothing, unless:
- `committed` is there, but for the exception under Copying, and isn't another table's
- the snapshot's checksums are right, as are those of the log records that it replays, which depend
  on the table's id
- the log has no gap, and reaches both the snapshot's newest section and the last position known to
  be committed (see Limits)
- no change is replayed on someone who had left, other than their `rejoin`
- each move names two subscribers, and no counter is taken below 0 or past its limit
- each number has one owner.

### Only tested
**Lines and replies**
- The input is split into lines correctly, even where a long one arrives in pieces.
- Each line is understood, is rightly judged to need a position or not, and reaches the table.
- Each reply has the right position, amount or reason, and the commit before it has its record.
- Resuming by position deals with each line once. The script for it refuses when it should, and
  takes little time and memory.

**Files and crashes**
- The right bytes go to the right place in the right file, and are read back. That includes the
  snapshot's header and checksums, and `committed`. The files' layout doesn't change.
- No position that was answered is lost or repeated after a crash, even in a table that was just
  copied, or is named by a link that was just repointed (see Limits).
- A snapshot, and the log up to its newest section, are both synced before it replaces the last.
- A torn end of the log is told from damage, and its segment is replaced with a sound copy.
- A crash never makes a table look damaged, and an interrupted `create` can be run again.
- An incomplete copy, or a mixture of two tables' files, is the whole table or is damaged.

**The rest**
- The log's files stay within the budget, and what's deleted is freed a little at a time.
- Memory and the files don't grow as numbers change hands.
- A command keeps its lock to the end, and that keeps other commands out.
- `create` tells an empty folder from one that isn't, and files get the right permissions.
- The report says what the replay did, and the examples on this page run as shown.

The tests compare with a plain model, simulate kills, power failures and a failing disk at each file
operation, damage each file, mix two tables' files, run two commands at once, kill the built program
at random, and run a million subscribers through it. No test limits how long an update waits. Those
times were measured by hand, as was the memory for a line of 1 GB, which is under 1 MB.

## Working on it
`stet prove --thorough` proves the claims, and `stet test --thorough --scripts` runs the tests and
the scripts in test/. A module's own tests have its name. Those that run the whole program on a
simulated machine are filed by subject, such as src/crashes.tests and src/layouts.tests. The tests'
shared helpers are in src/scenes.tests, src/workloads.tests, src/samples.tests and
src/fixtures.tests.
