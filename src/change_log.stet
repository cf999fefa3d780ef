// The log on disk: segments named for their first position, such as log.000000000001. The commit
// mark beside them says how far they have to reach.
import io
import ./changes { Change, Position }
import ./commit_mark { CommitMark, Reading }
import ./damage { Damage }
import ./outgoing { Outgoing, hold_outgoing }
import ./pacing { Budget, record_bytes }
import ./record
import ./snapshot { Durable, Settings }
import ./table_id { TableId }

const segment_prefix = "log."
const spare_name = "log.spare"
const bytes_freed_per_commit = 1 << 20

// What the log has after position `base`.
pub data Contents {
  base: Position,
  changes: List<Change>,
  torn_bytes: Size,
  mark: Reading,
  // The good records of the last segment, if a run was cut off while it wrote there.
  unsettled: Segment?,
}

pub data Segment { first: Position, bytes: List<u8> }

pub fn has_segments(folder: io.Folder) -> Bool { not list_segments(folder).is_empty() }

// Changes nothing. The log is damaged if it ends before `known_committed`, or before its mark.
pub fn read(
  folder: io.Folder,
  settings: Settings,
  base: Position,
  known_committed: Position,
) -> Contents {
  claim if succeeds { result.base == base and result.end() >= known_committed }

  budget = settings.budget
  segments = list_segments(folder)
  mark = commit_mark.read(folder, settings.id, is_table_unused: base == 0 and segments.is_empty())
  var contents = Contents { base, changes: [], torn_bytes: 0, mark, unsettled: none }
  for first in segments.filter(first => first > base) {
    if first != contents.end() + 1 { fail missing_record(contents.end() + 1) }
    var bytes = folder.read(segment_name(first))
    if (first - 1) % budget.segment_records() != 0
        or bytes.size > budget.segment_records() * record_bytes {
      fail Damage { what: "{segment_name(first)} doesn't fit this table's log" }
    }

    for piece in bytes.chunks(record_bytes) {
      change = record.decode(piece, contents.end() + 1, settings.id) else break
      contents.changes.push(change)
    }

    good_bytes = (contents.end() + 1 - first) * record_bytes
    contents.torn_bytes = bytes.size - good_bytes
    bytes.truncate(good_bytes)
    is_settled = contents.torn_bytes == 0 and mark.reaches(contents.end())
    contents.unsettled = if is_settled { none } else { Segment { first, bytes } }
  }

  next = contents.end() + 1
  if next <= known_committed or mark.reaches(next) { fail missing_record(next) }
  contents
}

pub fn Contents.end(self) -> Position { @base + @changes.size }

fn missing_record(position: Position) -> Damage {
  Damage { what: "log record {position} is missing or damaged" }
}

// The log has the changes after `base`, up to `position`. Those after `committed` are only in
// memory. Don't use it again after a failure: what's on the disk then is for recovery to find out.
pub type ChangeLog {
  pub readonly budget: Budget,
  pub readonly base: Position,
  pub readonly committed: Position,
  pub readonly position: Position,
  pub readonly added: ProofOnly<List<Change>> = proof_only([]),  // Since it was opened.
  id: TableId,
  folder: read io.Folder,
  mark: CommitMark,
  segment: io.File? = none,
  pending: List<u8> = [],
  deleted: List<Outgoing> = [],  // Segments whose space is still to be freed.
}
  claim @base <= @committed <= @position <= @base + @budget.max_records()

  // The log's records fit in its budget, with room for a spare copy of one segment.
  claim (@position - @base + @budget.segment_records()) * 40 <= @budget.bytes

// Clears up after the last run, and commits whatever it left in doubt.
pub fn open(
  folder: io.Folder,
  settings: Settings,
  contents: Contents,
  snapshot: Durable,
) -> ChangeLog {
  from folder

  require snapshot.start == contents.base
  claim if succeeds { result.position == contents.end() }

  budget = settings.budget
  if contents.changes.size > budget.max_records() {
    fail Damage { what: "the log is longer than its budget allows" }
  }

  remove_spare(folder)
  remove_covered(folder, budget, snapshot)

  // A sync wouldn't do here. After one has failed, Linux still reads back the bytes that it lost,
  // and lets later syncs succeed. Only a new copy is sure to be on the disk.
  if contents.unsettled is some(segment) {
    name = segment_name(segment.first)
    folder.stage(name, segment.bytes, at: spare_name, durable: false)
    folder.rename(spare_name, name)
  }

  // A run has synced the rest, unless they're copies.
  for first in list_segments(folder) { folder.sync(segment_name(first)) }

  end = contents.end()
  mark = commit_mark.open(folder, settings.id, contents.mark, end, temporary_name: spare_name)
  ChangeLog {
    budget,
    base: contents.base,
    committed: end,
    position: end,
    id: settings.id,
    folder,
    mark,
  }
}

pub fn ChangeLog.has_room(self) -> Bool { @position - @base < @budget.max_records() }

// The change is safe only after the next `commit`.
pub fn ChangeLog.add(edit self, change: Change) {
  proved require @has_room()
  claim @position == old @position + 1 and @added == old @added + [change]

  @position += 1
  @added = proof_only(@added + [change])
  @pending.extend(record.encode(change, @position, @id))

  // A segment is on the disk before the next is begun, so only the last can be torn.
  if @position % @budget.segment_records() == 0 {
    @commit()
    @segment = none
  }
}

// Makes every change that has been added durable, with one write and one sync.
pub fn ChangeLog.commit(edit self) {
  claim if succeeds { @committed == @position }
  claim if @committed != old @committed { io.File.sync returned _ and CommitMark.move_to called }

  // The mark moves only when the new records have been written, and that file synced afterward.
  claim before CommitMark.move_to(_, _) {
    (any io.File.write_at(_, _, bytes) returned _ { bytes == old @pending })
      and after io.File.write_at(written, _, _) returned _ { io.File.sync(written) returned _ }
  }

  if @committed == @position { return }

  // At least as much is freed as is written, so deleted segments never take the log over its
  // budget.
  @free_deleted(max(@pending.size, bytes_freed_per_commit))

  earlier = @committed % @budget.segment_records()
  segment = @segment.take() else @folder.open_to_write(segment_name(@committed - earlier + 1))

  segment.write_at(earlier * record_bytes, @pending)
  segment.sync()
  @segment = segment
  @pending.clear()
  @committed = @position
  @mark.move_to(@committed)
}

fn ChangeLog.free_deleted(edit self, bytes: Size) {
  var wanted = bytes
  for edit segment in @deleted {
    freed = min(wanted, segment.size)
    segment.cut_to(segment.size - freed)
    wanted -= freed
  }

  @deleted.retain(segment => segment.size > 0)
}

// Deletes the records that the snapshot has made unnecessary. The next commits free their space.
pub fn ChangeLog.trim(edit self, snapshot: Durable) {
  proved require @base <= snapshot.start <= @committed
  claim if succeeds { @base == snapshot.start }

  for first in list_segments(@folder).filter(first => first <= snapshot.start) {
    @deleted.push(hold_outgoing(@folder, segment_name(first)))
  }

  remove_covered(@folder, @budget, snapshot)
  @base = snapshot.start
}

// A power failure may bring a segment back, which does no harm: the next run removes it again.
fn remove_covered(folder: io.Folder, budget: Budget, snapshot: Durable) {
  claim before remove_segment(_, first) { first + budget.segment_records() - 1 <= snapshot.start }

  for first in list_segments(folder) {
    last = first + budget.segment_records() - 1
    if last <= snapshot.start { remove_segment(folder, first) }
  }
}

fn remove_segment(folder: io.Folder, first: Position) {
  folder.remove(segment_name(first), durable: false)
}

fn remove_spare(folder: io.Folder) { folder.remove(spare_name, durable: false) }

fn segment_name(first: Position) -> Text { "{segment_prefix}{first.zero_pad(12)}" }

// Returns each segment's first position, in order.
fn list_segments(folder: io.Folder) -> List<Position> {
  folder.list_names()
    .filter_map(name => {
      digits = try name.strip_prefix(segment_prefix)
      first = try Position.of(try digits.parse_digits(10))
      if segment_name(first) == name { first } else { none }
    })
    .sorted()
}
