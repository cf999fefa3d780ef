// The snapshot file, which is written a section at a time and takes its name only once it's whole.
//
// It's a header and then the sections. Numbers are 64-bit and little-endian, and each part ends
// with a 32-bit CRC-32C that carries on from the part before it.
//
//   header:  "SUB2", the table's 32-bit id, log budget, rows per section, start position, rows
//   section: the position at which it was copied, then each row's number and counter
//
// Someone who has left is saved with the number 0, which nobody can own. The header of a table that
// has no id begins with "SUBSNAP1" in place of its first two fields.
import crc
import io
import ./changes { Count, PhoneNumber, Position, Row }
import ./damage { Damage }
import ./history { Copies }
import ./outgoing { Outgoing }
import ./pacing { Budget, BudgetBytes }
import ./replay { Image, SectionRows }
import ./table_id { TableId, no_id }

pub const file_name = "snapshot"
pub const draft_name = "snapshot.partial"

const magic = "SUB2"
const magic_without_id = "SUBSNAP1"
const header_bytes = 40
const position_bytes = 8
const row_bytes = 16
const checksum_bytes = 4
const no_number = 0

// Syncing as we go keeps the last sync short, which would otherwise hold up updates for about as
// long as a whole save.
const bytes_per_sync = 1 << 20

// What's chosen when a table is created.
pub data Settings { id: TableId, budget: Budget, section_rows: SectionRows }

pub data Saved { settings: Settings, image: Image }

// Shows that a complete snapshot which began at `start` will survive a power failure. It has every
// change up to that position, so the log can do without them. Only this module can make one.
pub type Durable { pub readonly start: Position }

// A snapshot that's being written. It takes in the subscribers that there were when it was begun.
pub type Draft {
  pub readonly start: Position,
  pub readonly sections: Size,
  pub readonly copied: Size = 0,
  pub readonly newest: Position,  // It holds no change from after this position.
  pub readonly row_count: Size,
  pub readonly section_rows: SectionRows,
  pub readonly copies: ProofOnly<Copies>,
  folder: read io.Folder,
  file: io.File,
  checksum: u32 = 0,
  written: Size = 0,
  synced: Size = 0,
}
  claim @copied <= @sections == @row_count.ceil_div(@section_rows)
  claim @copies.start == @start and @copies.section_rows == @section_rows
  claim @copies.copied_at.size == @copied
  claim @copies.rows.size == min(@copied * @section_rows, @row_count)

// Any earlier draft is dropped. It can't be resumed, since part of it may never reach the disk.
pub fn begin(folder: io.Folder, settings: Settings, start: Position, row_count: Size) -> Draft {
  claim if succeeds { result.start == result.newest == start }

  remove_draft(folder)
  var draft = Draft {
    start,
    sections: row_count.ceil_div(settings.section_rows),
    newest: start,
    folder,
    file: folder.create_new(draft_name, replacing: file_name),
    row_count,
    section_rows: settings.section_rows,
    copies: proof_only(
      Copies { start, section_rows: settings.section_rows, copied_at: [], rows: [] }
    ),
  }

  var header = header_start(settings.id)
  for field in [settings.budget.bytes, settings.section_rows, start, row_count] {
    header.put_le64(u64(field))
  }

  draft.write_part(header)
  draft
}

pub fn remove_draft(folder: io.Folder) { folder.remove(draft_name, durable: false) }

fn header_start(id: TableId) -> List<u8> {
  if id == no_id { copy magic_without_id.bytes } else { concat([magic, id.value.le_bytes()]) }
}

// `rows` is the table as it stands at `position`.
pub fn Draft.copy_next_section(edit self, rows: [Row], position: Position) {
  require @copied < @sections, position >= @newest

  // The section that's written is the one that `copies` gains.
  claim if succeeds {
    section = (old self).next_section(rows)
    @copies == (old @copies).with_section(position, section) and Draft.write_part.calls.size == 1
  }

  claim before Draft.write_part(_, part) {
    is_section(part, position, (old self).next_section(rows))
  }

  from = @copied * @section_rows
  section = rows[from..min(from + @section_rows, @row_count)]
  @write_part(encode_section(position, section))
  @copied += 1
  @newest = position
  @copies = proof_only(@copies.with_section(position, section))
}

spec fn Draft.next_section(self, rows: [Row]) -> [Row] {
  end = min(@copies.rows.size + @section_rows, min(@row_count, rows.size))
  rows[min(@copies.rows.size, end)..end]
}

// These bytes are a section, less its checksum, that has this position and these rows.
spec fn is_section(part: [u8], position: Position, rows: [Row]) -> Bool {
  part.size == 8 + 16 * rows.size and part.le_i64(0) == position and every n in 0..rows.size {
    part.le_i64(8 + 16 * n) == (rows[n].number else 0)
      and part.le_i64(16 + 16 * n) == rows[n].counter
  }
}

fn encode_section(position: Position, rows: [Row]) -> List<u8> {
  claim is_section(result, position, rows)

  var part = List<u8>()
  part.put_le64(u64(position))
  for done, row in rows {
    invariant is_section(part, position, rows[..done])

    part.put_le64(u64(row.number else no_number))
    part.put_le64(u64(row.counter))
  }

  part
}

fn Draft.write_part(edit self, take part: List<u8>) {
  claim if succeeds { @written - @synced < bytes_per_sync }
  claim if @synced != old @synced { io.File.sync returned _ }

  @checksum = crc.crc32c(@checksum, part)
  part.put_le32(@checksum)
  @file.write_at(@written, part)
  @written += part.size
  if @written - @synced >= bytes_per_sync {
    @file.sync()
    @synced = @written
  }
}

// Replaces the last snapshot. It mustn't be ahead of the log's `committed` position, or a crash
// could leave half of a swap in the snapshot, and no record of the other half.
pub fn Draft.publish(take self, committed: Position) -> Durable {
  proved require @copied == @sections and @newest <= committed
  claim before io.Folder.rename(_, _, _, is_durable) { is_durable and io.File.sync returned _ }
  claim if succeeds { io.Folder.rename returned _ and result.start == old @start }

  @file.sync()
  @folder.rename(draft_name, file_name)
  Durable { start: @start }
}

// Cuts down the snapshot that the last one replaced, as fast as this draft grows.
pub fn Draft.take_room_from(self, edit replaced: Outgoing) {
  replaced.cut_to(max(replaced.full_size - @synced, 0))
}

// Makes sure of the snapshot that was found at startup. The run that published it may have been
// killed before its name was on the disk, or it may be a copy that was never synced.
pub fn settle(folder: io.Folder, saved: Saved) -> Durable {
  claim if succeeds { result.start == saved.image.start }
  claim if succeeds {
    io.Folder.sync(_, file_name) returned _ and io.Folder.sync(_, "") returned _
  }

  folder.sync(file_name)
  folder.sync()
  Durable { start: saved.image.start }
}

data Header { settings: Settings, start: Position, row_count: Size }

pub fn read(folder: io.Folder) -> Saved {
  file = folder.open(file_name)
  var parts = PartReader { file }
  header = parse_header(parts.next(header_bytes) else [])
    else fail Damage { what: "the snapshot's header is damaged" }

  section_rows = header.settings.section_rows
  var rows = List<Row>(), copied_at = List<Position>()
  while rows.size < header.row_count {
    row_count = min(section_rows, header.row_count - rows.size)
    section = parts.next(position_bytes + row_count * row_bytes) else []
    position = parse_section(section, header.start, edit rows)
      else fail Damage { what: "section {copied_at.size} of the snapshot is missing or damaged" }

    copied_at.push(position)
  }

  if parts.at != parts.file.size() { fail Damage { what: "the snapshot has bytes past its end" } }
  Saved {
    settings: header.settings,
    image: Image { start: header.start, section_rows, copied_at, rows },
  }
}

type PartReader { file: io.File, at: Int = 0, checksum: u32 = 0 }

// Returns none if the part is cut short or fails its checksum.
fn PartReader.next(edit self, size: Int) -> List<u8>? {
  if size + checksum_bytes > @file.size() - @at { return none }
  var part = try @file.read_exact(@at, size + checksum_bytes)
  @at += part.size
  @checksum = crc.crc32c(@checksum, part[..size])
  if part.le32(size) != @checksum { return none }
  part.truncate(size)
  part
}

fn parse_header(part: [u8]) -> Header? {
  id = if part.starts_with(magic) { TableId { value: try part.le32(magic.size) } } else { no_id }
  fields = try part.strip_prefix(header_start(id))
  budget = Budget { bytes: try BudgetBytes.of(try fields.le_i64(0)) }
  section_rows = try SectionRows.of(try fields.le_i64(8))
  start = try Position.of(try fields.le_i64(16))
  if start % budget.lap_records() != 0 { return none }
  row_count = try Size.of(try fields.le_i64(24))
  Header { settings: Settings { id, budget, section_rows }, start, row_count }
}

// Adds the section's rows, and returns the position at which it was copied.
fn parse_section(part: [u8], start: Position, edit rows: List<Row>) -> Position? {
  // A section reads back as it was written.
  claim every copied_at: Position {
    every section: [Row] {
      if copied_at >= start and is_section(part, copied_at, section) {
        result == copied_at and rows == old rows + section
      }
    }
  }

  position = try Position.of(try part.le_i64(0))
  if position < start { return none }
  for at in position_bytes..part.size by row_bytes {
    invariant every section: [Row] {
      if is_section(part, position, section) { rows == old rows + section[..(at - 8) / 16] }
    }

    saved = try part.le_i64(at)
    number: PhoneNumber? = if saved == no_number { none } else { try PhoneNumber.of(saved) }
    rows.push(Row { number, counter: try Count.of(try part.le_i64(at + 8)) })
  }

  position
}
