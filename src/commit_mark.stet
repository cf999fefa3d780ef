// The commit mark, which is the last position known to have been committed to the log.
//
// It's written after each commit with no sync, so it may be behind, but never ahead. It tells the
// torn end of a commit that never finished, which is dropped, from damage, which is reported.
// Without it, nothing would show that the end of the log is missing, so it's there from the start.
// It also has the table's id, so that another table's mark isn't taken for a spoiled one.
import crc
import io
import ./changes { Position }
import ./damage { Damage }
import ./snapshot
import ./table_id { TableId, no_id }

const file_name = "committed"

// The file has the position, the id if the table has one, and a CRC-32C of both, all little-endian.
// Only its size tells the two layouts apart.
const bytes_with_id = 16
const bytes_without_id = 12
const id_at = 8

data Mark { id: TableId, position: Position }

// A mark says nothing if it's empty, a power failure has spoiled it, or it's yet to be made.
pub type Reading = says_nothing | at(Position)

// Whether the mark shows that the log was committed this far. Any log reaches position 0.
pub fn Reading.reaches(self, position: Int) -> Bool {
  position == 0 or (self is :at(marked) and position <= marked)
}

// Makes a new table's mark. It's written under the draft's name, so that a crash can't leave a part
// of one, which the next try couldn't tell from a user's file.
pub fn create(folder: io.Folder, id: TableId) {
  claim if succeeds { io.Folder.rename(_, _, file_name, true) returned _ }

  snapshot.remove_draft(folder)
  replace_file(folder, Mark { id, position: 0 }, snapshot.draft_name)
}

// Whether this file is a mark that's empty or at position 0, so that replacing it loses nothing.
pub fn is_unused(folder: io.Folder, name: Str) -> Bool {
  if name != file_name { return false }
  found = folder.stat(name) else return false
  if found.kind is not :file or found.size > max(bytes_with_id, bytes_without_id) { return false }
  found.size == 0 or decode(folder.read(name))?.position == 0
}

// The table is damaged if its mark is missing, or is another table's.
pub fn read(folder: io.Folder, id: TableId, is_table_unused: Bool) -> Reading {
  bytes = folder.read(file_name) catch io.Error { reason: :missing, .. } {
    // Earlier builds made the mark only when they first opened the log.
    if id == no_id and is_table_unused { return :says_nothing }
    fail Damage { what: "the file `{file_name}` is missing" }
  }

  mark = decode(bytes) else return :says_nothing
  if mark.id != id {
    fail Damage { what: "the file `{file_name}` is another table's" }
  }

  :at(mark.position)
}

// A mark that's open for writing.
pub type CommitMark { id: TableId, file: io.File }

// Brings the mark to `committed`. `found` is what it said when the log was read, and nothing else
// in the folder may have `temporary_name`.
pub fn open(
  folder: io.Folder,
  id: TableId,
  found: Reading,
  committed: Position,
  temporary_name: Str,
) -> CommitMark {
  // Writing over a mark that says nothing wouldn't do. A spoiled one may be too long, and a power
  // failure could bring back what an emptied one used to say.
  if found is :says_nothing {
    replace_file(folder, Mark { id, position: committed }, temporary_name)
  }

  mark = CommitMark { id, file: folder.open_to_write(file_name) }
  mark.move_to(committed)
  mark
}

// Call this only once the log has been synced that far.
pub fn CommitMark.move_to(self, position: Position) {
  @file.write_at(0, encode(Mark { id: @id, position }))
}

fn replace_file(folder: io.Folder, mark: Mark, temporary_name: Str) {
  folder.stage(file_name, encode(mark), at: temporary_name, durable: false)
  folder.rename(temporary_name, file_name)
}

fn encode(mark: Mark) -> List<u8> {
  claim result.size == if mark.id == no_id { bytes_without_id } else { bytes_with_id }

  var bytes = List<u8>()
  bytes.put_le64(u64(mark.position))
  if mark.id != no_id { bytes.put_le32(mark.id.value) }
  bytes.put_le32(crc.crc32c(0, bytes))
  bytes
}

// Returns none unless these bytes are a whole, undamaged mark.
fn decode(bytes: [u8]) -> Mark? {
  has_id = bytes.size == bytes_with_id
  id = if has_id { TableId { value: bytes.load_le32(id_at) } } else { no_id }
  mark = Mark { id, position: try Position.of(try bytes.le64(0)) }
  if bytes == encode(mark) { mark } else { none }
}
