// A log record, which is one change in 40 bytes: a 32-bit kind, four 64-bit fields and a CRC-32C,
// all little-endian. The checksum starts from the table's id and also covers the record's position,
// so a record that turns up in the wrong table or the wrong place isn't taken for a good one.
import crc
import ./changes { Change, Count, Half, Id, PhoneNumber, Position }
import ./pacing { record_bytes }
import ./table_id { TableId, no_id }

const join_kind: u32 = 1
const increment_kind: u32 = 2
const swap_kind: u32 = 3
const refusal_kind: u32 = 4
const renumber_kind: u32 = 5
const leave_kind: u32 = 6
const rejoin_kind: u32 = 7
const move_kind: u32 = 8
const checksum_at = 36

pub type Record = [u8; record_bytes]

pub fn encode(change: Change, position: Position, table_id: TableId) -> Record {
  claim decode(result, position, table_id) == change

  var record: Record = match change {
    :join(id, number) => with_fields(join_kind, id, number, 0, 0)
    :increment(id, amount) => with_fields(increment_kind, id, amount, 0, 0)
    :swap(first, second) => with_fields(swap_kind, first.id, first.number, second.id, second.number)
    :renumber(id, number) => with_fields(renumber_kind, id, number, 0, 0)
    :leave(id) => with_fields(leave_kind, id, 0, 0, 0)
    :rejoin(id, number) => with_fields(rejoin_kind, id, number, 0, 0)
    :move(from, to, amount) => with_fields(move_kind, from, to, amount, 0)
    :refusal => with_fields(refusal_kind, 0, 0, 0, 0)
  }

  record.store_le32(checksum_at, checksum(record[..checksum_at], position, table_id))
  record
}

fn with_fields(kind: u32, a: Count, b: Count, c: Count, d: Count) -> Record {
  var record: Record = [0; record_bytes]
  record.store_le32(0, kind)
  record.store_le64(4, u64(a))
  record.store_le64(12, u64(b))
  record.store_le64(20, u64(c))
  record.store_le64(28, u64(d))
  record
}

// Returns none unless this is a whole, undamaged record that was written for this position of
// this table.
pub fn decode(record: [u8], position: Position, table_id: TableId) -> Change? {
  if record.size != record_bytes { return none }
  if record.load_le32(checksum_at) != checksum(record[..checksum_at], position, table_id) {
    return none
  }

  id = try Id.of(record.load_le64(4))
  value = record.load_le64(12)
  kind = record.load_le32(0)
  if kind == join_kind { return :join(id, try PhoneNumber.of(value)) }
  if kind == increment_kind { return :increment(id, try Count.of(value)) }
  if kind == renumber_kind { return :renumber(id, try PhoneNumber.of(value)) }
  if kind == leave_kind { return :leave(id) }
  if kind == rejoin_kind { return :rejoin(id, try PhoneNumber.of(value)) }
  if kind == move_kind {
    return :move(id, try Id.of(value), try Count.of(record.load_le64(20)))
  }

  if kind == refusal_kind { return :refusal }
  if kind != swap_kind { return none }
  :swap(
    Half { id, number: try PhoneNumber.of(value) },
    Half { id: try Id.of(record.load_le64(20)), number: try PhoneNumber.of(record.load_le64(28)) },
  )
}

fn checksum(body: [u8], position: Position, table_id: TableId) -> u32 {
  // With no id, it's the checksum that earlier builds wrote.
  claim if table_id == no_id {
    result == crc.crc32c(crc.crc32c(0, u64(position).le_bytes()), body)
  }

  crc.crc32c(crc.crc32c(table_id.value, u64(position).le_bytes()), body)
}
