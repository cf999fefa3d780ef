import codec

test "a record's layout on disk stays as it is" {
  expect codec.hex(encode(:increment(2, 0x105), 7, no_id))
    == "02000000020000000000000005010000000000000000000000000000000000000000000092b4df7d"
  expect codec.hex(encode(:refusal, 7, no_id))
    == "040000000000000000000000000000000000000000000000000000000000000000000000e0594283"
  expect codec.hex(encode(:renumber(2, 0x105), 7, no_id))
    == "050000000200000000000000050100000000000000000000000000000000000000000000a696b8e6"
  expect codec.hex(encode(:leave(2), 7, no_id))
    == "0600000002000000000000000000000000000000000000000000000000000000000000000e8f969f"
  expect codec.hex(encode(:rejoin(2, 0x105), 7, no_id))
    == "070000000200000000000000050100000000000000000000000000000000000000000000dee12181"
  expect codec.hex(encode(:move(2, 3, 0x105), 7, no_id))
    == "080000000200000000000000030000000000000005010000000000000000000000000000e0d00e34"
}

test "a damaged bit is noticed" (change: Change, position: Position, id: TableId, at: u8, bit: u8) {
  var record = encode(change, position, id)
  record[Int(at) % record_bytes] ^= 1 << (bit % 8)
  expect decode(record, position, id) is none
}

test "a record in the wrong place, a part of one and a run of zeros aren't records" {
  record = encode(:join(0, 100), 1, no_id)
  expect decode(record, 1, no_id) == :join(0, 100)
  expect decode(record, 2, no_id) is none
  expect decode(record[..each(0..record_bytes)], 1, no_id) is none
  expect decode([0; record_bytes], 1, no_id) is none
}

test "a record is no other table's, even one with no id" (
  change: Change,
  position: Position,
  id: TableId,
  other: TableId,
) {
  (writer, reader) = each((id, other), (id, no_id), (no_id, id))
  expected: Change? = if reader == writer { change } else { none }
  expect decode(encode(change, position, writer), position, reader) == expected
}
