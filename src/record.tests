import codec

test "the layout on disk stays as it is" {
  expect codec.hex(encode(:increment(2, 0x105), 7))
    == "02000000020000000000000005010000000000000000000000000000000000000000000092b4df7d"
  expect codec.hex(encode(:refusal, 7))
    == "040000000000000000000000000000000000000000000000000000000000000000000000e0594283"
  expect codec.hex(encode(:renumber(2, 0x105), 7))
    == "050000000200000000000000050100000000000000000000000000000000000000000000a696b8e6"
  expect codec.hex(encode(:leave(2), 7))
    == "0600000002000000000000000000000000000000000000000000000000000000000000000e8f969f"
  expect codec.hex(encode(:rejoin(2, 0x105), 7))
    == "070000000200000000000000050100000000000000000000000000000000000000000000dee12181"
  expect codec.hex(encode(:move(2, 3, 0x105), 7))
    == "080000000200000000000000030000000000000005010000000000000000000000000000e0d00e34"
}

test "a damaged bit is noticed" (change: Change, position: Position, at: u8, bit: u8) {
  var record = encode(change, position)
  record[Int(at) % record_bytes] ^= 1 << (bit % 8)
  expect decode(record, position) is none
}

test "a record in the wrong place, a part of one and a run of zeros aren't records" {
  record = encode(:join(0, 100), 1)
  expect decode(record, 1) == :join(0, 100)
  expect decode(record, 2) is none
  expect decode(record[..each(0..record_bytes)], 1) is none
  expect decode([0; record_bytes], 1) is none
}
