// Tells one table from another. It's drawn when a table is created, and a copy has the same one.
pub data TableId { value: u32 }

// Earlier builds gave a table no id. Such a table keeps their layout for good.
// This has to be 0. A record's checksum starts from the id, and theirs started from 0.
pub const no_id = TableId { value: 0 }

pub fn draw() -> TableId {
  claim result != no_id

  TableId { value: u32(1 + Random.below(0xffff_ffff)) }
}
