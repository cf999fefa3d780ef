// Tables as they are on disk, which no test may build with the program's own code. A change to both
// a writer and its reader would pass every other test, and lose the tables that users have.
import codec
import server/scenarios { write_file }

// Each file's name, and its bytes in hex.
pub type Sample = List<(Text, Text)>

pub fn write_sample(folder: Str, sample: Sample) {
  for (name, hex) in sample {
    write_file("{folder}/{name}", codec.from_hex(hex) else panic("the sample isn't hex"))
  }
}

pub fn only(names: [Str], sample: Sample) -> Sample {
  sample.filter(((name, _)) => names.has(name))
}

// All that an earlier build's `create --log-budget 360 --section-rows 1` made.
pub const earlier_unused: Sample = [
  (
    "snapshot",
    "535542534e4150316801000000000000010000000000000000000000000000000000000000000000452142e5",
  ),
]

// That table at position 7, with a swap between the copies of its two sections. It was worked out
// from the layouts that the modules describe.
pub const earlier_used: Sample = [
  (
    "snapshot",
    "535542534e4150316801000000000000010000000000000004000000000000000200000000000000e0773eb1"
      + "05000000000000000b000000000000000f00000000000000077840f7"
      + "07000000000000000b00000000000000070000000000000089c4295e",
  ),
  (
    "log.000000000005",
    "0200000000000000000000000a0000000000000000000000000000000000000000000000bec21b5a",
  ),
  (
    "log.000000000006",
    "030000000000000000000000160000000000000001000000000000000b00000000000000eac13805",
  ),
  (
    "log.000000000007",
    "010000000200000000000000210000000000000000000000000000000000000000000000b31104b0",
  ),
  ("committed", "07000000000000008eb77176"),
]

// The same two tables as this build writes them, with the id 0x12345678.
pub const current_unused: Sample = [
  (
    "snapshot",
    "535542327856341268010000000000000100000000000000000000000000000000000000000000000ecb62d4",
  ),
  ("committed", "00000000000000007856341269e314d1"),
]

pub const current_used: Sample = [
  (
    "snapshot",
    "53554232785634126801000000000000010000000000000004000000000000000200000000000000ab9d1e80"
      + "05000000000000000b000000000000000f00000000000000a26eb8c0"
      + "07000000000000000b00000000000000070000000000000097b58b45",
  ),
  (
    "log.000000000005",
    "0200000000000000000000000a0000000000000000000000000000000000000000000000f727df5c",
  ),
  (
    "log.000000000006",
    "030000000000000000000000160000000000000001000000000000000b00000000000000a324fc03",
  ),
  (
    "log.000000000007",
    "010000000200000000000000210000000000000000000000000000000000000000000000faf4c0b6",
  ),
  ("committed", "070000000000000078563412f9cf4147"),
]

// A table that the built program wrote, after two joins and an increment.
pub const current_charged: Sample = [
  (
    "snapshot",
    "5355423271512e22001c000000000000000400000000000000000000000000000000000000000000201b6e09",
  ),
  (
    "log.000000000001",
    "0100000000000000000000000b0000000000000000000000000000000000000000000000056b6700"
      + "0100000001000000000000000a000000000000000000000000000000000000000000000001157d27"
      + "0200000001000000000000001e00000000000000000000000000000000000000000000005b1e3574",
  ),
  ("committed", "030000000000000071512e2268790068"),
]

// All that an earlier build's `create --log-budget 720 --section-rows 1` made.
pub const earlier_small: Sample = [
  (
    "snapshot",
    "535542534e415031d0020000000000000100000000000000000000000000000000000000000000005135d243",
  ),
]

// An earlier build's table, after two joins and eight increments.
pub const earlier_charged: Sample = [
  (
    "snapshot",
    "535542534e415031001c0000000000000004000000000000000000000000000000000000000000006f7a5350",
  ),
  (
    "log.000000000001",
    "01000000000000000000000007000000000000000000000000000000000000000000000066746d12"
      + "010000000100000000000000060000000000000000000000000000000000000000000000620a7735"
      + "0200000000000000000000001500000000000000000000000000000000000000000000004a074272"
      + "0200000001000000000000000f00000000000000000000000000000000000000000000001e13445f"
      + "0200000000000000000000001e00000000000000000000000000000000000000000000001f21573d"
      + "020000000100000000000000090000000000000000000000000000000000000000000000574f720c"
      + "0200000000000000000000000e00000000000000000000000000000000000000000000001a6d5e78"
      + "02000000010000000000000005000000000000000000000000000000000000000000000050050166"
      + "0200000000000000000000000200000000000000000000000000000000000000000000001d272d12"
      + "02000000010000000000000003000000000000000000000000000000000000000000000019593735",
  ),
  ("committed", "0a000000000000001e4c6b5c"),
]
