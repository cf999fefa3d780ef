import file_details
import system { FakeDisk }
import ./changes { max_count }
import ./fixtures { open_folder, settings_of }
import ./outgoing { hold_outgoing }

with Fs, Disk, FileInfo, FileControl = FakeDisk.new()

const settings = settings_of(360, section_rows: 2)

fn rows_with(counter: Count) -> List<Row> { [100, 200, 300].map(number => Row { number, counter }) }

// The table changes between the copies of its two sections.
fn save(folder: io.Folder, start: Position) {
  var draft = begin(folder, settings, start, 3)
  draft.copy_next_section(rows_with(1), start + 1)
  draft.copy_next_section(rows_with(max_count), start + 3)
  _ = draft.publish(start + 3)
}

fn saved_bytes(folder: io.Folder) -> List<u8> {
  save(folder, 4)
  io.read("d/snapshot")
}

test "each section reads back as it was when it was copied, with that position" {
  folder = open_folder()
  _ = saved_bytes(folder)
  rows = rows_with(1)[..2] + rows_with(max_count)[2..]
  expect read(folder)
    == Saved { settings, image: Image { start: 4, section_rows: 2, copied_at: [5, 7], rows } }
}

test "someone who has left is saved with the number 0, and reads back with their counter" {
  folder = open_folder()
  rows: List<Row> = [Row { number: none, counter: 7 }]
  var draft = begin(folder, settings, 0, 1)
  draft.copy_next_section(rows, 0)
  _ = draft.publish(0)
  expect io.read("d/snapshot")[52..68] == [0, 0, 0, 0, 0, 0, 0, 0, 7, 0, 0, 0, 0, 0, 0, 0]
  expect read(folder).image.rows == rows
}

test "any damaged byte is noticed" {
  folder = open_folder()
  var bytes = saved_bytes(folder)
  at = each(0..bytes.size)
  bytes[at] ^= 0x10
  io.save("d/snapshot", bytes)
  expect read(folder) fails Damage { .. }
}

test "a snapshot that's cut short or has grown is noticed" {
  folder = open_folder()
  bytes = saved_bytes(folder)
  io.save("d/snapshot", each(bytes[..each(0..bytes.size)], bytes + [0]))
  expect read(folder) fails Damage { .. }
}

test "a start or a position that no run could have written is noticed" {
  folder = open_folder()
  save(folder, 5)  // A lap is 4 records.
  expect read(folder) fails Damage { what: "the snapshot's header is damaged" }

  var draft = begin(folder, settings, 4, 1)
  draft.newest = 0
  draft.copy_next_section(rows_with(1), 3)
  _ = draft.publish(4)
  expect read(folder) fails Damage { what: "section 0 of the snapshot is missing or damaged" }
}

test "a power failure leaves the old snapshot or the new one, and the new one once it's published" {
  folder = open_folder()
  _ = saved_bytes(folder)
  Disk.power_loss_after = each(0..14)
  var is_published = true
  save(folder, 8) catch _ { is_published = false }
  Disk.restart(each(0..10))
  copied_at = read(open_folder()).image.copied_at
  expect copied_at == [9, 11] or (copied_at == [5, 7] and not is_published)
}

test "a large draft is synced after each megabyte, and no more often" {
  folder = open_folder()
  rows = List.filled(125_000, Row { number: 1, counter: 0 })
  var draft = begin(folder, Settings { ..settings, section_rows: 25_000 }, 0, rows.size)
  var sync_counts = List<Int>()
  for _ in 0..5 {
    draft.copy_next_section(rows, 0)  // This writes 400 KB.
    sync_counts.push(Disk.sync_yielding.calls.size)
  }

  expect sync_counts.map(count => count - sync_counts[0]) == [0, 0, 1, 1, 1]
}

test "a replaced snapshot is cut down as the next grows, unless a backup links to it" {
  folder = open_folder()
  original = saved_bytes(folder)
  is_linked = each(false, true)
  if is_linked { file_details.make_hard_link("d/snapshot", "backup") }
  reader = folder.open(file_name)
  var replaced = hold_outgoing(folder, file_name)
  save(folder, 8)

  var draft = begin(folder, settings, 12, 3)
  draft.synced = 100
  draft.take_room_from(edit replaced)
  expect reader.read_all() == if is_linked { original[..] } else { original[..original.size - 100] }
  expect read(folder).image.start == 8
}
