import file_details
import system { FakeDisk }
import ./fixtures { open_folder, settings_of, some_id }
import ./replay { Image }

with Fs, Disk, FileInfo, FileControl = FakeDisk.new()

pub const settings = settings_of(1080)  // Three records to a segment.

fn snapshot_at(folder: io.Folder, start: Position) -> Durable {
  image = Image { start, section_rows: 1, copied_at: [], rows: [] }
  snapshot.settle(folder, snapshot.Saved { settings, image })
}

pub fn reopen(folder: io.Folder) -> ChangeLog {
  open(folder, settings, read(folder, settings, 0, 0), snapshot_at(folder, 0))
}

pub fn increments(count: Size) -> List<Change> {
  List.filled_by(count, n => Change.increment(0, n))
}

pub fn log_of(folder: io.Folder, count: Size) -> ChangeLog {
  commit_mark.create(folder, some_id)
  var log = reopen(folder)
  for change in increments(count) { log.add(change) }
  log.commit()
  log
}

test "committed changes survive a power failure, across segments" {
  folder = open_folder()
  _ = log_of(folder, 7)
  Disk.restart(each(0..10))
  expect list_segments(open_folder()) == [1, 4, 7]
  expect read(open_folder(), settings, 0, 0).changes == increments(7)
}

test "a torn end is dropped, and the log carries on from before it" {
  folder = open_folder()
  _ = log_of(folder, 4)

  // The write of records 5 and 6 was cut off, and only its second part reached the disk.
  file = io.open_to_write("d/log.000000000004")
  file.write_at(2 * record_bytes, record.encode(:increment(0, 99), 6, some_id))
  expect read(folder, settings, 0, 0).torn_bytes == 80

  var log = reopen(folder)
  log.add(:increment(0, 4))
  log.commit()
  expect read(folder, settings, 0, 0)
    == Contents { base: 0, changes: increments(5), torn_bytes: 0, mark: :at(5), unsettled: none }
}

test "what a failed sync left in memory is put on the disk before it's built on" {
  folder = open_folder()
  var log = log_of(folder, 4)
  log.add(:increment(0, 4))
  Fs.failing_syncs = 1
  expect log.commit() fails io.Error { .. }

  expect reopen(folder).committed == 5
  Disk.restart(each(0..10))
  expect read(open_folder(), settings, 0, 0).changes == increments(5)
}

test "damage to any committed record is reported, even the last" {
  folder = open_folder()
  _ = log_of(folder, 5)
  position = each(1..=5)
  path: Path = if position <= 3 { "d/log.000000000001" } else { "d/log.000000000004" }
  io.open_to_write(path).write_at((position - 1) % 3 * record_bytes + 20, [1])
  expect read(folder, settings, 0, 0) fails Damage(e) and e == missing_record(position)
}

test "a lost segment is reported, even the last" {
  folder = open_folder()
  _ = log_of(folder, 7)
  first = each(1, 4, 7)
  remove_segment(folder, first)
  expect read(folder, settings, 0, 0) fails Damage(e) and e == missing_record(first)
}

test "a gap in the log is reported even with an empty mark" {
  folder = open_folder()
  _ = log_of(folder, 7)
  io.save("d/committed", "")
  first = each(1, 4)
  remove_segment(folder, first)
  expect read(folder, settings, 0, 0) fails Damage(e) and e == missing_record(first)
}

test "segments from a table with another budget are reported" {
  folder = open_folder()
  _ = log_of(folder, 4)
  expect read(folder, settings_of(720), 0, 0) fails Damage {
    what: "log.000000000001 doesn't fit this table's log",
  }

  expect read(folder, settings_of(1440), 0, 0) fails Damage {
    what: "log.000000000004 doesn't fit this table's log",
  }
}

test "a log that's longer than two laps isn't opened" {
  folder = open_folder()
  _ = log_of(folder, 24)
  io.save("d/log.000000000025", record.encode(:increment(0, 24), 25, some_id))
  expect reopen(folder) fails Damage { what: "the log is longer than its budget allows" }
}

test "a file that's only named like a segment is neither read nor deleted" {
  folder = open_folder()
  var log = log_of(folder, 13)
  stray: Path = "d/{each("log.1", "log.0000000000013", "log.000000000001.bak")}"
  io.save(stray, "notes")
  expect read(folder, settings, 0, 0).changes == increments(13)
  log.trim(snapshot_at(folder, 12))
  expect list_segments(folder) == [13] and io.exists(stray)
}

test "without a good mark, the log still has to reach what the snapshot has seen" {
  folder = open_folder()
  _ = log_of(folder, 2)
  io.save("d/committed", each("", "spoiled mark"))
  expect read(folder, settings, 0, 2).changes == increments(2)
  expect read(folder, settings, 0, 3) fails Damage(e) and e == missing_record(3)
}

test "trimming deletes just the segments that the snapshot covers" {
  folder = open_folder()
  var log = log_of(folder, 16)
  log.trim(snapshot_at(folder, 12))
  expect list_segments(folder) == [13, 16]
  expect read(folder, settings, 12, 12).changes == increments(16)[12..]
}

test "a deleted segment is freed by the next commit, unless a backup links to it" {
  folder = open_folder()
  var log = log_of(folder, 16)
  file_details.make_hard_link("d/log.000000000001", "backup")
  unlinked = folder.open("log.000000000004")
  log.trim(snapshot_at(folder, 12))
  log.add(:increment(0, 16))
  log.commit()
  expect unlinked.size() == 0 and io.read("backup").size == 3 * record_bytes
}

test "a commit frees as much of the deleted segments as it writes, even if that's a lot" {
  folder = open_folder()
  large = settings_of(36 << 20)
  commit_mark.create(folder, some_id)
  var log = open(folder, large, read(folder, large, 0, 0), snapshot_at(folder, 0))
  for change in increments(large.budget.lap_records()) { log.add(change) }
  log.trim(snapshot_at(folder, large.budget.lap_records()))

  free_before = Fs.free_bytes
  for change in increments(100_000) { log.add(change) }
  log.commit()
  expect Fs.free_bytes >= free_before
}
