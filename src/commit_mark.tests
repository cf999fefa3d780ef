import system { FakeDisk }
import ./change_log { increments, log_of, reopen, settings }
import ./fixtures { open_folder, some_id }
import ./pacing { record_bytes }

with Fs, Disk, FileInfo, FileControl = FakeDisk.new()

const lost_second = Damage { what: "log record 2 is missing or damaged" }

test "what recovery has committed is marked, so later damage to it isn't taken for a torn end" {
  folder = open_folder()
  _ = log_of(folder, 2)
  io.save("d/committed", "")
  _ = reopen(folder)
  io.open_to_write("d/log.000000000001").resize(record_bytes)
  expect change_log.read(folder, settings, 0, 0) fails Damage(e) and e == lost_second
}

test "whatever the mark held, once the log is opened, losing a committed record is reported" (
  rubbish: List<u8>,
  is_added_to_mark: Bool,
) {
  folder = open_folder()
  _ = log_of(folder, 2)
  io.save("d/committed", if is_added_to_mark { io.read("d/committed") + rubbish } else { rubbish })
  _ = reopen(folder)
  io.open_to_write("d/log.000000000001").resize(record_bytes)
  expect change_log.read(folder, settings, 0, 0) fails Damage(e) and e == lost_second
}

test "a mark that was emptied by hand doesn't come back with a power failure once it's been used" {
  folder = open_folder()
  _ = log_of(folder, 2)
  unfit = each(Mark { id: some_id, position: 3 }, Mark { id: no_id, position: 2 })
  io.save("d/committed", encode(unfit))
  expect change_log.read(folder, settings, 0, 0) fails Damage { .. }

  io.open_to_write("d/committed").resize(0)
  _ = reopen(folder)
  Disk.restart(each(0..10))
  expect change_log.read(open_folder(), settings, 0, 0).changes == increments(2)
}

test "a mark with a damaged byte isn't believed, and one that can't be read is an error" {
  folder = open_folder()
  _ = log_of(folder, 2)
  var mark = io.read("d/committed")
  mark[each(0..16)] ^= 1
  io.save("d/committed", mark)
  expect change_log.read(folder, settings, 0, 0).changes == increments(2)

  Fs.denied = ["d/committed"]
  expect change_log.read(folder, settings, 0, 0) fails io.Error { reason: :denied, .. }
}
