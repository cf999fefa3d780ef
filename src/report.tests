import io
import system { FakeDisk }
import ./pacing { Budget }
import ./snapshot { Settings }
import ./store
import ./table_id { TableId }

with Fs, Disk, FileInfo, FileControl = FakeDisk.new()

const some_id = TableId { value: 7 }

test "refusals are counted with commas, and listed in their places" {
  folder = io.Folder.open_or_create("d")
  store.create(folder, Settings { id: some_id, budget: Budget { bytes: 1 << 20 }, section_rows: 1 })
  var open = store.open(folder, recovery.recover(folder))
  open.log_refusal()
  _ = open.update(:join(11))
  for _ in 0..1000 { open.log_refusal() }
  open.commit()

  recovered = recovery.recover(folder)
  expect summary(recovered) == """
    snapshot: empty
    log: 1,002 records after position 0, 0 torn bytes dropped
    joins: 1 applied, 0 already there
    increments: 0 applied, 0 already there
    swaps: 0 applied, 0 completed, 0 already there
    refusals: 1,001
    verified: 1 subscriber, and each number has one owner
    recovered to position 1002
    """

  var listed = List<u8>()
  details(recovered, line => listed.extend(line))
  expect listed.starts_with("record 1: refused\nrecord 2 (join +11): applied\nrecord 3: refused\n")
}

test "renumbers are counted and listed, and come before the refusals" {
  folder = io.Folder.open_or_create("d")
  store.create(folder, Settings { id: some_id, budget: Budget { bytes: 1 << 20 }, section_rows: 1 })
  var open = store.open(folder, recovery.recover(folder))
  _ = open.update(:join(11))
  _ = open.update(:renumber(:id(0), 22))
  open.log_refusal()
  open.commit()

  recovered = recovery.recover(folder)
  expect summary(recovered).lines()[4..7] == [
    "swaps: 0 applied, 0 completed, 0 already there",
    "renumbers: 1 applied, 0 already there",
    "refusals: 1",
  ]

  var listed = List<u8>()
  details(recovered, line => listed.extend(line))
  expect listed.contains("\nrecord 2 (renumber 0 +22): applied\n")
}

test "those who have left are counted apart from those who are verified, with commas" {
  folder = io.Folder.open_or_create("d")
  store.create(folder, Settings { id: some_id, budget: Budget { bytes: 1 << 20 }, section_rows: 1 })
  var open = store.open(folder, recovery.recover(folder))
  for number in 1..=1001 { _ = open.update(:join(number)) }
  for id in 0..1000 { _ = open.update(:leave(:id(id))) }
  open.commit()

  expect summary(recovery.recover(folder)).lines()[4..] == [
    "swaps: 0 applied, 0 completed, 0 already there",
    "leaves: 1,000 applied, 0 already there",
    "verified: 1 subscriber, and each number has one owner",
    "former subscribers: 1,000",
    "recovered to position 2001",
  ]
}

test "moves are counted and listed, and come between the rejoins and the refusals" {
  folder = io.Folder.open_or_create("d")
  store.create(folder, Settings { id: some_id, budget: Budget { bytes: 1 << 20 }, section_rows: 1 })
  var log = store.repair(folder, recovery.recover(folder))
  earlier: [Change] = [:join(0, 11), :join(1, 22), :leave(1), :rejoin(1, 22), :increment(1, 5000)]
  for change in earlier + [Change.refusal, Change.move(1, 0, 2700)] { log.add(change) }
  log.commit()

  recovered = recovery.recover(folder)
  expect summary(recovered).lines()[6..9]
    == ["rejoins: 1 applied, 0 already there", "moves: 1 applied, 0 already there", "refusals: 1"]

  var listed = List<u8>()
  details(recovered, line => listed.extend(line))
  expect listed.ends_with("\nrecord 7 (move 1 0 2700): applied\n")
}
