import system { FakeDisk }
import ./fixtures { new_store, open_folder }
import ./store { Store }

with Fs, Disk, FileInfo, FileControl = FakeDisk.new()

// The budget is so large that no snapshot is taken, and the log has all that `fill` did.
fn recovered_after<E>(fill: fn(edit Store) fails E) -> Recovery {
  folder = open_folder()
  var open = new_store(folder, 1 << 20, 1)
  fill(edit open)
  open.commit()
  recovery.recover(folder)
}

fn details_of(recovered: Recovery) -> List<u8> {
  var listed = List<u8>()
  details(recovered, line => listed.extend(line))
  listed
}

test "refusals are counted with commas, and listed in their places" {
  recovered = recovered_after((edit open) => {
    open.log_refusal()
    _ = open.update(:join(11))
    for _ in 0..1000 { open.log_refusal() }
  })

  expect summary(recovered) == """
    snapshot: empty
    log: 1,002 records after position 0, 0 torn bytes dropped
    joins: 1 applied, 0 already there
    increments: 0 applied, 0 already there
    swaps: 0 applied, 0 completed, 0 already there
    refusals: 1,001
    verified: 1 subscriber, and each number has one owner
    recovered to position 1002
    """

  expect details_of(recovered)
    .starts_with("record 1: refused\nrecord 2 (join +11): applied\nrecord 3: refused\n")
}

test "renumbers are counted and listed, and come before the refusals" {
  recovered = recovered_after((edit open) => {
    _ = open.update(:join(11))
    _ = open.update(:renumber(:id(0), 22))
    open.log_refusal()
  })

  expect summary(recovered).lines()[4..7] == [
    "swaps: 0 applied, 0 completed, 0 already there",
    "renumbers: 1 applied, 0 already there",
    "refusals: 1",
  ]

  expect details_of(recovered).contains("\nrecord 2 (renumber 0 +22): applied\n")
}

test "those who have left are counted apart from those who are verified, with commas" {
  recovered = recovered_after((edit open) => {
    for number in 1..=1001 { _ = open.update(:join(number)) }
    for id in 0..1000 { _ = open.update(:leave(:id(id))) }
  })

  expect summary(recovered).lines()[4..] == [
    "swaps: 0 applied, 0 completed, 0 already there",
    "leaves: 1,000 applied, 0 already there",
    "verified: 1 subscriber, and each number has one owner",
    "former subscribers: 1,000",
    "recovered to position 2001",
  ]
}

test "moves are counted and listed, and come between the rejoins and the refusals" {
  recovered = recovered_after((edit open) => {
    for number in [11, 22] { _ = open.update(:join(number)) }
    _ = open.update(:leave(:id(1)))
    _ = open.update(:rejoin(:id(1), 22))
    _ = open.update(:increment(:id(1), 5000))
    open.log_refusal()
    _ = open.update(:move(:id(1), :id(0), :exactly(2700)))
  })

  expect summary(recovered).lines()[6..9]
    == ["rejoins: 1 applied, 0 already there", "moves: 1 applied, 0 already there", "refusals: 1"]

  expect details_of(recovered).ends_with("\nrecord 7 (move 1 0 2700): applied\n")
}
