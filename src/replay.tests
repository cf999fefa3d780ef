import ./changes { Half, PhoneNumber }
import ./subscribers { Refusal, Table }
import ./updates { Update }

fn rows_of(pairs: [(PhoneNumber?, Int)]) -> List<Row> {
  pairs.map(((number, counter)) => Row { number, counter })
}

// Two sections of one row each, in a snapshot that began at position 10.
fn image_of(copied_at: [Position], rows: [(PhoneNumber?, Int)]) -> Image {
  Image { start: 10, section_rows: 1, copied_at: copy copied_at, rows: rows_of(rows) }
}

const exchange = Change.swap(Half { id: 0, number: 200 }, Half { id: 1, number: 100 })

test "a swap between the copies of its two sections gets just its missing half" {
  // The snapshot has 100 twice, and only the log knows of 200.
  early_first = replay(image_of([10, 11], [(100, 0), (100, 0)]), [exchange])
  expect early_first.rows == rows_of([(200, 0), (100, 0)])
  expect early_first.missing == [:first_half]

  early_second = replay(image_of([11, 10], [(200, 0), (200, 0)]), [exchange])
  expect early_second.rows == early_first.rows
  expect early_second.missing == [:second_half]
}

test "an increment at the very position of a copy isn't repeated, and the next isn't skipped" {
  log: [Change] = [:increment(1, 5), :increment(1, 7), :increment(0, 1)]
  replayed = replay(image_of([10, 11], [(100, 0), (200, 5)]), log)
  expect replayed.rows == rows_of([(100, 1), (200, 12)])
  expect replayed.missing == [:nothing, :everything, :everything]
}

test "a number that passes from an early section to a late one ends with its last owner" {
  // The snapshot has 100 twice.
  log: [Change] = [:renumber(0, 300), :renumber(1, 100)]
  replayed = replay(image_of([10, 12], [(100, 1), (100, 2)]), log)
  expect replayed.rows == rows_of([(300, 1), (100, 2)])
  expect replayed.missing == [:everything, :nothing]
}

test "a change that can't follow from the snapshot is reported" {
  change = each(
    Change.join(1, 300),
    Change.join(3, 300),
    Change.increment(2, 1),
    Change.increment(1, max_count),
    Change.swap(Half { id: 0, number: 300 }, Half { id: 2, number: 100 }),
    Change.renumber(2, 300),
    Change.leave(2),
    Change.rejoin(each(1, 2), 300),
    Change.move(each(1, 2), 1, 0),
    Change.move(1, 2, 0),
    Change.move(1, 0, 6),
  )
  expect replay(image_of([10, 10], [(100, 0), (200, 5)]), [change]) fails Misfit { position: 11 }
}

test "a swap is completed even though its other side had left by the time they were copied" {
  replayed = replay(image_of([10, 12], [(100, 1), (none, 2)]), [exchange, :leave(1)])
  expect replayed.rows == rows_of([(200, 1), (none, 2)])
  expect replayed.missing == [:first_half, :nothing]
}

test "someone who was copied while they had left is brought back, and then charged" {
  log: [Change] = [:increment(1, 2), :leave(1), :rejoin(1, 300), :increment(1, 5)]
  replayed = replay(image_of([10, 12], [(100, 1), (none, 2)]), log)
  expect replayed.rows == rows_of([(100, 1), (300, 7)])
  expect replayed.missing == [:nothing, :nothing, :everything, :everything]
}

test "a change to someone who has left is reported" {
  left = each(0, 1)
  change = each(
    Change.increment(left, 1),
    exchange,
    Change.renumber(left, 300),
    Change.leave(left),
    Change.move(1, 0, 1),
  )
  expect replay(image_of([10, 10], [(100, 0), (200, 5)]), [:leave(left), change]) fails Misfit {
    position: 12,
  }
}

test "each side of a move is made once, whichever was copied first" {
  (has_debit, has_credit, missing) = each<(Bool, Bool, Missing)>(
    (false, false, :everything),
    (false, true, :first_half),
    (true, false, :second_half),
    (true, true, :nothing),
  )
  image = image_of(
    [if has_debit { 11 } else { 10 }, if has_credit { 11 } else { 10 }],
    [(100, if has_debit { 2 } else { 9 }), (200, if has_credit { 8 } else { 1 })],
  )
  replayed = replay(image, [:move(0, 1, 7)])
  expect replayed.rows == rows_of([(100, 2), (200, 8)])
  expect replayed.missing == [missing]
}

test "a move is completed even though its other side was empty or full, and had left, when copied" {
  emptied = image_of([12, 10], [(none, 0), (200, 0)])
  expect replay(emptied, [:move(0, 1, 7), :leave(0)]).rows == rows_of([(none, 0), (200, 7)])

  filled = image_of([10, 12], [(100, 7), (none, max_count)])
  expect replay(filled, [:move(0, 1, 7), :leave(1)]).rows == rows_of([(100, 0), (none, max_count)])
}

test "a move of 0 is applied if the snapshot is from before it, as an increment of 0 is" {
  log: [Change] = [:move(0, 1, 0), :move(0, 1, 0), :increment(0, 0)]
  expect replay(image_of([11, 11], [(100, 0), (200, 0)]), log).missing
    == [:nothing, :everything, :everything]
}

test "a move that would overflow a counter is reported" {
  image = image_of([10, 10], [(100, 1), (200, max_count)])
  expect replay(image, [:move(0, 1, 1)]) fails Misfit { position: 11 }
}

type Few = Int where 0 <= it < 7

type Step =
  | join
  | increment(Few, Few)
  | swap(Few, Few)
  | renumber(Few, Few)
  | leave(Few)
  | rejoin(Few, Few)
  | move(Few, Few, Few?)  // With no amount, it moves all.
  | copy_section

type Small = Int where 1 <= it <= 3

// `early` joins come after the snapshot's start but are in it, as when it's begun again by a
// restart.
test "wherever the copies fall, replay gives the live table" (
  section_rows: Small,
  early: Small,
  steps: List<Step>,
) {
  var live = Table.new(rows_of([(1, 0), (2, 3), (3, 6), (4, 9)])), log = List<Change>()
  for _ in 1..early { log.push(live.apply(:join(live.rows.size + 1))) }
  total = live.rows.size
  var rows = List<Row>(), copied_at = List<Position>()
  for step in steps + List.filled(total, Step.copy_section) {
    update: Update? = match step {
      :join => :join(live.rows.size + 1)
      :increment(id, amount) => :increment(:id(id), amount)
      :swap(a, b) => :swap(:id(a), :id(b))
      :renumber(id, n) => :renumber(:id(id), n + 1)
      :leave(id) => :leave(:id(id))
      :rejoin(id, n) => :rejoin(:id(id), n + 1)
      :move(from, to, some(amount)) => :move(:id(from), :id(to), :exactly(amount))
      :move(from, to, none) => :move(:id(from), :id(to), :all)
      :copy_section => none
    }

    if update is some(wanted) {
      log.push(live.apply(wanted) catch Refusal(_) { Change.refusal })
    } else if rows.size < total {
      rows.extend(live.rows[rows.size..min(rows.size + section_rows, total)])
      copied_at.push(4 + log.size)
    }
  }

  expect replay(Image { start: 4, section_rows, copied_at, rows }, log).rows == live.rows
}
