import ./updates { Amount }

fn two_subscribers() -> Table {
  Table.new([Row { number: 100, counter: 5 }, Row { number: 200, counter: 0 }])
}

test "a swap exchanges numbers, and counters stay with their subscribers" {
  var live = two_subscribers()
  expect live.apply(:swap(:id(0), :id(1)))
    == :swap(Half { id: 0, number: 200 }, Half { id: 1, number: 100 })
  expect live.apply(:increment(:id(0), 2)) == :increment(0, 2)
  expect live.apply(:join(300)) == :join(2, 300)
  expect live.rows.map(row => (row.number, row.counter)) == [(200, 7), (100, 0), (300, 0)]
}

test "an update that can't be made is refused, and changes nothing" {
  var live = two_subscribers()
  expect live.apply(:join(200)) fails Refusal.number_taken
  expect live.apply(:increment(:id(2), 1)) fails Refusal.unknown_subscriber
  expect live.apply(:increment(:id(0), max_count - 4)) fails Refusal.counter_full
  expect live.apply(:swap(:id(0), :id(2))) fails Refusal.unknown_subscriber
  expect live.apply(:swap(:id(1), :id(1))) fails Refusal.swap_with_self
  expect live.apply(:renumber(:id(2), 100)) fails Refusal.unknown_subscriber
  expect live.apply(:renumber(:id(0), each(100, 200))) fails Refusal.number_taken
  expect live.apply(:rejoin(:id(2), 100)) fails Refusal.unknown_subscriber
  expect live.apply(:rejoin(:id(0), each(100, 300))) fails Refusal.has_not_left
  expect live.rows == two_subscribers().rows
}

test "a counter can reach its largest value" {
  var live = two_subscribers()
  _ = live.apply(:increment(:id(0), max_count - 5))
  expect live.rows[0].counter == Int.max_value()
}

test "rows in which a number has two owners aren't a table" {
  rows: List<Row> = [7, 8, 7].map(number => Row { number, counter: 0 })
  expect Table.new(rows) fails SharedNumber { number: 7, first: 0, second: 2 }
}

test "a renumber keeps the counter, and frees the old number at once" {
  var live = two_subscribers()
  expect live.apply(:renumber(:id(0), 300)) == :renumber(0, 300)
  expect live.apply(:join(300)) fails Refusal.number_taken
  expect live.apply(:join(100)) == :join(2, 100)
  expect live.rows.map(row => (row.number, row.counter)) == [(300, 5), (200, 0), (100, 0)]
}

test "someone who leaves keeps their id and counter, and the next to join may have their number" {
  var live = two_subscribers()
  expect live.apply(:leave(:id(0))) == :leave(0)
  expect live.current_count() == 1
  expect live.apply(:join(100)) == :join(2, 100)
  expect live.rows.map(row => (row.number, row.counter)) == [(none, 5), (200, 0), (100, 0)]
}

test "someone who has left is refused for that, before any later reason" {
  var live = two_subscribers()
  _ = live.apply(:leave(:id(0)))
  update = each<Update>(
    :increment(:id(0), 0),
    :increment(:id(0), max_count),
    :swap(:id(0), :id(each(0..3))),
    :swap(:id(1), :id(0)),
    :renumber(:id(0), each(100, 200)),
    :leave(:id(0)),
  )
  expect live.apply(update) fails Refusal.has_left
  expect live.apply(
    each<Update>(:swap(:id(2), :id(0)), :leave(:id(2)))
  ) fails Refusal.unknown_subscriber
  expect live.rows == [Row { number: none, counter: 5 }, Row { number: 200, counter: 0 }]
}

test "those who have left don't share a number" {
  expect Table.new(List.filled(2, Row { number: none, counter: 0 })).current_count() == 0
}

test "someone who rejoins has their id and counter again, and any number that's free" {
  var live = two_subscribers()
  _ = live.apply(:leave(:id(0)))
  expect live.apply(:rejoin(:id(0), 200)) fails Refusal.number_taken
  number = each(100, 300)
  expect live.apply(:rejoin(:id(0), number)) == :rejoin(0, number)
  expect live.apply(:join(number)) fails Refusal.number_taken
  expect live.rows == [Row { number, counter: 5 }, Row { number: 200, counter: 0 }]
}

test "a number stands for whoever owns it just then, and the change names them by id" {
  var live = two_subscribers()
  expect live.apply(:increment(:owner(100), 1)) == :increment(0, 1)
  _ = live.apply(:swap(:owner(100), :owner(200)))
  expect live.apply(:increment(:owner(100), 2)) == :increment(1, 2)
  expect live.apply(:leave(:owner(100))) == :leave(1)
  expect live.apply(:increment(:owner(100), 4)) fails Refusal.no_owner
  expect live.apply(:renumber(:owner(200), 100)) == :renumber(0, 100)
  expect live.find(:owner(200)) fails Refusal.no_owner
  expect live.apply(:swap(:id(0), :owner(100))) fails Refusal.swap_with_self
  expect live.rows == [Row { number: 100, counter: 6 }, Row { number: none, counter: 2 }]
}

test "a move takes from one counter and adds to another, and the change has ids and an amount" {
  var live = two_subscribers()
  expect live.apply(:move(:owner(100), :id(1), :exactly(2))) == :move(0, 1, 2)
  expect live.rows == [Row { number: 100, counter: 3 }, Row { number: 200, counter: 2 }]
  expect live.apply(:move(:id(0), :owner(200), each<Amount>(:all, :exactly(3)))) == :move(0, 1, 3)
  expect live.apply(:move(:id(0), :id(1), each<Amount>(:all, :exactly(0)))) == :move(0, 1, 0)
  expect live.rows == [Row { number: 100, counter: 0 }, Row { number: 200, counter: 5 }]
}

test "a move is refused for the first reason that applies, and changes nothing" {
  rows: List<Row> = [
    Row { number: 100, counter: 5 },
    Row { number: 200, counter: max_count - 4 },
    Row { number: none, counter: 9 },
  ]
  var live = Table.new(rows)
  amount = each<Amount>(:exactly(0), :exactly(max_count), :all)
  expect live.apply(:move(:id(3), :id(2), amount)) fails Refusal.unknown_subscriber
  expect live.apply(:move(:owner(300), :id(3), amount)) fails Refusal.no_owner
  expect live.apply(:move(:id(2), :id(each(0..4)), amount)) fails Refusal.has_left
  expect live.apply(:move(:id(0), :id(2), amount)) fails Refusal.has_left
  expect live.apply(:move(:id(0), :owner(100), amount)) fails Refusal.move_to_self
  expect live.apply(:move(:id(0), :id(1), :exactly(6))) fails Refusal.counter_too_small
  expect live.apply(:move(:id(0), :id(1), :all)) fails Refusal.counter_full
  expect live.rows == rows
}
