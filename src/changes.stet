// What the table holds, what the log holds, and what a run of logged changes means.

// A subscriber's id is their place in the table, counting from 0.
pub type Id = Size

// A change's place among all that were ever committed, counting from 1. A table is "at position n"
// when it has had the first n changes.
pub type Position = Size

// The digits of an international (E.164) number, of which there are at most 15.
pub type PhoneNumber = Int where 1 <= it <= 999_999_999_999_999

pub const max_count = 9_223_372_036_854_775_807
pub type Count = Int where 0 <= it <= max_count

// Someone who has left keeps their row, and has no number.
pub data Row { number: PhoneNumber?, counter: Count }

// One side of a swap, with the number that this subscriber ends up with. The log has to say what
// that is: the other side's section may have been copied later, when it no longer had the number.
pub data Half { id: Id, number: PhoneNumber }

// A move has the amount that was moved, since `from` may have been copied when it held another.
// A refusal changes no subscriber. It's logged so that it keeps its position.
pub type Change =
  | join(id: Id, number: PhoneNumber)
  | increment(id: Id, amount: Count)
  | swap(first: Half, second: Half)
  | renumber(id: Id, number: PhoneNumber)
  | leave(id: Id)
  | rejoin(id: Id, number: PhoneNumber)
  | move(from: Id, to: Id, amount: Count)
  | refusal

// The rest of this file defines the table that `changes` produce, one after another, from `base`.
// The live table and recovery are both proved against it, and neither calls it.

pub spec fn size_after(base: [Row], changes: [Change]) -> Int {
  last = changes.last() else return base.size
  before = size_after(base, changes[..changes.size - 1])
  if last is :join(id, _) { max(before, id + 1) } else { before }
}

pub spec fn number_after(base: [Row], changes: [Change], id: Int) -> PhoneNumber? {
  last = changes.last() else return if 0 <= id < base.size { base[id].number } else { none }
  match last {
    :join(joined, number) if joined == id => number
    :swap(_, second) if second.id == id => second.number
    :swap(first, _) if first.id == id => first.number
    :renumber(renumbered, number) if renumbered == id => number
    :leave(left) if left == id => none
    :rejoin(rejoined, number) if rejoined == id => number
    else => number_after(base, changes[..changes.size - 1], id)
  }
}

pub spec fn counter_after(base: [Row], changes: [Change], id: Int) -> Int {
  last = changes.last() else return if 0 <= id < base.size { base[id].counter } else { 0 }
  before = counter_after(base, changes[..changes.size - 1], id)
  match last {
    :join(joined, _) if joined == id => 0
    :increment(counted, amount) if counted == id => before + amount
    :move(from, _, amount) if from == id => before - amount
    :move(_, to, amount) if to == id => before + amount
    else => before
  }
}

pub spec fn is_row_after(row: Row, base: [Row], changes: [Change], id: Int) -> Bool {
  row.number == number_after(base, changes, id) and row.counter == counter_after(base, changes, id)
}

pub spec fn is_table_after(rows: [Row], base: [Row], changes: [Change]) -> Bool {
  rows.size == size_after(base, changes)
    and every id in 0..rows.size { is_row_after(rows[id], base, changes, id) }
}

// Each change could be made to the table that the ones before it produce.
pub spec fn is_possible(base: [Row], changes: [Change]) -> Bool {
  every done in 0..changes.size { can_follow(base, changes[..done], changes[done]) }
}

pub spec fn can_follow(base: [Row], changes: [Change], next: Change) -> Bool {
  match next {
    :join(id, _) => id == size_after(base, changes)
    :increment(id, amount) =>
      has_number_after(base, changes, id) and counter_after(base, changes, id) + amount <= max_count
    :swap(first, second) =>
      has_number_after(base, changes, first.id) and has_number_after(base, changes, second.id)
    :renumber(id, _) | :leave(id) => has_number_after(base, changes, id)
    :rejoin(id, _) => id < size_after(base, changes) and number_after(base, changes, id) is none
    :move(from, to, amount) => from != to
      and has_number_after(base, changes, from)
      and has_number_after(base, changes, to)
      and counter_after(base, changes, from) >= amount
      and counter_after(base, changes, to) + amount <= max_count
    :refusal => true
  }
}

spec fn has_number_after(base: [Row], changes: [Change], id: Int) -> Bool {
  id < size_after(base, changes) and number_after(base, changes, id) is not none
}

pub proof fn never_shrinks(base: [Row], changes: [Change], done: Int) {
  require 0 <= done <= changes.size
  claim every earlier in 0..=done {
    size_after(base, changes[..earlier]) <= size_after(base, changes[..done])
  }
}

// A row's type only guards against a counter below 0. This shows that no history leads to one.
pub proof fn never_below_zero(base: [Row], changes: [Change]) {
  require is_possible(base, changes)
  claim every id: Id { counter_after(base, changes, id) >= 0 }

  if not changes.is_empty() { never_below_zero(base, changes[..changes.size - 1]) }
}

// It makes no difference whether later changes are made to the table that earlier ones produced, or
// all are made from the start.
pub proof fn carries_on(base: [Row], earlier: [Change], middle: [Row], later: [Change]) {
  require is_possible(base, earlier), is_table_after(middle, base, earlier)
  claim size_after(middle, later) == size_after(base, earlier + later)
  claim every id: Id {
    number_after(middle, later, id) == number_after(base, earlier + later, id)
      and counter_after(middle, later, id) == counter_after(base, earlier + later, id)
  }

  decreases later.size

  if later.is_empty() {
    nobody_is_early(base, earlier)
  } else {
    carries_on(base, earlier, middle, later[..later.size - 1])
  }
}

// No change touches a subscriber who hasn't joined yet.
proof fn nobody_is_early(base: [Row], changes: [Change]) {
  require is_possible(base, changes)
  claim every id: Id {
    if id >= size_after(base, changes) {
      number_after(base, changes, id) is none and counter_after(base, changes, id) == 0
    }
  }

  if not changes.is_empty() { nobody_is_early(base, changes[..changes.size - 1]) }
}
