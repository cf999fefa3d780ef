// Turns a snapshot whose sections were copied at different times into the table at the log's end.
import ./changes {
  Change, Count, Id, Position, Row, is_possible, never_shrinks, is_row_after, is_table_after,
  max_count, size_after,
}

pub type SectionRows = Int where 1 <= it <= 1 << 56  // As many as a list can hold.

// A snapshot in memory. It began when the table was at `start`, and section s was copied when the
// table was at `copied_at[s]`. As a whole it may be a table that never existed: a number can appear
// in it twice, or not at all.
pub data Image {
  start: Position,
  section_rows: SectionRows,
  copied_at: List<Position>,
  rows: List<Row>,
} where rows.size <= copied_at.size * section_rows

// What the replay did with a change. A refusal leaves it nothing to do, and so is already there.
// Only a swap's halves are told apart: a move is applied if either of its sides was missing.
pub type Outcome = applied | already_there | first_half_applied | second_half_applied

pub data Replayed { rows: List<Row>, outcomes: List<Outcome> }

// The change at this position can't follow from the snapshot and the changes before it.
pub data Misfit { position: Position }

// The table was `base` at the image's start, `log` has every change since, and each row of the
// image is that row as it stood when its section was copied.
pub spec fn is_snapshot_of(image: Image, base: [Row], log: [Change]) -> Bool {
  base.size <= image.rows.size <= size_after(base, log) and every id in 0..image.rows.size {
    seen = image.copied_at[id / image.section_rows] - image.start
    0 <= seen <= log.size
      and id < size_after(base, log[..seen])
      and is_row_after(image.rows[id], base, log[..seen], id)
  }
}

// `log` begins with the change at position `image.start + 1`.
pub fn replay(image: Image, log: [Change]) -> Replayed {
  claim every base: [Row] {
    if succeeds and is_snapshot_of(image, base, log) { is_table_after(result.rows, base, log) }
  }

  // A true snapshot and its log are never turned down.
  claim every base: [Row] {
    if is_snapshot_of(image, base, log) and is_possible(base, log) { succeeds }
  }

  var rows = copy image.rows, outcomes = List<Outcome>()
  for done, change in log {
    invariant every base: [Row] {
      if is_snapshot_of(image, base, log) { has_caught_up(rows, image, base, log, done) }
    }

    // So whoever is in a section that was copied earlier can't be the one who joins now.
    prove every base: [Row] {
      every seen in 0..=done {
        size_after(base, log[..seen]) <= size_after(base, log[..done])
      }
    } by {
      never_shrinks(base, log, done)  // Even those who leave keep their rows.
    }

    outcomes.push(apply_missing(edit rows, image, image.start + done + 1, change))
  }

  Replayed { rows, outcomes }
}

// Each row has had the first `done` changes, and any more that its section was copied with.
spec fn has_caught_up(rows: [Row], image: Image, base: [Row], log: [Change], done: Int) -> Bool {
  0 <= done <= log.size
    and rows.size == max(image.rows.size, size_after(base, log[..done]))
    and every id in 0..rows.size {
      seen = max(done, image.position_of(id) - image.start)
      seen <= log.size and is_row_after(rows[id], base, log[..seen], id)
    }
}

// The snapshot has this subscriber's changes up to this position, and none after it. It has none at
// all for someone who joined too late to be in it.
fn Image.position_of(self, id: Id) -> Position {
  if id < @rows.size { @copied_at[id / @section_rows] } else { @start }
}

fn apply_missing(
  edit rows: List<Row>,
  image: Image,
  position: Position,
  change: Change,
) -> Outcome {
  match change {
    :join(id, number) => {
      if position <= image.position_of(id) { return :already_there }
      if id != rows.size { fail Misfit { position } }
      rows.push(Row { number, counter: 0 })
      :applied
    }
    :increment(id, amount) => {
      if position <= image.position_of(id) { return :already_there }
      add_to_counter(edit rows, id, amount, position)
      :applied
    }
    :swap(first, second) => {
      if first.id >= rows.size or second.id >= rows.size { fail Misfit { position } }
      lacks_first = position > image.position_of(first.id)
      lacks_second = position > image.position_of(second.id)

      // A side that has its half already may have left since.
      if lacks_first and not has_number(rows, first.id) { fail Misfit { position } }
      if lacks_second and not has_number(rows, second.id) { fail Misfit { position } }
      if lacks_first { rows[first.id].number = first.number }
      if lacks_second { rows[second.id].number = second.number }
      swap_outcome(lacks_first, lacks_second)
    }
    :renumber(id, number) => {
      if position <= image.position_of(id) { return :already_there }
      if not has_number(rows, id) { fail Misfit { position } }
      rows[id].number = number
      :applied
    }
    :leave(id) => {
      if position <= image.position_of(id) { return :already_there }
      if not has_number(rows, id) { fail Misfit { position } }
      rows[id].number = none
      :applied
    }
    :rejoin(id, number) => {
      if position <= image.position_of(id) { return :already_there }
      if id >= rows.size or has_number(rows, id) { fail Misfit { position } }
      rows[id].number = number
      :applied
    }
    :move(from, to, amount) => {
      if from == to { fail Misfit { position } }
      lacks_debit = position > image.position_of(from)
      lacks_credit = position > image.position_of(to)

      // A side that has its half already may hold anything by now, or have left.
      if lacks_debit {
        if not has_number(rows, from) or amount > rows[from].counter { fail Misfit { position } }
        rows[from].counter -= amount
      }

      if lacks_credit { add_to_counter(edit rows, to, amount, position) }
      if lacks_debit or lacks_credit { :applied } else { :already_there }
    }
    :refusal => :already_there
  }
}

fn add_to_counter(edit rows: [Row], id: Id, amount: Count, position: Position) {
  if not has_number(rows, id) or amount > max_count - rows[id].counter { fail Misfit { position } }
  rows[id].counter += amount
}

fn has_number(rows: [Row], id: Id) -> Bool { id < rows.size and rows[id].number is not none }

table swap_outcome(lacks_first: Bool, lacks_second: Bool) -> Outcome {
  true  | true  => :applied
  true  | false => :first_half_applied
  false | true  => :second_half_applied
  false | false => :already_there
}
