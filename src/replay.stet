// Turns a snapshot whose sections were copied at different times into the table at the log's end.
import ./changes {
  Change, Count, Id, PhoneNumber, Position, Row, is_possible, never_shrinks, is_row_after,
  is_table_after, max_count, size_after,
}

pub type SectionRows = Int where 1 <= it <= 1 << 56  // As many as a list can hold.

// A snapshot in memory. It began when the table was at `start`, and section s was copied when the
// table was at `copied_at[s]`. As a whole it may be a table that never existed: a number can appear
// in it twice, or not at all.
pub data Image {
  start: Position,
  section_rows: SectionRows,
  copied_at: List<Position>,
  rows: List<Row>,
} where rows.size <= copied_at.size * section_rows

// How much of a change the snapshot lacked, which is what the replay applied. A swap and a move
// have a half for each subscriber, in the order that they name them.
pub type Missing = nothing | first_half | second_half | everything

pub data Replayed { rows: List<Row>, missing: List<Missing> }

// The change at this position can't follow from the snapshot and the changes before it.
pub data Misfit { position: Position }

// The table was `base` at the image's start, `log` has every change since, and each row of the
// image is that row as it stood when its section was copied.
pub spec fn is_snapshot_of(image: Image, base: [Row], log: [Change]) -> Bool {
  base.size <= image.rows.size <= size_after(base, log) and every id in 0..image.rows.size {
    seen = image.copied_at[id / image.section_rows] - image.start
    0 <= seen <= log.size
      and id < size_after(base, log[..seen])
      and is_row_after(image.rows[id], base, log[..seen], id)
  }
}

// `log` begins with the change at position `image.start + 1`.
pub fn replay(image: Image, log: [Change]) -> Replayed {
  claim every base: [Row] {
    if succeeds and is_snapshot_of(image, base, log) { is_table_after(result.rows, base, log) }
  }

  // A true snapshot and its log are never turned down.
  claim every base: [Row] {
    if is_snapshot_of(image, base, log) and is_possible(base, log) { succeeds }
  }

  var rows = copy image.rows, missing = List<Missing>()
  for done, change in log {
    invariant every base: [Row] {
      if is_snapshot_of(image, base, log) { has_caught_up(rows, image, base, log, done) }
    }

    // So whoever is in a section that was copied earlier can't be the one who joins now.
    prove every base: [Row] {
      every seen in 0..=done {
        size_after(base, log[..seen]) <= size_after(base, log[..done])
      }
    } by {
      never_shrinks(base, log, done)  // Even those who leave keep their rows.
    }

    missing.push(apply_missing(edit rows, image, image.start + done + 1, change))
  }

  Replayed { rows, missing }
}

// Each row has had the first `done` changes, and any more that its section was copied with.
spec fn has_caught_up(rows: [Row], image: Image, base: [Row], log: [Change], done: Int) -> Bool {
  0 <= done <= log.size
    and rows.size == max(image.rows.size, size_after(base, log[..done]))
    and every id in 0..rows.size {
      seen = max(done, image.position_of(id) - image.start)
      seen <= log.size and is_row_after(rows[id], base, log[..seen], id)
    }
}

// The snapshot has this subscriber's changes up to this position, and none after it. It has none at
// all for someone who joined too late to be in it.
fn Image.position_of(self, id: Id) -> Position {
  if id < @rows.size { @copied_at[id / @section_rows] } else { @start }
}

// What a change does to one subscriber.
type Effect =
  | join(PhoneNumber)
  | credit(Count)
  | debit(Count)
  | renumber(PhoneNumber)
  | leave
  | rejoin(PhoneNumber)

fn apply_missing(
  edit rows: List<Row>,
  image: Image,
  position: Position,
  change: Change,
) -> Missing {
  match change {
    :join(id, number) => whole(catch_up(edit rows, image, position, id, :join(number)))
    :increment(id, amount) => whole(catch_up(edit rows, image, position, id, :credit(amount)))
    :renumber(id, number) => whole(catch_up(edit rows, image, position, id, :renumber(number)))
    :leave(id) => whole(catch_up(edit rows, image, position, id, :leave))
    :rejoin(id, number) => whole(catch_up(edit rows, image, position, id, :rejoin(number)))
    :swap(first, second) => halves(
      catch_up(edit rows, image, position, first.id, :renumber(first.number)),
      catch_up(edit rows, image, position, second.id, :renumber(second.number)),
    )
    :move(from, to, _) if from == to => fail Misfit { position }
    :move(from, to, amount) => halves(
      catch_up(edit rows, image, position, from, :debit(amount)),
      catch_up(edit rows, image, position, to, :credit(amount)),
    )
    :refusal => :nothing  // It changes nobody, so no snapshot can lack it.
  }
}

// Gives a subscriber the effect if the snapshot lacks it, and returns whether it did. A row that
// has it already isn't looked at, since it may hold anything by now, or have left.
// It's inline so that each call keeps just its own effect's arm, which makes recovery faster.
inline fn catch_up(
  edit rows: List<Row>,
  image: Image,
  position: Position,
  id: Id,
  effect: Effect,
) -> Bool {
  if position <= image.position_of(id) { return false }

  is_current = id < rows.size and rows[id].number is not none
  match effect {
    :join(number) if id == rows.size => rows.push(Row { number, counter: 0 })
    :credit(amount) if is_current and amount <= max_count - rows[id].counter =>
      rows[id].counter += amount
    :debit(amount) if is_current and amount <= rows[id].counter => rows[id].counter -= amount
    :renumber(number) if is_current => rows[id].number = number
    :leave if is_current => rows[id].number = none
    :rejoin(number) if id < rows.size and not is_current => rows[id].number = number
    else => fail Misfit { position }
  }

  true
}

fn whole(was_missing: Bool) -> Missing {
  if was_missing { :everything } else { :nothing }
}

table halves(first_was_missing: Bool, second_was_missing: Bool) -> Missing {
  true  | true  => :everything
  true  | false => :first_half
  false | true  => :second_half
  false | false => :nothing
}
