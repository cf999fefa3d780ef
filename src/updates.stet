// What a client can ask of the table, and the rules that the table is proved to follow.
import ./changes { Change, Count, Id, PhoneNumber, Row, max_count }

// How a request names a subscriber: by id, or as whoever owns a number just then.
pub type Who = id(Id) | owner(PhoneNumber)

// How much a move takes: so much, or whatever the counter holds just then.
pub type Amount = exactly(Count) | all

// What a client asks for. The table turns it into a Change, which is what the log keeps. That names
// subscribers by id alone, since a number may have another owner in the snapshot.
pub type Update =
  | join(PhoneNumber)
  | increment(Who, Count)
  | swap(Who, Who)
  | renumber(Who, PhoneNumber)
  | leave(Who)
  | rejoin(Who, PhoneNumber)
  | move(from: Who, to: Who, Amount)

// The rest of this file is for the claims on Table, and never runs.

// None of NOTES.md's reasons for refusing the update applies.
pub spec fn is_allowed(update: Update, rows: [Row]) -> Bool {
  match update {
    :join(number) => is_free(rows, number)
    :increment(who, amount) => row_of(rows, who) is some(row)
      and row.number is not none
      and row.counter + amount <= max_count
    :swap(a, b) => is_current(rows, a) and is_current(rows, b) and id_of(rows, a) != id_of(rows, b)
    :renumber(who, number) => is_current(rows, who) and is_free(rows, number)
    :leave(who) => is_current(rows, who)
    :rejoin(who, number) => is_former(rows, who) and is_free(rows, number)
    :move(from, to, amount) => row_of(rows, from) is some(giver)
      and row_of(rows, to) is some(taker)
      and giver.number is not none
      and taker.number is not none
      and id_of(rows, from) != id_of(rows, to)
      and count_of(amount, giver) <= giver.counter
      and taker.counter + count_of(amount, giver) <= max_count
  }
}

// The change is the update, with its subscribers and amount worked out. A join gets an unused id.
pub spec fn is_change_for(change: Change, update: Update, rows: [Row]) -> Bool {
  match update {
    :join(number) => change is :join(id, given) and id == rows.size and given == number
    :increment(who, amount) =>
      change is :increment(id, added) and id_of(rows, who) == id and added == amount
    :swap(a, b) => change is :swap(first, second)
      and id_of(rows, a) == first.id
      and row_of(rows, a)?.number == second.number
      and id_of(rows, b) == second.id
      and row_of(rows, b)?.number == first.number
    :renumber(who, number) =>
      change is :renumber(id, given) and id_of(rows, who) == id and given == number
    :leave(who) => change is :leave(id) and id_of(rows, who) == id
    :rejoin(who, number) =>
      change is :rejoin(id, given) and id_of(rows, who) == id and given == number
    :move(giver, taker, amount) => change is :move(from, to, moved)
      and id_of(rows, giver) == from
      and id_of(rows, taker) == to
      and moved == count_of(amount, rows[from])
  }
}

// A charge by number goes to that number's owner, once, and to nobody else.
pub spec fn charge_reaches_just_the_owner(update: Update, earlier: [Row], rows: [Row]) -> Bool {
  :increment(:owner(number), amount) = update else return true
  earlier.size <= rows.size and every id, row in earlier {
    rows[id].counter == row.counter + if row.number == number { amount } else { 0 }
  }
}

// What one counter loses by a move, the other gains. No third counter changes, nor any number. So
// the counters keep their total.
pub spec fn move_only_shifts_its_amount(change: Change, earlier: [Row], rows: [Row]) -> Bool {
  :move(from, to, amount) = change else return true
  rows.size == earlier.size
    and from < rows.size
    and to < rows.size
    and rows[from].counter == earlier[from].counter - amount
    and rows[to].counter == earlier[to].counter + amount
    and every id, row in earlier {
      rows[id].number == row.number and (id == from or id == to or rows[id] == row)
    }
}

pub spec fn move_of_all_leaves_nothing(update: Update, rows: [Row]) -> Bool {
  :move(from, _, :all) = update else return true
  row_of(rows, from)?.counter == 0
}

// Someone who has left keeps their counter, and has no number until they rejoin.
pub spec fn leavers_stay_as_they_were(update: Update, earlier: [Row], rows: [Row]) -> Bool {
  earlier.size <= rows.size and every id, row in earlier {
    if row.number is none {
      rows[id].counter == row.counter
        and (rows[id].number is none or (update is :rejoin(:id(named), _) and named == id))
    }
  }
}

pub spec fn number_given_up_is_free(update: Update, earlier: [Row], rows: [Row]) -> Bool {
  if update is :leave(who) | :renumber(who, _) {
    row_of(earlier, who)?.number is some(freed) and is_free(rows, freed)
  } else {
    true
  }
}

pub spec fn number_is_taken_only_if_asked_for(update: Update, earlier: [Row], rows: [Row]) -> Bool {
  every number: PhoneNumber {
    if is_free(earlier, number) and not is_free(rows, number) {
      update is :join(wanted) | :renumber(_, wanted) | :rejoin(_, wanted) and wanted == number
    }
  }
}

// Whom a request names, going by the rows alone and not the index.
pub spec fn id_of(rows: [Row], who: Who) -> Int? {
  match who {
    :id(id) => if id < rows.size { id } else { none }
    :owner(number) => rows.find_where(row => row.number == number)
  }
}

spec fn row_of(rows: [Row], who: Who) -> Row? { rows.get(try id_of(rows, who)) }

spec fn count_of(amount: Amount, giver: Row) -> Int {
  if amount is :exactly(count) { count } else { giver.counter }
}

spec fn is_current(rows: [Row], who: Who) -> Bool {
  row_of(rows, who) is some(row) and row.number is not none
}

spec fn is_former(rows: [Row], who: Who) -> Bool {
  row_of(rows, who) is some(row) and row.number is none
}

spec fn is_free(rows: [Row], number: PhoneNumber) -> Bool {
  every row in rows { row.number != number }
}
