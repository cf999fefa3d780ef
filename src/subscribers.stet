// The subscriber table in memory, and the updates that it takes.
import ./changes {
  Change, Count, Half, Id, PhoneNumber, Row, can_follow, is_table_after, max_count,
}

// How a request names a subscriber: by id, or as whoever owns a number just then.
pub type Who = id(Id) | owner(PhoneNumber)

// How much a move takes: so much, or whatever the counter holds just then.
pub type Amount = exactly(Count) | all

// What a client asks for. The table turns it into a Change, which is what the log keeps. That names
// subscribers by id alone, since a number may have another owner in the snapshot.
pub type Update =
  | join(PhoneNumber)
  | increment(Who, Count)
  | swap(Who, Who)
  | renumber(Who, PhoneNumber)
  | leave(Who)
  | rejoin(Who, PhoneNumber)
  | move(from: Who, to: Who, Amount)

pub table Refusal    | message: Str {
  number_taken       | "that number already has an owner"
  unknown_subscriber | "no such subscriber"
  no_owner           | "that number has no owner"
  has_left           | "that subscriber has left"
  has_not_left       | "that subscriber hasn't left"
  counter_full       | "the counter would overflow"
  swap_with_self     | "a swap needs two different subscribers"
  move_to_self       | "a move needs two different subscribers"
  counter_too_small  | "the counter is too small"
}

pub data SharedNumber { number: PhoneNumber, first: Id, second: Id }

pub spec fn has_one_owner_each(rows: [Row]) -> Bool {
  every a in 0..rows.size {
    every b in 0..rows.size {
      if a != b and rows[a].number is not none { rows[a].number != rows[b].number }
    }
  }
}

pub type Table { pub readonly rows: List<Row>, owners: Map<PhoneNumber, Id> }
  claim has_one_owner_each(@rows)
  claim every id in 0..@rows.size {
    if @rows[id].number is some(number) { @owners.get(number) == id }
  }

  claim every number, id in @owners { id < @rows.size and @rows[id].number == number }
  claim @owners.size == @rows.count(row => row.number is not none)

// Verifies that each number has one owner.
pub fn Table.new(take rows: List<Row>) -> Table {
  claim succeeds == has_one_owner_each(old rows)
  claim if succeeds { result.rows == old rows }

  var owners = Map<PhoneNumber, Id>()
  for id, row in rows {
    invariant every number, owner in owners { owner < id and rows[owner].number == number }

    number = row.number else continue
    if owners.get(number) is some(first) { fail SharedNumber { number, first, second: id } }
    owners[number] = id
  }

  Table { rows, owners }
}

// How many subscribers haven't left.
pub fn Table.current_count(self) -> Size { @owners.size }

pub fn Table.find(self, who: Who) -> Id {
  claim succeeds == (id_of(@rows, who) is not none)
  claim if succeeds { result < @rows.size and id_of(@rows, who) == result }

  match who {
    :id(id) => if id < @rows.size { id } else { fail Refusal.unknown_subscriber }
    :owner(number) => @owners.get(number) else fail Refusal.no_owner
  }
}

// Finds someone who hasn't left, and their number.
fn Table.find_current(self, who: Who) -> (Id, PhoneNumber) {
  id = @find(who)
  (id, @rows[id].number else fail Refusal.has_left)
}

fn Table.check_free(self, number: PhoneNumber) {
  if @owners.has(number) { fail Refusal.number_taken }
}

// Frees any number that the subscriber had. Only this and `swap_numbers` change who owns a number,
// and each keeps the index in step with the rows. It's inline so that each caller keeps just the
// steps that it needs.
inline fn Table.set_number(edit self, id: Id, number: PhoneNumber?) {
  proved require id < @rows.size
  proved require if number is some(wanted) { not @owners.has(wanted) }

  if @rows[id].number is some(freed) { @owners.swap_remove(freed) }
  @rows[id].number = number
  if number is some(taken) { @owners[taken] = id }
}

// Both numbers stay in the index, which is quicker than freeing them and giving them out again.
fn Table.swap_numbers(edit self, a: Id, b: Id) {
  proved require a < @rows.size and b < @rows.size

  (@rows[a].number, @rows[b].number) = (@rows[b].number, @rows[a].number)
  if @rows[a].number is some(number) { @owners[number] = a }
  if @rows[b].number is some(number) { @owners[number] = b }
}

// Makes the update, and returns the change to log.
pub fn Table.apply(edit self, update: Update) -> Change {
  claim succeeds == match update {
    :join(number) => is_free(old @rows, number)
    :increment(who, amount) => row_of(old @rows, who) is some(row)
      and row.number is not none
      and row.counter + amount <= max_count
    :swap(a, b) => is_current(old @rows, a)
      and is_current(old @rows, b)
      and id_of(old @rows, a) != id_of(old @rows, b)
    :renumber(who, number) => is_current(old @rows, who) and is_free(old @rows, number)
    :leave(who) => is_current(old @rows, who)
    :rejoin(who, number) => is_former(old @rows, who) and is_free(old @rows, number)
    :move(from, to, amount) => row_of(old @rows, from) is some(giver)
      and row_of(old @rows, to) is some(taker)
      and giver.number is not none
      and taker.number is not none
      and id_of(old @rows, from) != id_of(old @rows, to)
      and count_of(amount, giver) <= giver.counter
      and taker.counter + count_of(amount, giver) <= max_count
  }

  claim if fails { @rows == old @rows }

  // The change is the one that was asked for, and the table has had exactly that change.
  claim if succeeds { is_change_for(result, update, old @rows) }
  claim if succeeds { is_table_after(@rows, old @rows, [result]) }
  claim every base: [Row] {
    every log: [Change] {
      if succeeds and is_table_after(old @rows, base, log) {
        can_follow(base, log, result) and is_table_after(@rows, base, log + [result])
      }
    }
  }

  // A charge by number goes to that number's owner, once, and to nobody else.
  claim if succeeds and update is :increment(:owner(number), amount) {
    every id, row in old @rows {
      @rows[id].counter == row.counter + if row.number == number { amount } else { 0 }
    }
  }

  // What one counter loses by a move, the other gains. No third counter changes, nor any number.
  claim if succeeds and result is :move(from, to, amount) {
    @rows.size == old @rows.size
      and @rows[from].counter == old @rows[from].counter - amount
      and @rows[to].counter == old @rows[to].counter + amount
      and every id, row in old @rows {
        @rows[id].number == row.number and (id == from or id == to or @rows[id] == row)
      }
  }

  // A move neither makes nor loses anything, and `all` leaves nothing behind.
  claim if update is :move(_, _, _) {
    @rows.sum(row => row.counter) == (old @rows).sum(row => row.counter)
  }

  claim if succeeds and update is :move(from, _, :all) { row_of(@rows, from)?.counter == 0 }

  // No id is given out again. Someone who has left stays just as they were until they rejoin.
  claim @rows.size >= old @rows.size
  claim if succeeds and result is :join(id, _) { id >= old @rows.size }
  claim every id, row in old @rows {
    if row.number is none {
      @rows[id].counter == row.counter
        and (@rows[id].number is none or (update is :rejoin(:id(named), _) and named == id))
    }
  }

  // A number that's given up is free at once, and stays free until an update asks for it.
  claim if succeeds and update is :leave(who) | :renumber(who, _) {
    row_of(old @rows, who)?.number is some(freed) and is_free(@rows, freed)
  }

  claim every number: PhoneNumber {
    if is_free(old @rows, number) and not is_free(@rows, number) {
      update is :join(wanted) | :renumber(_, wanted) | :rejoin(_, wanted) and wanted == number
    }
  }

  match update {
    :join(number) => {
      @check_free(number)
      id = @rows.size
      @rows.push(Row { number: none, counter: 0 })
      @set_number(id, number)
      :join(id, number)
    }
    :increment(who, amount) => {
      (id, _) = @find_current(who)
      if amount > max_count - @rows[id].counter { fail Refusal.counter_full }
      @rows[id].counter += amount
      :increment(id, amount)
    }
    :swap(one, other) => {
      (a, number_of_a) = @find_current(one)
      (b, number_of_b) = @find_current(other)
      if a == b { fail Refusal.swap_with_self }
      @swap_numbers(a, b)
      :swap(Half { id: a, number: number_of_b }, Half { id: b, number: number_of_a })
    }
    :renumber(who, number) => {
      (id, _) = @find_current(who)
      @check_free(number)
      @set_number(id, number)
      :renumber(id, number)
    }
    :leave(who) => {
      (id, _) = @find_current(who)
      @set_number(id, none)
      :leave(id)
    }
    :rejoin(who, number) => {
      id = @find(who)
      if @rows[id].number is not none { fail Refusal.has_not_left }
      @check_free(number)
      @set_number(id, number)
      :rejoin(id, number)
    }
    :move(giver, taker, wanted) => {
      (from, _) = @find_current(giver)
      (to, _) = @find_current(taker)
      if from == to { fail Refusal.move_to_self }
      amount = match wanted {
        :exactly(count) => count
        :all => @rows[from].counter
      }

      if amount > @rows[from].counter { fail Refusal.counter_too_small }
      if amount > max_count - @rows[to].counter { fail Refusal.counter_full }
      @rows[from].counter -= amount
      @rows[to].counter += amount
      :move(from, to, amount)
    }
  }
}

// Whom a request names, going by the rows alone and not the index.
spec fn id_of(rows: [Row], who: Who) -> Int? {
  match who {
    :id(id) => if id < rows.size { id } else { none }
    :owner(number) => rows.find_where(row => row.number == number)
  }
}

spec fn row_of(rows: [Row], who: Who) -> Row? { rows.get(try id_of(rows, who)) }

spec fn count_of(amount: Amount, giver: Row) -> Int {
  if amount is :exactly(count) { count } else { giver.counter }
}

spec fn is_current(rows: [Row], who: Who) -> Bool {
  row_of(rows, who) is some(row) and row.number is not none
}

spec fn is_former(rows: [Row], who: Who) -> Bool {
  row_of(rows, who) is some(row) and row.number is none
}

spec fn is_free(rows: [Row], number: PhoneNumber) -> Bool {
  every row in rows { row.number != number }
}

pub spec fn is_change_for(change: Change, update: Update, rows: [Row]) -> Bool {
  match update {
    :join(number) => change is :join(id, given) and id == rows.size and given == number
    :increment(who, amount) =>
      change is :increment(id, added) and id_of(rows, who) == id and added == amount
    :swap(a, b) => change is :swap(first, second)
      and id_of(rows, a) == first.id
      and row_of(rows, a)?.number == second.number
      and id_of(rows, b) == second.id
      and row_of(rows, b)?.number == first.number
    :renumber(who, number) =>
      change is :renumber(id, given) and id_of(rows, who) == id and given == number
    :leave(who) => change is :leave(id) and id_of(rows, who) == id
    :rejoin(who, number) =>
      change is :rejoin(id, given) and id_of(rows, who) == id and given == number
    :move(giver, taker, amount) => change is :move(from, to, moved)
      and id_of(rows, giver) == from
      and id_of(rows, taker) == to
      and moved == count_of(amount, rows[from])
  }
}
