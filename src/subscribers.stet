// The subscriber table in memory, and the updates that it takes.
import ./changes {
  Change, Count, Half, Id, PhoneNumber, Row, can_follow, is_table_after, max_count,
}

// What a client asks for. The table turns it into a Change, which is what the log keeps.
pub type Update =
  | join(PhoneNumber)
  | increment(Id, Count)
  | swap(Id, Id)
  | renumber(Id, PhoneNumber)
  | leave(Id)
  | rejoin(Id, PhoneNumber)

pub table Refusal    | message: Str {
  number_taken       | "that number already has an owner"
  unknown_subscriber | "no such subscriber"
  has_left           | "that subscriber has left"
  has_not_left       | "that subscriber hasn't left"
  counter_full       | "the counter would overflow"
  same_subscriber    | "a swap needs two different subscribers"
}

pub data SharedNumber { number: PhoneNumber, first: Id, second: Id }

pub spec fn has_one_owner_each(rows: [Row]) -> Bool {
  every a in 0..rows.size {
    every b in 0..rows.size {
      if a != b and rows[a].number is not none { rows[a].number != rows[b].number }
    }
  }
}

pub type Table { pub readonly rows: List<Row>, owners: Map<PhoneNumber, Id> }
  claim has_one_owner_each(@rows)
  claim every id in 0..@rows.size {
    if @rows[id].number is some(number) { @owners.get(number) == id }
  }

  claim every number, id in @owners { id < @rows.size and @rows[id].number == number }

// Verifies that each number has one owner.
pub fn Table.new(take rows: List<Row>) -> Table {
  claim succeeds == has_one_owner_each(old rows)
  claim if succeeds { result.rows == old rows }

  var owners = Map<PhoneNumber, Id>()
  for id, row in rows {
    invariant every number, owner in owners { owner < id and rows[owner].number == number }

    number = row.number else continue
    if owners.get(number) is some(first) { fail SharedNumber { number, first, second: id } }
    owners[number] = id
  }

  Table { rows, owners }
}

// How many subscribers haven't left.
pub fn Table.current_count(self) -> Size { @owners.size }

fn Table.number_of(self, id: Id) -> PhoneNumber {
  row = @rows.get(id) else fail Refusal.unknown_subscriber
  row.number else fail Refusal.has_left
}

fn Table.check_free(self, number: PhoneNumber) {
  if @owners.has(number) { fail Refusal.number_taken }
}

// Makes the update, and returns the change to log.
pub fn Table.apply(edit self, update: Update) -> Change {
  claim succeeds == match update {
    :join(number) => is_free(old @rows, number)
    :increment(id, amount) =>
      is_current(old @rows, id) and (old @rows)[id].counter + amount <= max_count
    :swap(a, b) => a != b and is_current(old @rows, a) and is_current(old @rows, b)
    :renumber(id, number) => is_current(old @rows, id) and is_free(old @rows, number)
    :leave(id) => is_current(old @rows, id)
    :rejoin(id, number) => is_former(old @rows, id) and is_free(old @rows, number)
  }

  claim if fails { @rows == old @rows }

  // The change is the one that was asked for, and the table has had exactly that change.
  claim if succeeds { is_change_for(result, update, old @rows) }
  claim if succeeds { is_table_after(@rows, old @rows, [result]) }
  claim every base: [Row] {
    every log: [Change] {
      if succeeds and is_table_after(old @rows, base, log) {
        can_follow(base, log, result) and is_table_after(@rows, base, log + [result])
      }
    }
  }

  match update {
    :join(number) => {
      @check_free(number)
      id = @rows.size
      @rows.push(Row { number, counter: 0 })
      @owners[number] = id
      :join(id, number)
    }
    :increment(id, amount) => {
      _ = @number_of(id)
      if amount > max_count - @rows[id].counter { fail Refusal.counter_full }
      @rows[id].counter += amount
      :increment(id, amount)
    }
    :swap(a, b) => {
      second = Half { id: b, number: @number_of(a) }
      first = Half { id: a, number: @number_of(b) }
      if a == b { fail Refusal.same_subscriber }
      @rows[a].number = first.number
      @rows[b].number = second.number
      @owners[first.number] = a
      @owners[second.number] = b
      :swap(first, second)
    }
    :renumber(id, number) => {
      freed = @number_of(id)
      @check_free(number)
      @rows[id].number = number
      @owners.swap_remove(freed)
      @owners[number] = id
      :renumber(id, number)
    }
    :leave(id) => {
      freed = @number_of(id)
      @rows[id].number = none
      @owners.swap_remove(freed)
      :leave(id)
    }
    :rejoin(id, number) => {
      if id >= @rows.size { fail Refusal.unknown_subscriber }
      if @rows[id].number is not none { fail Refusal.has_not_left }
      @check_free(number)
      @rows[id].number = number
      @owners[number] = id
      :rejoin(id, number)
    }
  }
}

spec fn is_current(rows: [Row], id: Id) -> Bool { id < rows.size and rows[id].number is not none }

spec fn is_former(rows: [Row], id: Id) -> Bool { id < rows.size and rows[id].number is none }

spec fn is_free(rows: [Row], number: PhoneNumber) -> Bool {
  every row in rows { row.number != number }
}

pub spec fn is_change_for(change: Change, update: Update, rows: [Row]) -> Bool {
  match update {
    :join(number) => change is :join(id, given) and id == rows.size and given == number
    :increment(id, amount) => change == :increment(id, amount)
    :swap(a, b) => change is :swap(first, second)
      and a < rows.size
      and first.id == a
      and second.number == rows[a].number
      and b < rows.size
      and second.id == b
      and first.number == rows[b].number
    :renumber(id, number) => change == :renumber(id, number)
    :leave(id) => change == :leave(id)
    :rejoin(id, number) => change == :rejoin(id, number)
  }
}
