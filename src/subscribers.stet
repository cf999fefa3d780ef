// The subscriber table in memory, and the updates that it takes.
import ./changes {
  Change, Count, Half, Id, PhoneNumber, Row, can_follow, is_table_after, max_count,
}

// What a client asks for. The table turns it into a Change, which is what the log keeps.
pub type Update =
  | join(PhoneNumber)
  | increment(Id, Count)
  | swap(Id, Id)
  | renumber(Id, PhoneNumber)

pub table Refusal    | message: Str {
  number_taken       | "that number already has an owner"
  unknown_subscriber | "no such subscriber"
  counter_full       | "the counter would overflow"
  same_subscriber    | "a swap needs two different subscribers"
}

pub data SharedNumber { number: PhoneNumber, first: Id, second: Id }

pub spec fn has_one_owner_each(rows: [Row]) -> Bool {
  every a in 0..rows.size {
    every b in 0..rows.size {
      if a != b { rows[a].number != rows[b].number }
    }
  }
}

pub type Table { pub readonly rows: List<Row>, owners: Map<PhoneNumber, Id> }
  claim has_one_owner_each(@rows)
  claim every id in 0..@rows.size { @owners.get(@rows[id].number) == id }
  claim every number, id in @owners { id < @rows.size and @rows[id].number == number }

// Verifies that each number has one owner.
pub fn Table.new(take rows: List<Row>) -> Table {
  claim succeeds == has_one_owner_each(old rows)
  claim if succeeds { result.rows == old rows }

  var owners = Map<PhoneNumber, Id>()
  for id, row in rows {
    invariant every number, owner in owners { owner < id and rows[owner].number == number }

    if owners.get(row.number) is some(first) {
      fail SharedNumber { number: row.number, first, second: id }
    }

    owners[row.number] = id
  }

  Table { rows, owners }
}

pub fn Table.refusal(self, update: Update) -> Refusal? {
  match update {
    :join(number) if @owners.has(number) => :number_taken
    :increment(id, _) if id >= @rows.size => :unknown_subscriber
    :increment(id, amount) if amount > max_count - @rows[id].counter => :counter_full
    :swap(a, b) if a >= @rows.size or b >= @rows.size => :unknown_subscriber
    :swap(a, b) if a == b => :same_subscriber
    :renumber(id, _) if id >= @rows.size => :unknown_subscriber
    :renumber(_, number) if @owners.has(number) => :number_taken
    else => none
  }
}

// Makes the update, and returns the change to log.
pub fn Table.apply(edit self, update: Update) -> Change {
  claim succeeds == match update {
    :join(number) => every row in old @rows { row.number != number }
    :increment(id, amount) => id < old @rows.size and (old @rows)[id].counter + amount <= max_count
    :swap(a, b) => a != b and a < old @rows.size and b < old @rows.size
    :renumber(id, number) => id < old @rows.size and every row in old @rows { row.number != number }
  }

  claim if fails { @rows == old @rows }

  // The change is the one that was asked for, and the table has had exactly that change.
  claim if succeeds { is_change_for(result, update, old @rows) }
  claim if succeeds { is_table_after(@rows, old @rows, [result]) }
  claim every base: [Row] {
    every log: [Change] {
      if succeeds and is_table_after(old @rows, base, log) {
        can_follow(base, log, result) and is_table_after(@rows, base, log + [result])
      }
    }
  }

  if @refusal(update) is some(reason) { fail reason }
  match update {
    :join(number) => {
      id = @rows.size
      @rows.push(Row { number, counter: 0 })
      @owners[number] = id
      :join(id, number)
    }
    :increment(id, amount) => {
      @rows[id].counter += amount
      :increment(id, amount)
    }
    :swap(a, b) => {
      first = Half { id: a, number: @rows[b].number }
      second = Half { id: b, number: @rows[a].number }
      @rows[a].number = first.number
      @rows[b].number = second.number
      @owners[first.number] = a
      @owners[second.number] = b
      :swap(first, second)
    }
    :renumber(id, number) => {
      @owners.swap_remove(@rows[id].number)
      @rows[id].number = number
      @owners[number] = id
      :renumber(id, number)
    }
  }
}

pub spec fn is_change_for(change: Change, update: Update, rows: [Row]) -> Bool {
  match update {
    :join(number) => change is :join(id, given) and id == rows.size and given == number
    :increment(id, amount) => change == :increment(id, amount)
    :swap(a, b) => change is :swap(first, second)
      and a < rows.size
      and first.id == a
      and second.number == rows[a].number
      and b < rows.size
      and second.id == b
      and first.number == rows[b].number
    :renumber(id, number) => change == :renumber(id, number)
  }
}
