// The subscriber table in memory. updates.stet defines the rules that its claims name.
import ./changes {
  Change, Count, Half, Id, PhoneNumber, Row, can_follow, is_table_after, max_count,
}
import ./updates {
  Update, Who, charge_reaches_just_the_owner, id_of, is_allowed, is_change_for,
  leavers_stay_as_they_were, move_of_all_leaves_nothing, move_only_shifts_its_amount,
  number_given_up_is_free, number_is_taken_only_if_asked_for,
}

pub table Refusal    | message: Str {
  number_taken       | "that number already has an owner"
  unknown_subscriber | "no such subscriber"
  no_owner           | "that number has no owner"
  has_left           | "that subscriber has left"
  has_not_left       | "that subscriber hasn't left"
  counter_full       | "the counter would overflow"
  swap_with_self     | "a swap needs two different subscribers"
  move_to_self       | "a move needs two different subscribers"
  counter_too_small  | "the counter is too small"
}

pub data SharedNumber { number: PhoneNumber, first: Id, second: Id }

pub spec fn has_one_owner_each(rows: [Row]) -> Bool {
  every a in 0..rows.size {
    every b in 0..rows.size {
      if a != b and rows[a].number is not none { rows[a].number != rows[b].number }
    }
  }
}

pub type Table { pub readonly rows: List<Row>, owners: Map<PhoneNumber, Id> }
  claim has_one_owner_each(@rows)
  claim every id in 0..@rows.size {
    if @rows[id].number is some(number) { @owners.get(number) == id }
  }

  claim every number, id in @owners { id < @rows.size and @rows[id].number == number }
  claim @owners.size == @rows.count(row => row.number is not none)

// Verifies that each number has one owner.
pub fn Table.new(take rows: List<Row>) -> Table {
  claim succeeds == has_one_owner_each(old rows)
  claim if succeeds { result.rows == old rows }

  var owners = Map<PhoneNumber, Id>()
  for id, row in rows {
    invariant every number, owner in owners { owner < id and rows[owner].number == number }

    number = row.number else continue
    if owners.get(number) is some(first) { fail SharedNumber { number, first, second: id } }
    owners[number] = id
  }

  Table { rows, owners }
}

// How many subscribers haven't left.
pub fn Table.current_count(self) -> Size { @owners.size }

pub fn Table.find(self, who: Who) -> Id {
  claim succeeds == (id_of(@rows, who) is not none)
  claim if succeeds { result < @rows.size and id_of(@rows, who) == result }

  match who {
    :id(id) => if id < @rows.size { id } else { fail Refusal.unknown_subscriber }
    :owner(number) => @owners.get(number) else fail Refusal.no_owner
  }
}

// Finds someone who hasn't left, and their number.
fn Table.find_current(self, who: Who) -> (Id, PhoneNumber) {
  id = @find(who)
  (id, @rows[id].number else fail Refusal.has_left)
}

fn Table.check_free(self, number: PhoneNumber) {
  if @owners.has(number) { fail Refusal.number_taken }
}

// Frees any number that the subscriber had. Only this and `swap_numbers` change who owns a number,
// and each keeps the index in step with the rows. It's inline so that each caller keeps just the
// steps that it needs.
inline fn Table.set_number(edit self, id: Id, number: PhoneNumber?) {
  proved require id < @rows.size
  proved require if number is some(wanted) { not @owners.has(wanted) }

  if @rows[id].number is some(freed) { @owners.swap_remove(freed) }
  @rows[id].number = number
  if number is some(taken) { @owners[taken] = id }
}

// Both numbers stay in the index, which is quicker than freeing them and giving them out again.
fn Table.swap_numbers(edit self, a: Id, b: Id) {
  proved require a < @rows.size and b < @rows.size

  (@rows[a].number, @rows[b].number) = (@rows[b].number, @rows[a].number)
  if @rows[a].number is some(number) { @owners[number] = a }
  if @rows[b].number is some(number) { @owners[number] = b }
}

// Makes the update, and returns the change to log.
pub fn Table.apply(edit self, update: Update) -> Change {
  // It's refused just when the rules say so, and then changes nothing.
  claim succeeds == is_allowed(update, old @rows)
  claim if fails { @rows == old @rows }

  // The change is the one that was asked for, and the table has had exactly that change.
  claim if succeeds { is_change_for(result, update, old @rows) }
  claim if succeeds { is_table_after(@rows, old @rows, [result]) }

  // So it's still the table that the log describes, once the change has been added to that.
  claim every base: [Row] {
    every log: [Change] {
      if succeeds and is_table_after(old @rows, base, log) {
        can_follow(base, log, result) and is_table_after(@rows, base, log + [result])
      }
    }
  }

  // These rule out harm, even if there's a slip in how `is_table_after` is defined.
  claim if succeeds { charge_reaches_just_the_owner(update, old @rows, @rows) }
  claim if succeeds { move_only_shifts_its_amount(result, old @rows, @rows) }
  claim if succeeds { move_of_all_leaves_nothing(update, @rows) }
  claim @rows.size >= old @rows.size  // So no id is given out again.
  claim leavers_stay_as_they_were(update, old @rows, @rows)
  claim if succeeds { number_given_up_is_free(update, old @rows, @rows) }
  claim number_is_taken_only_if_asked_for(update, old @rows, @rows)

  match update {
    :join(number) => {
      @check_free(number)
      id = @rows.size
      @rows.push(Row { number: none, counter: 0 })
      @set_number(id, number)
      :join(id, number)
    }
    :increment(who, amount) => {
      (id, _) = @find_current(who)
      if amount > max_count - @rows[id].counter { fail Refusal.counter_full }
      @rows[id].counter += amount
      :increment(id, amount)
    }
    :swap(one, other) => {
      (a, number_of_a) = @find_current(one)
      (b, number_of_b) = @find_current(other)
      if a == b { fail Refusal.swap_with_self }
      @swap_numbers(a, b)
      :swap(Half { id: a, number: number_of_b }, Half { id: b, number: number_of_a })
    }
    :renumber(who, number) => {
      (id, _) = @find_current(who)
      @check_free(number)
      @set_number(id, number)
      :renumber(id, number)
    }
    :leave(who) => {
      (id, _) = @find_current(who)
      @set_number(id, none)
      :leave(id)
    }
    :rejoin(who, number) => {
      id = @find(who)
      if @rows[id].number is not none { fail Refusal.has_not_left }
      @check_free(number)
      @set_number(id, number)
      :rejoin(id, number)
    }
    :move(giver, taker, wanted) => {
      (from, _) = @find_current(giver)
      (to, _) = @find_current(taker)
      if from == to { fail Refusal.move_to_self }
      amount = match wanted {
        :exactly(count) => count
        :all => @rows[from].counter
      }

      if amount > @rows[from].counter { fail Refusal.counter_too_small }
      if amount > max_count - @rows[to].counter { fail Refusal.counter_full }
      @rows[from].counter -= amount
      @rows[to].counter += amount
      :move(from, to, amount)
    }
  }
}
