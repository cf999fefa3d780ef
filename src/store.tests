import sim
import system { FakeDisk }
import ./changes { Row }
import ./damage { Damage }
import ./fixtures { create_table, new_store, open_folder }
import ./recovery { recover }
import ./subscribers { Refusal }
import ./updates { Who }

with Fs, Disk, FileInfo, FileControl = FakeDisk.new()

fn log_bytes() -> Int {
  io.list("d").filter(entry => entry.name.starts_with("log.")).sum(entry => entry.stat.size)
}

type Few = Int where 0 <= it < 9
type Small = Int where 1 <= it <= 3
type Name = id(Few) | owner(Few)

type Step =
  | join(Few)
  | increment(Name, Few)
  | swap(Name, Name)
  | renumber(Name, Few)
  | leave(Name)
  | rejoin(Name, Few)
  | move(Name, Name, Few?)  // With no amount, it moves all.
  | restart

fn who_is(name: Name) -> Who {
  match name {
    :id(id) => :id(id)
    :owner(n) => :owner(100 + n)
  }
}

// The plain model: a list of (number, counter), changed and refused as NOTES.md says.
type Model = List<(Int?, Int)>

fn model_step(edit model: Model, update: Update) {
  match update {
    :join(number) => model.push((free_in(model, number), 0))
    :increment(who, amount) => {
      id = find_in(model, who)
      model[id].1 += amount
    }
    :swap(first, second) => {
      (a, b) = (find_in(model, first), find_in(model, second))
      if a == b { fail Refusal.swap_with_self }
      (model[a].0, model[b].0) = (model[b].0, model[a].0)
    }
    :renumber(who, number) | :rejoin(who, number) => {
      id = find_in(model, who, wants_former: update is :rejoin(_, _))
      model[id].0 = free_in(model, number)
    }
    :leave(who) => {
      id = find_in(model, who)
      model[id].0 = none
    }
    :move(first, second, wanted) => {
      (from, to) = (find_in(model, first), find_in(model, second))
      amount = if wanted is :exactly(count) { count } else { model[from].1 }
      if from == to { fail Refusal.move_to_self }
      if model[from].1 < amount { fail Refusal.counter_too_small }
      model[to].1 = model[to].1.checked_add(amount) else fail Refusal.counter_full
      model[from].1 -= amount
    }
  }
}

fn find_in(model: Model, who: Who, wants_former: Bool = false) -> Int {
  id = match who {
    :id(given) => given
    :owner(number) => model.find_where(row => row.0 == number) else fail Refusal.no_owner
  }

  if id >= model.size { fail Refusal.unknown_subscriber }
  if model[id].0 is none and not wants_former { fail Refusal.has_left }
  if model[id].0 is not none and wants_former { fail Refusal.has_not_left }
  id
}

fn free_in(model: Model, number: Int) -> Int {
  if model.any(row => row.0 == number) { fail Refusal.number_taken }
  number
}

fn pairs(rows: [Row]) -> Model {
  rows.map(row => (row.number.map(number => Int(number)), Int(row.counter)))
}

test "after every commit, recovery gives the model's table and the log is within its budget" (
  segment_records: Small,
  section_rows: Small,
  steps: List<Step>,
) {
  budget_bytes = 360 * segment_records
  create_table(budget_bytes, section_rows)

  charges = List.filled_by(5, n => Step.increment(:id(n), 2 * n))  // So there's something to move.
  all_steps = List.filled_by(5, n => Step.join(n)) + charges + steps
  var model: Model = [], position = 0
  for run in all_steps.split_where(step => step is :restart) {
    folder = open_folder()
    var store = open(folder, recover(folder))
    for step in run {
      update: Update = match step {
        :join(n) => :join(100 + n)
        :increment(name, amount) => :increment(who_is(name), amount)
        :swap(a, b) => :swap(who_is(a), who_is(b))
        :renumber(name, n) => :renumber(who_is(name), 100 + n)
        :leave(name) => :leave(who_is(name))
        :rejoin(name, n) => :rejoin(who_is(name), 100 + n)
        :move(from, to, some(amount)) => :move(who_is(from), who_is(to), :exactly(amount))
        :move(from, to, none) => :move(who_is(from), who_is(to), :all)
        :restart => panic("a run ends at a restart")
      }

      var expected: Refusal? = none
      model_step(edit model, update) catch Refusal(reason) { expected = reason }
      if expected is none {
        _ = store.update(update)
      } else {
        expect store.update(update) fails Refusal(reason) and reason == expected
        store.log_refusal()
      }

      store.commit()
      position += 1
      recovered = recover(folder)
      expect pairs(recovered.live.rows) == model and recovered.log.end() == position
      expect recovered.live.current_count() == model.count(row => row.0 is not none)
      expect log_bytes() <= budget_bytes
    }

    Disk.restart(Sim.below(10))
  }
}

fn is_log_within_360_bytes() -> Bool {
  Fs.files.map((name, bytes) => if name.starts_with("d/log.") { bytes.size } else { 0 }).sum()
    <= 360
}

test "the log is within its budget at every instant, even as recovery copies from a full one" {
  folder = open_folder()
  var store = new_store(folder, 360, 1)
  always(is_log_within_360_bytes, () => {
    for number in 1..=20 {
      _ = store.update(:join(number))
      if number % 4 == 0 {
        // With an empty mark, the last segment is in doubt, and recovery copies it.
        expect log_bytes() == min(number, 8) * 40
        io.save("d/committed", "")
        store = open(folder, recover(folder))
      }
    }
  })
}

test "refusals alone move the snapshot and keep the log in its budget, even with nobody there" {
  folder = open_folder()
  var store = new_store(folder, 360, 1)
  subscribers = each(0, 3)
  for number in 1..=subscribers { _ = store.update(:join(number)) }
  always(is_log_within_360_bytes, () => {
    for position in subscribers + 1..=30 {
      store.log_refusal()
      expect recover(folder).log.end() == position
      if position % 7 == 0 { store = open(folder, recover(folder)) }
    }
  })

  expect recover(folder).live.rows.size == subscribers
}

test "recovery deletes the segments that a published snapshot left behind" {
  folder = open_folder()
  var store = new_store(folder, 360, 4)
  for number in 1..=5 { _ = store.update(:join(number)) }
  first_segment = io.read("d/log.000000000001")
  for _ in 0..3 { _ = store.update(:swap(:id(0), :id(4))) }
  store.keep_pace()

  io.save("d/log.000000000001", first_segment)  // A power failure can bring it back.
  _ = repair(folder, recover(folder))
  expect not io.exists("d/log.000000000001") and log_bytes() == 4 * 40
}

test "sections are copied between updates, and the log is kept until the last one" {
  folder = open_folder()
  var store = new_store(folder, 360, 1)
  for number in 1..=4 { _ = store.update(:join(number)) }
  for _ in 0..4 { _ = store.update(:swap(:id(0), :id(3))) }
  expect recover(folder).saved.image.start == 0 and log_bytes() == 8 * 40

  store.keep_pace()
  image = recover(folder).saved.image
  expect image.start == 4 and image.copied_at == [5, 6, 7, 8]
  expect image.rows.map(row => row.number) == [4, 2, 3, 4]
  expect log_bytes() == 4 * 40
}

test "the store frees a replaced snapshot as fast as the next is synced" {
  set_time_limit(120s)
  folder = open_folder()

  // Each of the two sections is just over a megabyte, and so is synced as it's copied.
  section_rows = 1 << 16
  section_bytes = 16 * section_rows + 12
  rows = List.filled_by(2 * section_rows, id => Row { number: id + 1, counter: 0 })
  settings = new_store(folder, 360, section_rows).settings
  var draft = snapshot.begin(folder, settings, 0, rows.size)
  for _ in 0..2 { draft.copy_next_section(rows, 0) }
  _ = draft.publish(0)
  replaced = io.open("d/snapshot")

  var store = open(folder, recover(folder)), sizes = List<Int>()
  for _ in 0..11 {
    _ = store.update(:increment(:id(0), 1))
    store.keep_pace()
    sizes.push(replaced.size())
  }

  // It's replaced at position 7, and the next snapshot's sections are copied at 9 and 11.
  expect sizes == List.filled(8, 44 + 2 * section_bytes) + [section_bytes, section_bytes, 0]
}

test "a snapshot that finishes doesn't free four segments at once" {
  set_time_limit(120s)
  folder = open_folder()
  var store = new_store(folder, 9 << 20, 1)
  _ = store.update(:join(1))
  for _ in 0..store.log.budget.lap_records() { _ = store.update(:increment(:id(0), 1)) }
  store.commit()

  free_before = Fs.free_bytes
  store.keep_pace()
  expect store.log.base > 0 and Fs.free_bytes - free_before <= 1 << 20
}

// Linux takes time to free a file's space, whether or not the file still has a name.
test "updates never wait for much of the disk to be freed, and it's all freed in time" {
  set_time_limit(120s)
  budget_bytes = 18 << 20
  subscribers = each(1, 400_000)
  folder = open_folder()
  free_at_first = Fs.free_bytes
  var store = new_store(folder, budget_bytes, 1024)
  while store.log.position < 4 * store.log.budget.lap_records() + 20_000 {
    free_before = Fs.free_bytes
    for _ in 0..2000 {
      size = store.live.rows.size
      _ = store.update(if size < subscribers { :join(size + 1) } else { :increment(:id(0), 1) })
    }

    store.commit()
    store.keep_pace()
    expect Fs.free_bytes - free_before <= 3 << 20

    // There's room for the log, the snapshot, the next one and a piece of the one before.
    expect free_at_first - Fs.free_bytes <= budget_bytes + 2 * 17 * subscribers + (1 << 20)
  }
}

test "a snapshot is never published ahead of the log" {
  folder = open_folder()
  var store = new_store(folder, 1080, 100)
  for number in 1..=13 { _ = store.update(:join(number)) }
  store.keep_pace()
  Disk.restart(each(0..10))
  recovered = recover(open_folder())
  expect recovered.saved.image.copied_at == [13] and recovered.log.end() == 13
}

test "recovery turns down a snapshot that's ahead of a shortened log, even with an empty mark" {
  folder = open_folder()
  var store = new_store(folder, 360, 1)
  for number in 1..=4 { _ = store.update(:join(number)) }
  for id in 0..4 { _ = store.update(:increment(:id(id), 1)) }
  store.keep_pace()
  expect recover(folder).saved.image.copied_at == [5, 6, 7, 8]

  io.save("d/committed", "")
  first_lost = each(5..=8)
  for position in first_lost..=8 { io.remove("d/log.{position.zero_pad(12)}") }
  expect recover(folder) fails Damage(e)
    and e.what == "log record {first_lost} is missing or damaged"
}

test "recovery turns down a number with two owners" {
  folder = open_folder()
  store = new_store(folder, 360, 2)
  var draft = snapshot.begin(folder, store.settings, 0, 2)
  draft.copy_next_section(List.filled(2, Row { number: 44, counter: 0 }), 0)
  _ = draft.publish(0)
  expect recover(folder) fails Damage { what: "subscribers 0 and 1 both own +44" }
}

test "recovery turns down a change to a subscriber who isn't there" {
  folder = open_folder()
  var store = new_store(folder, 360, 2)
  store.log.add(:increment(0, 1))
  expect recover(folder) fails Damage { what: "log record 1 doesn't fit the snapshot" }
}

test "a table isn't created over another" {
  folder = open_folder()
  _ = new_store(folder, 360, 2)
  expect create_table(360, 2) fails NotEmpty {}
}

// Five joins, and then swaps and increments for three laps of a 720-byte log.
fn workload() -> List<Update> {
  List.filled_by(26, n => if n < 5 {
    Update.join(100 + n)
  } else if n % 2 == 0 {
    Update.swap(:id(n % 5), :id((n + 3) % 5))
  } else {
    Update.increment(:id(n % 5), 1 << n)
  })
}

// Recovers, checks the table against the model, and makes the rest of the updates, three to a
// commit. `acknowledged` is the position that a client has been told is safe.
fn run_workload(edit acknowledged: Int) {
  folder = io.Folder.open_to_edit("d")
  recovered = recover(folder)
  done = recovered.log.end()
  var model: Model = []
  for update in workload()[..done] { model_step(edit model, update) }
  expect done >= acknowledged and pairs(recovered.live.rows) == model

  var store = open(folder, recovered)
  acknowledged = done
  for batch in workload()[done..].chunks(3) {
    for update in batch { _ = store.update(update) }
    store.commit()
    acknowledged = store.log.position
  }
}

type Fault = power_failure | failed_change

// There are fewer steps than this in the workload, which the test below checks.
const max_steps = 200

test "a fault at any step, and a power failure in the next run, lose and repeat nothing" {
  set_time_limit(120s)
  create_table(720, 2)
  step = each(0..=max_steps)
  fault = each(Fault.all)
  var acknowledged = 0
  match fault {
    :power_failure => Disk.power_loss_after = step
    :failed_change => Fs.failing_changes = [step]
  }

  run_workload(edit acknowledged) catch io.Error(_) { expect step < max_steps }
  Fs.failing_changes = []
  if fault is :power_failure { Disk.restart(step) }
  expect log_bytes() <= 720

  Disk.power_loss_after = each(2, 5, 8, 11, 14, 20)
  run_workload(edit acknowledged) catch io.Error(_) {}
  Disk.restart(each(0..4) * 3)
  expect log_bytes() <= 720

  run_workload(edit acknowledged)
  expect acknowledged == 26
}
