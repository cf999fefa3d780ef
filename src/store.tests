import sim
import system { FakeDisk }
import ./changes { Row }
import ./damage { Damage }
import ./pacing { Budget }
import ./recovery { recover }
import ./subscribers { Refusal }

with Fs, Disk, FileInfo, FileControl = FakeDisk.new()

fn new_store(budget_bytes: Int, section_rows: Int) -> Store {
  io.make_folders("d")
  create("d", Settings { budget: Budget { bytes: budget_bytes }, section_rows })
  open("d", recover("d"))
}

fn log_bytes() -> Int {
  io.list("d").filter(entry => entry.name.starts_with("log.")).sum(entry => entry.stat.size)
}

type Few = Int where 0 <= it < 9
type Small = Int where 1 <= it <= 3
type Step = join(Few) | increment(Few, Few) | swap(Few, Few) | restart

// The plain model: a list of (number, counter), changed as SPEC.md says. False is a refusal.
fn model_step(edit model: List<(Int, Int)>, update: Update) -> Bool {
  match update {
    :join(number) if model.all(row => row.0 != number) => model.push((number, 0))
    :increment(id, amount) if id < model.size => model[id].1 += amount
    :swap(a, b) if a != b and max(a, b) < model.size => {
      (model[a].0, model[b].0) = (model[b].0, model[a].0)
    }
    else => return false
  }

  true
}

fn pairs(rows: [Row]) -> List<(Int, Int)> { rows.map(row => (Int(row.number), Int(row.counter))) }

test "after every commit, recovery gives the model's table and the log is within its budget" (
  segment_records: Small,
  section_rows: Small,
  steps: List<Step>,
) {
  budget_bytes = 360 * segment_records
  var store = new_store(budget_bytes, section_rows), model = List<(Int, Int)>()
  for step in List.filled_by(5, n => Step.join(n)) + steps {
    update: Update = match step {
      :join(n) => :join(100 + n)
      :increment(id, amount) => :increment(id, amount)
      :swap(a, b) => :swap(a, b)
      :restart => {
        Disk.restart(Sim.below(10))
        store = open("d", recover("d"))
        continue
      }
    }

    if model_step(edit model, update) {
      _ = store.update(update)
    } else {
      expect store.update(update) fails Refusal(_)
    }

    store.commit()
    expect pairs(recover("d").live.rows) == model
    expect log_bytes() <= budget_bytes
  }
}

test "sections are copied between updates, and the log is kept until the last one" {
  var store = new_store(360, 1)
  for number in 1..=4 { _ = store.update(:join(number)) }
  for _ in 0..4 { _ = store.update(:swap(0, 3)) }
  expect recover("d").saved.image.start == 0 and log_bytes() == 8 * 40

  store.keep_pace()
  image = recover("d").saved.image
  expect image.start == 4 and image.copied_at == [5, 6, 7, 8]
  expect image.rows.map(row => row.number) == [4, 2, 3, 4]
  expect log_bytes() == 4 * 40
}

test "a snapshot is never published ahead of the log" {
  var store = new_store(1080, 100)
  for number in 1..=13 { _ = store.update(:join(number)) }
  store.keep_pace()
  Disk.restart(each(0..10))
  recovered = recover("d")
  expect recovered.saved.image.copied_at == [13] and recovered.log.end() == 13
}

test "recovery turns down a number with two owners" {
  store = new_store(360, 2)
  var draft = snapshot.begin("d", store.settings, 0, 2)
  draft.copy_next_section(List.filled(2, Row { number: 44, counter: 0 }), 0)
  _ = draft.publish(0)
  expect recover("d") fails Damage { what: "subscribers 0 and 1 both own +44" }
}

test "recovery turns down a change to a subscriber who isn't there" {
  var store = new_store(360, 2)
  store.log.add(:increment(0, 1))
  expect recover("d") fails Damage { what: "log record 1 doesn't fit the snapshot" }
}

test "a table isn't created over another" {
  store = new_store(360, 2)
  expect create("d", store.settings) fails NotEmpty {}
}
