// What recovery tells the operator about its replay.
import ./changes { Change, Half, Position }
import ./recovery { Recovery }
import ./replay { Image, Missing }

// The summary has a line for each kind of update, under this name and in this order.
table Kind   | is_listed_if_none: Bool {
  joins      | true
  increments | true
  swaps      | true
  renumbers  | false
  leaves     | false
  rejoins    | false
  moves      | false
}

// A refusal isn't an update.
table kind_of(change: Change) -> Kind? {
  :join(_, _)      => :joins
  :increment(_, _) => :increments
  :swap(_, _)      => :swaps
  :renumber(_, _)  => :renumbers
  :leave(_)        => :leaves
  :rejoin(_, _)    => :rejoins
  :move(_, _, _)   => :moves
  :refusal         => none
}

type Outcome = applied | completed(Half) | already_there

// Only a swap's halves are told apart. A move is applied if either of its halves was missing.
table outcome_of(update: Change, missing: Missing) -> Outcome {
  _                | :nothing     => :already_there
  :swap(first, _)  | :first_half  => :completed(first)
  :swap(_, second) | :second_half => :completed(second)
  _                | _            => :applied
}

data Tally { applied: Int = 0, completed: Int = 0, already_there: Int = 0 }

fn Tally.add(edit self, outcome: Outcome) {
  match outcome {
    :applied => @applied += 1
    :completed(_) => @completed += 1
    :already_there => @already_there += 1
  }
}

pub fn summary(recovered: Recovery) -> Text {
  log = recovered.log
  records = log.changes.size.with_noun("record", "records")
  torn = log.torn_bytes.with_noun("torn byte", "torn bytes")
  var lines: List<Text> = [
    "snapshot: {describe_image(recovered.saved.image)}",
    "log: {records} after position {log.base}, {torn} dropped",
  ]

  lines.append(tally_lines(log.changes, recovered.missing))
  current = recovered.live.current_count()
  former = recovered.live.rows.size - current
  lines.push("verified: {subscribers(current)}, and each number has one owner")
  if former > 0 { lines.push("former subscribers: {former.with_commas()}") }
  lines.push("recovered to position {log.end()}")
  lines.join("\n")
}

fn tally_lines(changes: [Change], missing: [Missing]) -> List<Text> {
  var tallies = List.filled(Kind.all.size, Tally {}), refusals = 0
  for at, change in changes {
    match kind_of(change) {
      some(kind) => tallies[Int(kind)].add(outcome_of(change, missing[at]))
      none => refusals += 1
    }
  }

  var lines = List<Text>()
  for kind in Kind.all {
    tally = tallies[Int(kind)]
    if kind.is_listed_if_none or tally != Tally {} { lines.push(describe_tally(kind, tally)) }
  }

  if refusals > 0 { lines.push("refusals: {refusals.with_commas()}") }
  lines
}

fn describe_tally(kind: Kind, tally: Tally) -> Text {
  applied = "{tally.applied.with_commas()} applied, "
  completed = if kind is :swaps { "{tally.completed.with_commas()} completed, " } else { "" }
  "{kind.name}: {applied}{completed}{tally.already_there.with_commas()} already there"
}

fn subscribers(count: Size) -> Text { count.with_noun("subscriber", "subscribers") }

fn describe_image(image: Image) -> Text {
  (some(oldest), some(newest)) = (image.copied_at.min(), image.copied_at.max()) else return "empty"
  sections = image.copied_at.size.with_noun("section", "sections")
  "{subscribers(image.rows.size)} in {sections}, copied at positions {oldest} to {newest}"
}

// Gives `add` a line for each section, and then one for each record.
pub fn details<E>(recovered: Recovery, add: fn([u8]) fails E) {
  image = recovered.saved.image
  for section, position in image.copied_at {
    first = section * image.section_rows
    last = min(first + image.section_rows, image.rows.size) - 1
    add("section {section} (subscribers {first} to {last}): copied at position {position}\n")
  }

  for at, change in recovered.log.changes {
    position = recovered.log.base + at + 1
    add(record_line(position, change, recovered.missing[at]))
  }
}

fn record_line(position: Position, change: Change, missing: Missing) -> Text {
  request = match change {
    :join(_, number) => "join +{number}"
    :increment(id, amount) => "increment {id} {amount}"
    :swap(first, second) => "swap {first.id} {second.id}"
    :renumber(id, number) => "renumber {id} +{number}"
    :leave(id) => "leave {id}"
    :rejoin(id, number) => "rejoin {id} +{number}"
    :move(from, to, amount) => "move {from} {to} {amount}"
    :refusal => return "record {position}: refused\n"
  }

  "record {position} ({request}): {describe_outcome(outcome_of(change, missing))}\n"
}

table describe_outcome(outcome: Outcome) -> Text {
  :applied         => "applied"
  :completed(half) => "completed by giving +{half.number} to subscriber {half.id}"
  :already_there   => "already there"
}
