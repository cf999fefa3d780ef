// What recovery tells the operator about its replay.
import ./changes { Change, Position }
import ./recovery { Recovery }
import ./replay { Image, Outcome }

data Tally { applied: Int = 0, half_applied: Int = 0, already_there: Int = 0 }

pub fn summary(recovered: Recovery) -> Text {
  var joins = Tally {}, increments = Tally {}, swaps = Tally {}, refusals = Tally {}
  var renumbers = Tally {}, leaves = Tally {}, rejoins = Tally {}, moves = Tally {}
  for at, change in recovered.log.changes {
    edit tally = match change {
      :join(_, _) => joins
      :increment(_, _) => increments
      :swap(_, _) => swaps
      :renumber(_, _) => renumbers
      :leave(_) => leaves
      :rejoin(_, _) => rejoins
      :move(_, _, _) => moves
      :refusal => refusals
    }

    match recovered.outcomes[at] {
      :applied => tally.applied += 1
      :first_half_applied | :second_half_applied => tally.half_applied += 1
      :already_there => tally.already_there += 1
    }
  }

  log = recovered.log
  records = log.changes.size.with_noun("record", "records")
  torn = log.torn_bytes.with_noun("torn byte", "torn bytes")
  occasional_lines = renumbers.line_if_any("renumbers")
    + leaves.line_if_any("leaves")
    + rejoins.line_if_any("rejoins")
    + moves.line_if_any("moves")
    + count_line_if_any("refusals", refusals.already_there)
  current = recovered.live.current_count()
  former_line = count_line_if_any("former subscribers", recovered.live.rows.size - current)
  """
    snapshot: {describe_image(recovered.saved.image)}
    log: {records} after position {log.base}, {torn} dropped
    joins: {joins.describe(has_halves: false)}
    increments: {increments.describe(has_halves: false)}
    swaps: {swaps.describe(has_halves: true)}{occasional_lines}
    verified: {subscribers(current)}, and each number has one owner{former_line}
    recovered to position {log.end()}
    """
}

fn Tally.describe(self, has_halves: Bool) -> Text {
  completed = if has_halves { "{@half_applied.with_commas()} completed, " } else { "" }
  "{@applied.with_commas()} applied, {completed}{@already_there.with_commas()} already there"
}

// This and the next begin with a line ending, so that they can be left out with no gap.
fn Tally.line_if_any(self, label: Str) -> Text {
  if self == Tally {} { "" } else { "\n{label}: {@describe(has_halves: false)}" }
}

fn count_line_if_any(label: Str, count: Int) -> Text {
  if count == 0 { "" } else { "\n{label}: {count.with_commas()}" }
}

fn subscribers(count: Size) -> Text { count.with_noun("subscriber", "subscribers") }

fn describe_image(image: Image) -> Text {
  (some(oldest), some(newest)) = (image.copied_at.min(), image.copied_at.max()) else return "empty"
  sections = image.copied_at.size.with_noun("section", "sections")
  "{subscribers(image.rows.size)} in {sections}, copied at positions {oldest} to {newest}"
}

// Gives `add` a line for each section, and then one for each record.
pub fn details<E>(recovered: Recovery, add: fn([u8]) fails E) {
  image = recovered.saved.image
  for section, position in image.copied_at {
    first = section * image.section_rows
    last = min(first + image.section_rows, image.rows.size) - 1
    add("section {section} (subscribers {first} to {last}): copied at position {position}\n")
  }

  for at, change in recovered.log.changes {
    position = recovered.log.base + at + 1
    add("{describe_record(position, change, recovered.outcomes[at])}\n")
  }
}

fn describe_record(position: Position, change: Change, outcome: Outcome) -> Text {
  request = match change {
    :join(_, number) => "join +{number}"
    :increment(id, amount) => "increment {id} {amount}"
    :swap(first, second) => "swap {first.id} {second.id}"
    :renumber(id, number) => "renumber {id} +{number}"
    :leave(id) => "leave {id}"
    :rejoin(id, number) => "rejoin {id} +{number}"
    :move(from, to, amount) => "move {from} {to} {amount}"
    :refusal => return "record {position}: refused"
  }

  "record {position} ({request}): {describe_outcome(change, outcome)}"
}

fn describe_outcome(change: Change, outcome: Outcome) -> Text {
  match outcome {
    :applied => "applied"
    :already_there => "already there"
    :first_half_applied | :second_half_applied => {
      :swap(first, second) = change else panic("only a swap has halves")
      half = if outcome is :first_half_applied { first } else { second }
      "completed by giving +{half.number} to subscriber {half.id}"
    }
  }
}
