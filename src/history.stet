// What it means for the store's snapshot to be true. All of this is for proofs, and never runs.
import ./changes {
  Change, Id, Position, Row, can_follow, carries_on, counter_after, number_after, is_possible,
  is_row_after, is_table_after, never_shrinks, size_after,
}
import ./replay { Image, is_snapshot_of }

// The store opened the table `opened_rows` at position `opened_at`, and has logged `changes` since.
pub spec data Run { opened_at: Int, opened_rows: List<Row>, changes: List<Change> }

// What a snapshot has been given so far. The fields are those of the Image that it will be read as.
pub spec data Copies { start: Int, section_rows: Int, copied_at: List<Position>, rows: List<Row> }

pub spec fn Copies.with_section(self, position: Position, rows: [Row]) -> Copies {
  Copies { ..self, copied_at: @copied_at + [position], rows: @rows + rows }
}

// Each row is that row as it stood at the position that's noted for its section.
pub spec fn Run.has_true_rows(self, copies: Copies) -> Bool {
  copies.section_rows >= 1 and every id in 0..copies.rows.size {
    copies.copied_at.get(id / copies.section_rows) is some(position)
      and copies.start <= position
      and @had_row(position, id, copies.rows[id])
  }
}

spec fn Run.had_row(self, position: Int, id: Int, row: Row) -> Bool {
  seen = position - @opened_at
  0 <= seen <= @changes.size
    and id < size_after(@opened_rows, @changes[..seen])
    and is_row_after(row, @opened_rows, @changes[..seen], id)
}

// The first `count` subscribers include all who had joined by this position.
pub spec fn Run.covers(self, position: Int, count: Int) -> Bool {
  seen = max(position - @opened_at, 0)
  seen <= @changes.size and size_after(@opened_rows, @changes[..seen]) <= count
}

// Nobody is left out whose join the log is about to lose, and every row is true.
pub spec fn Run.is_true_snapshot(self, copies: Copies) -> Bool {
  @covers(copies.start, copies.rows.size) and @has_true_rows(copies)
}

// The next section is true if it's taken from the table as it stands.
pub proof fn copy_is_true(run: Run, copies: Copies, live: [Row], position: Position, to: Int) {
  require is_table_after(live, run.opened_rows, run.changes)
  require copies.start <= position == run.opened_at + run.changes.size
  require run.has_true_rows(copies), copies.rows.size == copies.copied_at.size * copies.section_rows
  require copies.rows.size <= to <= min(copies.rows.size + copies.section_rows, live.size)
  claim run.has_true_rows(copies.with_section(position, live[copies.rows.size..to]))
}

// `history` is every change from the empty table on. It leads to the table that the run opened, has
// the run's changes next, and may go on with later ones.
pub spec fn Run.is_part_of(self, history: [Change]) -> Bool {
  end = @opened_at + @changes.size
  0 <= @opened_at
    and end <= history.size
    and is_table_after(@opened_rows, [], history[..@opened_at])
    and history[@opened_at..end] == @changes
}

pub spec fn Copies.are_read_as(self, image: Image) -> Bool {
  image.start == @start
    and image.section_rows == @section_rows
    and image.copied_at == @copied_at
    and image.rows == @rows
}

// This joins the store's proof to the replay's. A snapshot that the store publishes, with the log
// from its start on, replays to exactly the table that all the changes produce in order. That holds
// however many restarts came before or after. `base` just names the table at the snapshot's start.
pub proof fn replays_exactly(
  history: [Change],
  run: Run,
  copies: Copies,
  image: Image,
  base: [Row],
  log: [Change],
) {
  require is_possible([], history), run.is_part_of(history)
  require run.is_true_snapshot(copies), copies.are_read_as(image)
  require image.start <= history.size, log == history[image.start..]
  require is_table_after(base, [], history[..image.start])
  claim if replay.replay(image, log) returns replayed { is_table_after(replayed.rows, [], history) }

  // Given these, the replay is proved not to turn it down.
  claim is_snapshot_of(image, base, log) and is_possible(base, log)

  // Each row is true of the whole history, and so of the part from the snapshot's start.
  prove every id in 0..image.rows.size {
    position = image.copied_at[id / image.section_rows]
    image.start <= position <= history.size
      and id < size_after(base, log[..position - image.start])
      and is_row_after(image.rows[id], base, log[..position - image.start], id)
  } by {
    position = image.copied_at[id / image.section_rows]
    agrees_between(history, run.opened_rows, run.opened_at, position)
    agrees_between(history, base, image.start, position)
  }

  // The snapshot has all who were there at its start, and nobody who never joined.
  covered = max(image.start, run.opened_at)
  agrees_between(history, run.opened_rows, run.opened_at, covered)
  never_shrinks([], history, covered)
  never_shrinks(base, log, log.size)
  prove image.rows.size <= size_after(base, log) by {
    if image.rows.size > 0 {
      prove image.rows.size - 1 < size_after(
        base,
        log[..image.copied_at[(image.rows.size - 1) / image.section_rows] - image.start],
      )
    }
  }

  // The log's changes can follow one another from `base`, and lead where the history does.
  prove every done in 0..log.size { can_follow(base, log[..done], log[done]) } by {
    agrees_between(history, base, image.start, image.start + done)
  }

  agrees_between(history, base, image.start, history.size)
}

proof fn agrees_between(history: [Change], rows: [Row], from: Int, to: Int) {
  require 0 <= from <= to <= history.size
  require is_possible([], history), is_table_after(rows, [], history[..from])
  claim size_after(rows, history[from..to]) == size_after([], history[..to])
  claim every id: Id {
    number_after(rows, history[from..to], id) == number_after([], history[..to], id)
      and counter_after(rows, history[from..to], id) == counter_after([], history[..to], id)
  }

  carries_on([], history[..from], rows, history[from..to])
}
