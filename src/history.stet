// What it means for the store's snapshot to be true. All of this is for proofs, and never runs.
import ./changes { Change, Position, Row, is_row_after, is_table_after, size_after }

// The store opened the table `opened_rows` at position `opened_at`, and has logged `changes` since.
pub spec data Run { opened_at: Int, opened_rows: List<Row>, changes: List<Change> }

// What a snapshot has been given so far. The fields are those of the Image that it will be read as.
pub spec data Copies { start: Int, section_rows: Int, copied_at: List<Position>, rows: List<Row> }

pub spec fn Copies.with_section(self, position: Position, rows: [Row]) -> Copies {
  Copies { ..self, copied_at: @copied_at + [position], rows: @rows + rows }
}

// Each row is that row as it stood at the position that's noted for its section.
pub spec fn Run.has_true_rows(self, copies: Copies) -> Bool {
  copies.section_rows >= 1 and every id in 0..copies.rows.size {
    copies.copied_at.get(id / copies.section_rows) is some(position)
      and copies.start <= position
      and @had_row(position, id, copies.rows[id])
  }
}

spec fn Run.had_row(self, position: Int, id: Int, row: Row) -> Bool {
  seen = position - @opened_at
  0 <= seen <= @changes.size
    and id < size_after(@opened_rows, @changes[..seen])
    and is_row_after(row, @opened_rows, @changes[..seen], id)
}

// The first `count` subscribers include all who had joined by this position.
pub spec fn Run.covers(self, position: Int, count: Int) -> Bool {
  seen = max(position - @opened_at, 0)
  seen <= @changes.size and size_after(@opened_rows, @changes[..seen]) <= count
}

// Nobody is left out whose join the log is about to lose, and every row is true.
pub spec fn Run.is_true_snapshot(self, copies: Copies) -> Bool {
  @covers(copies.start, copies.rows.size) and @has_true_rows(copies)
}

// The next section is true if it's taken from the table as it stands.
pub proof fn copy_is_true(run: Run, copies: Copies, live: [Row], position: Position, to: Int) {
  require is_table_after(live, run.opened_rows, run.changes)
  require copies.start <= position == run.opened_at + run.changes.size
  require run.has_true_rows(copies), copies.rows.size == copies.copied_at.size * copies.section_rows
  require copies.rows.size <= to <= min(copies.rows.size + copies.section_rows, live.size)
  claim run.has_true_rows(copies.with_section(position, live[copies.rows.size..to]))

  prove every id in copies.rows.size..to { id / copies.section_rows == copies.copied_at.size }
}
