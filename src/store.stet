// A table that's open for updates. It logs each one, and copies sections of a snapshot in between.
import io
import ./change_log { ChangeLog }
import ./changes { Change, is_table_after }
import ./recovery { Recovery }
import ./snapshot { Draft, Outgoing, Settings }
import ./subscribers { Table, Update, is_change_for }

pub data NotEmpty {}

// Makes an empty table. The caller holds the folder's lock.
pub fn create(folder: Path, settings: Settings) {
  // An earlier try may have left its draft, or a table whose name isn't on the disk yet. Whoever is
  // turned away will take that table to be there, so make sure of it.
  io.sync(folder)
  if io.list_names(folder).any(name => name != snapshot.draft_name) { fail NotEmpty {} }
  _ = snapshot.begin(folder, settings, 0, 0).publish(committed: 0)
}

// After any failure but a Refusal, drop the store: the table may be ahead of the disk.
pub type Store {
  pub readonly live: Table,
  pub readonly log: ChangeLog,
  folder: Path,
  settings: Settings,
  draft: Draft? = none,
  outgoing: Outgoing? = none,
}
  claim if @draft is some(draft) {
    draft.start == @log.base + @log.budget.lap_records() and draft.newest <= @log.position
  }

// Makes what was recovered durable, and clears away what the last run left. The caller has held the
// folder's lock since before the recovery.
pub fn repair(folder: Path, recovered: Recovery) -> ChangeLog {
  durable = snapshot.settle(folder, recovered.saved)
  change_log.open(folder, recovered.saved.settings.budget, recovered.log, durable)
}

// The caller holds the folder's lock for as long as it has the store.
pub fn open(folder: Path, take recovered: Recovery) -> Store {
  log = repair(folder, recovered)
  settings = recovered.saved.settings
  Store { live: take recovered.live, log, folder, settings }
}

// Makes the update, which is safe only after the next `commit`. Fails with a Refusal if it can't be
// made.
pub fn Store.update(edit self, update: Update) -> Change {
  claim if succeeds { is_change_for(result, update, old @live.rows) }
  claim if succeeds { is_table_after(@live.rows, old @live.rows, [result]) }
  claim if succeeds {
    ChangeLog.add(_, result) returned _ and @log.position == old @log.position + 1
  }

  @keep_pace()
  change = @live.apply(update)
  @log.add(change)
  change
}

pub fn Store.commit(edit self) {
  claim if succeeds { @log.committed == @log.position == old @log.position }

  @log.commit()
}

// Copies the sections that are due by now. When that completes a snapshot, it trims the log.
pub fn Store.keep_pace(edit self) {
  // So no update is ever turned away, or let through, for want of room.
  claim if succeeds { @log.has_room() }

  // The snapshot that's replaced is kept open, or it would all be freed at once.
  claim before Draft.publish(_, _) { snapshot.hold_outgoing returned _ }
  claim if succeeds and @log.base != old @log.base { @outgoing is not none }

  budget = @log.budget
  while @log.position > @log.base + budget.lap_records() {
    start = @log.base + budget.lap_records()
    var draft = @draft.take() else snapshot.begin(@folder, @settings, start, @live.rows.size)
    due = budget.sections_due(draft.sections, @log.position - start)
    while draft.copied < due { draft.copy_next_section(@live.rows, @log.position) }
    if edit @outgoing is some(outgoing) { outgoing.make_room_for(draft) }
    if draft.copied < draft.sections {
      @draft = draft
      return
    }

    @log.commit()
    outgoing = snapshot.hold_outgoing(@folder)
    @log.trim(draft.publish(@log.committed))
    @outgoing = outgoing
  }
}
