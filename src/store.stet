// A table that's open for updates. It logs each one, and copies sections of a snapshot in between.
import io
import ./change_log { ChangeLog }
import ./changes { Change, Row, is_possible, is_table_after, never_shrinks }
import ./commit_mark
import ./history { Run, copy_is_true }
import ./outgoing { Outgoing, hold_outgoing }
import ./recovery { Recovery }
import ./snapshot { Draft, Settings }
import ./subscribers { Refusal, Table }
import ./updates { Update, is_change_for }

pub data NotEmpty {}

// Only `check_empty` can make one, so a table is never created over anything.
pub check EmptyFolder { pub folder: read io.Folder }

pub fn check_empty(folder: io.Folder) -> EmptyFolder {
  from folder

  claim never uses files except [files.read, io.Folder.sync]

  // An earlier try may have left its draft and its mark, or a table whose name isn't on the disk
  // yet. Whoever is turned away will take that table to be there, so make sure of it.
  folder.sync()
  for name in folder.list_names() {
    if name != snapshot.draft_name and not commit_mark.is_unused(folder, name) { fail NotEmpty {} }
  }

  EmptyFolder { folder }
}

// Makes an empty table. The caller has held the folder's lock since before it was checked.
pub fn create(empty: EmptyFolder, settings: Settings) {
  // The snapshot makes it a table, which would be damaged without its mark.
  claim before Draft.publish(_, _) { commit_mark.create(empty.folder, settings.id) returned _ }

  commit_mark.create(empty.folder, settings.id)
  _ = snapshot.begin(empty.folder, settings, 0, 0).publish(committed: 0)
}

// After any failure but a Refusal, drop the store: the table may be ahead of the disk.
pub type Store {
  pub readonly live: Table,
  pub readonly log: ChangeLog,
  folder: read io.Folder,
  settings: Settings,
  opened_rows: ProofOnly<List<Row>>,
  draft: Draft? = none,
  outgoing: Outgoing? = none,
}
  // The live table is what the logged changes have made of the recovered one.
  claim is_table_after(@live.rows, @opened_rows, @log.added)
  claim is_possible(@opened_rows, @log.added)

  claim @settings.budget == @log.budget

  // What has been copied so far is true.
  claim if @draft is some(draft) {
    run = run_of(@opened_rows, @log)
    run.covers(draft.start, draft.row_count) and run.has_true_rows(draft.copies)
  }

  claim if @draft is some(draft) {
    draft.start == @log.base + @log.budget.lap_records()
      and draft.newest <= @log.position
      and draft.row_count <= @live.rows.size
      and draft.section_rows == @settings.section_rows
  }

  // A draft is never ahead of its pace.
  claim if @draft is some(draft) {
    draft.start < @log.position
      and (draft.copied - 1) * @log.budget.lap_records()
        < draft.sections * (@log.position - draft.start)
  }

spec fn run_of(opened_rows: [Row], log: ChangeLog) -> Run {
  Run { opened_at: log.position - log.added.size, opened_rows, changes: log.added }
}

// Exactly those sections have been copied that were due at this position.
pub spec fn Store.is_on_pace_for(self, position: Int) -> Bool {
  lap = @log.budget.lap_records()
  records = position - (@log.base + lap)
  draft = @draft else return records <= 0
  0 < records and (draft.copied - 1) * lap < draft.sections * records <= draft.copied * lap
}

// The snapshot is at most one update behind its pace.
pub spec fn Store.is_near_pace(self) -> Bool {
  @is_on_pace_for(@log.position) or @is_on_pace_for(@log.position - 1)
}

// The table's sections divided among the updates of a lap, rounded up.
spec fn Store.even_share(self) -> Int {
  @live.rows.size.ceil_div(@settings.section_rows).ceil_div(@log.budget.lap_records())
}

// Makes what was recovered durable, and clears away what the last run left. The caller has held the
// folder's lock since before the recovery.
pub fn repair(folder: io.Folder, recovered: Recovery) -> ChangeLog {
  from folder

  claim before snapshot.settle(_, saved) { saved == recovered.saved }

  durable = snapshot.settle(folder, recovered.saved)
  change_log.open(folder, recovered.saved.settings, recovered.log, durable)
}

// The caller holds the folder's lock for as long as it has the store.
pub fn open(folder: io.Folder, take recovered: Recovery) -> Store {
  from folder

  claim if succeeds {
    result.live.rows == result.opened_rows == old recovered.live.rows
      and result.log.position == old recovered.log.base + old recovered.log.changes.size
      and result.log.added == []
  }

  log = repair(folder, recovered)
  settings = recovered.saved.settings
  Store {
    opened_rows: proof_only(recovered.live.rows),
    live: take recovered.live,
    log,
    folder,
    settings,
  }
}

// Makes the update, which is safe only after the next `commit`. Fails with a Refusal if it can't be
// made. After `open`, call `keep_pace` first.
pub fn Store.update(edit self, update: Update) -> Change {
  proved require @is_near_pace()
  claim if succeeds or fails Refusal { @is_near_pace() }

  // No update waits for more than its even share of a snapshot.
  claim if succeeds {
    Draft.copy_next_section.calls.size <= (old self).even_share()
  }

  claim if fails Refusal {
    @live.rows == old @live.rows and @log.position == old @log.position
  }

  claim if succeeds { is_change_for(result, update, old @live.rows) }
  claim if succeeds { is_table_after(@live.rows, old @live.rows, [result]) }
  claim if succeeds {
    ChangeLog.add(_, result) returned _ and @log.position == old @log.position + 1
  }

  @keep_pace()
  change = @live.apply(update)
  @log.add(change)
  change
}

// Gives the next position to a refusal, which is logged and paced as an update is.
pub fn Store.log_refusal(edit self) {
  proved require @is_near_pace()
  claim if succeeds { @is_near_pace() }
  claim if succeeds {
    Draft.copy_next_section.calls.size <= (old self).even_share()
  }

  claim @live.rows == old @live.rows
  claim if succeeds {
    @log.added == old @log.added + [Change.refusal] and @log.position == old @log.position + 1
  }

  @keep_pace()
  @log.add(:refusal)
}

pub fn Store.commit(edit self) {
  claim if succeeds { @log.committed == @log.position == old @log.position }

  @log.commit()
}

// Copies the sections that are due by now. When that completes a snapshot, it trims the log.
pub fn Store.keep_pace(edit self) {
  // So no update is ever turned away, or let through, for want of room.
  claim if succeeds { @log.has_room() }

  claim if succeeds { @is_on_pace_for(@log.position) }
  claim if succeeds and (old self).is_near_pace() {
    Draft.copy_next_section.calls.size <= (old self).even_share()
  }

  // Each section is given the live rows, with the position at which they stand.
  claim before Draft.copy_next_section(_, rows, position) {
    rows == old @live.rows and position == old @log.position
  }

  // So a snapshot is published only if it's true.
  claim before Draft.publish(draft, _) {
    run_of(old @opened_rows, old @log).is_true_snapshot(draft.copies)
  }

  // The snapshot that's replaced is kept open, or it would all be freed at once.
  claim before Draft.publish(_, _) { hold_outgoing(_, snapshot.file_name) returned _ }
  claim if succeeds and @log.base != old @log.base { @outgoing is not none }

  budget = @log.budget
  start = @log.base + budget.lap_records()
  if @log.position <= start { return }

  var draft = @draft.take() else snapshot.begin(@folder, @settings, start, @live.rows.size)
  due = budget.sections_due(draft.sections, @log.position - start)
  proof never_shrinks(@opened_rows, @log.added, @log.added.size)
  spec copied_before = draft.copied
  prove if (old self).is_near_pace() { due - copied_before <= (old self).even_share() } by {
    is_within_share(
      budget.lap_records(),
      draft.sections,
      @live.rows.size.ceil_div(@settings.section_rows),
      due - copied_before,
    )
  }

  while draft.copied < due {
    // Only the sections that are due are copied, which is what limits an update's wait.
    invariant draft.copied <= due
      and Draft.copy_next_section.calls.size == draft.copied - copied_before

    invariant run_of(@opened_rows, @log).has_true_rows(draft.copies)

    proof copy_is_true(
      run_of(@opened_rows, @log),
      draft.copies,
      @live.rows,
      @log.position,
      min(draft.copies.rows.size + draft.section_rows, draft.row_count),
    )
    draft.copy_next_section(@live.rows, @log.position)
  }

  if edit @outgoing is some(outgoing) { draft.take_room_from(edit outgoing) }
  if draft.copied < draft.sections {
    @draft = draft
    return
  }

  @log.commit()
  outgoing = hold_outgoing(@folder, snapshot.file_name)
  @log.trim(draft.publish(@log.committed))
  @outgoing = outgoing
}

proof fn is_within_share(lap: Int, sections: Size, all_sections: Size, count: Int) {
  require lap > 0, sections <= all_sections, (count - 1) * lap < sections
  claim count <= all_sections.ceil_div(lap)
}
