// Works out the table from a folder's snapshot and log, and verifies it. It changes no file.
import io
import ./change_log
import ./changes { Row, is_table_after }
import ./damage { Damage }
import ./replay { Misfit, Missing, is_snapshot_of }
import ./snapshot
import ./subscribers { SharedNumber, Table }

// `missing` says how much the snapshot lacked of each of the log's changes.
pub data Recovery {
  saved: snapshot.Saved,
  log: change_log.Contents,
  missing: List<Missing>,
  live: Table,
}

pub fn recover(folder: io.Folder) -> Recovery {
  claim never uses files except [files.read]
  claim if succeeds {
    any snapshot.read returned saved { saved == result.saved }
  }

  claim every base: [Row] {
    if succeeds and is_snapshot_of(result.saved.image, base, result.log.changes) {
      is_table_after(result.live.rows, base, result.log.changes)
    }
  }

  // No section is ahead of the log. It could have half of a swap whose record is lost.
  claim if succeeds {
    image = result.saved.image
    result.log.base == image.start
      and every position in image.copied_at { position <= image.start + result.log.changes.size }
  }

  saved = snapshot.read(folder)

  // A snapshot is published only after everything in it has been committed.
  newest = saved.image.copied_at.max() else saved.image.start
  log = change_log.read(folder, saved.settings, saved.image.start, newest)

  replayed = replay.replay(saved.image, log.changes) catch Misfit(misfit) {
    fail Damage { what: "log record {misfit.position} doesn't fit the snapshot" }
  }

  live = Table.new(take replayed.rows) catch SharedNumber(both) {
    fail Damage { what: "subscribers {both.first} and {both.second} both own +{both.number}" }
  }

  Recovery { saved, log, missing: take replayed.missing, live }
}
