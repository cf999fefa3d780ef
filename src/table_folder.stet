// Opens the folder that a command was given, and locks it against other commands.
import io
import ./change_log
import ./damage { Damage }
import ./folder_name
import ./snapshot

pub table Unfit | message: Str {
  not_folder    | "that isn't a folder"
  no_table      | "there's no table in that folder"
  in_use        | "the table is in use by another command"
}

// An open folder, which stays locked until this is dropped.
pub type Locked { pub readonly folder: io.Folder, held: io.Lock }

// Locks a folder that has a table. A shared lock is only for reading.
pub fn lock_table(path: Path, shared: Bool = false) -> Locked {
  locked = lock(path, shared) catch io.Error { reason: :missing | :not_folder, .. } {
    fail Unfit.no_table
  }

  if locked.folder.exists(snapshot.file_name) { return locked }
  if change_log.has_segments(locked.folder) { fail Damage { what: "the snapshot is missing" } }
  fail Unfit.no_table
}

// Locks a folder for a new table. If there's none, it makes one that's private to its user.
pub fn lock_or_make(path: Path) -> Locked {
  lock(path, shared: false) catch io.Error { reason: :missing | :not_folder, .. } {
    io.make_private_folders(path) catch io.Error { reason: :not_folder, .. } {
      fail Unfit.not_folder
    }

    lock(path, shared: false)
  }
}

// Turns down a folder that another user may have planted, and warns of one that others can use.
// The library does both when it's asked to make a folder that's already there.
pub fn check_privacy(path: Path) { io.make_private_folders(path) }

fn lock(path: Path, shared: Bool) -> Locked {
  claim never uses files except [
    files.read,
    io.Folder.open_to_edit,
    io.Folder.lock,
    folder_name.sync,
  ]

  claim if succeeds { io.Folder.lock(result.folder, shared: shared) returned _ }
  claim if succeeds and not shared { folder_name.sync(path) returned _ }

  folder = if shared { io.Folder.open_to_read(path) } else { io.Folder.open_to_edit(path) }
  held = folder.lock(wait: 0s, shared: shared) catch io.Error { reason: :busy, .. } {
    fail Unfit.in_use
  }

  // The folder may just have been copied or moved, and no update is safer than its name.
  if not shared { folder_name.sync(path) }
  Locked { folder, held }
}
