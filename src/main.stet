// The command line. README.md describes each command and exit code.
import cli
import file_details
import io
import settings
import system
import ./change_log
import ./damage { Damage }
import ./outgoing
import ./pacing { Budget, BudgetBytes }
import ./protocol
import ./recovery
import ./replay { SectionRows }
import ./report
import ./session
import ./snapshot
import ./store
import ./table_id

// Segments are removed only by the function that checks them against a durable snapshot.
claim never uses change_log.remove_segment except [change_log.remove_covered]

claim never uses io.Folder.remove except [
  change_log.remove_segment,
  change_log.remove_spare,
  snapshot.remove_draft,
]

// Nor is one cut short, but for a deleted one.
claim never uses io.File.resize except [outgoing.Outgoing.cut_to]

// The only snapshot that's taken to be durable without being published is the one found at startup.
claim never uses snapshot.settle except [store.repair]

// Every snapshot but a new table's empty one comes from the function that proves it true.
claim never uses snapshot.Draft.publish except [store.create, store.Store.keep_pace]

// A name can come to lead to another folder. So only `lock` looks it up, and every file is reached
// through the folder that it opened.
claim never uses files except [
  io.make_private_folders,
  lock,
  io.Folder.create_new,
  io.Folder.exists,
  io.Folder.list_names,
  io.Folder.open,
  io.Folder.open_to_write,
  io.Folder.read,
  io.Folder.remove,
  io.Folder.rename,
  io.Folder.stage,
  io.Folder.stat,
  io.Folder.sync,
  io.File.read_exact,
  io.File.resize,
  io.File.size,
  io.File.sync,
  io.File.write_at,
  file_details.metadata_of,
]

// Given a folder that others can use, this call advises its user to shut them out. So it's made
// only where there's no folder yet, or one that has been found fit for a table.
claim before io.make_private_folders(path, _) {
  (lock(path, _) failed io.Error { reason: :missing | :not_folder, .. })
    or any lock(given, _) returned locked {
      given == path and store.check_empty(locked.folder) returned _
    }
}

// What's repaired is what was read under that lock. Otherwise another command's updates could come
// in between, and be written over.
claim before recovery.recover(folder) {
  any lock(_, _) returned locked { locked.folder == folder }
}

claim before store.repair(folder, recovered) {
  any recovery.recover(read_from) returned found { read_from == folder and found == recovered }
}

// No file is changed until the folder has been locked against every other command.
claim before store.create(folder, _) { was_locked_alone(folder) }
claim before store.repair(folder, _) { was_locked_alone(folder) }

claim never uses files except [
  files.read,
  io.make_private_folders,
  lock,
  store.check_empty,
  store.create,
  store.repair,
  session.serve,
]

spec fn was_locked_alone(folder: io.Folder) -> Bool {
  any lock(_, shared) returned locked { locked.folder == folder and not shared }
}

const exit_refused = 1
const exit_cannot_start = 2
const exit_damaged = 3
const exit_io_failed = 4

// Keeps a subscriber table in a folder, and snapshots it while updates continue.
type Command =
  | create(folder: cli.File, Create)    // make an empty table
  | apply(folder: cli.File)             // answer the requests on standard input
  | recover(folder: cli.File, Recover)  // recover the table, and report the replay
  | dump(folder: cli.File)              // print each subscriber's id, number and counter

data Create {
  log_budget: Text = "64M",          // the most that the log may take, such as 4096, 512K or 1G
  section_rows: SectionRows = 1024,  // how many subscribers are copied at a time
}

data Recover {
  details: Bool,  // also list each section and each log record
}

Command is cli.Cli
Create is cli.Cli { log_budget as "--log-budget SIZE" }

table CannotStart | message: Str {
  bad_budget      | "--log-budget must be a size of at least 360 bytes"
  not_folder      | "that isn't a folder"
  no_table        | "there's no table in that folder"
  in_use          | "the table is in use by another command"
}

// An open folder, which stays locked until this is dropped.
type Locked { folder: io.Folder, held: io.Lock }

fn lock(path: Path, shared: Bool) -> Locked {
  claim never uses files except [files.read, io.Folder.open_to_edit, io.Folder.lock, sync_name]
  claim if succeeds { io.Folder.lock(result.folder, shared: shared) returned _ }
  claim if succeeds and not shared { sync_name(path) returned _ }

  folder = if shared { io.Folder.open_to_read(path) } else { io.Folder.open_to_edit(path) }
  held = folder.lock(wait: 0s, shared: shared) catch io.Error { reason: :busy, .. } {
    fail CannotStart.in_use
  }

  // The folder may just have been copied or moved, and no update is safer than its name.
  if not shared { sync_name(path) }
  Locked { folder, held }
}

// Makes each part of the name durable as it was given, and then each part of the real one. That's
// elsewhere if the folder was given as `.` or by a link. The limits don't reach the links in
// between, which another link leads to.
fn sync_name(path: Path) {
  claim never uses files except [files.read, io.sync_parent]

  io.sync_parent(path)

  // Check can't trace these paths, and warns. But they're the argument's own, and the limits allow
  // a sync of each folder on the way there.
  for leading in leading_parts(path.display()) { io.sync_parent(system.any_path(leading)) }
  var real = system.any_path(io.real_path(path))
  loop {
    io.sync_parent(real)
    real = real.parent() else return
  }
}

// For a/b/c, these are a and a/b. There are none if a `..` comes after a name, since the limits
// then deny a sync of any folder that's off the real path.
fn leading_parts(name: Str) -> List<Text> {
  var parts = List<Text>(), so_far = ""
  for part in name.split('/') {
    if part == ".." and not parts.is_empty() { return [] }
    so_far.add(part)
    if part is not ("" | "." | "..") { parts.push(so_far) }
    so_far.push('/')
  }

  _ = parts.pop()
  parts
}

fn lock_table(path: Path, shared: Bool = false) -> Locked {
  locked = lock(path, shared) catch io.Error { reason: :missing | :not_folder, .. } {
    fail CannotStart.no_table
  }

  if locked.folder.exists(snapshot.file_name) { return locked }
  if change_log.has_segments(locked.folder) { fail Damage { what: "the snapshot is missing" } }
  fail CannotStart.no_table
}

fn create(path: Path, options: Create) {
  size = settings.SizeBase.binary.parse_size(options.log_budget) else fail CannotStart.bad_budget
  budget = Budget { bytes: BudgetBytes.of(size) else fail CannotStart.bad_budget }
  locked = lock(path, shared: false) catch io.Error { reason: :missing | :not_folder, .. } {
    io.make_private_folders(path) catch io.Error { reason: :not_folder, .. } {
      fail CannotStart.not_folder
    }

    lock(path, shared: false)
  }

  // The folder is there by now. The second call turns down one that another user may have planted,
  // and warns of one that others can use.
  store.check_empty(locked.folder)
  io.make_private_folders(path)
  id = table_id.draw()
  store.create(locked.folder, snapshot.Settings { id, budget, section_rows: options.section_rows })
}

fn apply(path: Path) -> u8 {
  locked = lock_table(path)
  recovered = recovery.recover(locked.folder)
  summary = report.summary(recovered)
  var open = store.open(locked.folder, recovered)
  io.print_error(summary)
  if session.serve(edit open) { 0 } else { exit_refused }
}

fn recover(path: Path, options: Recover) {
  locked = lock_table(path)
  recovered = recovery.recover(locked.folder)
  _ = store.repair(locked.folder, recovered)
  io.with_stdout(add => {
    if options.details { report.details(recovered, add) }
    add("{report.summary(recovered)}\n")
  })
}

fn dump(path: Path) {
  claim never uses files except [files.read, lock]

  locked = lock_table(path, shared: true)
  recovered = recovery.recover(locked.folder)
  var line = ""
  io.with_stdout(
    add => for id, row in recovered.live.rows {
      line.clear()
      protocol.add_row(edit line, id, row)
      add(line)
    }
  )
}

fn run(command: Command) -> u8 {
  match command {
    :create(folder, options) => create(folder.path(), options)
    :apply(folder) => return apply(folder.path())
    :recover(folder, options) => recover(folder.path(), options)
    :dump(folder) => dump(folder.path())
  }

  0
}

fn stop(exit_code: u8, message: Str) -> u8 {
  io.report(exit_code, "subtable: {system.unquoted_line(message)}")
}

fn main() -> u8 {
  command = cli.read<Command>("subtable") catch e { return cli.report(e) }
  run(command) catch e {
    match e {
      CannotStart(reason) => stop(exit_cannot_start, reason.message)
      store.NotEmpty(_) => stop(exit_cannot_start, "that folder isn't empty")
      Damage(damage) => stop(exit_damaged, "the table is damaged: {damage.what}")
      io.Error(failure) => stop(exit_io_failed, failure.unquoted())
    }
  }
}
