// The command line. README.md describes each command and exit code.
import cli
import file_details
import io
import settings
import system
import ./change_log
import ./damage { Damage }
import ./outgoing
import ./pacing { Budget, BudgetBytes }
import ./protocol
import ./recovery
import ./replay { SectionRows }
import ./report
import ./session
import ./snapshot
import ./store
import ./table_folder
import ./table_id

const exit_refused = 1
const exit_cannot_start = 2
const exit_damaged = 3
const exit_io_failed = 4

// Keeps a subscriber table in a folder, and snapshots it while updates continue.
type Command =
  | create(folder: cli.File, Create)    // make an empty table
  | apply(folder: cli.File)             // answer the requests on standard input
  | recover(folder: cli.File, Recover)  // recover the table, and report the replay
  | dump(folder: cli.File)              // print each subscriber's id, number and counter

data Create {
  log_budget: Text = "64M",          // the most that the log may take, such as 4096, 512K or 1G
  section_rows: SectionRows = 1024,  // how many subscribers are copied at a time
}

data Recover {
  details: Bool,  // also list each section and each log record
}

Command is cli.Cli
Create is cli.Cli { log_budget as "--log-budget SIZE" }

data BadBudget {}

fn create(path: Path, options: Create) {
  size = settings.SizeBase.binary.parse_size(options.log_budget) else fail BadBudget {}
  budget = Budget { bytes: BudgetBytes.of(size) else fail BadBudget {} }
  locked = table_folder.lock_or_make(path)
  empty = store.check_empty(locked.folder)
  table_folder.check_privacy(path)
  id = table_id.draw()
  store.create(empty, snapshot.Settings { id, budget, section_rows: options.section_rows })
}

fn apply(path: Path) -> u8 {
  locked = table_folder.lock_table(path)
  recovered = recovery.recover(locked.folder)
  summary = report.summary(recovered)
  var open = store.open(locked.folder, recovered)
  io.print_error(summary)
  if session.serve(edit open) { 0 } else { exit_refused }
}

fn recover(path: Path, options: Recover) {
  locked = table_folder.lock_table(path)
  recovered = recovery.recover(locked.folder)
  _ = store.repair(locked.folder, recovered)
  io.with_stdout(add => {
    if options.details { report.details(recovered, add) }
    add("{report.summary(recovered)}\n")
  })
}

fn dump(path: Path) {
  claim never uses files except [files.read, table_folder.lock]

  locked = table_folder.lock_table(path, shared: true)
  recovered = recovery.recover(locked.folder)
  var line = ""
  io.with_stdout(
    add => for id, row in recovered.live.rows {
      line.clear()
      protocol.add_row(edit line, id, row)
      add(line)
    }
  )
}

fn run(command: Command) -> u8 {
  match command {
    :create(folder, options) => create(folder.path(), options)
    :apply(folder) => return apply(folder.path())
    :recover(folder, options) => recover(folder.path(), options)
    :dump(folder) => dump(folder.path())
  }

  0
}

fn stop(exit_code: u8, message: Str) -> u8 {
  io.report(exit_code, "subtable: {system.unquoted_line(message)}")
}

fn main() -> u8 {
  // Only these steps do more to files than read them. The claims below say when they may run.
  claim never uses files except [
    files.read,
    io.make_private_folders,
    table_folder.lock,
    store.check_empty,
    store.create,
    store.repair,
    session.serve,
  ]

  command = cli.read<Command>("subtable") catch e { return cli.report(e) }
  run(command) catch e {
    match e {
      BadBudget(_) => stop(exit_cannot_start, "--log-budget must be a size of at least 360 bytes")
      table_folder.Unfit(reason) => stop(exit_cannot_start, reason.message)
      store.NotEmpty(_) => stop(exit_cannot_start, "that folder isn't empty")
      Damage(damage) => stop(exit_damaged, "the table is damaged: {damage.what}")
      io.Error(failure) => stop(exit_io_failed, failure.unquoted())
    }
  }
}

// The rest of this file says which code may touch a table's files, and when. These claims are about
// the whole program, so they have to be in main's file.

// Segments are removed only by the function that checks them against a durable snapshot.
claim never uses change_log.remove_segment except [change_log.remove_covered]

// No file is removed but a segment, its spare copy or a snapshot's draft.
claim never uses io.Folder.remove except [
  change_log.remove_segment,
  change_log.remove_spare,
  snapshot.remove_draft,
]

// The only files that are cut short are deleted segments and replaced snapshots, as they're freed.
claim never uses io.File.resize except [outgoing.Outgoing.cut_to]

// The only snapshot that's taken to be durable without being published is the one found at startup.
claim never uses snapshot.settle except [store.repair]

// Every snapshot but a new table's empty one comes from the function that proves it true.
claim never uses snapshot.Draft.publish except [store.create, store.Store.keep_pace]

// A name can come to lead to another folder. So only `lock` looks it up, and every file is reached
// through the folder that it opened.
claim never uses files except [
  io.make_private_folders,
  table_folder.lock,
  io.Folder.create_new,
  io.Folder.exists,
  io.Folder.list_names,
  io.Folder.open,
  io.Folder.open_to_write,
  io.Folder.read,
  io.Folder.remove,
  io.Folder.rename,
  io.Folder.stage,
  io.Folder.stat,
  io.Folder.sync,
  io.File.read_exact,
  io.File.resize,
  io.File.size,
  io.File.sync,
  io.File.write_at,
  file_details.metadata_of,
]

// Given a folder that others can use, this call advises its user to shut them out. So it's made
// only where there's no folder yet, or one that has been found fit for a table.
claim before io.make_private_folders(path, _) {
  (table_folder.lock(path, _) failed io.Error { reason: :missing | :not_folder, .. })
    or any table_folder.lock(given, _) returned locked {
      given == path and store.check_empty(locked.folder) returned _
    }
}

// What's repaired is what was read under that lock. Otherwise another command's updates could come
// in between, and be written over.
claim before recovery.recover(folder) {
  any table_folder.lock(_, _) returned locked { locked.folder == folder }
}

claim before store.repair(folder, recovered) {
  any recovery.recover(read_from) returned found { read_from == folder and found == recovered }
}

// No file is changed until the folder has been locked against every other command.
claim before store.create(empty, _) { was_locked_alone(empty.folder) }
claim before store.repair(folder, _) { was_locked_alone(folder) }

spec fn was_locked_alone(folder: io.Folder) -> Bool {
  any table_folder.lock(_, shared) returned locked { locked.folder == folder and not shared }
}
