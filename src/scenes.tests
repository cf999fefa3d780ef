// Helpers for the tests that run the real main on a simulated machine.
import io
import server/scenarios { CommandResult, run_command }
import ./main

// A segment is then 2 records and a lap 8, and each subscriber is a section.
pub const small_options = "--log-budget 720 --section-rows 1"

// This is written out again, so that a slip in the program's own text is noticed.
pub const expected_request =
  "expected join NUMBER, increment ID AMOUNT, swap ID ID, renumber ID NUMBER, leave ID, "
    + "rejoin ID NUMBER, move ID ID AMOUNT or get ID"

pub fn with_no_table(scene: fn()) { scenarios.run(main.main, autostart: false, () => scene()) }

// Runs a scene that starts with an empty table in the folder t.
pub fn with_table(options: Str = small_options, scene: fn()) {
  with_no_table(() => {
    expect run_command("create t {options}") == CommandResult {}
    scene()
  })
}

pub fn send(lines: [Text]) -> CommandResult {
  run_command("apply t", input: lines.map(line => "{line}\n").join(""))
}

// Each exchange is a request and its reply.
pub fn expect_replies(ready: Int, exit_code: Int, exchanges: [(Text, Text)]) {
  ran = send(exchanges.map(((request, _)) => request))
  expect ran.stdout == "ready {ready}\n" + exchanges.map(((_, reply)) => "{reply}\n").join("")
  expect ran.exit_code == exit_code
}

pub fn ready_position() -> Int { final_position(run_command("apply t")) }

pub fn recovered_position() -> Int { final_position(run_command("recover t")) }

fn final_position(ran: CommandResult) -> Int {
  expect ran.exit_code == 0
  ran.stdout.words().last()?.to_int() else panic("the output ends with a position")
}

pub fn stopped(exit_code: Int, message: Str) -> CommandResult {
  CommandResult { exit_code, stderr: "subtable: {message}\n" }
}

pub fn damaged(what: Str) -> CommandResult { stopped(3, "the table is damaged: {what}") }

pub const lacks_mark = damaged("the file `committed` is missing")

pub fn files_in(folder: Str) -> List<(Text, List<u8>)> {
  io.list_names("./{folder}").map(name => (name, io.read("./{folder}/{name}")))
}

// Copies the table t. Like cp, it syncs nothing.
pub fn copy_table(to: Path) {
  io.make_folders(to, durable: false)
  for name in io.list_names("t") { io.save("{to}/{name}", io.read("t/{name}"), durable: false) }
}
