// The real main on folders that were put together by hand from the files of one table or two.
import codec
import io
import server/scenarios { CommandResult, run_command, write_file }
import ./scenes { damaged, files_in, small_options, with_no_table, with_table }

with scenarios

// Brings a table to the position, with charges of this amount. A segment is 2 records, and a lap 8.
fn fill(folder: Str, position: Size, amount: Int) {
  lines = List.filled_by(position, n => if n < 2 {
    "join +{n + 1}\n"
  } else {
    "increment {n % 2} {amount}\n"
  })

  expect run_command("apply {folder}", input: lines.join("")).exit_code == 0
}

fn write_hex(path: Str, hex: Str) {
  write_file(path, codec.from_hex(hex) else panic("the sample isn't hex"))
}

type Build = this | earlier

// All that an earlier build's `create` made, given the options below.
const earlier_snapshot =
  "535542534e415031d0020000000000000100000000000000000000000000000000000000000000005135d243"

fn create(folder: Str, build: Build = :this) {
  if build is :this {
    expect run_command("create {folder} {small_options}").exit_code == 0
  } else {
    write_hex("{folder}/snapshot", earlier_snapshot)
  }
}

// Each command has to report damage and change nothing, or else the table has to be `original`.
fn expect_whole_or_damaged(folder: Str, original: Str) {
  files = files_in(folder)
  dumped = run_command("dump {folder}")
  if dumped.exit_code == 3 {
    for command in ["recover", "apply"] {
      expect run_command("{command} {folder}", input: "join +9\n") == dumped
    }

    expect dumped.stdout == "" and files_in(folder) == files
  } else {
    expect dumped == run_command("dump {original}")
    expect run_command("apply {folder}").stdout == run_command("apply {original}").stdout
    expect run_command("dump {folder}") == dumped
  }
}

test "another table's log isn't replayed as this one's" {
  with_no_table(() => {
    lines = "join +1\njoin +2\nincrement 0 5\n"
    for folder in ["t", "other"] { _ = run_command("create {folder}") }
    _ = run_command("apply t", input: lines)
    _ = run_command("apply other", input: lines + "increment 1 77\n")
    io.copy_file("other/log.000000000001", "t/log.000000000001")
    expect run_command("dump t") == damaged("log record 1 is missing or damaged")
  })
}

test "nor is one that comes with its mark" {
  with_no_table(() => {
    for folder in ["t", "other"] { create(folder) }
    fill("other", 2, 77)
    for name in ["log.000000000001", "committed"] { io.copy_file("other/{name}", "t/{name}") }
    expect run_command("dump t") == damaged("the file `committed` is another table's")
  })
}

// An earlier build's table, after two joins and eight increments.
const old_mark = "0a000000000000001e4c6b5c"

const old_snapshot =
  "535542534e415031001c0000000000000004000000000000000000000000000000000000000000006f7a5350"

const old_log = "01000000000000000000000007000000000000000000000000000000000000000000000066746d12"
  + "010000000100000000000000060000000000000000000000000000000000000000000000620a7735"
  + "0200000000000000000000001500000000000000000000000000000000000000000000004a074272"
  + "0200000001000000000000000f00000000000000000000000000000000000000000000001e13445f"
  + "0200000000000000000000001e00000000000000000000000000000000000000000000001f21573d"
  + "020000000100000000000000090000000000000000000000000000000000000000000000574f720c"
  + "0200000000000000000000000e00000000000000000000000000000000000000000000001a6d5e78"
  + "02000000010000000000000005000000000000000000000000000000000000000000000050050166"
  + "0200000000000000000000000200000000000000000000000000000000000000000000001d272d12"
  + "02000000010000000000000003000000000000000000000000000000000000000000000019593735"

test "an earlier build's log opens in its own table, with a mark, and in no new table" {
  with_table(options: "", () => {
    _ = run_command("apply t", input: "join +1\njoin +2\nincrement 0 5\n")
    write_hex("t/log.000000000001", old_log)
    expect run_command("dump t").exit_code == 3

    write_hex("old/snapshot", old_snapshot)
    write_hex("old/log.000000000001", old_log)
    lacking = run_command("recover old")
    expect lacking.exit_code == 3 and lacking.stderr.contains("committed")

    write_hex("old/committed", each("", old_mark))
    expect run_command("dump old") == CommandResult { stdout: "0 +7 67\n1 +6 32\n" }
    expect run_command("apply old", input: "increment +7 100\nget 0\n").stdout
      == "ready 10\nok 11\n0 +7 167\n"
    expect run_command("dump old") == CommandResult { stdout: "0 +7 167\n1 +6 32\n" }
  })
}

test "whichever files a copy lacks beside the snapshot, it's the whole table or it's damaged" {
  set_time_limit(120s)
  with_no_table(() => {
    create("t")
    fill("t", each(0, 3, 6, 13), 5)
    for (name, bytes) in files_in("t") {
      if name == "snapshot" or each(true, false) { write_file("copy/{name}", bytes) }
    }

    expect_whole_or_damaged("copy", "t")
  })
}

test "any mixture of two tables' files is the table whose snapshot it has, or is damaged" {
  set_time_limit(120s)
  with_no_table(() => {
    (my_build, their_build) =
      each<(Build, Build)>((:this, :this), (:this, :earlier), (:earlier, :this))
    create("mine", my_build)
    create("theirs", their_build)
    fill("mine", each(0, 3, 4, 13), 5)
    fill("theirs", each(0, 4, 6, 15), 77)

    // Each name is taken from one table or the other, and left out if that one has no such file.
    var names = (io.list_names("mine") + io.list_names("theirs")).sorted()
    names.dedup()
    for name in names {
      source: Path = if name == "snapshot" or each(true, false) { "mine" } else { "theirs" }
      if io.exists("{source}/{name}") { write_file("mixed/{name}", io.read("{source}/{name}")) }
    }

    expect_whole_or_damaged("mixed", "mine")
  })
}
