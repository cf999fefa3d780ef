// The real main on copies of a table: fresh ones, incomplete ones, and mixtures of two tables.
import io
import server/scenarios { CommandResult, power_loss, remove_file, run_command, write_file }
import ./samples { earlier_charged, earlier_small, only, write_sample }
import ./scenes {
  copy_table, damaged, files_in, lacks_mark, send, small_options, with_no_table, with_table,
}
import ./workloads { busy }

with scenarios

// Brings a table to the position, with charges of this amount. A segment is 2 records, and a lap 8.
fn fill(folder: Str, position: Size, amount: Int) {
  lines = List.filled_by(position, n => if n < 2 {
    "join +{n + 1}\n"
  } else {
    "increment {n % 2} {amount}\n"
  })

  expect run_command("apply {folder}", input: lines.join("")).exit_code == 0
}

type Build = this | earlier

fn create(folder: Str, build: Build = :this) {
  if build is :this {
    expect run_command("create {folder} {small_options}").exit_code == 0
  } else {
    write_sample(folder, earlier_small)
  }
}

// Each command has to report damage and change nothing, or else the table has to be `original`.
fn expect_whole_or_damaged(folder: Str, original: Str) {
  files = files_in(folder)
  dumped = run_command("dump {folder}")
  if dumped.exit_code == 3 {
    for command in ["recover", "apply"] {
      expect run_command("{command} {folder}", input: "join +9\n") == dumped
    }

    expect dumped.stdout == "" and files_in(folder) == files
  } else {
    expect dumped == run_command("dump {original}")
    expect run_command("apply {folder}").stdout == run_command("apply {original}").stdout
    expect run_command("dump {folder}") == dumped
  }
}

test "another table's log isn't replayed as this one's" {
  with_no_table(() => {
    lines = "join +1\njoin +2\nincrement 0 5\n"
    for folder in ["t", "other"] { _ = run_command("create {folder}") }
    _ = run_command("apply t", input: lines)
    _ = run_command("apply other", input: lines + "increment 1 77\n")
    io.copy_file("other/log.000000000001", "t/log.000000000001")
    expect run_command("dump t") == damaged("log record 1 is missing or damaged")
  })
}

test "another table's log isn't replayed as this one's, even if it comes with its mark" {
  with_no_table(() => {
    for folder in ["t", "other"] { create(folder) }
    fill("other", 2, 77)
    for name in ["log.000000000001", "committed"] { io.copy_file("other/{name}", "t/{name}") }
    expect run_command("dump t") == damaged("the file `committed` is another table's")
  })
}

test "whichever files a copy lacks beside the snapshot, it's the whole table or it's damaged" {
  set_time_limit(120s)
  with_no_table(() => {
    create("t")
    fill("t", each(0, 3, 6, 13), 5)
    for (name, bytes) in files_in("t") {
      if name == "snapshot" or each(true, false) { write_file("copy/{name}", bytes) }
    }

    expect_whole_or_damaged("copy", "t")
  })
}

test "any mixture of two tables' files is the table whose snapshot it has, or is damaged" {
  set_time_limit(120s)
  with_no_table(() => {
    (my_build, their_build) =
      each<(Build, Build)>((:this, :this), (:this, :earlier), (:earlier, :this))
    create("mine", my_build)
    create("theirs", their_build)
    fill("mine", each(0, 3, 4, 13), 5)
    fill("theirs", each(0, 4, 6, 15), 77)

    // Each name is taken from one table or the other, and left out if that one has no such file.
    var names = (io.list_names("mine") + io.list_names("theirs")).sorted()
    names.dedup()
    for name in names {
      source: Path = if name == "snapshot" or each(true, false) { "mine" } else { "theirs" }
      if io.exists("{source}/{name}") { write_file("mixed/{name}", io.read("{source}/{name}")) }
    }

    expect_whole_or_damaged("mixed", "mine")
  })
}

test "a copy of just a new table's snapshot isn't taken for an empty table" {
  with_table(() => {
    _ = run_command("apply t", input: "join +1\njoin +2\nincrement 0 5\n")
    write_file("copy/snapshot", io.read("t/snapshot"))
    expect run_command("{each("recover", "apply", "dump")} copy") == lacks_mark
    expect io.list_names("copy") == ["snapshot"]
  })
}

test "a copy that lacks the mark and the last segment doesn't pass for the whole table" {
  with_table(() => {
    _ = run_command("apply t", input: "join +1\njoin +2\nincrement 0 5\n")
    remove_file("t/committed")
    remove_file("t/log.000000000003")
    expect run_command("{each("recover", "apply", "dump")} t") == lacks_mark
  })
}

test "an update to a table that was just copied outlasts a power failure" {
  busy.after_setup(() => {
    copy_table("copy")
    expect run_command("apply copy", input: "increment 2 16\n").stdout == "ready 9\nok 10\n"
    power_loss()
    expect run_command("dump copy") == CommandResult { stdout: "0 +22 9\n1 +33 2\n2 +11 20\n" }
  })
}

test "whatever part of a table isn't on the disk yet, what recovery reports is durable" {
  set_time_limit(120s)
  busy.after_setup(() => {
    _ = send(busy.requests[..each(0..=busy.requests.size)])
    table_before = run_command("dump t")

    // One file is written again, or the folder is given a new name, with no sync.
    names = io.list_names("t")
    unsynced = names.get(each(0..=names.size))
    io.rename("t", "moved", durable: unsynced is not none)
    if unsynced is some(name) {
      io.save("moved/{name}", io.read("moved/{name}"), durable: false)
    }

    expect run_command("{each("apply", "recover")} moved").exit_code == 0
    power_loss()
    expect run_command("dump moved") == table_before
  })
}

test "an earlier build's mark in a new table is another table's" {
  with_table(() => {
    fill("t", 8, 5)
    write_sample("t", only(["committed"], earlier_charged))
    expect run_command("dump t") == damaged("the file `committed` is another table's")
  })
}
