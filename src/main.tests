// These tests run the real main on a simulated machine.
import file_details
import io
import server/scenarios {
  CommandResult, becomes_true, read_file_bytes, remove_file, run_command, set_disk_fault,
  start_command, write_file,
}
import ./samples { current_unused, current_used, earlier_unused, earlier_used, only, write_sample }
import ./scenes { damaged, stopped, with_no_table, with_table }

with scenarios

test "a damaged table is reported, and left as it is" {
  with_table(() => {
    _ = run_command("apply t", input: "join +11\njoin +22\n")
    var log = read_file_bytes("t/log.000000000001") else panic("apply wrote no log")
    log[12] ^= 1
    write_file("t/log.000000000001", log)
    expect run_command(each("apply t", "recover t", "dump t"), input: "join +33\n")
      == damaged("log record 1 is missing or damaged")
    expect read_file_bytes("t/log.000000000001") == log
  })
}

test "a table that has lost its snapshot is reported as damaged" {
  with_table(() => {
    _ = run_command("apply t", input: "join +11\n")
    remove_file("t/snapshot")
    expect run_command(each("apply t", "recover t", "dump t")) == damaged("the snapshot is missing")
  })
}

const lacks_mark = damaged("the file `committed` is missing")

test "a copy of just a new table's snapshot isn't taken for an empty table" {
  with_table(() => {
    _ = run_command("apply t", input: "join +1\njoin +2\nincrement 0 5\n")
    write_file("copy/snapshot", io.read("t/snapshot"))
    expect run_command("{each("recover", "apply", "dump")} copy") == lacks_mark
    expect io.list_names("copy") == ["snapshot"]
  })
}

test "a copy that lacks the mark and the last segment doesn't pass for the whole table" {
  with_table(() => {
    _ = run_command("apply t", input: "join +1\njoin +2\nincrement 0 5\n")
    remove_file("t/committed")
    remove_file("t/log.000000000003")
    expect run_command("{each("recover", "apply", "dump")} t") == lacks_mark
  })
}

test "damage is still reported after recovery has met a mark that's too long" {
  with_table(() => {
    write_file("t/committed", "longer than any mark")
    _ = run_command("apply t", input: "join +11\n")
    write_file("t/log.000000000001", "rubbish")
    expect run_command("recover t") == damaged("log record 1 is missing or damaged")
  })
}

test "the layout of every file stays as it is, with an id or without" {
  with_no_table(() => {
    (unused, saved) = each((earlier_unused, earlier_used), (current_unused, current_used))
    write_sample("saved", saved)
    expect run_command("dump saved") == CommandResult { stdout: "0 +22 15\n1 +11 7\n2 +33 0\n" }

    write_sample("t", unused)
    _ = run_command(
      "apply t",
      input: "join +11\njoin +22\nincrement 0 5\nincrement 1 7\nincrement 0 10\nswap 0 1\njoin +33\n",
    )
    for (name, _) in saved {
      expect read_file_bytes("t/{name}") == read_file_bytes("saved/{name}")
    }
  })
}

test "an earlier build's table may lack its mark only with no log and its snapshot at position 0" {
  with_no_table(() => {
    write_sample("unused", earlier_unused)
    expect run_command("dump unused") == CommandResult {}
    expect run_command("apply unused", input: "join +1\nget 0\n").stdout
      == "ready 0\nok 1 subscriber 0\n0 +1 0\n"

    remove_file("unused/committed")
    expect run_command("recover unused") == lacks_mark
    write_sample("later", only(["snapshot"], earlier_used))
    expect run_command("recover later") == lacks_mark
  })
}

test "whatever fails as an earlier build's table is first used, it doesn't look damaged" {
  set_time_limit(120s)
  with_no_table(() => {
    write_sample("t", earlier_unused)
    io.sync_tree("t")
    interrupted = simulate(() => run_command("apply t", input: "join +1\n"))
    scenarios.power_loss()
    dumped = run_command("dump t")
    expect dumped == CommandResult { stdout: "0 +1 0\n" }
      or (dumped == CommandResult {} and not interrupted.stdout.contains("ok"))
  })
}

test "making an empty mark accepts whatever log is there" {
  with_table(() => {
    _ = run_command("apply t", input: "join +1\njoin +2\nincrement 0 5\n")
    write_file("t/committed", "")
    expect run_command("dump t") == CommandResult { stdout: "0 +1 5\n1 +2 0\n" }
    remove_file("t/log.000000000003")
    expect run_command("apply t", input: "get 0\n").stdout == "ready 2\n0 +1 0\n"
  })
}

test "a table that an earlier build left in a crash takes leaves, renumbers and rejoins" {
  with_no_table(() => {
    write_sample("t", earlier_used)
    write_file("t/log.000000000008", "torn")
    write_file("t/snapshot.partial", "SUBSNAP1")
    requests =
      "leave +22\nrenumber +11 +22\nrejoin 0 +11\nleave +33\n" + "increment +22 1\n".repeat(8)
    expect run_command("apply t", input: requests).exit_code == 0
    expect run_command("dump t") == CommandResult { stdout: "0 +11 15\n1 +22 15\n2 left 0\n" }
  })
}

test "a table from an earlier build takes moves" {
  with_no_table(() => {
    write_sample("t", earlier_used)
    expect run_command("apply t", input: "move +22 2 all\nmove 1 0 3\n").stdout
      == "ready 7\nok 8 moved 15\nok 9 moved 3\n"
    expect run_command("dump t") == CommandResult { stdout: "0 +22 3\n1 +11 4\n2 +33 15\n" }
  })
}

test "a new folder is private, and a snapshot keeps the permissions of the one it replaces" {
  with_table(() => {
    expect file_details.metadata("t", follow: true)?.mode == 0o700
    file_details.chmod("t/snapshot", 0o640)
    _ = run_command("apply t", input: "join +11\n" + "increment 0 1\n".repeat(8))
    expect run_command("recover t").stdout.starts_with("snapshot: 1 subscriber in 1 section")
    expect file_details.metadata("t/snapshot", follow: true)?.mode == 0o640
  })
}

test "when a sync fails, apply stops without answering" {
  with_table(() => {
    running = start_command("apply t")
    running.type_text("join +11\n")
    expect becomes_true(1s, () => running.stdout() == "ready 0\nok 1 subscriber 0\n")
    set_disk_fault(:error)
    running.type_text(each("increment 0 1\nget 0\n", "join +11\n"))
    expect running.wait_for_exit(1s) == 4
    expect running.stdout() == "ready 0\nok 1 subscriber 0\n"
  })
}

test "create replaces a mark that has never been used, and nothing else of that name" {
  with_table(() => {
    write_file("unused/committed", each(io.read("t/committed"), []))
    expect run_command("create unused").exit_code == 0
    expect run_command("apply unused").stdout == "ready 0\n"

    _ = run_command("apply t", input: "join +1\n")
    path = each("mine/committed", "mine/committed/notes")
    contents = each(io.read("t/committed"), copy "mine".bytes)
    write_file(path, contents)
    expect run_command("create mine") == stopped(2, "that folder isn't empty")
    expect read_file_bytes(path) == contents
  })
}

test "a table can't be created in a file" {
  with_table(() => {
    write_file("notes", "mine")
    expect run_command("create notes") == stopped(2, "that isn't a folder")
  })
}

test "every command exits with 2 for a place that's neither a table nor fit for one" {
  with_table(() => {
    write_file("other/notes", "mine")
    place = each("other", "other/notes", "other/notes/below")
    expect run_command("{each("create", "apply", "recover", "dump")} {place}").exit_code == 2
    expect io.list_names("other") == ["notes"] and io.read("other/notes") == "mine".bytes
  })
}

test "a command that can't start says why" {
  with_table(() => {
    expect run_command("create t") == stopped(2, "that folder isn't empty")
    expect run_command("apply u") == stopped(2, "there's no table in that folder")
    for size in ["359", "lots"] {
      expect run_command("create u --log-budget {size}")
        == stopped(2, "--log-budget must be a size of at least 360 bytes")
    }

    expect run_command("create u --section-rows 0").exit_code == 2
    expect run_command("--help").stdout.contains("usage")
  })
}

test "a name's leading parts leave out dots, and there are none if it turns back" {
  expect leading_parts("a/b/c") == ["a", "a/b"]
  expect leading_parts("/a//b/./c/.") == ["/a", "/a//b"]
  expect leading_parts("./../../a/b/") == ["./../../a"]
  expect leading_parts(each("a", ".", "..", "/", "a/b/../c", "a/b/c/..")) == []
}
