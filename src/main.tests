// These tests run the real main on a simulated machine.
import file_details
import sim
import server/scenarios {
  CommandResult, becomes_true, main_host, read_file_bytes, remove_file, run_command, set_disk_fault,
  start_command, write_file,
}
import ./samples { current_unused, current_used, earlier_unused, earlier_used, only, write_sample }
import ./scenes { damaged, expected_request, stopped, with_no_table, with_table }

with scenarios

const in_use = stopped(2, "the table is in use by another command")

test "updates are answered with their positions, and outlast the run" {
  with_table(() => {
    first = run_command("apply t", input: "join +11\njoin +22\nincrement 0 5\nswap 0 1\nget 0\n")
    expect first.exit_code == 0
    expect first.stdout == "ready 0\nok 1 subscriber 0\nok 2 subscriber 1\nok 3\nok 4\n0 +22 5\n"
    expect run_command("apply t", input: "increment 0 1\n").stdout == "ready 4\nok 5\n"
    expect run_command("dump t") == CommandResult { stdout: "0 +22 6\n1 +11 0\n" }
  })
}

test "get and dump show someone who has left, with their counter" {
  with_table(() => {
    ran = run_command("apply t", input: "join +11\nincrement 0 5\nleave 0\nget 0\njoin +11\n")
    expect ran.stdout == "ready 0\nok 1 subscriber 0\nok 2\nok 3\n0 left 5\nok 4 subscriber 1\n"
    expect run_command("dump t") == CommandResult { stdout: "0 left 5\n1 +11 0\n" }
  })
}

test "a refusal takes a position, unless it's of a get or an unfinished line, and the rest go on" {
  with_table(() => {
    ran = run_command("apply t", input: "join +11\njoin +11\nget 1\nincrement 0 2\nincrement 0 1")
    expect ran.exit_code == 1
    expect ran.stdout.lines() == [
      "ready 0",
      "ok 1 subscriber 0",
      "refused 2: that number already has an owner",
      "refused: no such subscriber",
      "ok 3",
      "refused: the input ended in the middle of this line",
    ]
    expect run_command("dump t").stdout == "0 +11 2\n"
  })
}

test "a run's refusals outlast it, and recovery reports them" {
  with_table(options: "", () => {
    ran = run_command(
      "apply t",
      input: "join +1\njoin +1\nincrement 0 5\nget 0\nget 7\nget\n\nswap 0 0\nincrement 0 1",
    )
    expect ran.exit_code == 1
    expect ran.stdout == """
      ready 0
      ok 1 subscriber 0
      refused 2: that number already has an owner
      ok 3
      0 +1 5
      refused: no such subscriber
      refused: {expected_request}
      refused 4: {expected_request}
      refused 5: a swap needs two different subscribers
      refused: the input ended in the middle of this line

      """
    expect run_command("apply t", input: "increment 0 2\n").stdout == "ready 5\nok 6\n"
    expect run_command("recover t --details").stdout == """
      record 1 (join +1): applied
      record 2: refused
      record 3 (increment 0 5): applied
      record 4: refused
      record 5: refused
      record 6 (increment 0 2): applied
      snapshot: empty
      log: 6 records after position 0, 0 torn bytes dropped
      joins: 1 applied, 0 already there
      increments: 2 applied, 0 already there
      swaps: 0 applied, 0 completed, 0 already there
      refusals: 3
      verified: 1 subscriber, and each number has one owner
      recovered to position 6

      """
  })
}

test "a line of more than 1,024 bytes is refused whatever it holds, and the next is served" {
  with_table(() => {
    _ = run_command("apply t", input: "join +1\n")
    lines = ["increment 0 2".pad_end(1023), "increment 0 4".pad_end(1024), "get 0".pad_end(1024)]
    ran = run_command("apply t", input: lines.join("\n") + "\nget 0\n" + "a ".repeat(100_000))
    expect ran.exit_code == 1
    expect ran.stdout.lines() == [
      "ready 1",
      "ok 2",
      "refused 3: the line is too long",
      "refused 4: the line is too long",
      "0 +1 2",
      "refused: the input ended in the middle of this line",
    ]
  })
}

test "refusals carry a snapshot to its end, and the next run goes on from the last of them" {
  with_no_table(() => {
    _ = run_command("create s --log-budget 360 --section-rows 1")
    mixed = "join +4411\njoin +4422\nincrement 0 5\nincrement 2 1\njoin +4422\nswap 0 1\n"
    ran = run_command("apply s", input: mixed + "increment 1 7\n" + "swap 0 2\n".repeat(13))
    expect ran.exit_code == 1
    expect ran.stdout
      == """
        ready 0
        ok 1 subscriber 0
        ok 2 subscriber 1
        ok 3
        refused 4: no such subscriber
        refused 5: that number already has an owner
        ok 6
        ok 7

        """
        + List.filled_by(13, n => "refused {8 + n}: no such subscriber\n").join("")
    expect run_command("apply s/.", input: "get 0\nget 1\njoin +4433\n").stdout
      == "ready 20\n0 +4422 5\n1 +4411 7\nok 21 subscriber 2\n"
  })
}

fn file_operations_for(lines: Str) -> Int {
  var count = 0
  with_table(options: "", () => {
    _ = run_command("apply t", input: "join +11\n")
    main_host().edit_disk(disk => { count -= disk.changes_tried })
    _ = run_command("apply t", input: lines)
    main_host().edit_disk(disk => { count += disk.changes_tried })
  })

  count
}

test "refusals that arrive together share a commit, as updates do" {
  for_one_update = file_operations_for("increment 0 1\n")
  expect for_one_update > file_operations_for("")
  expect file_operations_for("increment 0 1\nget 7\njoin +11\n\n".repeat(50)) == for_one_update
}

test "a request is answered as soon as its line is whole, and other commands are kept out" {
  with_table(() => {
    running = start_command("apply t")
    running.type_text("join +11\nincrement 0 1")
    expect becomes_true(1s, () => running.stdout() == "ready 0\nok 1 subscriber 0\n")
    for command in ["apply t", "recover t", "dump t", "create t"] {
      expect run_command(command) == in_use
    }

    running.type_text("00\n")
    expect becomes_true(1s, () => running.stdout().ends_with("ok 2\n"))
    running.signal(:kill)
    _ = running.wait_for_exit(1s)
    expect run_command("dump t").stdout == "0 +11 100\n"
  })
}

test "a run keeps to its own table when the folder is moved and another takes its name" {
  with_table(() => {
    running = start_command("apply t")
    running.type_text("join +11\n")
    expect becomes_true(1s, () => running.stdout() == "ready 0\nok 1 subscriber 0\n")

    io.rename("t", "moved")
    _ = run_command("create t --log-budget 720 --section-rows 1")
    _ = run_command("apply t", input: "join +22\n" + "increment 0 500\n".repeat(3))

    running.type_text("increment 0 1\n".repeat(20))  // That's enough for two snapshots.
    running.close_input()
    expect running.wait_for_exit(1s) == 0
    expect run_command("dump t") == CommandResult { stdout: "0 +22 1500\n" }
    expect run_command("dump moved") == CommandResult { stdout: "0 +11 20\n" }
  })
}

test "while the folder is being copied, only a dump is let in" {
  with_table(() => {
    _ = run_command("apply t", input: "join +11\n")
    _copying = io.lock("t/", shared: true)
    expect run_command(each("apply t", "recover t", "create t")) == in_use
    expect run_command("dump t") == CommandResult { stdout: "0 +11 0\n" }
  })
}

fn is_locked(folder: Path) -> Bool {
  _ = io.lock("{folder}/", wait: 0s) catch e { return e.reason is :busy }
  false
}

test "once a command has its lock, it keeps it until its last file operation" {
  with_table(() => {
    _ = run_command("apply t", input: "join +11\n")
    command = each("create", "apply", "recover", "dump")
    var was_locked = List<Bool>()
    loop {
      operation = was_locked.size + 1
      name = if command == "create" { "new{operation}" } else { "t" }
      (ran, seen) = sim.pause_at_file_operation(
        operation,
        1m,
        () => run_command("{command} {name}", input: "get 0\n"),
        _ => is_locked("./{name}"),
      )
      expect ran.exit_code == 0
      was_locked.push(seen else break)
    }

    expect was_locked.is_sorted() and was_locked.last() == true
  })
}

test "a restart isn't ready until it has caught up with the snapshot's pace" {
  with_table(() => {
    _ = run_command("apply t", input: "join +11\njoin +22\n" + "increment 0 1\n".repeat(7))
    first_section = read_file_bytes("t/snapshot.partial") else panic("no snapshot is under way")
    remove_file("t/snapshot.partial")

    main_host().edit_disk(disk => { disk.denied = ["t/snapshot.partial"] })
    blocked = run_command("apply t")
    expect blocked.exit_code == 4 and blocked.stdout == ""

    main_host().edit_disk(disk => { disk.denied = [] })
    expect run_command("apply t").stdout == "ready 9\n"
    expect read_file_bytes("t/snapshot.partial") == first_section
  })
}

test "recovery reports what each section already had, and so does apply as it starts" {
  with_table(() => {
    before_snapshot = "join +11\njoin +22\n" + "increment 0 1\n".repeat(6)
    during =
      "increment 0 10\nswap 0 1\nswap 1 0\nincrement 1 5\nincrement 0 100\nswap 0 1\njoin +33\n"
    _ = run_command("apply t", input: before_snapshot + during)
    summary = """
      snapshot: 2 subscribers in 2 sections, copied at positions 9 to 13
      log: 7 records after position 8, 0 torn bytes dropped
      joins: 1 applied, 0 already there
      increments: 1 applied, 2 already there
      swaps: 1 applied, 2 completed, 0 already there
      verified: 3 subscribers, and each number has one owner
      recovered to position 15

      """
    details = """
      section 0 (subscribers 0 to 0): copied at position 9
      section 1 (subscribers 1 to 1): copied at position 13
      record 9 (increment 0 10): already there
      record 10 (swap 0 1): completed by giving +22 to subscriber 0
      record 11 (swap 1 0): completed by giving +11 to subscriber 0
      record 12 (increment 1 5): already there
      record 13 (increment 0 100): applied
      record 14 (swap 0 1): applied
      record 15 (join +33): applied

      """
    expect run_command("recover t") == CommandResult { stdout: summary }
    expect run_command("recover t --details") == CommandResult { stdout: details + summary }
    expect run_command("apply t") == CommandResult { stdout: "ready 15\n", stderr: summary }
    expect run_command("dump t").stdout == "0 +22 116\n1 +11 5\n2 +33 0\n"
  })
}

test "recovery reports a torn end once, and cuts it off" {
  with_table(() => {
    _ = run_command("apply t", input: "join +11\n")
    log = read_file_bytes("t/log.000000000001") else panic("apply wrote no log")
    write_file("t/log.000000000001", log + log[..25])
    expect run_command("recover t").stdout.lines()[..2]
      == ["snapshot: empty", "log: 1 record after position 0, 25 torn bytes dropped"]
    expect read_file_bytes("t/log.000000000001") == log
  })
}

test "a damaged table is reported, and left as it is" {
  with_table(() => {
    _ = run_command("apply t", input: "join +11\njoin +22\n")
    var log = read_file_bytes("t/log.000000000001") else panic("apply wrote no log")
    log[12] ^= 1
    write_file("t/log.000000000001", log)
    expect run_command(each("apply t", "recover t", "dump t"), input: "join +33\n")
      == damaged("log record 1 is missing or damaged")
    expect read_file_bytes("t/log.000000000001") == log
  })
}

test "a table that has lost its snapshot is reported as damaged" {
  with_table(() => {
    _ = run_command("apply t", input: "join +11\n")
    remove_file("t/snapshot")
    expect run_command(each("apply t", "recover t", "dump t")) == damaged("the snapshot is missing")
  })
}

const lacks_mark = damaged("the file `committed` is missing")

test "a copy of just a new table's snapshot isn't taken for an empty table" {
  with_table(() => {
    _ = run_command("apply t", input: "join +1\njoin +2\nincrement 0 5\n")
    write_file("copy/snapshot", io.read("t/snapshot"))
    expect run_command("{each("recover", "apply", "dump")} copy") == lacks_mark
    expect io.list_names("copy") == ["snapshot"]
  })
}

test "a copy that lacks the mark and the last segment doesn't pass for the whole table" {
  with_table(() => {
    _ = run_command("apply t", input: "join +1\njoin +2\nincrement 0 5\n")
    remove_file("t/committed")
    remove_file("t/log.000000000003")
    expect run_command("{each("recover", "apply", "dump")} t") == lacks_mark
  })
}

test "damage is still reported after recovery has met a mark that's too long" {
  with_table(() => {
    write_file("t/committed", "longer than any mark")
    _ = run_command("apply t", input: "join +11\n")
    write_file("t/log.000000000001", "rubbish")
    expect run_command("recover t") == damaged("log record 1 is missing or damaged")
  })
}

test "the layout of every file stays as it is, with an id or without" {
  with_no_table(() => {
    (unused, saved) = each((earlier_unused, earlier_used), (current_unused, current_used))
    write_sample("saved", saved)
    expect run_command("dump saved") == CommandResult { stdout: "0 +22 15\n1 +11 7\n2 +33 0\n" }

    write_sample("t", unused)
    _ = run_command(
      "apply t",
      input: "join +11\njoin +22\nincrement 0 5\nincrement 1 7\nincrement 0 10\nswap 0 1\njoin +33\n",
    )
    for (name, _) in saved {
      expect read_file_bytes("t/{name}") == read_file_bytes("saved/{name}")
    }
  })
}

test "an earlier build's table may lack its mark only with no log and its snapshot at position 0" {
  with_no_table(() => {
    write_sample("unused", earlier_unused)
    expect run_command("dump unused") == CommandResult {}
    expect run_command("apply unused", input: "join +1\nget 0\n").stdout
      == "ready 0\nok 1 subscriber 0\n0 +1 0\n"

    remove_file("unused/committed")
    expect run_command("recover unused") == lacks_mark
    write_sample("later", only(["snapshot"], earlier_used))
    expect run_command("recover later") == lacks_mark
  })
}

test "whatever fails as an earlier build's table is first used, it doesn't look damaged" {
  set_time_limit(120s)
  with_no_table(() => {
    write_sample("t", earlier_unused)
    io.sync_tree("t")
    interrupted = simulate(() => run_command("apply t", input: "join +1\n"))
    scenarios.power_loss()
    dumped = run_command("dump t")
    expect dumped == CommandResult { stdout: "0 +1 0\n" }
      or (dumped == CommandResult {} and not interrupted.stdout.contains("ok"))
  })
}

test "making an empty mark accepts whatever log is there" {
  with_table(() => {
    _ = run_command("apply t", input: "join +1\njoin +2\nincrement 0 5\n")
    write_file("t/committed", "")
    expect run_command("dump t") == CommandResult { stdout: "0 +1 5\n1 +2 0\n" }
    remove_file("t/log.000000000003")
    expect run_command("apply t", input: "get 0\n").stdout == "ready 2\n0 +1 0\n"
  })
}

test "a table that an earlier build left in a crash takes leaves, renumbers and rejoins" {
  with_no_table(() => {
    write_sample("t", earlier_used)
    write_file("t/log.000000000008", "torn")
    write_file("t/snapshot.partial", "SUBSNAP1")
    requests =
      "leave +22\nrenumber +11 +22\nrejoin 0 +11\nleave +33\n" + "increment +22 1\n".repeat(8)
    expect run_command("apply t", input: requests).exit_code == 0
    expect run_command("dump t") == CommandResult { stdout: "0 +11 15\n1 +22 15\n2 left 0\n" }
  })
}

test "a table from an earlier build takes moves" {
  with_no_table(() => {
    write_sample("t", earlier_used)
    expect run_command("apply t", input: "move +22 2 all\nmove 1 0 3\n").stdout
      == "ready 7\nok 8 moved 15\nok 9 moved 3\n"
    expect run_command("dump t") == CommandResult { stdout: "0 +22 3\n1 +11 4\n2 +33 15\n" }
  })
}

test "a new folder is private, and a snapshot keeps the permissions of the one it replaces" {
  with_table(() => {
    expect file_details.metadata("t", follow: true)?.mode == 0o700
    file_details.chmod("t/snapshot", 0o640)
    _ = run_command("apply t", input: "join +11\n" + "increment 0 1\n".repeat(8))
    expect run_command("recover t").stdout.starts_with("snapshot: 1 subscriber in 1 section")
    expect file_details.metadata("t/snapshot", follow: true)?.mode == 0o640
  })
}

test "when a sync fails, apply stops without answering" {
  with_table(() => {
    running = start_command("apply t")
    running.type_text("join +11\n")
    expect becomes_true(1s, () => running.stdout() == "ready 0\nok 1 subscriber 0\n")
    set_disk_fault(:error)
    running.type_text(each("increment 0 1\nget 0\n", "join +11\n"))
    expect running.wait_for_exit(1s) == 4
    expect running.stdout() == "ready 0\nok 1 subscriber 0\n"
  })
}

test "create replaces a mark that has never been used, and nothing else of that name" {
  with_table(() => {
    write_file("unused/committed", each(io.read("t/committed"), []))
    expect run_command("create unused").exit_code == 0
    expect run_command("apply unused").stdout == "ready 0\n"

    _ = run_command("apply t", input: "join +1\n")
    path = each("mine/committed", "mine/committed/notes")
    contents = each(io.read("t/committed"), copy "mine".bytes)
    write_file(path, contents)
    expect run_command("create mine") == stopped(2, "that folder isn't empty")
    expect read_file_bytes(path) == contents
  })
}

test "a table can't be created in a file" {
  with_table(() => {
    write_file("notes", "mine")
    expect run_command("create notes") == stopped(2, "that isn't a folder")
  })
}

test "every command exits with 2 for a place that's neither a table nor fit for one" {
  with_table(() => {
    write_file("other/notes", "mine")
    place = each("other", "other/notes", "other/notes/below")
    expect run_command("{each("create", "apply", "recover", "dump")} {place}").exit_code == 2
    expect io.list_names("other") == ["notes"] and io.read("other/notes") == "mine".bytes
  })
}

test "a command that can't start says why" {
  with_table(() => {
    expect run_command("create t") == stopped(2, "that folder isn't empty")
    expect run_command("apply u") == stopped(2, "there's no table in that folder")
    for size in ["359", "lots"] {
      expect run_command("create u --log-budget {size}")
        == stopped(2, "--log-budget must be a size of at least 360 bytes")
    }

    expect run_command("create u --section-rows 0").exit_code == 2
    expect run_command("--help").stdout.contains("usage")
  })
}

test "a name's leading parts leave out dots, and there are none if it turns back" {
  expect leading_parts("a/b/c") == ["a", "a/b"]
  expect leading_parts("/a//b/./c/.") == ["/a", "/a//b"]
  expect leading_parts("./../../a/b/") == ["./../../a"]
  expect leading_parts(each("a", ".", "..", "/", "a/b/../c", "a/b/c/..")) == []
}
