// The real main on the samples, which pin today's layout and that of earlier builds.
import io
import server/scenarios { CommandResult, read_file_bytes, remove_file, run_command, write_file }
import ./samples {
  Sample, current_charged, current_unused, current_used, earlier_charged, earlier_unused,
  earlier_used, only, write_sample,
}
import ./scenes { expect_replies, lacks_mark, with_no_table, with_table }

with scenarios

test "the layout of every file stays as it is, with an id or without" {
  with_no_table(() => {
    (unused, saved) = each((earlier_unused, earlier_used), (current_unused, current_used))
    write_sample("saved", saved)
    expect run_command("dump saved") == CommandResult { stdout: "0 +22 15\n1 +11 7\n2 +33 0\n" }

    write_sample("t", unused)
    _ = run_command(
      "apply t",
      input: "join +11\njoin +22\nincrement 0 5\nincrement 1 7\nincrement 0 10\nswap 0 1\njoin +33\n",
    )
    for (name, _) in saved {
      expect read_file_bytes("t/{name}") == read_file_bytes("saved/{name}")
    }
  })
}

test "an earlier build's table may lack its mark only with no log and its snapshot at position 0" {
  with_no_table(() => {
    write_sample("unused", earlier_unused)
    expect run_command("dump unused") == CommandResult {}
    expect run_command("apply unused", input: "join +1\nget 0\n").stdout
      == "ready 0\nok 1 subscriber 0\n0 +1 0\n"

    remove_file("unused/committed")
    expect run_command("recover unused") == lacks_mark
    write_sample("later", only(["snapshot"], earlier_used))
    expect run_command("recover later") == lacks_mark
  })
}

test "whatever fails as an earlier build's table is first used, it doesn't look damaged" {
  set_time_limit(120s)
  with_no_table(() => {
    write_sample("t", earlier_unused)
    io.sync_tree("t")
    interrupted = simulate(() => run_command("apply t", input: "join +1\n"))
    scenarios.power_loss()
    dumped = run_command("dump t")
    expect dumped == CommandResult { stdout: "0 +1 0\n" }
      or (dumped == CommandResult {} and not interrupted.stdout.contains("ok"))
  })
}

test "a table that an earlier build left in a crash takes leaves, renumbers and rejoins" {
  with_no_table(() => {
    write_sample("t", earlier_used)
    write_file("t/log.000000000008", "torn")
    write_file("t/snapshot.partial", "SUBSNAP1")
    requests =
      "leave +22\nrenumber +11 +22\nrejoin 0 +11\nleave +33\n" + "increment +22 1\n".repeat(8)
    expect run_command("apply t", input: requests).exit_code == 0
    expect run_command("dump t") == CommandResult { stdout: "0 +11 15\n1 +22 15\n2 left 0\n" }
  })
}

test "a table from an earlier build takes moves" {
  with_no_table(() => {
    write_sample("t", earlier_used)
    expect run_command("apply t", input: "move +22 2 all\nmove 1 0 3\n").stdout
      == "ready 7\nok 8 moved 15\nok 9 moved 3\n"
    expect run_command("dump t") == CommandResult { stdout: "0 +22 3\n1 +11 4\n2 +33 15\n" }
  })
}

test "an earlier build's log opens in its own table, with a mark, and in no new table" {
  with_table(options: "", () => {
    _ = run_command("apply t", input: "join +1\njoin +2\nincrement 0 5\n")
    write_sample("t", only(["log.000000000001"], earlier_charged))
    expect run_command("dump t").exit_code == 3

    write_sample("old", only(["snapshot", "log.000000000001"], earlier_charged))
    lacking = run_command("recover old")
    expect lacking.exit_code == 3 and lacking.stderr.contains("committed")

    write_sample("old", each<Sample>([("committed", "")], only(["committed"], earlier_charged)))
    expect run_command("dump old") == CommandResult { stdout: "0 +7 67\n1 +6 32\n" }
    expect run_command("apply old", input: "increment +7 100\nget 0\n").stdout
      == "ready 10\nok 11\n0 +7 167\n"
    expect run_command("dump old") == CommandResult { stdout: "0 +7 167\n1 +6 32\n" }
  })
}

test "a table in today's layout opens, and takes a move" {
  with_no_table(() => {
    write_sample("t", current_charged)
    expect_replies(ready: 3, exit_code: 0, exchanges: [
      ("move +10 0 15", "ok 4 moved 15"),
      ("get +11", "0 +11 15"),
      ("get 1", "1 +10 15"),
    ])
  })
}
