// The real main, as it recovers a sound table and reports the replay.
import server/scenarios {
  CommandResult, main_host, read_file_bytes, remove_file, run_command, write_file,
}
import ./scenes { expect_replies, with_table }

with scenarios

test "a restart isn't ready until it has caught up with the snapshot's pace" {
  with_table(() => {
    _ = run_command("apply t", input: "join +11\njoin +22\n" + "increment 0 1\n".repeat(7))
    first_section = read_file_bytes("t/snapshot.partial") else panic("no snapshot is under way")
    remove_file("t/snapshot.partial")

    main_host().edit_disk(disk => { disk.denied = ["t/snapshot.partial"] })
    blocked = run_command("apply t")
    expect blocked.exit_code == 4 and blocked.stdout == ""

    main_host().edit_disk(disk => { disk.denied = [] })
    expect run_command("apply t").stdout == "ready 9\n"
    expect read_file_bytes("t/snapshot.partial") == first_section
  })
}

test "recovery reports what each section already had, and so does apply as it starts" {
  with_table(() => {
    before_snapshot = "join +11\njoin +22\n" + "increment 0 1\n".repeat(6)
    during =
      "increment 0 10\nswap 0 1\nswap 1 0\nincrement 1 5\nincrement 0 100\nswap 0 1\njoin +33\n"
    _ = run_command("apply t", input: before_snapshot + during)
    summary = """
      snapshot: 2 subscribers in 2 sections, copied at positions 9 to 13
      log: 7 records after position 8, 0 torn bytes dropped
      joins: 1 applied, 0 already there
      increments: 1 applied, 2 already there
      swaps: 1 applied, 2 completed, 0 already there
      verified: 3 subscribers, and each number has one owner
      recovered to position 15

      """
    details = """
      section 0 (subscribers 0 to 0): copied at position 9
      section 1 (subscribers 1 to 1): copied at position 13
      record 9 (increment 0 10): already there
      record 10 (swap 0 1): completed by giving +22 to subscriber 0
      record 11 (swap 1 0): completed by giving +11 to subscriber 0
      record 12 (increment 1 5): already there
      record 13 (increment 0 100): applied
      record 14 (swap 0 1): applied
      record 15 (join +33): applied

      """
    expect run_command("recover t") == CommandResult { stdout: summary }
    expect run_command("recover t --details") == CommandResult { stdout: details + summary }
    expect run_command("apply t") == CommandResult { stdout: "ready 15\n", stderr: summary }
    expect run_command("dump t").stdout == "0 +22 116\n1 +11 5\n2 +33 0\n"
  })
}

test "recovery reports a torn end once, and cuts it off" {
  with_table(() => {
    _ = run_command("apply t", input: "join +11\n")
    log = read_file_bytes("t/log.000000000001") else panic("apply wrote no log")
    write_file("t/log.000000000001", log + log[..25])
    expect run_command("recover t").stdout.lines()[..2]
      == ["snapshot: empty", "log: 1 record after position 0, 25 torn bytes dropped"]
    expect read_file_bytes("t/log.000000000001") == log
  })
}

test "recovery reports a late join, half of a swap, a move and a torn segment together" {
  with_table(options: "--log-budget 360 --section-rows 1", () => {
    expect_replies(ready: 0, exit_code: 0, exchanges: [
      ("join +11", "ok 1 subscriber 0"),
      ("join +22", "ok 2 subscriber 1"),
      ("increment 0 50", "ok 3"),
      ("increment 1 7", "ok 4"),
      ("join +33", "ok 5 subscriber 2"),
      ("swap 2 0", "ok 6"),
      ("move 0 2 all", "ok 7 moved 50"),
      ("increment +11 1", "ok 8"),
      ("get 0", "0 +33 0"),
      ("get 2", "2 +11 51"),
    ])

    write_file("t/log.000000000009", "torn")
    report = """
      section 0 (subscribers 0 to 0): copied at position 5
      section 1 (subscribers 1 to 1): copied at position 6
      section 2 (subscribers 2 to 2): copied at position 7
      record 5 (join +33): already there
      record 6 (swap 2 0): completed by giving +33 to subscriber 0
      record 7 (move 0 2 50): applied
      record 8 (increment 2 1): applied
      snapshot: 3 subscribers in 3 sections, copied at positions 5 to 7
      log: 4 records after position 4, 4 torn bytes dropped
      joins: 0 applied, 1 already there
      increments: 1 applied, 0 already there
      swaps: 0 applied, 1 completed, 0 already there
      moves: 1 applied, 0 already there
      verified: 3 subscribers, and each number has one owner
      recovered to position 8

      """
    expect run_command("recover t --details") == CommandResult { stdout: report }
  })
}
