// The real main, as it recovers a sound table and reports the replay.
import server/scenarios {
  CommandResult, main_host, read_file_bytes, remove_file, run_command, write_file,
}
import ./scenes { with_table }

with scenarios

test "a restart isn't ready until it has caught up with the snapshot's pace" {
  with_table(() => {
    _ = run_command("apply t", input: "join +11\njoin +22\n" + "increment 0 1\n".repeat(7))
    first_section = read_file_bytes("t/snapshot.partial") else panic("no snapshot is under way")
    remove_file("t/snapshot.partial")

    main_host().edit_disk(disk => { disk.denied = ["t/snapshot.partial"] })
    blocked = run_command("apply t")
    expect blocked.exit_code == 4 and blocked.stdout == ""

    main_host().edit_disk(disk => { disk.denied = [] })
    expect run_command("apply t").stdout == "ready 9\n"
    expect read_file_bytes("t/snapshot.partial") == first_section
  })
}

test "recovery reports what each section already had, and so does apply as it starts" {
  with_table(() => {
    before_snapshot = "join +11\njoin +22\n" + "increment 0 1\n".repeat(6)
    during =
      "increment 0 10\nswap 0 1\nswap 1 0\nincrement 1 5\nincrement 0 100\nswap 0 1\njoin +33\n"
    _ = run_command("apply t", input: before_snapshot + during)
    summary = """
      snapshot: 2 subscribers in 2 sections, copied at positions 9 to 13
      log: 7 records after position 8, 0 torn bytes dropped
      joins: 1 applied, 0 already there
      increments: 1 applied, 2 already there
      swaps: 1 applied, 2 completed, 0 already there
      verified: 3 subscribers, and each number has one owner
      recovered to position 15

      """
    details = """
      section 0 (subscribers 0 to 0): copied at position 9
      section 1 (subscribers 1 to 1): copied at position 13
      record 9 (increment 0 10): already there
      record 10 (swap 0 1): completed by giving +22 to subscriber 0
      record 11 (swap 1 0): completed by giving +11 to subscriber 0
      record 12 (increment 1 5): already there
      record 13 (increment 0 100): applied
      record 14 (swap 0 1): applied
      record 15 (join +33): applied

      """
    expect run_command("recover t") == CommandResult { stdout: summary }
    expect run_command("recover t --details") == CommandResult { stdout: details + summary }
    expect run_command("apply t") == CommandResult { stdout: "ready 15\n", stderr: summary }
    expect run_command("dump t").stdout == "0 +22 116\n1 +11 5\n2 +33 0\n"
  })
}

test "recovery reports a torn end once, and cuts it off" {
  with_table(() => {
    _ = run_command("apply t", input: "join +11\n")
    log = read_file_bytes("t/log.000000000001") else panic("apply wrote no log")
    write_file("t/log.000000000001", log + log[..25])
    expect run_command("recover t").stdout.lines()[..2]
      == ["snapshot: empty", "log: 1 record after position 0, 25 torn bytes dropped"]
    expect read_file_bytes("t/log.000000000001") == log
  })
}
