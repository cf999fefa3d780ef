// The real main's replies, and the positions that lines take.
import server/scenarios { CommandResult, main_host, run_command }
import ./scenes { expected_request, with_no_table, with_table }

with scenarios

test "updates are answered with their positions, and outlast the run" {
  with_table(() => {
    first = run_command("apply t", input: "join +11\njoin +22\nincrement 0 5\nswap 0 1\nget 0\n")
    expect first.exit_code == 0
    expect first.stdout == "ready 0\nok 1 subscriber 0\nok 2 subscriber 1\nok 3\nok 4\n0 +22 5\n"
    expect run_command("apply t", input: "increment 0 1\n").stdout == "ready 4\nok 5\n"
    expect run_command("dump t") == CommandResult { stdout: "0 +22 6\n1 +11 0\n" }
  })
}

test "get and dump show someone who has left, with their counter" {
  with_table(() => {
    ran = run_command("apply t", input: "join +11\nincrement 0 5\nleave 0\nget 0\njoin +11\n")
    expect ran.stdout == "ready 0\nok 1 subscriber 0\nok 2\nok 3\n0 left 5\nok 4 subscriber 1\n"
    expect run_command("dump t") == CommandResult { stdout: "0 left 5\n1 +11 0\n" }
  })
}

test "a refusal takes a position, unless it's of a get or an unfinished line, and the rest go on" {
  with_table(() => {
    ran = run_command("apply t", input: "join +11\njoin +11\nget 1\nincrement 0 2\nincrement 0 1")
    expect ran.exit_code == 1
    expect ran.stdout.lines() == [
      "ready 0",
      "ok 1 subscriber 0",
      "refused 2: that number already has an owner",
      "refused: no such subscriber",
      "ok 3",
      "refused: the input ended in the middle of this line",
    ]
    expect run_command("dump t").stdout == "0 +11 2\n"
  })
}

test "a run's refusals outlast it, and recovery reports them" {
  with_table(options: "", () => {
    ran = run_command(
      "apply t",
      input: "join +1\njoin +1\nincrement 0 5\nget 0\nget 7\nget\n\nswap 0 0\nincrement 0 1",
    )
    expect ran.exit_code == 1
    expect ran.stdout == """
      ready 0
      ok 1 subscriber 0
      refused 2: that number already has an owner
      ok 3
      0 +1 5
      refused: no such subscriber
      refused: {expected_request}
      refused 4: {expected_request}
      refused 5: a swap needs two different subscribers
      refused: the input ended in the middle of this line

      """
    expect run_command("apply t", input: "increment 0 2\n").stdout == "ready 5\nok 6\n"
    expect run_command("recover t --details").stdout == """
      record 1 (join +1): applied
      record 2: refused
      record 3 (increment 0 5): applied
      record 4: refused
      record 5: refused
      record 6 (increment 0 2): applied
      snapshot: empty
      log: 6 records after position 0, 0 torn bytes dropped
      joins: 1 applied, 0 already there
      increments: 2 applied, 0 already there
      swaps: 0 applied, 0 completed, 0 already there
      refusals: 3
      verified: 1 subscriber, and each number has one owner
      recovered to position 6

      """
  })
}

test "a line of more than 1,024 bytes is refused whatever it holds, and the next is served" {
  with_table(() => {
    _ = run_command("apply t", input: "join +1\n")
    lines = ["increment 0 2".pad_end(1023), "increment 0 4".pad_end(1024), "get 0".pad_end(1024)]
    ran = run_command("apply t", input: lines.join("\n") + "\nget 0\n" + "a ".repeat(100_000))
    expect ran.exit_code == 1
    expect ran.stdout.lines() == [
      "ready 1",
      "ok 2",
      "refused 3: the line is too long",
      "refused 4: the line is too long",
      "0 +1 2",
      "refused: the input ended in the middle of this line",
    ]
  })
}

test "refusals carry a snapshot to its end, and the next run goes on from the last of them" {
  with_no_table(() => {
    _ = run_command("create s --log-budget 360 --section-rows 1")
    mixed = "join +4411\njoin +4422\nincrement 0 5\nincrement 2 1\njoin +4422\nswap 0 1\n"
    ran = run_command("apply s", input: mixed + "increment 1 7\n" + "swap 0 2\n".repeat(13))
    expect ran.exit_code == 1
    expect ran.stdout
      == """
        ready 0
        ok 1 subscriber 0
        ok 2 subscriber 1
        ok 3
        refused 4: no such subscriber
        refused 5: that number already has an owner
        ok 6
        ok 7

        """
        + List.filled_by(13, n => "refused {8 + n}: no such subscriber\n").join("")
    expect run_command("apply s/.", input: "get 0\nget 1\njoin +4433\n").stdout
      == "ready 20\n0 +4422 5\n1 +4411 7\nok 21 subscriber 2\n"
  })
}

fn file_operations_for(lines: Str) -> Int {
  var count = 0
  with_table(options: "", () => {
    _ = run_command("apply t", input: "join +11\n")
    main_host().edit_disk(disk => { count -= disk.changes_tried })
    _ = run_command("apply t", input: lines)
    main_host().edit_disk(disk => { count += disk.changes_tried })
  })

  count
}

test "refusals that arrive together share a commit, as updates do" {
  for_one_update = file_operations_for("increment 0 1\n")
  expect for_one_update > file_operations_for("")
  expect file_operations_for("increment 0 1\nget 7\njoin +11\n\n".repeat(50)) == for_one_update
}
