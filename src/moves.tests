// The real main, as amounts are moved from one counter to another.
import server/scenarios {
  CommandResult, check_all_or_nothing, check_concurrent, power_loss, run_command,
}
import ./scenes { expect_replies, expected_request, ready_position, send, with_table }
import ./workloads { Workload }

with scenarios

const bad_amount = "an amount is a whole number from 0 to 9223372036854775807"

test "a wrong charge is moved, and each refusal gives the first reason that applies" {
  with_table(options: "", () => {
    expect_replies(ready: 0, exit_code: 0, exchanges: [
      ("join +4411", "ok 1 subscriber 0"),
      ("renumber 0 +4499", "ok 2"),
      ("join +4411", "ok 3 subscriber 1"),
      ("join +4422", "ok 4 subscriber 2"),
      ("increment +4411 60", "ok 5"),
      ("increment +4411 15", "ok 6"),
      ("move +4411 0 60", "ok 7 moved 60"),
      ("get 0", "0 +4499 60"),
      ("get 1", "1 +4411 15"),
      ("move 1 +4422 all", "ok 8 moved 15"),
      ("move 1 2 all", "ok 9 moved 0"),
      ("move 0 2 0", "ok 10 moved 0"),
      ("move +4499 +4411 007", "ok 11 moved 7"),
      ("get +4499", "0 +4499 53"),
      ("get 2", "2 +4422 15"),
    ])

    expect_replies(ready: 11, exit_code: 1, exchanges: [
      ("move 1 2 8", "refused 12: the counter is too small"),
      ("move 1 +4411 8", "refused 13: a move needs two different subscribers"),
      ("move 9 +4433 1", "refused 14: no such subscriber"),
      ("move 0 +4433 1", "refused 15: that number has no owner"),
      ("move 9 1 -1", "refused 16: {bad_amount}"),
      ("move 0 1 ALL", "refused 17: {bad_amount}"),
      ("increment 0 all", "refused 18: {bad_amount}"),
      ("move 0 1", "refused 19: {expected_request}"),
      ("increment 2 9223372036854775785", "ok 20"),
      ("move 1 2 8", "refused 21: the counter is too small"),
      ("move 0 2 all", "refused 22: the counter would overflow"),
      ("move 1 2 7", "ok 23 moved 7"),
      ("move 2 1 all", "ok 24 moved 9223372036854775807"),
    ])

    expect run_command("dump t")
      == CommandResult { stdout: "0 +4499 53\n1 +4411 9223372036854775807\n2 +4422 0\n" }
  })
}

test "recovery reports a move by ids and in digits" {
  with_table(options: "--log-budget 360", () => {
    expect_replies(ready: 0, exit_code: 1, exchanges: [
      ("join +4411", "ok 1 subscriber 0"),
      ("join +4422", "ok 2 subscriber 1"),
      ("increment 0 50", "ok 3"),
      ("increment 1 7", "ok 4"),
      ("move 0 1 20", "ok 5 moved 20"),
      ("move +4422 +4411 all", "ok 6 moved 27"),
      ("move 1 0 1", "refused 7: the counter is too small"),
      ("renumber 1 +4433", "ok 8"),
    ])

    report = """
      section 0 (subscribers 0 to 1): copied at position 5
      record 5 (move 0 1 20): already there
      record 6 (move 1 0 27): applied
      record 7: refused
      record 8 (renumber 1 +4433): applied
      snapshot: 2 subscribers in 1 section, copied at positions 5 to 5
      log: 4 records after position 4, 0 torn bytes dropped
      joins: 0 applied, 0 already there
      increments: 0 applied, 0 already there
      swaps: 0 applied, 0 completed, 0 already there
      renumbers: 1 applied, 0 already there
      moves: 1 applied, 1 already there
      refusals: 1
      verified: 2 subscribers, and each number has one owner
      recovered to position 8

      """
    expect run_command("recover t --details") == CommandResult { stdout: report }
    expect run_command("dump t") == CommandResult { stdout: "0 +4411 57\n1 +4433 0\n" }
  })
}

test "a move between the copies of its two sections is reported as applied, in either direction" {
  with_table(options: "--log-budget 360 --section-rows 1", () => {
    expect_replies(ready: 0, exit_code: 0, exchanges: [
      ("join +4411", "ok 1 subscriber 0"),
      ("join +4422", "ok 2 subscriber 1"),
      ("increment 0 5000", "ok 3"),
      ("increment 1 7", "ok 4"),
      ("move 0 1 20", "ok 5 moved 20"),
      ("move 0 1 all", "ok 6 moved 4980"),
      ("move 1 0 all", "ok 7 moved 5007"),
    ])

    report = """
      section 0 (subscribers 0 to 0): copied at position 5
      section 1 (subscribers 1 to 1): copied at position 7
      record 5 (move 0 1 20): already there
      record 6 (move 0 1 4980): applied
      record 7 (move 1 0 5007): applied
      snapshot: 2 subscribers in 2 sections, copied at positions 5 to 7
      log: 3 records after position 4, 0 torn bytes dropped
      joins: 0 applied, 0 already there
      increments: 0 applied, 0 already there
      swaps: 0 applied, 0 completed, 0 already there
      moves: 2 applied, 1 already there
      verified: 2 subscribers, and each number has one owner
      recovered to position 7

      """
    expect run_command("recover t --details") == CommandResult { stdout: report }
    expect run_command("dump t") == CommandResult { stdout: "0 +4411 5007\n1 +4422 0\n" }
  })
}

const moves = Workload {
  // These fill a lap, so a snapshot is about to begin. The counters total 1500.
  setup: [
    "join +11",
    "join +22",
    "join +33",
    "join +44",
    "increment 0 100",
    "increment 1 200",
    "increment 2 400",
    "increment 3 800",
  ],
  // The sections are copied at positions 9, 11, 13 and 15. So of these moves, the snapshot has both
  // sides, neither, just FROM's or just TO's.
  requests: [
    "move 0 3 1",
    "move +44 0 2",
    "move 0 1 all",
    "move 0 2 4",  // This is refused.
    "move 3 0 8",
    "swap 1 3",
    "move +44 +22 all",
    "leave 1",
    "move 2 1 16",  // So is this.
    "move 2 0 32",
    "join +44",
    "move +22 +44 all",
    "move 4 3 64",
  ],
  final_dump: "0 +11 40\n1 left 0\n2 +33 368\n3 +22 64\n4 +44 1028\n",
}

fn total_of_counters() -> Int {
  run_command("dump t").stdout
    .lines()
    .sum(row => row.words().last()?.to_int() else panic("a row ends with its counter"))
}

fn expect_each_move_once_after(interrupted: CommandResult) {
  power_loss()
  expect total_of_counters() == 1500
  moves.resume(interrupted, ready_position())
}

test "whatever fails, the counters keep their total, and a client that resumes has each move once" {
  set_time_limit(120s)
  moves.after_setup(() => {
    interrupted = simulate(() => send(moves.requests))
    expect_each_move_once_after(interrupted)
  })
}

test "if the power fails between any two moves, the total is kept and each move is made once" {
  moves.after_setup(() => {
    sent = each(0..=moves.requests.size)
    ran = send(moves.requests[..sent])
    expect ran.stdout.lines().size == 1 + sent
    expect_each_move_once_after(ran)
  })
}

test "whatever fails, a move is made whole or not at all" {
  set_time_limit(120s)
  moves.after_setup(() => {
    _ = send(moves.requests[..6])  // So the next position finishes the snapshot.
    check_all_or_nothing("apply t", input: "move 3 0 all\n", reads: ["dump t"])
  })
}

test "two commands that move from one counter act as if one ran after the other" {
  set_time_limit(120s)
  moves.after_setup(
    () => check_concurrent(
      "apply t",
      "apply t",
      reads: ["dump t"],
      busy: ["in use"],
      first_input: "move 0 1 all\n",
      second_input: "move +11 2 60\n",
    )
  )
}
