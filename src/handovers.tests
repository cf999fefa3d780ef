// The real main, as numbers change hands.
import server/scenarios { CommandResult, check_concurrent, power_loss, run_command }
import ./scenes { expect_replies, expected_request, ready_position, send, with_table }
import ./workloads { Workload }

with scenarios

const bad_number = "a number is + and 1 to 15 digits, of which the first isn't 0"

test "numbers change hands, and each refusal gives the first reason that applies" {
  with_table(options: "", () => {
    expect_replies(ready: 0, exit_code: 0, exchanges: [
      ("join +4411", "ok 1 subscriber 0"),
      ("join +4422", "ok 2 subscriber 1"),
      ("increment +4411 5", "ok 3"),
      ("get +4411", "0 +4411 5"),
      ("leave +4411", "ok 4"),
      ("get 0", "0 left 5"),
      ("join +4411", "ok 5 subscriber 2"),
      ("increment +4411 7", "ok 6"),
      ("increment 1 3", "ok 7"),
      ("renumber +4422 +4433", "ok 8"),
      ("get +4433", "1 +4433 3"),
      ("rejoin 0 +4422", "ok 9"),
      ("swap +4422 2", "ok 10"),
      ("get +4411", "0 +4411 5"),
      ("get +4422", "2 +4422 7"),
      ("leave 1", "ok 11"),
    ])

    expect_replies(ready: 11, exit_code: 1, exchanges: [
      ("get +4433", "refused: that number has no owner"),
      ("increment +4433 1", "refused 12: that number has no owner"),
      ("increment 1 0", "refused 13: that subscriber has left"),
      ("leave 1", "refused 14: that subscriber has left"),
      ("swap 1 9", "refused 15: that subscriber has left"),
      ("swap 9 1", "refused 16: no such subscriber"),
      ("swap 0 +4411", "refused 17: a swap needs two different subscribers"),
      ("renumber 1 +4411", "refused 18: that subscriber has left"),
      ("renumber 0 +4411", "refused 19: that number already has an owner"),
      ("rejoin +4411 +4422", "refused 20: that subscriber hasn't left"),
      ("rejoin 1 +4422", "refused 21: that number already has an owner"),
      ("renumber 9 4455", "refused 22: {bad_number}"),
      ("get +04411", "refused: {bad_number}"),
      ("leave", "refused 23: {expected_request}"),
      ("renumber 2 +4433", "ok 24"),
      ("leave 0", "ok 25"),
    ])

    expect run_command("dump t") == CommandResult { stdout: "0 left 5\n1 left 3\n2 +4433 7\n" }
  })
}

test "recovery follows a number through many hands in one snapshot, and reports by id" {
  with_table(() => {
    expect_replies(ready: 0, exit_code: 1, exchanges: [
      ("join +4411", "ok 1 subscriber 0"),
      ("join +4422", "ok 2 subscriber 1"),
      ("join +4433", "ok 3 subscriber 2"),
      ("join +4444", "ok 4 subscriber 3"),
      ("increment +4411 5", "ok 5"),
      ("increment +4422 7", "ok 6"),
      ("increment +4433 9", "ok 7"),
      ("increment +4444 2", "ok 8"),
      ("increment +4411 10", "ok 9"),
      ("leave +4411", "ok 10"),
      ("renumber 1 +4411", "ok 11"),
      ("increment +4411 20", "ok 12"),
      ("swap +4411 +4433", "ok 13"),
      ("increment +4411 100", "ok 14"),
      ("leave +4444", "ok 15"),
      ("increment 3 1", "refused 16: that subscriber has left"),
      ("renumber 1 +4444", "ok 17"),
      ("rejoin 0 +4433", "ok 18"),
      ("increment +4433 1000", "ok 19"),
    ])

    report = """
      section 0 (subscribers 0 to 0): copied at position 9
      section 1 (subscribers 1 to 1): copied at position 11
      section 2 (subscribers 2 to 2): copied at position 13
      section 3 (subscribers 3 to 3): copied at position 15
      record 9 (increment 0 10): already there
      record 10 (leave 0): applied
      record 11 (renumber 1 +4411): already there
      record 12 (increment 1 20): applied
      record 13 (swap 1 2): completed by giving +4433 to subscriber 1
      record 14 (increment 2 100): applied
      record 15 (leave 3): already there
      record 16: refused
      record 17 (renumber 1 +4444): applied
      record 18 (rejoin 0 +4433): applied
      record 19 (increment 0 1000): applied
      snapshot: 4 subscribers in 4 sections, copied at positions 9 to 15
      log: 11 records after position 8, 0 torn bytes dropped
      joins: 0 applied, 0 already there
      increments: 3 applied, 1 already there
      swaps: 0 applied, 1 completed, 0 already there
      renumbers: 1 applied, 1 already there
      leaves: 1 applied, 1 already there
      rejoins: 1 applied, 0 already there
      refusals: 1
      verified: 3 subscribers, and each number has one owner
      former subscribers: 1
      recovered to position 19

      """
    expect run_command("recover t --details") == CommandResult { stdout: report }

    expect_replies(ready: 19, exit_code: 0, exchanges: [
      ("get +4411", "2 +4411 109"),
      ("get +4433", "0 +4433 1015"),
      ("get +4444", "1 +4444 27"),
      ("get 3", "3 left 2"),
      ("join +4422", "ok 20 subscriber 4"),
    ])
  })
}

const handovers = Workload {
  // These fill a lap, so a snapshot is about to begin.
  setup: ["join +11", "join +22", "join +33", "join +44"] + List<Text>.filled(4, "increment 0 0"),
  // +11 passes through every hand as that snapshot is written, and is left free. Each charge is its
  // own power of two, so the totals show whom it reached, and how often.
  requests: [
    "increment +11 1",
    "leave +11",
    "renumber 3 +11",
    "increment +11 2",
    "swap +11 +22",
    "increment +11 4",
    "renumber +11 +44",
    "increment +11 8",  // This is refused.
    "rejoin 0 +11",
    "increment +11 16",
    "swap 2 +11",
    "leave +11",
    "increment 2 32",  // So is this.
    "join +11",
    "increment +11 64",
    "leave +11",
  ],
  final_dump: "0 +33 17\n1 +44 4\n2 left 0\n3 +22 2\n4 left 64\n",
}

fn expect_right_owners_after(interrupted: CommandResult) {
  power_loss()
  handovers.resume(interrupted, ready_position())
  expect send(["get +11", "join +11"]).stdout
    == "ready 24\nrefused: that number has no owner\nok 25 subscriber 5\n"
}

test "whatever fails, a charge by number goes once to its owner then, and a freed number is free" {
  set_time_limit(120s)
  handovers.after_setup(() => {
    interrupted = simulate(() => send(handovers.requests))
    expect_right_owners_after(interrupted)
  })
}

test "if the power fails between any two lines, each charge by number reaches its owner once" {
  handovers.after_setup(() => {
    sent = each(0..=handovers.requests.size)
    ran = send(handovers.requests[..sent])
    expect ran.stdout.lines().size == 1 + sent
    expect_right_owners_after(ran)
  })
}

test "two commands that want one number act as if one ran after the other" {
  set_time_limit(120s)
  handovers.after_setup(
    () => check_concurrent(
      "apply t",
      "apply t",
      reads: ["dump t"],
      busy: ["in use"],
      first_input: "leave +11\nrejoin 0 +55\n",
      second_input: "renumber +22 +55\nincrement +55 1\n",
    )
  )
}
