// The real main under kills, power failures and a failing disk.
import server/scenarios {
  becomes_true, check_all_or_nothing, power_loss, run_command, set_disk_fault, start_command,
}
import ./scenes { recovered_position, send, with_table }
import ./workloads { busy }

with scenarios

test "whatever fails during updates, a client that resumes has each made exactly once" {
  set_time_limit(120s)
  busy.after_setup(() => {
    interrupted = simulate(() => send(busy.requests))
    busy.resume(interrupted, recovered_position())
  })
}

test "whatever fails during updates and then recovery, a client that resumes has each made once" {
  set_time_limit(120s)
  busy.after_setup(() => {
    interrupted = simulate(() => {
      ran = send(busy.requests)
      _ = run_command("recover t")
      ran
    })

    busy.resume(interrupted, recovered_position())
  })
}

test "whatever fails while an empty table refuses every line, no answered position is lost" {
  set_time_limit(120s)
  with_table(options: "--log-budget 360", () => {
    lines = List<Text>.filled(10, "swap 0 1")  // That's enough for two snapshots, of no sections.
    interrupted = simulate(() => send(lines))
    power_loss()
    position = recovered_position()
    expect position >= interrupted.stdout.count("refused")

    _ = send(lines[position..])
    power_loss()
    expect recovered_position() == lines.size
  })
}

test "whatever fails, a swap is made whole or not at all" {
  busy.after_setup(() => check_all_or_nothing("apply t", input: "swap 0 2\n", reads: ["dump t"]))
}

test "when a sync fails, apply stops without answering" {
  with_table(() => {
    running = start_command("apply t")
    running.type_text("join +11\n")
    expect becomes_true(1s, () => running.stdout() == "ready 0\nok 1 subscriber 0\n")
    set_disk_fault(:error)
    running.type_text(each("increment 0 1\nget 0\n", "join +11\n"))
    expect running.wait_for_exit(1s) == 4
    expect running.stdout() == "ready 0\nok 1 subscriber 0\n"
  })
}
