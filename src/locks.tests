// The real main, when another command wants the same folder.
import io
import sim
import server/scenarios {
  CommandResult, becomes_true, check_concurrent, run_command, start_command,
}
import ./scenes { stopped, with_table }
import ./workloads { busy }

with scenarios

const in_use = stopped(2, "the table is in use by another command")

test "a request is answered as soon as its line is whole, and other commands are kept out" {
  with_table(() => {
    running = start_command("apply t")
    running.type_text("join +11\nincrement 0 1")
    expect becomes_true(1s, () => running.stdout() == "ready 0\nok 1 subscriber 0\n")
    for command in ["apply t", "recover t", "dump t", "create t"] {
      expect run_command(command) == in_use
    }

    running.type_text("00\n")
    expect becomes_true(1s, () => running.stdout().ends_with("ok 2\n"))
    running.signal(:kill)
    _ = running.wait_for_exit(1s)
    expect run_command("dump t").stdout == "0 +11 100\n"
  })
}

test "a run keeps to its own table when the folder is moved and another takes its name" {
  with_table(() => {
    running = start_command("apply t")
    running.type_text("join +11\n")
    expect becomes_true(1s, () => running.stdout() == "ready 0\nok 1 subscriber 0\n")

    io.rename("t", "moved")
    _ = run_command("create t --log-budget 720 --section-rows 1")
    _ = run_command("apply t", input: "join +22\n" + "increment 0 500\n".repeat(3))

    running.type_text("increment 0 1\n".repeat(20))  // That's enough for two snapshots.
    running.close_input()
    expect running.wait_for_exit(1s) == 0
    expect run_command("dump t") == CommandResult { stdout: "0 +22 1500\n" }
    expect run_command("dump moved") == CommandResult { stdout: "0 +11 20\n" }
  })
}

test "while the folder is being copied, only a dump is let in" {
  with_table(() => {
    _ = run_command("apply t", input: "join +11\n")
    _copying = io.lock("t/", shared: true)
    expect run_command(each("apply t", "recover t", "create t")) == in_use
    expect run_command("dump t") == CommandResult { stdout: "0 +11 0\n" }
  })
}

fn is_locked(folder: Path) -> Bool {
  _ = io.lock("{folder}/", wait: 0s) catch e { return e.reason is :busy }
  false
}

test "once a command has its lock, it keeps it until its last file operation" {
  with_table(() => {
    _ = run_command("apply t", input: "join +11\n")
    command = each("create", "apply", "recover", "dump")
    var was_locked = List<Bool>()
    loop {
      operation = was_locked.size + 1
      name = if command == "create" { "new{operation}" } else { "t" }
      (ran, seen) = sim.pause_at_file_operation(
        operation,
        1m,
        () => run_command("{command} {name}", input: "get 0\n"),
        _ => is_locked("./{name}"),
      )
      expect ran.exit_code == 0
      was_locked.push(seen else break)
    }

    expect was_locked.is_sorted() and was_locked.last() == true
  })
}

test "a second command during updates acts as if it ran before or after them" {
  set_time_limit(120s)
  busy.after_setup(
    () => check_concurrent(
      "apply t",
      each("apply t", "recover t", "dump t"),
      reads: ["dump t"],
      busy: ["in use"],
      first_input: "swap 0 2\nincrement 0 16\n",
      second_input: "swap 0 1\n",
    )
  )
}
