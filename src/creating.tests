// The real main, as it creates a table.
import file_details
import io
import server/scenarios { CommandResult, power_loss, read_file_bytes, run_command, write_file }
import ./scenes { send, stopped, with_no_table, with_table }

with scenarios

test "a new folder is private, and a snapshot keeps the permissions of the one it replaces" {
  with_table(() => {
    expect file_details.metadata("t", follow: true)?.mode == 0o700
    file_details.chmod("t/snapshot", 0o640)
    _ = run_command("apply t", input: "join +11\n" + "increment 0 1\n".repeat(8))
    expect run_command("recover t").stdout.starts_with("snapshot: 1 subscriber in 1 section")
    expect file_details.metadata("t/snapshot", follow: true)?.mode == 0o640
  })
}

test "create replaces a mark that has never been used, and nothing else of that name" {
  with_table(() => {
    write_file("unused/committed", each(io.read("t/committed"), []))
    expect run_command("create unused").exit_code == 0
    expect run_command("apply unused").stdout == "ready 0\n"

    _ = run_command("apply t", input: "join +1\n")
    path = each("mine/committed", "mine/committed/notes")
    contents = each(io.read("t/committed"), copy "mine".bytes)
    write_file(path, contents)
    expect run_command("create mine") == stopped(2, "that folder isn't empty")
    expect read_file_bytes(path) == contents
  })
}

test "a table can't be created in a file" {
  with_table(() => {
    write_file("notes", "mine")
    expect run_command("create notes") == stopped(2, "that isn't a folder")
  })
}

test "whatever fails while a table is created, it's there or can be created again" {
  with_no_table(() => {
    _ = simulate(() => run_command("create t"))
    again = run_command("create t")
    expect again.exit_code == 0 or again.stderr == "subtable: that folder isn't empty\n"
    expect send(["join +11"]).stdout == "ready 0\nok 1 subscriber 0\n"
    power_loss()
    expect run_command("dump t") == CommandResult { stdout: "0 +11 0\n" }
  })
}

test "whatever fails in a second try at creating a table, it's there or can be created again" {
  set_time_limit(120s)
  with_no_table(() => {
    // The first try got as far as its mark and a part of its draft.
    _ = run_command("create t")
    io.remove("t/snapshot")
    io.save("t/snapshot.partial", "SUB2")

    _ = simulate(() => run_command("create t"))
    power_loss()
    expect run_command("dump t").exit_code is 0 | 2
    _ = run_command("create t")
    expect send(["join +11"]).stdout == "ready 0\nok 1 subscriber 0\n"
  })
}

test "a folder that has only a part of a draft and an empty mark counts as empty" {
  with_no_table(() => {
    write_file("t/snapshot.partial", "SUB2")
    write_file("t/committed", "")
    expect run_command("create t --log-budget 360 --section-rows 1").exit_code == 0
    expect run_command("apply t").stdout == "ready 0\n"
  })
}
