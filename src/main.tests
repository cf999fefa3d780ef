// These tests run the real main on a simulated machine.
import file_details
import io
import server/scenarios {
  becomes_true, read_file_bytes, run_command, set_disk_fault, start_command, write_file,
}
import ./scenes { stopped, with_table }

with scenarios

test "a new folder is private, and a snapshot keeps the permissions of the one it replaces" {
  with_table(() => {
    expect file_details.metadata("t", follow: true)?.mode == 0o700
    file_details.chmod("t/snapshot", 0o640)
    _ = run_command("apply t", input: "join +11\n" + "increment 0 1\n".repeat(8))
    expect run_command("recover t").stdout.starts_with("snapshot: 1 subscriber in 1 section")
    expect file_details.metadata("t/snapshot", follow: true)?.mode == 0o640
  })
}

test "when a sync fails, apply stops without answering" {
  with_table(() => {
    running = start_command("apply t")
    running.type_text("join +11\n")
    expect becomes_true(1s, () => running.stdout() == "ready 0\nok 1 subscriber 0\n")
    set_disk_fault(:error)
    running.type_text(each("increment 0 1\nget 0\n", "join +11\n"))
    expect running.wait_for_exit(1s) == 4
    expect running.stdout() == "ready 0\nok 1 subscriber 0\n"
  })
}

test "create replaces a mark that has never been used, and nothing else of that name" {
  with_table(() => {
    write_file("unused/committed", each(io.read("t/committed"), []))
    expect run_command("create unused").exit_code == 0
    expect run_command("apply unused").stdout == "ready 0\n"

    _ = run_command("apply t", input: "join +1\n")
    path = each("mine/committed", "mine/committed/notes")
    contents = each(io.read("t/committed"), copy "mine".bytes)
    write_file(path, contents)
    expect run_command("create mine") == stopped(2, "that folder isn't empty")
    expect read_file_bytes(path) == contents
  })
}

test "a table can't be created in a file" {
  with_table(() => {
    write_file("notes", "mine")
    expect run_command("create notes") == stopped(2, "that isn't a folder")
  })
}

test "every command exits with 2 for a place that's neither a table nor fit for one" {
  with_table(() => {
    write_file("other/notes", "mine")
    place = each("other", "other/notes", "other/notes/below")
    expect run_command("{each("create", "apply", "recover", "dump")} {place}").exit_code == 2
    expect io.list_names("other") == ["notes"] and io.read("other/notes") == "mine".bytes
  })
}

test "a command that can't start says why" {
  with_table(() => {
    expect run_command("create t") == stopped(2, "that folder isn't empty")
    expect run_command("apply u") == stopped(2, "there's no table in that folder")
    for size in ["359", "lots"] {
      expect run_command("create u --log-budget {size}")
        == stopped(2, "--log-budget must be a size of at least 360 bytes")
    }

    expect run_command("create u --section-rows 0").exit_code == 2
    expect run_command("--help").stdout.contains("usage")
  })
}

test "a name's leading parts leave out dots, and there are none if it turns back" {
  expect leading_parts("a/b/c") == ["a", "a/b"]
  expect leading_parts("/a//b/./c/.") == ["/a", "/a//b"]
  expect leading_parts("./../../a/b/") == ["./../../a"]
  expect leading_parts(each("a", ".", "..", "/", "a/b/../c", "a/b/c/..")) == []
}
