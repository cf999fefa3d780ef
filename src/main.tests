// The real main, given a command line or a place that doesn't suit it.
import io
import server/scenarios { run_command, write_file }
import ./scenes { stopped, with_no_table, with_table }

with scenarios

test "every command exits with 2 for a place that's neither a table nor fit for one" {
  with_table(() => {
    write_file("other/notes", "mine")
    place = each("other", "other/notes", "other/notes/below")
    expect run_command("{each("create", "apply", "recover", "dump")} {place}").exit_code == 2
    expect io.list_names("other") == ["notes"] and io.read("other/notes") == "mine".bytes
  })
}

test "a command that can't start says why" {
  with_table(() => {
    expect run_command("create t") == stopped(2, "that folder isn't empty")
    expect run_command("apply u") == stopped(2, "there's no table in that folder")
    for size in ["359", "lots"] {
      expect run_command("create u --log-budget {size}")
        == stopped(2, "--log-budget must be a size of at least 360 bytes")
    }

    expect run_command("create u --section-rows 0").exit_code == 2
    expect run_command("--help").stdout.contains("usage")
  })
}

test "a create that's turned down for its budget leaves no table" {
  with_no_table(() => {
    expect run_command("create u --log-budget 359").exit_code == 2
    expect run_command("apply u", input: "join +1\n")
      == stopped(2, "there's no table in that folder")
  })
}
