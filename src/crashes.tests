// The real main under kills, power failures and a failing disk.
import file_details
import io
import server/scenarios { CommandResult, check_all_or_nothing, power_loss, run_command }
import ./scenes { recovered_position, send, with_no_table, with_table }
import ./workloads { busy }

with scenarios

test "whatever fails during updates, a client that resumes has each made exactly once" {
  set_time_limit(120s)
  busy.after_setup(() => {
    interrupted = simulate(() => send(busy.requests))
    busy.resume(interrupted, recovered_position())
  })
}

test "whatever fails during updates and then recovery, a client that resumes has each made once" {
  set_time_limit(120s)
  busy.after_setup(() => {
    interrupted = simulate(() => {
      ran = send(busy.requests)
      _ = run_command("recover t")
      ran
    })

    busy.resume(interrupted, recovered_position())
  })
}

test "whatever fails while an empty table refuses every line, no answered position is lost" {
  set_time_limit(120s)
  with_table(options: "--log-budget 360", () => {
    lines = List<Text>.filled(10, "swap 0 1")  // That's enough for two snapshots, of no sections.
    interrupted = simulate(() => send(lines))
    power_loss()
    position = recovered_position()
    expect position >= interrupted.stdout.count("refused")

    _ = send(lines[position..])
    power_loss()
    expect recovered_position() == lines.size
  })
}

test "a client that has lost a refusal doesn't repeat an increment" {
  with_table(options: "", () => {
    lines: List<Text> = ["join +1", "join +1", "increment 0 5"]
    _ = send(lines)
    _ = send(lines[recovered_position()..])
    expect run_command("dump t") == CommandResult { stdout: "0 +1 5\n" }
  })
}

test "whatever fails, a swap is made whole or not at all" {
  busy.after_setup(() => check_all_or_nothing("apply t", input: "swap 0 2\n", reads: ["dump t"]))
}

test "whatever fails while a table is created, it's there or can be created again" {
  with_no_table(() => {
    _ = simulate(() => run_command("create t"))
    again = run_command("create t")
    expect again.exit_code == 0 or again.stderr == "subtable: that folder isn't empty\n"
    expect send(["join +11"]).stdout == "ready 0\nok 1 subscriber 0\n"
    power_loss()
    expect run_command("dump t") == CommandResult { stdout: "0 +11 0\n" }
  })
}

test "whatever fails in a second try at creating a table, it's there or can be created again" {
  set_time_limit(120s)
  with_no_table(() => {
    // The first try got as far as its mark and a part of its draft.
    _ = run_command("create t")
    io.remove("t/snapshot")
    io.save("t/snapshot.partial", "SUB2")

    _ = simulate(() => run_command("create t"))
    power_loss()
    expect run_command("dump t").exit_code is 0 | 2
    _ = run_command("create t")
    expect send(["join +11"]).stdout == "ready 0\nok 1 subscriber 0\n"
  })
}

// Like cp, this syncs nothing.
fn copy_table(to: Path) {
  io.make_folders(to, durable: false)
  for name in io.list_names("t") { io.save("{to}/{name}", io.read("t/{name}"), durable: false) }
}

test "an update to a table that was just copied outlasts a power failure" {
  busy.after_setup(() => {
    copy_table("copy")
    expect run_command("apply copy", input: "increment 2 16\n").stdout == "ready 9\nok 10\n"
    power_loss()
    expect run_command("dump copy") == CommandResult { stdout: "0 +22 9\n1 +33 2\n2 +11 20\n" }
  })
}

test "an update to a fresh copy that's named by a link from elsewhere outlasts a power failure" {
  busy.after_setup(() => {
    io.make_folders("deep")
    file_details.make_symlink("deep/t", "link")
    copy_table("deep/t")
    expect run_command("apply link", input: "increment 2 16\n").stdout == "ready 9\nok 10\n"
    power_loss()
    expect run_command("dump deep/t") == CommandResult { stdout: "0 +22 9\n1 +33 2\n2 +11 20\n" }
  })
}

test "whatever part of a table isn't on the disk yet, what recovery reports is durable" {
  set_time_limit(120s)
  busy.after_setup(() => {
    _ = send(busy.requests[..each(0..=busy.requests.size)])
    table_before = run_command("dump t")

    // One file is written again, or the folder is given a new name, with no sync.
    names = io.list_names("t")
    unsynced = names.get(each(0..=names.size))
    io.rename("t", "moved", durable: unsynced is not none)
    if unsynced is some(name) {
      io.save("moved/{name}", io.read("moved/{name}"), durable: false)
    }

    expect run_command("{each("apply", "recover")} moved").exit_code == 0
    power_loss()
    expect run_command("dump moved") == table_before
  })
}

// After this, a power failure gives the folder another name unless the one above it is synced.
fn unsettle_name(path: Path) {
  io.rename(path, "{path}.lost")
  io.rename("{path}.lost", path, durable: false)
}

// `unsettled` is the folder at `real`, or one on the way to it.
fn expect_durable_after(command: Str, name: Str, real: Path, unsettled: Path) {
  if command != "create" { expect run_command("create {real}").exit_code == 0 }
  unsettle_name(unsettled)
  expect run_command("{command} {name}").exit_code == 0
  power_loss()
  expect run_command("dump {real}") == CommandResult {}
}

test "however a folder is named, each command makes the whole of its real name durable" {
  set_time_limit(120s)
  with_no_table(() => {
    io.make_private_folders("top/deep/t")
    io.make_folders("links")
    file_details.make_symlink("../top/deep/t", "links/t")
    file_details.make_symlink("../top/deep", "links/deep")
    file_details.make_symlink("/here/links/t", "second_link")
    io.sync_tree(".")
    expect_durable_after(
      each("create", "apply", "recover"),
      each(
        "top/deep/t",
        "top/deep/t/.",
        "/here/top/deep/t/",
        "links/t",
        "links/t/",
        "links/t/.",
        "links/t/../t",
        "links/deep/t",
        "second_link",
      ),
      "top/deep/t",
      each<Path>("top/deep/t", "top/deep", "top"),
    )
  })
}

test "when a table is named as the working folder, each command makes its real name durable" {
  with_no_table(() => {
    io.remove_tree("data")  // Every scene begins with this folder.
    expect_durable_after(each("create", "apply", "recover"), each(".", "./"), "/here", "/here")
  })
}

test "a link that a table was named by outlasts a power failure" {
  busy.after_setup(() => {
    io.make_folders("links")
    file_details.make_symlink("../t", "links/t")
    unsettle_name("links/t")
    expect run_command("apply links/t").exit_code == 0
    power_loss()
    expect run_command("dump links/t").exit_code == 0
  })
}

// Like ln -sfn, this leaves the change of the link unsynced.
fn repoint(link: Path, target: Path) {
  file_details.make_symlink(target, "{link}.new")
  io.rename("{link}.new", link, durable: false)
}

test "a position isn't given out again when a link in the middle of the name was just repointed" {
  busy.after_setup(() => {
    copy_table("old/t")
    copy_table("new/t")
    io.make_folders("srv")
    file_details.make_symlink("../old", "srv/current")
    io.sync_tree(".")

    repoint("srv/current", "../new")
    expect run_command("apply srv/current/t", input: "increment 2 16\n").stdout
      == "ready 9\nok 10\n"
    power_loss()
    expect run_command("apply srv/current/t", input: "get 2\n").stdout == "ready 10\n2 +11 20\n"
  })
}

test "whichever part of a name isn't on the disk yet, each command makes the name last" {
  set_time_limit(120s)
  with_no_table(() => {
    folders: List<Path> = ["a/b", "c/d", "e", "real/t"]
    for folder in folders { io.make_private_folders(folder) }
    file_details.make_symlink("../../c", "a/b/first")
    file_details.make_symlink("/here/e", "c/d/second")
    file_details.make_symlink("../real/t", "e/third")
    command = each("create", "apply", "recover")
    if command != "create" { expect run_command("create real/t").exit_code == 0 }
    io.sync_tree(".")

    name = each(
      "a/b/first/d/second/third",
      "./a//b/first/./d/second/third/",
      "a/b/first/d/second/third/.",
      "/here/a/b/first/d/second/third",
      "../here/a/b/first/d/second/third",
    )
    unsettle_name(each<Path>("a", "a/b", "a/b/first", "c/d", "c/d/second", "e/third"))
    expect run_command("{command} {name}").exit_code == 0
    power_loss()
    expect run_command("dump {name}") == CommandResult {}
  })
}

test "a table can be used below a folder that its user may pass through, but not read" {
  with_no_table(() => {
    expect run_command("create top/deep/t").exit_code == 0
    file_details.chmod(each<Path>("top", "top/deep"), 0o100)
    expect run_command("apply top/deep/t", input: "join +11\n").exit_code == 0
  })
}
