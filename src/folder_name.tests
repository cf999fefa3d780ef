// The real main, when the power fails and a part of the table's name wasn't on the disk yet.
import file_details
import server/scenarios { CommandResult, power_loss, run_command }
import ./scenes { copy_table, with_no_table }
import ./workloads { busy }

with scenarios

test "an update to a fresh copy that's named by a link from elsewhere outlasts a power failure" {
  busy.after_setup(() => {
    io.make_folders("deep")
    file_details.make_symlink("deep/t", "link")
    copy_table("deep/t")
    expect run_command("apply link", input: "increment 2 16\n").stdout == "ready 9\nok 10\n"
    power_loss()
    expect run_command("dump deep/t") == CommandResult { stdout: "0 +22 9\n1 +33 2\n2 +11 20\n" }
  })
}

// After this, a power failure gives the folder another name unless the one above it is synced.
fn unsettle_name(path: Path) {
  io.rename(path, "{path}.lost")
  io.rename("{path}.lost", path, durable: false)
}

// `unsettled` is the folder at `real`, or one on the way to it.
fn expect_durable_after(command: Str, name: Str, real: Path, unsettled: Path) {
  if command != "create" { expect run_command("create {real}").exit_code == 0 }
  unsettle_name(unsettled)
  expect run_command("{command} {name}").exit_code == 0
  power_loss()
  expect run_command("dump {real}") == CommandResult {}
}

test "however a folder is named, each command makes the whole of its real name durable" {
  set_time_limit(120s)
  with_no_table(() => {
    io.make_private_folders("top/deep/t")
    io.make_folders("links")
    file_details.make_symlink("../top/deep/t", "links/t")
    file_details.make_symlink("../top/deep", "links/deep")
    file_details.make_symlink("/here/links/t", "second_link")
    io.sync_tree(".")
    expect_durable_after(
      each("create", "apply", "recover"),
      each(
        "top/deep/t",
        "top/deep/t/.",
        "/here/top/deep/t/",
        "links/t",
        "links/t/",
        "links/t/.",
        "links/t/../t",
        "links/deep/t",
        "second_link",
      ),
      "top/deep/t",
      each<Path>("top/deep/t", "top/deep", "top"),
    )
  })
}

test "when a table is named as the working folder, each command makes its real name durable" {
  with_no_table(() => {
    io.remove_tree("data")  // Every scene begins with this folder.
    expect_durable_after(each("create", "apply", "recover"), each(".", "./"), "/here", "/here")
  })
}

test "a link that a table was named by outlasts a power failure" {
  busy.after_setup(() => {
    io.make_folders("links")
    file_details.make_symlink("../t", "links/t")
    unsettle_name("links/t")
    expect run_command("apply links/t").exit_code == 0
    power_loss()
    expect run_command("dump links/t").exit_code == 0
  })
}

// Like ln -sfn, this leaves the change of the link unsynced.
fn repoint(link: Path, target: Path) {
  file_details.make_symlink(target, "{link}.new")
  io.rename("{link}.new", link, durable: false)
}

test "a position isn't given out again when a link in the middle of the name was just repointed" {
  busy.after_setup(() => {
    copy_table("old/t")
    copy_table("new/t")
    io.make_folders("srv")
    file_details.make_symlink("../old", "srv/current")
    io.sync_tree(".")

    repoint("srv/current", "../new")
    expect run_command("apply srv/current/t", input: "increment 2 16\n").stdout
      == "ready 9\nok 10\n"
    power_loss()
    expect run_command("apply srv/current/t", input: "get 2\n").stdout == "ready 10\n2 +11 20\n"
  })
}

test "whichever part of a name isn't on the disk yet, each command makes the name last" {
  set_time_limit(120s)
  with_no_table(() => {
    folders: List<Path> = ["a/b", "c/d", "e", "real/t"]
    for folder in folders { io.make_private_folders(folder) }
    file_details.make_symlink("../../c", "a/b/first")
    file_details.make_symlink("/here/e", "c/d/second")
    file_details.make_symlink("../real/t", "e/third")
    command = each("create", "apply", "recover")
    if command != "create" { expect run_command("create real/t").exit_code == 0 }
    io.sync_tree(".")

    name = each(
      "a/b/first/d/second/third",
      "./a//b/first/./d/second/third/",
      "a/b/first/d/second/third/.",
      "/here/a/b/first/d/second/third",
      "../here/a/b/first/d/second/third",
    )
    unsettle_name(each<Path>("a", "a/b", "a/b/first", "c/d", "c/d/second", "e/third"))
    expect run_command("{command} {name}").exit_code == 0
    power_loss()
    expect run_command("dump {name}") == CommandResult {}
  })
}

test "a table can be used below a folder that its user may pass through, but not read" {
  with_no_table(() => {
    expect run_command("create top/deep/t").exit_code == 0
    file_details.chmod(each<Path>("top", "top/deep"), 0o100)
    expect run_command("apply top/deep/t", input: "join +11\n").exit_code == 0
  })
}

test "a name's leading parts leave out dots, and there are none if it turns back" {
  expect leading_parts("a/b/c") == ["a", "a/b"]
  expect leading_parts("/a//b/./c/.") == ["/a", "/a//b"]
  expect leading_parts("./../../a/b/") == ["./../../a"]
  expect leading_parts(each("a", ".", "..", "/", "a/b/../c", "a/b/c/..")) == []
}
