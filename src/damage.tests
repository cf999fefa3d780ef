// The real main, on a table whose files have been harmed.
import io
import server/scenarios { CommandResult, read_file_bytes, remove_file, run_command, write_file }
import ./samples { current_charged, only, write_sample }
import ./scenes { damaged, files_in, send, with_no_table, with_table }
import ./workloads { busy }

with scenarios

test "a damaged table is reported, and left as it is" {
  with_table(() => {
    _ = run_command("apply t", input: "join +11\njoin +22\n")
    var log = read_file_bytes("t/log.000000000001") else panic("apply wrote no log")
    log[12] ^= 1
    write_file("t/log.000000000001", log)
    expect run_command(each("apply t", "recover t", "dump t"), input: "join +33\n")
      == damaged("log record 1 is missing or damaged")
    expect read_file_bytes("t/log.000000000001") == log
  })
}

test "a table that has lost its snapshot is reported as damaged" {
  with_table(() => {
    _ = run_command("apply t", input: "join +11\n")
    remove_file("t/snapshot")
    expect run_command(each("apply t", "recover t", "dump t")) == damaged("the snapshot is missing")
  })
}

test "a log and a mark that were copied without their snapshot are reported as damaged" {
  with_no_table(() => {
    write_sample("t", only(["log.000000000001", "committed"], current_charged))
    expect run_command("dump t") == damaged("the snapshot is missing")
  })
}

test "damage is still reported after recovery has met a mark that's too long" {
  with_table(() => {
    write_file("t/committed", "longer than any mark")
    _ = run_command("apply t", input: "join +11\n")
    write_file("t/log.000000000001", "rubbish")
    expect run_command("recover t") == damaged("log record 1 is missing or damaged")
  })
}

test "making an empty mark accepts whatever log is there" {
  with_table(() => {
    _ = run_command("apply t", input: "join +1\njoin +2\nincrement 0 5\n")
    write_file("t/committed", "")
    expect run_command("dump t") == CommandResult { stdout: "0 +1 5\n1 +2 0\n" }
    remove_file("t/log.000000000003")
    expect run_command("apply t", input: "get 0\n").stdout == "ready 2\n0 +1 0\n"
  })
}

type Harm = removed | emptied | cut_short | grown | first_byte_changed | last_byte_changed

fn do_harm(path: Path, harm: Harm) {
  var bytes = io.read(path)
  match harm {
    :removed => return io.remove(path)
    :emptied => bytes.clear()
    :cut_short => bytes.truncate(bytes.size - 1)
    :grown => bytes.push(0)
    :first_byte_changed => bytes[0] ^= 1
    :last_byte_changed => bytes[bytes.size - 1] ^= 1
  }

  io.save(path, bytes)
}

test "whatever happens to one file, the table is recovered exactly or reported as damaged" {
  set_time_limit(120s)
  busy.after_setup(() => {
    _ = send(busy.requests[..each(0, 3, 4, 7, 10, 11)])
    table_before = run_command("dump t")
    names = io.list_names("t")
    do_harm("t/{names[each(0..names.size)]}", each(Harm.all))
    harmed = files_in("t")

    recovered = run_command("recover t")
    if recovered.exit_code == 0 {
      expect run_command("dump t") == table_before
    } else {
      expect recovered.exit_code == 3 and files_in("t") == harmed
    }
  })
}
