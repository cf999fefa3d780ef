// Helpers for the tests that interrupt a run of requests, and then resume it as a client would.
import server/scenarios { CommandResult, power_loss, run_command }
import ./scenes { recovered_position, send, with_table }

// `setup` brings a small table to a known point, and `requests` take it on to `final_dump`. Each of
// their lines takes a position.
pub data Workload { setup: List<Text>, requests: List<Text>, final_dump: Text }

// Runs a scene that starts with the table t just after the setup.
pub fn Workload.after_setup(self, scene: fn()) {
  with_table(() => {
    expect send(@setup).exit_code == 0
    scene()
  })
}

// Does what README.md tells a client to do after a crash, and checks where that leads. `position`
// is where the table was found after the `interrupted` run of the requests.
pub fn Workload.resume(self, interrupted: CommandResult, position: Int) {
  answered = max(interrupted.stdout.count("\n") - 1, 0)  // The first line is `ready`.
  expect position >= @setup.size + answered

  _ = send(@requests[position - @setup.size..])
  power_loss()
  expect run_command("dump t") == CommandResult { stdout: @final_dump }
  expect recovered_position() == @setup.size + @requests.size
}

pub const busy = Workload {
  // These leave a snapshot under way, and a segment half full.
  setup: [
    "join +11",
    "join +22",
    "join +33",
    "increment 0 1",
    "increment 1 2",
    "increment 2 4",
    "swap 0 1",
    "increment 0 8",
    "swap 1 2",
  ],
  // These finish that snapshot and begin the next. Each increment is its own power of two, so a
  // total shows which were lost or repeated.
  requests: [
    "increment 2 16",
    "swap 0 2",
    "join +22",  // This is refused.
    "increment 2 32",
    "swap 2 1",
    "join +44",
    "increment 3 64",
    "",  // So is this.
    "swap 3 0",
    "increment 0 128",
    "swap 1 3",
  ],
  final_dump: "0 +44 137\n1 +11 2\n2 +33 52\n3 +22 64\n",
}
