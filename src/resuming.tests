// The real main against a plain model of its replies, and a client that resumes by position.
import tasks
import server/scenarios { CommandResult, power_loss, run_command, start_command }
import ./scenes { expected_request, ready_position, recovered_position, send, with_table }

with scenarios

type Line =
  | join
  | increment
  | self_swap
  | bad_amount
  | blank
  | almost_get
  | get
  | indented_get
  | get_nobody
  | bare_get
  | longest_get
  | overlong_get
  | overlong_increment

table text_of(line: Line) -> Text {
  :join               => "join +1\n"
  :increment          => "increment 0 5\r\n"
  :self_swap          => "swap 0 0\n"
  :bad_amount         => "increment 0 get\n"
  :blank              => "\n"
  :almost_get         => "gets 0\n"
  :get                => "get 0\n"
  :indented_get       => " \tget\t0\n"
  :get_nobody         => "get 7\n"
  :bare_get           => "get\r\n"
  :longest_get        => "get 0\r\n".pad_start(1024)
  :overlong_get       => "get 0\r\n".pad_start(1025)
  :overlong_increment => "increment 0 5".pad_end(3000) + "\n"
}

// A table that has subscriber 0 once there's a counter.
data Model { position: Int = 0, counter: Int? = none }

fn Model.reply(edit self, line: Line) -> Text {
  match line {
    :join if @counter is none => {
      @counter = 0
      "ok {@next_position()} subscriber 0"
    }
    :join => @refuse("that number already has an owner")
    :increment if @counter is some(counter) => {
      @counter = counter + 5
      "ok {@next_position()}"
    }
    :self_swap if @counter is not none => @refuse("a swap needs two different subscribers")
    :increment | :self_swap => @refuse("no such subscriber")
    :bad_amount => @refuse("an amount is a whole number from 0 to 9223372036854775807")
    :blank | :almost_get => @refuse(expected_request)
    :get | :indented_get | :longest_get if @counter is some(counter) => "0 +1 {counter}"
    :get | :indented_get | :longest_get | :get_nobody => "refused: no such subscriber"
    :bare_get => "refused: {expected_request}"
    :overlong_get | :overlong_increment => @refuse("the line is too long")
  }
}

fn Model.refuse(edit self, reason: Str) -> Text { "refused {@next_position()}: {reason}" }

fn Model.next_position(edit self) -> Int {
  @position += 1
  @position
}

fn file_of(lines: [Line]) -> Text { lines.map(text_of).join("") }

test "wherever a file is cut off, resuming it by position deals with each line exactly once" (
  lines: List<Line>,
  cut: Size,
) {
  var model = Model {}, replies = List<Text>(), positions: List<Int> = [0]
  for line in lines {
    replies.push("{model.reply(line)}\n")
    positions.push(model.position)
  }

  with_table(() => {
    file = file_of(lines)
    sent = file[..cut % (file.size + 1)]
    whole_lines = sent.count("\n")
    var expected = "ready 0\n" + replies[..whole_lines].join("")
    if sent != file_of(lines[..whole_lines]) {
      expected.add("refused: the input ended in the middle of this line\n")
    }

    first = run_command("apply t", input: sent)
    expect first.stdout == expected
    expect first.exit_code == if expected.contains("refused") { 1 } else { 0 }

    // The client has heard none of that.
    power_loss()
    ready = ready_position()
    expect ready == positions[whole_lines]
    done = positions.find(ready) else panic("no line took that position")
    resumed = run_command("apply t", input: file_of(lines[done..]))
    expect resumed.stdout == "ready {ready}\n" + replies[done..].join("")

    power_loss()
    expect ready_position() == model.position
    expect run_command("dump t")
      == CommandResult { stdout: if model.counter is some(total) { "0 +1 {total}\n" } else { "" } }
  })
}

type PieceSize = Int where 1 <= it <= 1500

test "the replies are the same wherever the reads happen to end" (
  lines: List<Line>,
  sizes: List<PieceSize>,
) {
  var model = Model {}, expected = "ready 0\n"
  for line in lines { expected.add("{model.reply(line)}\n") }

  with_table(options: "", () => {
    running = start_command("apply t")
    file = file_of(lines)
    var sent = 0
    for size in sizes {
      piece = file[sent..].first_bytes(size)
      running.type_text(piece)
      sent += piece.size
      _ = tasks.sleep(1s)  // So that each piece is read by itself.
    }

    running.type_text(file[sent..])
    running.close_input()
    expect running.wait_for_exit(1m) is not none
    expect running.stdout() == expected
  })
}

test "a client that has lost a refusal doesn't repeat an increment" {
  with_table(options: "", () => {
    lines: List<Text> = ["join +1", "join +1", "increment 0 5"]
    _ = send(lines)
    _ = send(lines[recovered_position()..])
    expect run_command("dump t") == CommandResult { stdout: "0 +1 5\n" }
  })
}
