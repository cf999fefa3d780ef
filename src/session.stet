// Answers the requests on standard input. All that arrive together share one commit.
import io
import ./protocol { BadLine }
import ./store { Store }
import ./subscribers { Refusal }

// Returns whether every request was accepted.
pub fn serve(edit open: Store) -> Bool {
  claim never uses Stdout except [commit_and_reply]

  // A restart drops the snapshot that was under way, so catch up before taking any requests.
  claim before io.write_stdout(_) { Store.keep_pace returned _ }

  open.keep_pace()
  var replies = "ready {open.log.position}\n", input = List<u8>(), has_refused = false
  commit_and_reply(edit open, edit replies)
  loop {
    // However long a line is, no more than this is kept of it from one read to the next.
    invariant input.size <= 1024

    chunk = io.read_stdin_chunk()
    whole_lines = if chunk is some(bytes) {
      input.extend(bytes)
      if bytes.find_last('\n') is some(at) { input.size - bytes.size + at + 1 } else { 0 }
    } else {
      input.size
    }

    for line in input[..whole_lines].split_inclusive('\n') {
      if not answer(edit open, line, edit replies) { has_refused = true }
    }

    commit_and_reply(edit open, edit replies)
    input.remove_range(0, whole_lines)

    // What's left is a line with no ending yet. If this cuts it, its ending will make it too long.
    input.truncate(protocol.max_line_bytes)
    if chunk is none { return not has_refused }
  }
}

// Adds the reply to a line, and returns whether it was accepted.
fn answer(edit open: Store, line: [u8], edit replies: Text) -> Bool {
  proved require open.is_near_pace()
  claim if succeeds { open.is_near_pace() }

  // So the position tells a client just which of its lines have been dealt with.
  claim if succeeds {
    open.log.position == old open.log.position + if protocol.takes_position(line) { 1 } else { 0 }
  }

  // A refused line changes no subscriber.
  claim if succeeds and not result { open.live.rows == old open.live.rows }

  reason = carry_out(edit open, line, edit replies) else return true
  if protocol.takes_position(line) {
    open.log_refusal()
    replies.add("refused {open.log.position}: {reason}\n")
  } else {
    replies.add("refused: {reason}\n")
  }

  false
}

// Adds the reply to a request, or else returns why it's refused.
fn carry_out(edit open: Store, line: [u8], edit replies: Text) -> Text? {
  proved require open.is_near_pace()
  claim if succeeds { open.is_near_pace() }
  claim if succeeds and result is not none {
    open.log.position == old open.log.position and open.live.rows == old open.live.rows
  }

  claim if succeeds and result is none {
    open.log.position == old open.log.position + if protocol.takes_position(line) { 1 } else { 0 }
  }

  request = protocol.parse(line) catch BadLine(bad) { return bad.message }
  match request {
    :update(update) => {
      change = open.update(update) catch Refusal(refusal) { return refusal.message }
      protocol.add_acknowledgment(edit replies, change, open.log.position)
    }
    :get(who) => {
      id = open.live.find(who) catch Refusal(refusal) { return refusal.message }
      protocol.add_row(edit replies, id, open.live.rows[id])
    }
  }

  none
}

fn commit_and_reply(edit open: Store, edit replies: Text) {
  proved require open.is_near_pace()
  claim before io.write_stdout(_) { Store.commit returned _ }
  claim Store.update never called and Store.log_refusal never called

  // The copying that's due is done now, while the client reads its replies.
  claim if succeeds { open.is_on_pace_for(open.log.position) }

  open.commit()
  if not replies.is_empty() { io.write_stdout(replies) }
  replies.clear()
  open.keep_pace()
}
