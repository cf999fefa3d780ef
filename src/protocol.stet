// The lines that `apply` reads, and the lines that it answers with.
import ./changes { Change, Count, Id, PhoneNumber, Position, Row }
import ./updates { Amount, Update, Who }

pub const max_line_bytes = 1024  // That counts its ending.

pub type Request = update(Update) | get(Who)

const expected_request =
  "expected join NUMBER, increment ID AMOUNT, swap ID ID, renumber ID NUMBER, leave ID, "
    + "rejoin ID NUMBER, move ID ID AMOUNT or get ID"

pub table BadLine | message: Str {
  unknown_request | expected_request
  bad_number      | "a number is + and 1 to 15 digits, of which the first isn't 0"
  bad_id          | "no such subscriber"
  bad_amount      | "an amount is a whole number from 0 to 9223372036854775807"
  too_long        | "the line is too long"
  unfinished      | "the input ended in the middle of this line"
}

// Whether the line takes the next position, be it made or refused. It depends on the line alone, so
// a client can tell without the reply.
pub fn takes_position(line: [u8]) -> Bool {
  line.ends_with("\n") and (line.size > max_line_bytes or line.words().first() is not some("get"))
}

// `line` still has its ending. Without one it may have been cut short by its writer's death, and
// `increment 7 1000` mustn't be taken for `increment 7 10`.
pub fn parse(line: [u8]) -> Request {
  claim if succeeds { line.size <= 1024 }
  claim (fails BadLine.too_long) == (line.ends_with("\n") and line.size > 1024)

  if not line.ends_with("\n") { fail BadLine.unfinished }
  if line.size > max_line_bytes { fail BadLine.too_long }
  match line.words().list() {
    ["join", number] => :update(:join(parse_number(number)))
    ["increment", who, amount] => :update(:increment(parse_who(who), parse_amount(amount)))
    ["swap", first, second] => :update(:swap(parse_who(first), parse_who(second)))
    ["get", who] => :get(parse_who(who))
    ["renumber", who, number] => :update(:renumber(parse_who(who), parse_number(number)))
    ["leave", who] => :update(:leave(parse_who(who)))
    ["rejoin", who, number] => :update(:rejoin(parse_who(who), parse_number(number)))
    ["move", from, to, amount] =>
      :update(:move(parse_who(from), parse_who(to), parse_amount_or_all(amount)))
    else => fail BadLine.unknown_request
  }
}

// Each number has just one spelling, or it could have an owner for each.
fn parse_number(word: [u8]) -> PhoneNumber {
  digits = word.strip_prefix("+") else fail BadLine.bad_number
  if digits.starts_with("0") { fail BadLine.bad_number }
  number = digits.parse_digits(10) else fail BadLine.bad_number
  PhoneNumber.of(number) else fail BadLine.bad_number
}

fn parse_who(word: [u8]) -> Who {
  if word.starts_with("+") { :owner(parse_number(word)) } else { :id(parse_id(word)) }
}

fn parse_id(word: [u8]) -> Id {
  number = word.parse_digits(10) else fail BadLine.bad_id
  Id.of(number) else fail BadLine.bad_id
}

fn parse_amount(word: [u8]) -> Count { word.parse_digits(10) else fail BadLine.bad_amount }

fn parse_amount_or_all(word: [u8]) -> Amount {
  if word == "all" { :all } else { :exactly(parse_amount(word)) }
}

pub fn add_acknowledgment(edit out: Text, change: Change, position: Position) {
  out.add("ok {position}")
  if change is :join(id, _) { out.add(" subscriber {id}") }
  if change is :move(_, _, amount) { out.add(" moved {amount}") }
  out.push('\n')
}

pub fn add_row(edit out: Text, id: Id, row: Row) {
  match row.number {
    some(number) => out.add("{id} +{number} {row.counter}\n")
    none => out.add("{id} left {row.counter}\n")
  }
}
