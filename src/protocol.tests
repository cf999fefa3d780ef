test "each request is parsed, with any spacing and either line ending" {
  expect parse("join +999999999999999\n") == :update(:join(999_999_999_999_999))
  expect parse("increment 3 9223372036854775807\r\n")
    == :update(:increment(:id(3), Int.max_value()))
  expect parse("  swap\t0  12 \n") == :update(:swap(:id(0), :id(12)))
  expect parse("renumber 1 +44\n") == :update(:renumber(:id(1), 44))
  expect parse("leave 1\n") == :update(:leave(:id(1)))
  expect parse("rejoin 1 +44\n") == :update(:rejoin(:id(1), 44))
  expect parse("move 1 0 007\n") == :update(:move(:id(1), :id(0), :exactly(7)))
  expect parse("move 1 0 all\r\n") == :update(:move(:id(1), :id(0), :all))
  expect parse("get 5\n") == :get(:id(5))
}

test "a number may stand for any id" {
  expect parse("increment +44 5\n") == :update(:increment(:owner(44), 5))
  expect parse("swap +44 7\n") == :update(:swap(:owner(44), :id(7)))
  expect parse("swap 7 +44\n") == :update(:swap(:id(7), :owner(44)))
  expect parse("renumber +44 +55\n") == :update(:renumber(:owner(44), 55))
  expect parse("leave +44\n") == :update(:leave(:owner(44)))
  expect parse("rejoin +44 +55\n") == :update(:rejoin(:owner(44), 55))
  expect parse("move +44 +55 0\n") == :update(:move(:owner(44), :owner(55), :exactly(0)))
  expect parse("get +1\n") == :get(:owner(1))
}

test "the first word that's malformed gives the reason" {
  expect parse("{each("increment", "swap", "renumber", "rejoin")} +0 x\n") fails BadLine.bad_number
  expect parse("{each("increment", "swap", "renumber", "rejoin")} x +0\n") fails BadLine.bad_id
  expect parse("move {each("+0 x", "0 +0")} x\n") fails BadLine.bad_number
  expect parse("move {each("x +0", "0 x")} x\n") fails BadLine.bad_id
  expect parse("leave +0 x\n") fails BadLine.unknown_request
}

test "a number has one spelling" {
  number = each("44", "+044", "+0", "+", "++44", "+-44", "+4x", "+4_4", "+1000000000000000")
  expect parse("join {number}\n") fails BadLine.bad_number
  expect parse("{each("renumber", "rejoin")} 0 {number}\n") fails BadLine.bad_number
  if number != "44" { expect parse("get {number}\n") fails BadLine.bad_number }
}

test "ids and amounts are in range" {
  word = each("-1", "1.5", "x", "9223372036854775808")
  expect parse("increment 0 {each(word, "+1")}\n") fails BadLine.bad_amount
  expect parse("move 0 1 {each(word, "+1")}\n") fails BadLine.bad_amount
  expect parse("get {word}\n") fails BadLine.bad_id
}

test "all is only a move's amount, and has one spelling" {
  expect parse(
    each("increment 0 all\n", "move 0 1 ALL\n", "move 0 1 all1\n")
  ) fails BadLine.bad_amount
  expect parse(each("move all 1 1\n", "move 0 all 1\n")) fails BadLine.bad_id
}

test "a line that's no request, or has no ending, is refused" {
  expect parse(each("\n", "get\n", "swap 1 2 3\n", "JOIN +1\n")) fails BadLine.unknown_request
  expect parse("increment 7 10") fails BadLine.unfinished
}

test "no line makes the parser panic" (line: List<u8>) {
  _ = parse(line + ['\n']) catch _ {}
}
