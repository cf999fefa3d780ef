test "each request, with any spacing and either line ending" {
  expect parse("join +999999999999999\n") == :update(:join(999_999_999_999_999))
  expect parse("increment 3 9223372036854775807\r\n") == :update(:increment(3, Int.max_value()))
  expect parse("  swap\t0  12 \n") == :update(:swap(0, 12))
  expect parse("renumber 1 +44\n") == :update(:renumber(1, 44))
  expect parse("leave 1\n") == :update(:leave(1))
  expect parse("rejoin 1 +44\n") == :update(:rejoin(1, 44))
  expect parse("get 5\n") == :get(5)
}

test "a number has one spelling" {
  number = each("44", "+044", "+0", "+", "++44", "+-44", "+4x", "+4_4", "+1000000000000000")
  expect parse("join {number}\n") fails BadLine.bad_number
  expect parse("{each("renumber", "rejoin")} 0 {number}\n") fails BadLine.bad_number
}

test "ids and amounts are in range" {
  word = each("-1", "+1", "1.5", "x", "9223372036854775808")
  expect parse("increment 0 {word}\n") fails BadLine.bad_amount
  expect parse("get {word}\n") fails BadLine.bad_id
}

test "anything else is refused" {
  expect parse(each("\n", "get\n", "swap 1 2 3\n", "JOIN +1\n")) fails BadLine.unknown_request
  expect parse("increment 7 10") fails BadLine.unfinished
}

test "no line makes the parser panic" (line: List<u8>) {
  _ = parse(line + ['\n']) catch _ {}
}
