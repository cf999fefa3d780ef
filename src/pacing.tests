fn schedule(budget: Budget, sections: Size) -> List<Size> {
  List.filled_by(budget.lap_records() + 1, records => budget.sections_due(sections, records))
}

test "a snapshot is spread over its lap" {
  expect schedule(Budget { bytes: 720 }, 3) == [0, 1, 1, 2, 2, 2, 3, 3, 3]
  expect schedule(Budget { bytes: 360 }, 10) == [0, 3, 5, 8, 10]
  expect schedule(Budget { bytes: 360 }, 0) == [0, 0, 0, 0, 0]
}

test "a budget is rounded down to whole segments" {
  expect Budget { bytes: 719 }.max_records() == 8
  expect Budget { bytes: 720 }.max_records() == 16
}

test "the largest budget and table don't overflow" {
  budget = Budget { bytes: Int.max_value() }
  expect budget.sections_due(1 << 56, 1) == 1
}
