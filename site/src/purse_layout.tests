fn notes(count: Int, width: Size, height: Size) -> Layout? {
  arrange([Kind { width: 54, height: 27, count }], Room { width, height })
}

test "coins shrink to a pixel to a millimeter before they're counted instead" {
  expect notes(4, 1000, 1000) == Layout { is_counted: false, scale: 240 }
  expect notes(4, 222, 114) == Layout { is_counted: false, scale: 200 }
  expect notes(4, 111, 57) == Layout { is_counted: false, scale: 100 }
  expect notes(5, 111, 57) == Layout { is_counted: true, scale: 150 }
  expect notes(4, 110, 57) == Layout { is_counted: true, scale: 150 }
}

test "a room that hasn't been measured holds nothing" { expect notes(1, 0, 0) is none }
