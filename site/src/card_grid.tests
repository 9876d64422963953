const phone = Room { width: 332, height: 90 }
const tablet = Room { width: 355, height: 280 }

test "a few cards keep their full size" {
  expect arrange(3, 2, tablet) == Grid { picture: 72, across: 2, down: 1, columns: 2, rows: 3 }
}

test "cards shrink a little if that shows them all" {
  expect arrange(4, 2, phone) == Grid { picture: 42, across: 1, down: 2, columns: 4, rows: 1 }
}

test "cards that would have to be tiny go on pages instead" {
  expect arrange(12, 9, phone) == Grid { picture: 32, across: 5, down: 2, columns: 1, rows: 1 }
}

test "there's no layout until the room has been measured" {
  expect arrange(1, 1, Room { width: 0, height: 0 }) is none
}

test "the last page may be short, and the first comes after it" {
  pages = List.filled_by(4, turns => page_of([1, 2, 3, 4, 5], 2, turns).list())
  expect pages == [[1, 2], [3, 4], [5], [1, 2]]
}
