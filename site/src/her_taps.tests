import test_tabs { css, wait }
import ./helpers { faces, figures, load, move_on, saved_trip, shopping_for }

with test_tabs

test "a tap that's ignored still brings her screen up to date" {
  tab = shopping_for(["Apple"])
  tab.click("Go and pay")
  var elsewhere = saved_trip(tab)
  elsewhere.change_purse(:count(25, 0))
  load(tab, elsewhere, is_heard: false)
  tab.click(each("I paid", "Help"))
  expect faces(tab, ".give") == "$1" and tab.count(css("dialog")) == 0
  expect saved_trip(tab) == elsewhere
}

test "once a tap has shown her a newer trip, the next ones wait until she has paused" {
  tab = shopping_for(["Apple"])
  var elsewhere = saved_trip(tab)
  elsewhere.tap(:add(1))
  load(tab, elsewhere, is_heard: false)
  for label in [each("Add Milk", "Help"), "Add Milk"] { tab.click(label) }
  wait(400ms)
  move_on(tab, "Add Milk")
  expect saved_trip(tab) == elsewhere and tab.count(css("dialog")) == 0
  tab.click("Add Milk")
  expect figures(tab)[0] == "$2.05"
}
