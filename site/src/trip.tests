import test_tabs
import ./helpers { faces, load, saved_trip, shopping_for }

with test_tabs

test "a tab that missed a grown-up's count doesn't take coins that she wasn't shown" {
  tab = shopping_for(["Apple"])
  helpers.move_on(tab, "Go and pay")
  var elsewhere = saved_trip(tab)
  elsewhere.change_purse(:count(25, 0))
  load(tab, elsewhere, is_heard: false)
  expect faces(tab, ".give") == "25¢ 25¢ 10¢"
  helpers.move_on(tab, "I paid")
  expect saved_trip(tab) == elsewhere and faces(tab, ".give") == "$1"
}

test "a tab that was asleep shows the coins that she has now, before she taps anything" {
  tab = shopping_for(["Apple"])
  helpers.move_on(tab, "Go and pay")
  var elsewhere = saved_trip(tab)
  elsewhere.change_purse(:count(25, 0))
  tab.hide()
  load(tab, elsewhere, is_heard: false)
  tab.show()
  expect faces(tab, ".give") == "$1"
}
