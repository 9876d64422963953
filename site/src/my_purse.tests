import test_tabs
import ./helpers { faces, shopping_for }

with test_tabs

test "her purse shows every coin that she has, largest first" {
  tab = shopping_for([])
  expect faces(tab, ".my-purse") == "$1 $1 $1 25¢ 25¢ 10¢ 10¢ 10¢ 5¢ 5¢ 5¢ 1¢ 1¢ 1¢ 1¢ 1¢"
}

test "she can go and pay only for a basket that has something in it, and fits" {
  tab = shopping_for([])
  expect tab.is_disabled("Go and pay")
  for name in ["Comic", "Ball"] { tab.click("Add {name}") }
  expect not tab.is_disabled("Go and pay")
  tab.click("Add Lollipop")
  expect not tab.is_visible("Go and pay")
}
