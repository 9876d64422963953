import test_tabs { css }
import ./helpers { shopping_for }

test "her purse shows every coin that she has, largest first" with test_tabs {
  tab = shopping_for([])
  faces = tab.texts(css(".my-purse .coin text")).join(" ")
  expect faces == "$1 $1 $1 25¢ 25¢ 10¢ 10¢ 10¢ 5¢ 5¢ 5¢ 1¢ 1¢ 1¢ 1¢ 1¢"
}
