import test_tabs { css, open_tab }

with test_tabs

test "the shelf shows each thing's picture, name and price" {
  tab = open_tab("/")
  expect tab.texts(css(".tile .name"))[..3] == ["Apple", "Banana", "Juice"]
  expect tab.texts(css(".tile .price"))[..3] == ["$0.60", "$0.35", "$1.25"]
  expect tab.attribute(css("[aria-label='Add Juice'] svg"), "data-symbol") == "juice"
}

test "taps are counted up to nine, and outlast a reload" {
  tab = open_tab("/")
  for _ in 0..11 { tab.click("Add Lollipop") }
  tab.reload()
  expect tab.texts(css(".tile .count")) == ["9"]
}
