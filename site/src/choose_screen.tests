import test_tabs { BrowserTab, css, open_tab, wait }
import ./helpers { figures, shopping_for }

with test_tabs

test "the shelf shows each thing's picture, name and price" {
  tab = open_tab("/")
  expect tab.texts(css(".tile .name"))[..3] == ["Apple", "Banana", "Juice"]
  expect tab.texts(css(".tile .price"))[..3] == ["$0.60", "$0.35", "$1.25"]
  expect tab.attribute(css("[aria-label='Add Juice'] svg"), "data-symbol") == "juice"
}

test "taps are counted up to nine, and outlast a reload" {
  tab = open_tab("/")
  for _ in 0..11 { tab.click("Add Lollipop") }
  tab.reload()
  expect tab.texts(css(".tile .count")) == ["9"]
}

fn width(tab: BrowserTab, selector: Str) -> Text {
  style = tab.attribute(css(selector), "style") else ""
  (style.cut_text("width: ").1 else "").cut(';').0
}

test "each thing fills its share of the bar" {
  tab = shopping_for([])
  expect figures(tab) == ["$0.00", "$4.00 left", "$4.00"]
  for name in ["Apple", "Stickers", "Apple"] { tab.click("Add {name}") }
  expect figures(tab) == ["$2.20", "$1.80 left", "$4.00"]
  expect width(tab, "#fill-0") == "30%" and width(tab, "#fill-9") == "25%"
  expect width(tab, "#fill-1") == "0%" and width(tab, ".spill") == "0%"
}

test "a full bar doesn't spill, and one more thing does, but stays in the basket" {
  tab = shopping_for(["Comic", "Ball"])
  expect figures(tab) == ["$4.00", "$0.00 left", "$4.00"] and width(tab, ".spill") == "0%"
  tab.click("Add Apple")
  expect figures(tab) == ["$4.60", "$0.60 too much", "$4.00"] and width(tab, ".spill") == "75%"
  wait(1h)
  expect tab.count(css(".basket button")) == 3
}

test "a tap in the basket takes out just one" {
  tab = shopping_for(["Apple", "Apple", "Apple", "Milk"])
  tab.click("Take out Apple")
  expect tab.texts(css(".basket .count")) == ["2"]
  tab.click("Take out Milk")
  expect not tab.is_visible("Take out Milk")
  expect tab.attribute(css(".basket .picture"), "data-symbol") == "apple"
  expect figures(tab)[0] == "$1.20"
}

test "two tabs fill the same basket" {
  first = shopping_for(["Apple"])
  second = shopping_for(["Milk"])
  first.click("Add Banana")
  second.click("Take out Apple")
  expect figures(first)[0] == "$1.45" and figures(second)[0] == "$1.45"
}
