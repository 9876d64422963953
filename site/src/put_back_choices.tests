import test_tabs { BoundingBox, BrowserTab, css }
import ./helpers { figures, shopping_for }

with test_tabs

test "she's offered only what's enough, and just what she picks goes back" {
  tab = shopping_for(["Lollipop", "Lollipop", "Banana", "Comic"])
  expect tab.count(css(".way")) == 0

  // That makes $4.45, so neither the banana nor one lollipop would do.
  tab.click("Add Milk")
  expect tab.count(css(".way")) == 3
  expect tab.is_visible("Put back 1 Milk") and tab.is_visible("Put back 1 Comic")
  expect tab.attribute(css(".way:last-child .picture"), "data-symbol") == "lollipop"
  expect tab.texts(css(".way .count")) == ["2"]

  tab.click("Put back 2 Lollipop")
  expect figures(tab) == ["$3.95", "$0.05 left", "$4.00"]
  expect tab.count(css(".way")) == 0 and tab.count(css(".basket button")) == 3
}

test "when no one thing is enough, she's offered several together" {
  tab = shopping_for(["Juice", "Chocolate", "Ice cream", "Ball"])
  expect tab.count(css(".way")) == 4 and tab.count(css(".way .picture")) == 8
  tab.click("Put back 1 Juice and 1 Ball")
  expect figures(tab)[0] == "$3.15"
}

fn positions(tab: BrowserTab) -> List<BoundingBox> {
  ["Add Apple", "Add Cookie", "Add Ball", "Take out Ball"].map(name => tab.bounding_box(name))
}

test "no picture moves as the basket fills, overflows and empties" {
  set_time_limit(240s)
  (width, height) = each((1280, 800), (768, 1024), (360, 640), (844, 390))
  tab = shopping_for(["Ball"])
  tab.resize(width, height)
  at_first = positions(tab)
  for name in tab.texts(css(".tile .name")) {
    tab.click("Add {name}")
    expect positions(tab) == at_first
  }

  tab.click("Take out Apple")
  expect positions(tab) == at_first
  expect not tab.overflows_horizontally(css("html"))
}

test "a double tap on a way doesn't press the button that takes its place" {
  tab = shopping_for(["Comic", "Ice cream"])
  tab.click("Put back 1 Comic")
  tab.click("Go and pay")
  expect figures(tab) == ["$1.75", "$2.25 left", "$4.00"]
}
