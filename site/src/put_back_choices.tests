import test_tabs { BoundingBox, BrowserTab, css }
import ./helpers {
  card_labels, counted_sample, figures, load, move_on, saved_trip, shopping_for, sold_out,
}
import ./layout_helpers { are_in_sight, are_inside, can_make_out, is_inside, resize_to, screens }
import ./shop { Shop }

with test_tabs

test "she's offered only what's enough, and just what she picks goes back" {
  tab = shopping_for(["Lollipop", "Lollipop", "Banana", "Comic"])
  expect tab.count(css(".way")) == 0

  // That makes $4.45, so neither the banana nor one lollipop would do.
  tab.click("Add Milk")
  expect tab.count(css(".way")) == 3
  expect tab.is_visible("Put back 1 Milk") and tab.is_visible("Put back 1 Comic")
  expect tab.attribute(css(".way:last-child .picture"), "data-symbol") == "lollipop"
  expect tab.texts(css(".way .count")) == ["2"]

  tab.click("Put back 2 Lollipop")
  expect figures(tab) == ["$3.95", "$0.05 left", "$4.00"]
  expect tab.count(css(".way")) == 0 and tab.count(css(".basket button")) == 3
}

test "when no one thing is enough, she's offered several together" {
  tab = shopping_for(["Juice", "Chocolate", "Ice cream", "Ball"])
  expect tab.count(css(".way")) == 4 and tab.count(css(".way .picture")) == 8
  tab.click("Put back 1 Juice and 1 Ball")
  expect figures(tab)[0] == "$3.15"
}

test "a sold-out thing stays in her basket, crossed out and free, until she puts it back" {
  tab = shopping_for(["Chips", "Chips"])
  expect tab.count(css(".cross")) == 0
  load(tab, sold_out(saved_trip(tab), 4))
  tab.click("Add Chips")
  expect tab.texts(css(".basket .count")) == ["2"] and tab.count(css(".hint")) == 0
  for part in [".tile", ".basket", ".way"] {
    expect tab.attribute(css("{part} .picture:has(.cross)"), "data-symbol") == "chips"
  }

  tab.click("Add Apple")
  expect figures(tab) == ["$0.60", "$3.40 left", "$4.00"] and not tab.is_visible("Go and pay")
  expect tab.texts(css(".put-back h2")) == ["Sold out. I can put back…"]
  move_on(tab, "Put back 2 Chips")
  expect tab.is_enabled("Go and pay") and tab.count(css(".cross")) == 1
}

test "a double tap on a way doesn't press the button that takes its place" {
  tab = shopping_for(["Comic", "Ice cream"])
  tab.click("Put back 1 Comic")
  tab.click("Go and pay")
  expect figures(tab) == ["$1.75", "$2.25 left", "$4.00"]
}

// The buttons stay in their corner too, and each picture is on one of them.
fn expect_cards_in_sight(tab: BrowserTab, window: BoundingBox) {
  (buttons, pictures) = (css(".put-back button"), css(".way .picture"))
  expect are_in_sight(tab, buttons, window) and can_make_out(tab, pictures)
  expect are_inside(tab, buttons, tab.bounding_box(css(".next")))
  cards = tab.bounding_boxes(buttons)
  expect tab.bounding_boxes(pictures).all(picture => cards.any(card => is_inside(picture, card)))
}

test "she sees all four cards at once, except on a small phone held sideways" {
  set_time_limit(240s)
  tab = shopping_for(["Juice", "Chocolate", "Ice cream", "Ball"])
  for (width, height) in screens {
    window = resize_to(tab, (width, height))
    shown = (tab.count(css(".way")), tab.is_visible("More cards"))
    expect shown == if height > 360 { (4, false) } else { (2, true) }
    expect_cards_in_sight(tab, window)
  }
}

// The sample shop, with two of each of its first few things in her basket.
fn two_of_each(kinds: Int) -> Shop {
  var full = counted_sample()
  for at in 0..kinds {
    for _ in 0..2 { full.tap(:add(at)) }
  }

  full
}

fn label_for(full: Shop, way: [Pile]) -> Text {
  var things = List<Text>()
  for at, place in full.shelf.places {
    if way[at].count > 0 and place.item is some(item) { things.push("{way[at].count} {item.name}") }
  }

  "Put back {things.join(" and ")}"
}

test "a large basket's cards come a page at a time, and she sees each of them whole" {
  set_time_limit(240s)
  tab = shopping_for([])
  window = resize_to(tab, screens[each(0..screens.size)])
  for kinds in [5, 12] {
    full = two_of_each(kinds)
    offered = full.ways_to_put_back().map(way => label_for(full, way))
    load(tab, full)
    var seen = card_labels(tab)
    expect_cards_in_sight(tab, window)
    while seen.size < offered.size {
      tab.click("More cards")
      seen.append(card_labels(tab))
      expect_cards_in_sight(tab, window)
    }

    expect seen == offered
  }
}

test "with an empty purse, one card holds the whole shelf" {
  set_time_limit(240s)
  var full = two_of_each(12)
  full.change_purse(:currency(:euros))
  tab = shopping_for([])
  load(tab, full)
  for size in screens {
    window = resize_to(tab, size)
    expect tab.count(css(".put-back button")) == 1 and tab.count(css(".way .picture")) == 12
    expect_cards_in_sight(tab, window)
  }
}

// Five cards, two to a page.
fn paged_on_a_phone() -> BrowserTab {
  tab = shopping_for([])
  tab.resize(360, 640)
  load(tab, two_of_each(5))
  tab
}

test "the pages go round, and start again when the basket changes" {
  tab = paged_on_a_phone()
  for page in ["1 of 3", "2 of 3", "3 of 3", "1 of 3"] {
    expect tab.texts(css(".more small")) == [page]
    tab.click("More cards")
  }

  expect figures(tab)[0] == "$8.58"
  tab.click("Add Chips")
  expect tab.texts(css(".more small"))[0].starts_with("1 of ")
}

test "a card on a later page shows its own things, and puts back just those" {
  tab = paged_on_a_phone()
  tab.click("More cards")
  card = ".way:first-child"
  symbols = [1, 2, 3].map(
    i => tab.attribute(css("{card} .thing:nth-child({i}) .picture"), "data-symbol") else ""
  )
  expect symbols == ["juice", "milk", "chips"] and tab.texts(css("{card} .thing")) == ["", "2", "2"]
  tab.click(css(card))
  expect tab.texts(css(".tile.chosen .name, .tile .count"))
    == ["Apple", "2", "Banana", "2", "Juice", "1"]
}
