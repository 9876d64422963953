import random
import test_tabs { BrowserTab, css, open_tab, wait }
import ./helpers {
  card_labels, figures, load, marked, priced, rounding, saved_trip, shopping_for, sold_out,
  style_width, with_coins,
}
import ./layout_helpers { can_make_out, is_inside, is_one_screenful, resize_to, screens }
import ./sample
import ./shelf { Thing, place_count }

with test_tabs

test "the shelf shows each thing's picture, name and price" {
  tab = open_tab("/")
  expect tab.texts(css(".tile .name"))[..3] == ["Apple", "Banana", "Juice"]
  expect tab.texts(css(".tile .price"))[..3] == ["$0.60", "$0.35", "$1.25"]
  expect tab.attribute(css("[aria-label='Add Juice'] svg"), "data-symbol") == "juice"
}

test "taps are counted up to nine, and outlast a reload" {
  tab = open_tab("/")
  for _ in 0..11 { tab.click("Add Lollipop") }
  tab.reload()
  expect tab.texts(css(".tile .count")) == ["9"]
}

test "each thing fills its share of the bar" {
  tab = shopping_for([])
  expect figures(tab) == ["$0.00", "$4.00 left", "$4.00"]
  for name in ["Apple", "Stickers", "Apple"] { tab.click("Add {name}") }
  expect figures(tab) == ["$2.20", "$1.80 left", "$4.00"]
  expect style_width(tab, "#fill-0") == "30%" and style_width(tab, "#fill-9") == "25%"
  expect style_width(tab, "#fill-1") == "0%" and style_width(tab, ".spill") == "0%"
}

test "a full bar doesn't spill, and one more thing does, but stays in the basket" {
  tab = shopping_for(["Comic", "Ball"])
  expect figures(tab) == ["$4.00", "$0.00 left", "$4.00"] and style_width(tab, ".spill") == "0%"
  tab.click("Add Apple")
  expect figures(tab) == ["$4.60", "$0.60 too much", "$4.00"]
    and style_width(tab, ".spill") == "75%"
  wait(1h)
  expect tab.count(css(".basket button")) == 3
}

test "a bar that spills only in cash is full too" {
  tab = shopping_for([])
  load(tab, rounding(priced(with_coins([(1, 4)]), 0, 3)))
  tab.click("Add Apple")
  expect style_width(tab, "#fill-0") == "100%" and style_width(tab, ".spill") == "100%"
}

test "each piece of the bar has its thing's picture, if there's room for all of it" {
  set_time_limit(240s)
  tab = shopping_for(["Apple", "Banana", "Juice", "Milk", "Chocolate", "Comic", "Ball"])

  // The banana is a sliver, the milk is sold out, the comic is cut short, and the ball has spilled.
  load(tab, sold_out(priced(saved_trip(tab), 1, 2), 3))
  wait(1s)
  for (width, height) in screens {
    tab.resize(width, height)
    tube = tab.bounding_box(css(".tube"))
    shown =
      List.filled_by(place_count, at => at).filter(at => tab.is_visible(css("#fill-{at} .picture")))
    expect shown == [0, 2, 6, 10]
    for (at, symbol) in [(0, "apple"), (2, "juice"), (6, "chocolate"), (10, "comic")] {
      picture = tab.bounding_box(css("#fill-{at} [data-symbol={symbol}]"))
      expect is_inside(picture, tab.bounding_box(css("#fill-{at}"))) and is_inside(picture, tube)
      expect picture.width >= 18.0
    }
  }
}

test "a tap in the basket takes out just one" {
  tab = shopping_for(["Apple", "Apple", "Apple", "Milk"])
  tab.click("Take out Apple")
  expect tab.texts(css(".basket .count")) == ["2"]
  tab.click("Take out Milk")
  expect not tab.is_visible("Take out Milk")
  expect tab.attribute(css(".basket .picture"), "data-symbol") == "apple"
  expect figures(tab)[0] == "$1.20"
}

test "each picture adds and takes out its own thing, at its own spot in the basket" {
  tab = open_tab("/")
  for at, place in sample.shop().shelf.places {
    thing = place.item else panic("the sample shelf is full")
    picture = "[data-symbol={thing.symbol.name}]"
    tab.click(css(".place:nth-child({at + 1}) {picture}"))
    expect saved_trip(tab).shelf.chosen_things()
      == [Thing { item: thing, count: 1, is_sold_out: false }]
    tab.click(css(".spot:nth-child({at + 1}) {picture}"))
    expect saved_trip(tab) == sample.shop()
  }
}

test "today's price is on the shelf and in the bar, and its thing is marked" {
  tab = shopping_for(["Apple", "Juice"])
  expect tab.count(css(".price-mark")) == 0
  load(tab, priced(saved_trip(tab), 2, 140))
  expect figures(tab) == ["$2.00", "$2.00 left", "$4.00"] and style_width(tab, "#fill-2") == "35%"
  expect marked(tab) == ["Juice", "$1.40"]
  expect tab.name_of(css(".basket button:has(.price-mark)")) == "Take out Juice"
  expect tab.attribute("Add Juice", "aria-description") == "$1.40, a different price today"
}

test "two tabs fill the same basket" {
  first = shopping_for(["Apple"])
  second = shopping_for(["Milk"])
  first.click("Add Banana")
  second.click("Take out Apple")
  expect figures(first)[0] == "$1.45" and figures(second)[0] == "$1.45"
}

// It's a question, so that a test can list all the windows in which it fails.
fn is_clear_in(tab: BrowserTab, size: (Int, Int)) -> Bool {
  window = resize_to(tab, size)
  is_one_screenful(tab, window) and can_make_out(tab, css(".tile .picture"))
}

test "in a nearly square window, she can make out the pictures, and sees each card without scrolling" {
  set_time_limit(240s)
  tab = if each(false, true) { open_tab("/") } else { shopping_for([]) }
  windows = [(540, 560), (500, 560), (580, 580), (600, 600), (700, 760), (540, 548), (412, 633)]
  expect windows.filter(window => not is_clear_in(tab, window)) == []
  for name in ["Apple", "Juice", "Comic"] { tab.click("Add {name}") }
  for window in windows {
    expect is_clear_in(tab, window)
    expect card_labels(tab) == ["Put back 1 Apple", "Put back 1 Juice", "Put back 1 Comic"]
  }
}

// A layout is at its tightest in the least windows, and just beside a change of layout. Those come
// at a square, and at a whole or half rem.
fn draw_window(edit dice: random.Rng) -> (Int, Int) {
  loop {
    across = 320 + 8 * dice.below(if dice.below(5) == 0 { 300 } else { 60 }) + dice.below(2)
    down = match dice.below(8) {
      0 => 320
      1 => 548
      2 => across - dice.below(2)
      else => 320 + 8 * dice.below(80) + dice.below(2)
    }

    if down >= 548 or (across >= 568 and down >= 320) { return (across, down) }
  }
}

test "in any window that's large enough, her pictures are clear, and her screen doesn't scroll" {
  set_time_limit(240s)
  seed = each(0..8)
  var dice = random.new(u64(seed))
  tab = if seed % 2 == 0 { open_tab("/") } else { shopping_for([]) }
  if seed >= 4 {
    for name in ["Apple", "Juice", "Comic"] { tab.click("Add {name}") }
  }

  windows = List.filled_by(60, _ => draw_window(edit dice))
  expect windows.filter(window => not is_clear_in(tab, window)) == []
}
