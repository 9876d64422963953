import random
import test_tabs { BoundingBox, BrowserTab, css, open_tab, wait }
import ./helpers {
  card_labels, counted_sample, figures, load, marked, move_on, open_setup, pay, priced, rounding,
  saved_trip, shopping_for, sold_out, stock_and_choose, widest_name, with_coins, with_one_of_each,
}
import ./layout_helpers {
  are_clear_of, are_inside, can_make_out, is_inside, is_one_screenful, resize_to, screens,
}
import ./purse { Purse }
import ./sample
import ./shelf { Shelf, Thing, place_count }
import ./shop { Shop }

with test_tabs

test "the shelf shows each thing's picture, name and price" {
  tab = open_tab("/")
  expect tab.texts(css(".tile .name"))[..3] == ["Apple", "Banana", "Juice"]
  expect tab.texts(css(".tile .price"))[..3] == ["$0.60", "$0.35", "$1.25"]
  expect tab.attribute(css("[aria-label='Add Juice'] svg"), "data-symbol") == "juice"
}

test "taps are counted up to nine, and outlast a reload" {
  tab = open_tab("/")
  for _ in 0..11 { tab.click("Add Lollipop") }
  tab.reload()
  expect tab.texts(css(".tile .count")) == ["9"]
}

fn width(tab: BrowserTab, selector: Str) -> Text {
  style = tab.attribute(css(selector), "style") else ""
  (style.cut_text("width: ").1 else "").cut(';').0
}

test "each thing fills its share of the bar" {
  tab = shopping_for([])
  expect figures(tab) == ["$0.00", "$4.00 left", "$4.00"]
  for name in ["Apple", "Stickers", "Apple"] { tab.click("Add {name}") }
  expect figures(tab) == ["$2.20", "$1.80 left", "$4.00"]
  expect width(tab, "#fill-0") == "30%" and width(tab, "#fill-9") == "25%"
  expect width(tab, "#fill-1") == "0%" and width(tab, ".spill") == "0%"
}

test "a full bar doesn't spill, and one more thing does, but stays in the basket" {
  tab = shopping_for(["Comic", "Ball"])
  expect figures(tab) == ["$4.00", "$0.00 left", "$4.00"] and width(tab, ".spill") == "0%"
  tab.click("Add Apple")
  expect figures(tab) == ["$4.60", "$0.60 too much", "$4.00"] and width(tab, ".spill") == "75%"
  wait(1h)
  expect tab.count(css(".basket button")) == 3
}

test "a bar that spills only in cash is full too" {
  tab = shopping_for([])
  load(tab, rounding(priced(with_coins([(1, 4)]), 0, 3)))
  tab.click("Add Apple")
  expect width(tab, "#fill-0") == "100%" and width(tab, ".spill") == "100%"
}

test "each piece of the bar has its thing's picture, if there's room for all of it" {
  set_time_limit(240s)
  tab = shopping_for(["Apple", "Banana", "Juice", "Milk", "Chocolate", "Comic", "Ball"])

  // The banana is a sliver, the milk is sold out, the comic is cut short, and the ball has spilled.
  load(tab, sold_out(priced(saved_trip(tab), 1, 2), 3))
  wait(1s)
  for (width, height) in screens {
    tab.resize(width, height)
    tube = tab.bounding_box(css(".tube"))
    shown =
      List.filled_by(place_count, at => at).filter(at => tab.is_visible(css("#fill-{at} .picture")))
    expect shown == [0, 2, 6, 10]
    for (at, symbol) in [(0, "apple"), (2, "juice"), (6, "chocolate"), (10, "comic")] {
      picture = tab.bounding_box(css("#fill-{at} [data-symbol={symbol}]"))
      expect is_inside(picture, tab.bounding_box(css("#fill-{at}"))) and is_inside(picture, tube)
      expect picture.width >= 18.0
    }
  }
}

test "a tap in the basket takes out just one" {
  tab = shopping_for(["Apple", "Apple", "Apple", "Milk"])
  tab.click("Take out Apple")
  expect tab.texts(css(".basket .count")) == ["2"]
  tab.click("Take out Milk")
  expect not tab.is_visible("Take out Milk")
  expect tab.attribute(css(".basket .picture"), "data-symbol") == "apple"
  expect figures(tab)[0] == "$1.20"
}

test "each picture adds and takes out its own thing, at its own spot in the basket" {
  tab = open_tab("/")
  for at, place in sample.shop().shelf.places {
    thing = place.item else panic("the sample shelf is full")
    picture = "[data-symbol={thing.symbol.name}]"
    tab.click(css(".place:nth-child({at + 1}) {picture}"))
    expect saved_trip(tab).shelf.chosen_things()
      == [Thing { item: thing, count: 1, is_sold_out: false }]
    tab.click(css(".spot:nth-child({at + 1}) {picture}"))
    expect saved_trip(tab) == sample.shop()
  }
}

test "today's price is on the shelf and in the bar, and its thing is marked" {
  tab = shopping_for(["Apple", "Juice"])
  expect tab.count(css(".price-mark")) == 0
  load(tab, priced(saved_trip(tab), 2, 140))
  expect figures(tab) == ["$2.00", "$2.00 left", "$4.00"] and width(tab, "#fill-2") == "35%"
  expect marked(tab) == ["Juice", "$1.40"]
  expect tab.name_of(css(".basket button:has(.price-mark)")) == "Take out Juice"
  expect tab.attribute("Add Juice", "aria-description") == "$1.40, a different price today"
}

test "two tabs fill the same basket" {
  first = shopping_for(["Apple"])
  second = shopping_for(["Milk"])
  first.click("Add Banana")
  second.click("Take out Apple")
  expect figures(first)[0] == "$1.45" and figures(second)[0] == "$1.45"
}

fn pictures(tab: BrowserTab) -> List<BoundingBox> {
  tab.bounding_boxes(css(".shelves .picture, .basket .picture"))
}

// Where each of the shelf's twelve pictures is when they all show, and then each of the basket's.
fn find_homes(tab: BrowserTab) -> List<BoundingBox> {
  load(tab, with_one_of_each(sample.shop()))
  homes = pictures(tab)
  expect homes.size == 2 * place_count
  homes
}

fn expect_all_at_home(tab: BrowserTab, homes: [BoundingBox]) {
  var on_shelf = List<BoundingBox>(), in_basket = List<BoundingBox>()
  for at, place in saved_trip(tab).shelf.places {
    if place.item is not none { on_shelf.push(homes[at]) }
    if place.chosen > 0 { in_basket.push(homes[place_count + at]) }
  }

  expect pictures(tab) == on_shelf + in_basket
}

const wordy_name = "My big red 🍓 jam donuts"

// A whole row and a whole column are empty, the names are long, and her purse has 99 of everything.
// Her basket is just short of overflowing.
fn awkward_shop() -> Shop {
  var stocked = Shelf(), full = Purse(:pounds)
  names: List<(Int, Text)> = [
    (1, widest_name),
    (3, wordy_name),
    (9, "i"),
    (10, "عصير"),
    (11, "Ball"),
  ]
  for (at, name) in names {
    stock_and_choose(edit stocked, at, name, 9999, if at == 1 { 2 } else { 9 })
  }

  for value in full.currency.values() { full.set_count(value, 99) }
  Shop(stocked, full)
}

test "no picture moves for empty places, long names or large amounts" {
  set_time_limit(240s)
  (width, height) = screens[each(0..screens.size)]
  tab = open_tab("/")
  tab.resize(width, height)
  homes = find_homes(tab)
  load(tab, awkward_shop())
  expect figures(tab) == ["£3799.62", "£49.50 left", "£3849.12"]
  expect_all_at_home(tab, homes)
  for target in ["Add {widest_name}", css(".way:first-child"), "Take out {wordy_name}"] {
    move_on(tab, target)
    expect_all_at_home(tab, homes)
    expect not tab.overflows_horizontally(css("html"))
  }
}

// The cards' heading covers no button, and isn't clipped away, or it couldn't be clicked.
fn expect_heading(tab: BrowserTab, words: Str) {
  expect are_clear_of(tab, css("h2", text: words), css("button"))
  tab.click(css(".put-back h2"))
}

test "no picture moves for today's changes, and her corner says what's wrong without scrolling" {
  set_time_limit(240s)
  tab = open_tab("/")
  window = resize_to(tab, screens[each(0..screens.size)])
  homes = find_homes(tab)
  var changed = saved_trip(tab)
  for at in 0..place_count {
    if at % 3 != 0 { changed = priced(changed, at, 9999) }
    if at % 2 == 0 { changed = sold_out(changed, at) }
  }

  load(tab, changed)
  expect tab.count(css(".price-mark")) == 2 * 8 and tab.count(css(".basket .cross")) == 6
  expect pictures(tab) == homes and is_one_screenful(tab, window)
  expect are_inside(tab, css(".put-back h2"), window)
  expect_heading(tab, "Sold out. I can put back…")
}

test "no picture moves when it's too much in cash, and she can see the spill, the reason and the card" {
  set_time_limit(240s)
  tab = open_tab("/")
  window = resize_to(tab, screens[each(0..screens.size)])
  homes = find_homes(tab)
  load(tab, rounding(with_coins([(25, 3), (10, 2), (1, 4)])))
  tab.click("Add Chips")
  expect width(tab, ".spill") == "15%"
  expect_all_at_home(tab, homes)
  expect are_inside(tab, "Put back 1 Chips", window)
  expect are_inside(tab, css(".put-back h2"), window)
  expect_heading(tab, "Too much in cash. I can put back…")
}

test "no picture moves when practice ends, and her basket keeps what's in it" {
  set_time_limit(240s)
  tab = open_tab("/")
  window = resize_to(tab, screens[each(0..screens.size)])
  homes = find_homes(tab)
  label = css("p", text: "Practice money")
  expect are_inside(tab, label, window)
  expect are_clear_of(tab, label, css(".steps, header button, main"))

  open_setup(tab)
  for button in ["Count her real purse", "Back to shopping"] { tab.click(button) }
  expect not tab.is_visible("Practice money") and pictures(tab) == homes
}

// The setup scrolls. In the last two windows her screen has to as well, so it could come back
// scrolled.
test "no picture has moved when she comes back from paying or from the setup" {
  set_time_limit(240s)
  (width, height) = each((1024, 768), (768, 1024), (360, 640), (844, 390), (320, 500), (640, 280))
  tab = open_tab("/")
  tab.resize(width, height)
  homes = find_homes(tab)
  var no_pennies = counted_sample()
  for at in [0, 1, 4, 8, 11] { no_pennies.tap(:add(at)) }
  no_pennies.change_purse(:count(1, 0))
  load(tab, no_pennies)

  pay(tab)
  for label in ["Not paid yet", "Back"] { move_on(tab, label) }
  expect_all_at_home(tab, homes)

  open_setup(tab)
  for label in ["Change Juice", "Take off the shelf", "One more $20 bill", "Back to shopping"] {
    tab.click(label)
  }

  expect_all_at_home(tab, homes)

  pay(tab)
  for label in ["Empty my basket", "Add Milk"] { move_on(tab, label) }
  expect tab.is_visible("Add change")
  expect_all_at_home(tab, homes)
}

// It's a question, so that a test can list all the windows in which it fails.
fn is_clear_in(tab: BrowserTab, size: (Int, Int)) -> Bool {
  window = resize_to(tab, size)
  is_one_screenful(tab, window) and can_make_out(tab, css(".tile .picture"))
}

test "in a nearly square window, she can make out the pictures, and sees each card without scrolling" {
  set_time_limit(240s)
  tab = if each(false, true) { open_tab("/") } else { shopping_for([]) }
  windows = [(540, 560), (500, 560), (580, 580), (600, 600), (700, 760), (540, 548), (412, 633)]
  expect windows.filter(window => not is_clear_in(tab, window)) == []
  for name in ["Apple", "Juice", "Comic"] { tab.click("Add {name}") }
  for window in windows {
    expect is_clear_in(tab, window)
    expect card_labels(tab) == ["Put back 1 Apple", "Put back 1 Juice", "Put back 1 Comic"]
  }
}

// A layout is at its tightest in the least windows, and just beside a change of layout. Those come
// at a square, and at a whole or half rem.
fn draw_window(edit dice: random.Rng) -> (Int, Int) {
  loop {
    across = 320 + 8 * dice.below(if dice.below(5) == 0 { 300 } else { 60 }) + dice.below(2)
    down = match dice.below(8) {
      0 => 320
      1 => 548
      2 => across - dice.below(2)
      else => 320 + 8 * dice.below(80) + dice.below(2)
    }

    if down >= 548 or (across >= 568 and down >= 320) { return (across, down) }
  }
}

test "in any window that's large enough, her pictures are clear, and her screen doesn't scroll" {
  set_time_limit(240s)
  seed = each(0..8)
  var dice = random.new(u64(seed))
  tab = if seed % 2 == 0 { open_tab("/") } else { shopping_for([]) }
  if seed >= 4 {
    for name in ["Apple", "Juice", "Comic"] { tab.click("Add {name}") }
  }

  windows = List.filled_by(60, _ => draw_window(edit dice))
  expect windows.filter(window => not is_clear_in(tab, window)) == []
}
