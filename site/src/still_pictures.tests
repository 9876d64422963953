// Pictures never change position: each has one home on the shelf, and one in the basket.
import test_tabs { BoundingBox, BrowserTab, css, open_tab }
import ./helpers {
  after, counted_sample, figures, load, move_on, open_setup, pay, priced, rounding, saved_trip,
  sold_out, stock_and_choose, style_width, widest_name, with_coins, with_one_of_each,
}
import ./layout_helpers { are_clear_of, are_inside, is_one_screenful, resize_to, screens }
import ./purse { Purse }
import ./sample
import ./shelf { Shelf, place_count }
import ./shop { Shop }

with test_tabs

// Where a picture is, and the button that it's on.
data Home { picture: BoundingBox, button: BoundingBox }

fn pictures(tab: BrowserTab) -> List<Home> {
  buttons = tab.bounding_boxes(css(":is(.shelves, .basket) button"))
  drawings = tab.bounding_boxes(css(":is(.shelves, .basket) .picture"))
  expect drawings.size == buttons.size
  List.filled_by(buttons.size, i => Home { picture: drawings[i], button: buttons[i] })
}

// Where each of the shelf's twelve pictures is when they all show, and then each of the basket's.
fn find_homes(tab: BrowserTab) -> List<Home> {
  load(tab, with_one_of_each(sample.shop()))
  homes = pictures(tab)
  expect homes.size == 2 * place_count
  homes
}

fn expect_all_at_home(tab: BrowserTab, homes: [Home]) {
  var on_shelf = List<Home>(), in_basket = List<Home>()
  for at, place in saved_trip(tab).shelf.places {
    if place.item is not none { on_shelf.push(homes[at]) }
    if place.chosen > 0 { in_basket.push(homes[place_count + at]) }
  }

  expect pictures(tab) == on_shelf + in_basket
}

test "no picture moves as the basket fills, overflows and empties" {
  set_time_limit(240s)
  tab = open_tab("/")
  resize_to(tab, each((1280, 800), (768, 1024), (360, 640), (844, 390)))
  homes = find_homes(tab)
  load(tab, after(counted_sample(), [:add(11)]))
  expect_all_at_home(tab, homes)
  for button in tab.texts(css(".tile .name")).map(name => "Add {name}") + ["Take out Apple"] {
    tab.click(button)
    expect_all_at_home(tab, homes)
  }

  expect not tab.overflows_horizontally(css("html"))
}

const wordy_name = "My big red 🍓 jam donuts"

// A whole row and a whole column are empty, the names are long, and her purse has 99 of everything.
// Her basket is just short of overflowing.
fn awkward_shop() -> Shop {
  var stocked = Shelf(), full = Purse(:pounds)
  names: List<(Int, Text)> = [
    (1, widest_name),
    (3, wordy_name),
    (9, "i"),
    (10, "عصير"),
    (11, "Ball"),
  ]
  for (at, name) in names {
    stock_and_choose(edit stocked, at, name, 9999, if at == 1 { 2 } else { 9 })
  }

  for value in full.currency.values() { full.set_count(value, 99) }
  Shop(stocked, full)
}

test "no picture moves for empty places, long names or large amounts" {
  set_time_limit(240s)
  (width, height) = screens[each(0..screens.size)]
  tab = open_tab("/")
  tab.resize(width, height)
  homes = find_homes(tab)
  load(tab, awkward_shop())
  expect figures(tab) == ["£3799.62", "£49.50 left", "£3849.12"]
  expect_all_at_home(tab, homes)
  for target in ["Add {widest_name}", css(".way:first-child"), "Take out {wordy_name}"] {
    move_on(tab, target)
    expect_all_at_home(tab, homes)
    expect not tab.overflows_horizontally(css("html"))
  }
}

// The cards' heading covers no button, and isn't clipped away, or it couldn't be clicked.
fn expect_heading(tab: BrowserTab, words: Str) {
  expect are_clear_of(tab, css("h2", text: words), css("button"))
  tab.click(css(".put-back h2"))
}

test "no picture moves for today's changes, and her corner says what's wrong without scrolling" {
  set_time_limit(240s)
  tab = open_tab("/")
  window = resize_to(tab, screens[each(0..screens.size)])
  homes = find_homes(tab)
  var changed = saved_trip(tab)
  for at in 0..place_count {
    if at % 3 != 0 { changed = priced(changed, at, 9999) }
    if at % 2 == 0 { changed = sold_out(changed, at) }
  }

  load(tab, changed)
  expect tab.count(css(".price-mark")) == 2 * 8 and tab.count(css(".basket .cross")) == 6
  expect pictures(tab) == homes and is_one_screenful(tab, window)
  expect are_inside(tab, css(".put-back h2"), window)
  expect_heading(tab, "Sold out. I can put back…")
}

test "no picture moves when it's too much in cash, and she can see the spill, the reason and the card" {
  set_time_limit(240s)
  tab = open_tab("/")
  window = resize_to(tab, screens[each(0..screens.size)])
  homes = find_homes(tab)
  load(tab, rounding(with_coins([(25, 3), (10, 2), (1, 4)])))
  tab.click("Add Chips")
  expect style_width(tab, ".spill") == "15%"
  expect_all_at_home(tab, homes)
  expect are_inside(tab, "Put back 1 Chips", window)
  expect are_inside(tab, css(".put-back h2"), window)
  expect_heading(tab, "Too much in cash. I can put back…")
}

test "no picture moves when practice ends, and her basket keeps what's in it" {
  set_time_limit(240s)
  tab = open_tab("/")
  window = resize_to(tab, screens[each(0..screens.size)])
  homes = find_homes(tab)
  label = css("p", text: "Practice money")
  expect are_inside(tab, label, window)
  expect are_clear_of(tab, label, css(".steps, header button, main"))

  open_setup(tab)
  for button in ["Count her real purse", "Back to shopping"] { tab.click(button) }
  expect not tab.is_visible("Practice money") and pictures(tab) == homes
}

// The setup scrolls. In the last two windows her screen has to as well, so it could come back
// scrolled.
test "no picture has moved when she comes back from paying or from the setup" {
  set_time_limit(240s)
  (width, height) = each((1024, 768), (768, 1024), (360, 640), (844, 390), (320, 500), (640, 280))
  tab = open_tab("/")
  tab.resize(width, height)
  homes = find_homes(tab)
  var no_pennies = counted_sample()
  for at in [0, 1, 4, 8, 11] { no_pennies.tap(:add(at)) }
  no_pennies.change_purse(:count(1, 0))
  load(tab, no_pennies)

  pay(tab)
  for label in ["Not paid yet", "Back"] { move_on(tab, label) }
  expect_all_at_home(tab, homes)

  open_setup(tab)
  for label in ["Change Juice", "Take off the shelf", "One more $20 bill", "Back to shopping"] {
    tab.click(label)
  }

  expect_all_at_home(tab, homes)

  pay(tab)
  for label in ["Empty my basket", "Add Milk"] { move_on(tab, label) }
  expect tab.is_visible("Add change")
  expect_all_at_home(tab, homes)
}
