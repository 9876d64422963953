// Questions about where things are drawn. Each takes a test's usual targets, and fails the test if
// one matches nothing.
import test_tabs { BoundingBox, BrowserTab, css }
import ./helpers { faces, go_on_to_request, move_on, saved_trip }
import ./piles { count_all }
import ./purse { Purse }

// A laptop, a tablet held both ways, a narrow window, and two phones held both ways. The last two
// are what's left of a small phone inside a browser's bars.
pub const screens: List<(Int, Int)> = [
  (1280, 800), (1024, 768), (768, 1024), (600, 660), (390, 844), (844, 390), (360, 640), (640, 360),
  (320, 548), (568, 320),
]

// Returns the window's box.
pub fn resize_to(tab: BrowserTab, size: (Int, Int)) -> ignorable BoundingBox {
  (width, height) = size
  tab.resize(width, height)
  BoundingBox { x: 0.0, y: 0.0, width: F64(width), height: F64(height) }
}

pub fn is_inside(inner: BoundingBox, outer: BoundingBox) -> Bool {
  inner.x >= outer.x
    and inner.x + inner.width <= outer.x + outer.width
    and inner.y >= outer.y
    and inner.y + inner.height <= outer.y + outer.height
}

pub fn are_inside(tab: BrowserTab, parts: Str, outer: BoundingBox) -> Bool {
  tab.bounding_boxes(parts).all(part => is_inside(part, outer))
}

// No two of these overlap.
pub fn are_apart(tab: BrowserTab, parts: Str) -> Bool {
  boxes = tab.bounding_boxes(parts)
  for i, box in boxes {
    if boxes[..i].any(other => other.overlaps(box)) { return false }
  }

  true
}

// None of these overlaps any of the others, though they may overlap each other.
pub fn are_clear_of(tab: BrowserTab, parts: Str, others: Str) -> Bool {
  obstacles = tab.bounding_boxes(others)
  tab.bounding_boxes(parts).all(part => not obstacles.any(other => other.overlaps(part)))
}

pub fn are_in_sight(tab: BrowserTab, parts: Str, window: BoundingBox) -> Bool {
  are_inside(tab, parts, window) and are_apart(tab, parts)
}

// For large text, with which the page may scroll up and down. So only the window's width counts,
// and each part must be wide enough for what's in it.
pub fn are_legible(tab: BrowserTab, parts: Str, window: BoundingBox) -> Bool {
  any_height = BoundingBox { ..window, y: -1e9, height: 2e9 }
  are_in_sight(tab, parts, any_height) and not tab.overflows_horizontally(parts)
}

// For parts of a box that could cut them off, or put its "More" over them. They may be nested, so
// they only have to be clear of buttons.
pub fn are_whole_in(tab: BrowserTab, box: Str, parts: Str) -> Bool {
  inner = css("{box} :is({parts})")
  are_inside(tab, inner, tab.bounding_box(css(box))) and are_clear_of(tab, inner, css("button"))
}

// The page has nothing to scroll to, and each of its buttons is wholly in sight.
pub fn is_one_screenful(tab: BrowserTab, window: BoundingBox) -> Bool {
  not tab.overflows_horizontally(css("html"))
    and are_inside(tab, css("html, .app, section"), window)
    and are_in_sight(tab, css("button"), window)
}

pub fn can_make_out(tab: BrowserTab, pictures: Str) -> Bool {
  tab.bounding_boxes(pictures).all(it => min(it.width, it.height) >= 28.0)
}

// Every coin of hers is drawn, or else every kind with its count, and nothing is cut off or
// covered.
pub fn expect_whole_purse(tab: BrowserTab, hers: Purse) {
  piles = hers.coins.filter(pile => pile.count > 0).reversed()
  counts = tab.texts(css(".my-purse .count"))
  drawn = if counts.is_empty() {
    piles.flat_map(pile => List.filled(pile.count, pile.value))
  } else {
    expect counts == piles.map(pile => "{pile.count}")
    piles.map(pile => pile.value)
  }

  expect faces(tab, ".my-purse") == drawn.map(value => hers.currency.face(value)).join(" ")
  room = tab.bounding_box(css(".my-purse .contents"))
  expect are_inside(tab, css(".contents :is(.coin, .count)"), room)
  expect tab.bounding_boxes(css(".contents .coin")).all(coin => coin.width >= 12.0)
  expect are_clear_of(tab, css(".my-purse .contents"), "Go and pay")
}

// She might never think to scroll, and would then hand over too little.
pub fn expect_coins_in_sight(tab: BrowserTab, window: BoundingBox) {
  coins = css(".give .coin")
  expect are_inside(tab, coins, window) and are_whole_in(tab, ".give .opening", ".coin")
  expect tab.bounding_boxes(coins).all(coin => coin.width >= 16.0)
}

// Takes her from the counter to an empty basket, and checks each screen on the way.
pub fn pay_in_sight(tab: BrowserTab, window: BoundingBox) {
  paying = saved_trip(tab)
  payment = paying.payment() else panic("she's at the counter")
  expect is_one_screenful(tab, window)
  expect are_whole_in(tab, ".change", "h2")
  if count_all(payment.coins) <= 20 { expect_coins_in_sight(tab, window) }

  go_on_to_request(tab)
  expect is_one_screenful(tab, window)
  if paying.shelf.chosen_things().size <= 3 and tab.has_text(css(".greeting"), "Hello.") {
    expect are_whole_in(tab, ".show .opening", ".request, .request *")
  } else if not are_inside(tab, css(".request"), tab.bounding_box(css(".show .opening"))) {
    expect tab.texts(css(".show .more")) == ["More"]
  }

  move_on(tab, "I paid")
  expect is_one_screenful(tab, window)
  expect are_whole_in(tab, ".change", "h2")
  move_on(tab, "Empty my basket")
  expect saved_trip(tab).shelf.total() == 0
}
