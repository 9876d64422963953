import json
import test_tabs { BrowserTab, css, open_tab, wait }
import ./item { Item, Price, Symbol, max_name_length }
import ./money { Currency }
import ./piles { Count }
import ./purse { Purse }
import ./sample
import ./shelf { Correction, Position, Shelf }
import ./shop { Shop, Tap }

// The page has these too. They're spelled out again so that a change, which would lose everyone's
// saves, fails the tests.
pub const trip_key = "picture-basket"
const words_key = "picture-basket-words"

// Each of these saves something as another tab would.
pub fn load_text(tab: BrowserTab, text: Str, is_heard: Bool = true) {
  tab.store(:unsent, trip_key, text, is_heard: is_heard)
}

pub fn load(tab: BrowserTab, trip: Shop, is_heard: Bool = true) {
  load_text(tab, json.encode(trip), is_heard: is_heard)
}

// With no greeting, she has the usual one.
pub fn load_words(tab: BrowserTab, is_spoken: Bool = false, greeting: Str? = none) {
  rest = if greeting is some(text) { `,"greeting":` + json.encode(text) } else { "" }
  tab.store(:local, words_key, "\{\"is_spoken\":{is_spoken}{rest}}")
}

pub fn saved_text(tab: BrowserTab) -> Text? { tab.stored(:unsent, trip_key) }

pub fn saved_trip(tab: BrowserTab) -> Shop {
  json.decode<Shop>(saved_text(tab) else panic("nothing has been saved"))
}

pub const widest_name = "W".repeat(max_name_length)
pub const longest_greeting = "Wait. ".repeat(33)

// The sample shop, once a grown-up has counted a real purse with the same $4.00.
pub fn counted_sample() -> Shop {
  var shop = sample.shop()
  shop.change_purse(:end_practice)
  for pile in sample.shop().purse.coins { shop.change_purse(:count(pile.value, pile.count)) }
  shop
}

// The sample shop, with a real purse that has so many of each of these coins.
pub fn with_coins(coins: [(Int, Count)]) -> Shop {
  var shop = sample.shop_without_money()
  for (value, count) in coins { shop.change_purse(:count(value, count)) }
  shop
}

// That trip, once the cashier has given the thing at `at` this price.
pub fn priced(take trip: Shop, at: Int, price: Price) -> Shop {
  trip.correct(Map.of([at], it => (it, Correction { price, is_sold_out: false })))
  trip
}

// That trip, once the cashier has said that the thing at `at` is sold out.
pub fn sold_out(take trip: Shop, at: Int) -> Shop {
  thing = trip.shelf.places[at].item_today() else panic("nothing is at {at}")
  trip.correct(Map.of([at], it => (it, Correction { price: thing.price, is_sold_out: true })))
  trip
}

// That trip, in a store that rounds cash.
pub fn rounding(take trip: Shop) -> Shop {
  trip.set_rounding(true)
  trip
}

// That trip, once she has made these taps.
pub fn after(take trip: Shop, taps: [Tap]) -> Shop {
  for tap in taps { trip.tap(tap) }
  trip
}

// That trip, once she has paid and emptied her basket.
pub fn finished(take trip: Shop) -> Shop { after(trip, [:go_to_pay, :hand_over, :empty_basket]) }

// That trip, once she has taken one of everything.
pub fn with_one_of_each(take trip: Shop) -> Shop {
  for at in 0..trip.shelf.places.size { trip.tap(:add(at)) }
  trip
}

// Fills a place, with a picture that no other place gets, and puts so many in her basket.
pub fn stock_and_choose(edit shelf: Shelf, at: Position, name: Str, price: Price, count: Int) {
  _ = shelf.stock(at, Item { name, symbol: Symbol.all[at], tint: :red, price })
  for _ in 0..count { shelf.add_one(at) }
}

// She's at the counter with so many each of these named and priced things, and just these coins.
pub fn at_counter(things: [(Str, Price)], count: Int, currency: Currency, coins: [Int]) -> Shop {
  var stocked = Shelf(), hers = Purse(currency)
  for at, (name, price) in things { stock_and_choose(edit stocked, at, name, price, count) }
  for value in coins { hers.set_count(value, coins.count(other => other == value)) }
  after(Shop(stocked, hers), [:go_to_pay])
}

// Twenty notes, the widest request of three kinds, and change that takes many pieces.
pub fn widest_of_three() -> Shop {
  at_counter([(widest_name, 1408); 3], 9, :dollars, [2000; 20])
}

// Opens that shop, or the trip that another tab has begun, and taps these things.
pub fn shopping_for(names: [Str]) -> BrowserTab {
  tab = open_tab("/")
  if saved_text(tab) is none { load(tab, counted_sample()) }
  for name in names { tab.click("Add {name}") }
  tab
}

// The basket's cost, what's left or over, and her money.
pub fn figures(tab: BrowserTab) -> List<Text> { tab.texts(css(".bar b, .bar .verdict")) }

// The width that the page has asked for, such as "30%".
pub fn style_width(tab: BrowserTab, selector: Str) -> Text {
  style = tab.attribute(css(selector), "style") else ""
  (style.cut_text("width: ").1 else "").cut(';').0
}

// Taps something that changes the screen, and pauses as a person would.
pub fn move_on(tab: BrowserTab, label: Str) {
  tab.click(label)
  wait(1s)
}

// In a small window, "Next" takes her from the coins to her request.
pub fn go_on_to_request(tab: BrowserTab) {
  if tab.is_visible("Next") { move_on(tab, "Next") }
}

// Takes her from choosing to being done.
pub fn pay(tab: BrowserTab) {
  move_on(tab, "Go and pay")
  go_on_to_request(tab)
  move_on(tab, "I paid")
}

pub fn pay_and_empty(tab: BrowserTab) {
  pay(tab)
  move_on(tab, "Empty my basket")
}

// What's written on each coin in a part of the page.
pub fn faces(tab: BrowserTab, part: Str) -> Text { tab.texts(css("{part} .coin text")).join(" ") }

pub fn open_setup(tab: BrowserTab, button: Str = "Set up") {
  tab.click(button)
  tab.type("What is 6 × 7?", "42")
  tab.click("Open")
}

pub fn first_visit() -> BrowserTab {
  tab = open_tab("/")
  tab.resize(1024, 768)
  tab
}

// On a first visit, a grown-up counts so many of each of these, such as "$1 bills", into her purse.
pub fn after_counting(counts: [(Str, Count)]) -> BrowserTab {
  tab = first_visit()
  open_setup(tab)
  move_on(tab, "Count her real purse")
  for (coins, count) in counts { tab.type("Number of {coins}", "{count}") }
  tab.click("Back to shopping")
  tab
}

pub fn open_form(tab: BrowserTab) {
  for label in ["Help", "Something is different"] { tab.click(label) }
  tab.type("What is 6 × 7?", "42")
  tab.click("Open")
}

// The cashier enters one price, and shows her.
pub fn enter_price(tab: BrowserTab, name: Str, price: Str) {
  open_form(tab)
  tab.type("Price of one {name}", price)
  move_on(tab, "Show her")
}

// The cashier flips one thing's "Sold out" switch, and shows her.
pub fn switch_sold_out(tab: BrowserTab, name: Str) {
  open_form(tab)
  tab.click("Sold out: {name}")
  move_on(tab, "Show her")
}

// The name and the price of each thing that's marked on her shelf.
pub fn marked(tab: BrowserTab) -> List<Text> {
  tab.texts(css(".tile:has(.price-mark) :is(.name, .price)"))
}

pub fn card_labels(tab: BrowserTab) -> List<Text> {
  List.filled_by(tab.count(css(".way")), i => tab.name_of(css(".way:nth-child({i + 1})")))
}
