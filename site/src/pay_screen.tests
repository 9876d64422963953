import random
import test_tabs { BrowserTab, css, wait }
import ./helpers {
  after, at_counter, faces, figures, go_on_to_request, load, load_words, longest_greeting, move_on,
  open_setup, pay, saved_trip, shopping_for, stock_and_choose, widest_name, widest_of_three,
}
import ./item { Price, Symbol }
import ./layout_helpers {
  are_inside, expect_coins_in_sight, expect_whole_purse, is_inside, pay_in_sight, resize_to,
  screens,
}
import ./piles { Count, Pile }
import ./purse { Purse }
import ./sample
import ./shelf { Chosen, Shelf }
import ./shop { Shop }

with test_tabs

test "a second trip uses only the coins that are left, and states the change" {
  tab = shopping_for(["Cookie"])
  move_on(tab, "Go and pay")
  expect faces(tab, ".give") == "25¢ 25¢ 10¢ 10¢ 5¢"
  expect tab.texts(css(".money h2")) == ["I give $0.75", "Just right. No change."]
  expect tab.texts(css(".sums p"))
    == ["It comes to $0.75.", "I am giving you $0.75.", "I need no change."]

  for label in ["I paid", "Empty my basket"] { move_on(tab, label) }
  expect figures(tab) == ["$0.00", "$3.25 left", "$3.25"]

  tab.click("Add Apple")
  move_on(tab, "Go and pay")
  expect faces(tab, ".give") == "$1" and faces(tab, ".change") == "25¢ 10¢ 5¢"
  expect tab.texts(css(".money h2")) == ["I give $1.00", "I get back $0.40"]
  expect tab.texts(css(".sums p"))
    == ["It comes to $0.60.", "I am giving you $1.00.", "My change is $0.40."]

  move_on(tab, "I paid")
  expect tab.texts(css(".mine li")) == ["1 × Apple"] and tab.is_visible("I get back $0.40")
  move_on(tab, "Empty my basket")
  expect faces(tab, ".my-purse") == "$1 $1 10¢ 5¢ 5¢ 1¢ 1¢ 1¢ 1¢ 1¢"
}

test "going all the way back leaves her basket and her money as they were" {
  tab = shopping_for(["Comic"])
  for label in ["Go and pay", "I paid", "Not paid yet", "Back"] { move_on(tab, label) }
  expect figures(tab) == ["$2.50", "$1.50 left", "$4.00"]
}

test "she can take back \"I paid\" only until a grown-up has seen to her purse" {
  tab = shopping_for(["Comic"])
  pay(tab)
  expect tab.is_enabled("Not paid yet")
  open_setup(tab)
  for label in ["One more $5 bill", "Back to shopping"] { tab.click(label) }
  expect tab.is_disabled("Not paid yet")
  move_on(tab, "Empty my basket")
  expect figures(tab) == ["$0.00", "$6.50 left", "$6.50"]
}

test "a run of quick taps doesn't carry her past a screen" {
  tab = shopping_for(["Comic"])
  tab.click("Go and pay")
  for _ in 0..5 {
    wait(300ms)
    tab.click("I paid")
  }

  wait(1s)
  tab.click("Back")
  tab.click("Take out Comic")
  expect figures(tab) == ["$2.50", "$1.50 left", "$4.00"]
}

test "a tab that missed her paying doesn't take the coins again" {
  tab = shopping_for(["Apple"])
  move_on(tab, "Go and pay")
  var elsewhere = saved_trip(tab)
  elsewhere.tap(:hand_over)
  load(tab, elsewhere, is_heard: false)
  move_on(tab, "I paid")
  expect saved_trip(tab) == elsewhere and tab.is_visible("Not paid yet")
}

fn faces_of(currency: Currency, coins: [Pile]) -> Text {
  coins.reversed().flat_map(pile => List.filled(pile.count, currency.face(pile.value))).join(" ")
}

// A full basket of these costs less than the five large notes that the test gives her.
type Cheap = Int where 1 <= it <= 90

test "the counter draws just the coins and the things that the rules give it" (
  currency: Currency,
  small_coins: [Count?; 4],
  goods: [(Cheap, Chosen)?; 12],
) {
  set_time_limit(480s)
  var stocked = Shelf(), hers = Purse(currency), total = 0
  var things = List<Text>(), costs = List<Text>()
  for at, good in goods {
    (price, count) = good else continue
    symbol = Symbol.all[at]
    stock_and_choose(edit stocked, at, symbol.title, price, count)
    if count == 0 { continue }
    things.push("{count} × {symbol.title}")
    costs.push(currency.write(count * price))
    total += count * price
  }

  for i, count in small_coins { hers.set_count(currency.values()[i], count else 0) }
  hers.set_count(2000, 5)
  start = Shop(stocked, hers)
  if total == 0 { return }
  payment = start.payment() else panic("she can afford any of these baskets")

  tab = shopping_for([])
  load(tab, start)
  expect_whole_purse(tab, hers)
  move_on(tab, "Go and pay")
  expect faces(tab, ".give") == faces_of(currency, payment.coins)
  expect tab.texts(css(".request li b")) == things and tab.texts(css(".request li span")) == costs
  given = worth(payment.coins)
  expect tab.texts(css(".sums p")) == [
    "It comes to {currency.write(total)}.",
    "I am giving you {currency.write(given)}.",
    if given == total {
      "I need no change."
    } else {
      "My change is {currency.write(given - total)}."
    },
  ]

  move_on(tab, "I paid")
  expect tab.texts(css(".mine li")) == things
  expect saved_trip(tab).purse.money() == hers.money() - given
}

test "on a phone held sideways, she sees all sixteen coins that make her $4.00" {
  tab = shopping_for(["Comic", "Ball"])
  window = resize_to(tab, (568, 320))
  move_on(tab, "Go and pay")
  expect_coins_in_sight(tab, window)
}

// She has one each of this many kinds of thing, which take every one of these coins.
fn paying_with(currency: Currency, coins: [Int], kinds: Int) -> Shop {
  things = List.filled_by(kinds, at => (Symbol.all[at].title, Price((coins.sum() + at) / kinds)))
  at_counter(things, 1, currency, coins)
}

test "up to twenty coins and notes are all in sight on any screen, however long her request is" {
  set_time_limit(240s)
  (width, height) = screens[each(0..screens.size)]
  tab = shopping_for([])
  window = resize_to(tab, (width, height))
  var dice = random.new(width * height)
  for currency in Currency.all {
    values = currency.values()
    for (coins, kinds) in [
      (List.filled(1, 500), 12),
      (List.filled(20, 1), 1),
      (List.filled(20, 2000), 12),
      (List.filled_by(1 + dice.below(20), _ => Int(values[3 + dice.below(values.size - 3)])), 6),
      (List.filled_by(20, _ => Int(values[dice.below(values.size)])), 6),
    ] {
      load(tab, paying_with(currency, coins, kinds))
      expect tab.count(css(".give .coin")) == coins.size
      expect_coins_in_sight(tab, window)
    }
  }
}

// She goes on with "Next" if there is one, and has to be able to see each button that she presses.
test "on a phone, she can see how to go on from paying" {
  (width, height, names) = each((375, 667, "Chips"), (360, 640, "Apple Juice Chips"))
  tab = shopping_for(names.split(' ').list())
  window = resize_to(tab, (width, height))
  move_on(tab, "Go and pay")
  go_on_to_request(tab)
  for part in ["Back", "I paid", css(".request")] { expect are_inside(tab, part, window) }
}

fn awkward_trips() -> List<Shop> {
  [
    after(sample.shop(), [:add(0), :add(2), :add(4), :go_to_pay]),
    widest_of_three(),
    at_counter([("Apple", 1)], 9, :dollars, [2000]),
    at_counter([(widest_name, 1833); 12], 9, :pounds, [2000; 99]),
    paying_with(:euros, [200, 200, 1], 3),
  ]
}

test "on any screen, paying and being done need no scrolling, whatever she buys and says" {
  set_time_limit(240s)
  tab = shopping_for([])
  window = resize_to(tab, (screens + [(375, 667)])[each(0..=screens.size)])
  trips = awkward_trips()
  load(tab, trips[0])
  pay_in_sight(tab, window)

  load_words(tab, is_spoken: true)
  for paying in trips {
    load(tab, paying)
    pay_in_sight(tab, window)
  }

  load_words(tab, is_spoken: true, greeting: longest_greeting)
  load(tab, trips[1])
  pay_in_sight(tab, window)
}

test "on a small phone she sees her coins, then her request, with a button each way" {
  tab = shopping_for(["Apple", "Juice", "Chips"])
  window = resize_to(tab, each((360, 640), (568, 320)))
  move_on(tab, "Go and pay")
  expect faces(tab, ".give") == "$1 $1 $1" and tab.is_visible("I get back $0.16")
  expect not tab.is_visible("I paid")

  move_on(tab, "Next")
  expect tab.texts(css(".request li b")) == ["1 × Apple", "1 × Juice", "1 × Chips"]
  tab.hide()
  tab.show()
  expect tab.is_visible("My change is $0.16.") and not tab.is_visible("More")
  move_on(tab, "Back")
  expect faces(tab, ".give") == "$1 $1 $1"
  pay_in_sight(tab, window)
  expect figures(tab) == ["$0.00", "$1.00 left", "$1.00"]
}

test "paying is one screen wherever there's room, and follows the window as it changes" {
  tab = shopping_for(["Apple"])
  move_on(tab, "Go and pay")
  for (width, height) in screens {
    tab.resize(width, height)
    expect tab.is_visible("I give $0.60")
    expect tab.is_visible("I paid") == (min(width, height) >= 600)
  }
}

// She's at the counter on a phone, with an apple.
fn at_coins_on_a_phone() -> BrowserTab {
  tab = shopping_for(["Apple"])
  tab.resize(360, 640)
  tab.click("Go and pay")
  tab
}

test "a run of quick taps doesn't carry her past the coins or the request, either way" {
  tab = at_coins_on_a_phone()
  move_on(tab, "Next")
  expect tab.is_visible("I give $0.60")
  for label in ["Next", "I paid", "Back"] { tab.click(label) }
  expect tab.is_visible("I show this")
  wait(1s)
  for label in ["Back", "Back"] { tab.click(label) }
  expect tab.is_visible("I give $0.60")
}

test "if another tab changes her coins, she sees the new ones before she can say that she paid" {
  tab = at_coins_on_a_phone()
  wait(1s)
  (button, is_heard) = each(("Next", false), ("I paid", false), ("Back", false), ("", true))
  if button != "Next" { move_on(tab, "Next") }
  var elsewhere = saved_trip(tab)
  elsewhere.change_purse(:count(25, 0))
  load(tab, elsewhere, is_heard: is_heard)
  if not is_heard { move_on(tab, button) }
  expect faces(tab, ".give") == "$1" and saved_trip(tab) == elsewhere
}

// "More" brings each of these parts wholly into the box, and then she can go back to the top.
fn expect_more_reveals(tab: BrowserTab, section: Str, parts: Str) {
  targets = css("{section} {parts}")
  at_top = tab.bounding_boxes(targets)
  opening = tab.bounding_box(css("{section} .opening"))
  var seen = at_top.map(part => is_inside(part, opening))
  expect seen.has(false)
  while tab.texts(css("{section} .more")) == ["More"] {
    tab.click(css("{section} .more"))
    for i, part in tab.bounding_boxes(targets) { seen[i] = seen[i] or is_inside(part, opening) }
  }

  expect not seen.has(false)
  tab.click("To the top")
  expect tab.bounding_boxes(targets) == at_top
}

test "what's too long for its box has a button that shows the rest" {
  set_time_limit(240s)
  (width, height) = each((320, 548), (568, 320))
  tab = shopping_for([])
  tab.resize(width, height)
  load(tab, at_counter([("Strawberry yogurt", 720); 12], 9, :dollars, [2000; 40]))
  expect_more_reveals(tab, ".give", ".coin")
  move_on(tab, "Next")
  expect_more_reveals(tab, ".show", ":is(p, li)")
  move_on(tab, "I paid")
  expect_more_reveals(tab, ".mine", ".picture")
}
