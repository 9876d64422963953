// Paying in a store that rounds cash, from the switch to the request.
import test_tabs { BrowserTab, css, open_tab }
import ./helpers {
  card_labels, enter_price, faces, figures, load, load_text, move_on, open_setup, pay, rounding,
  saved_text, saved_trip, shopping_for, sold_out, with_coins,
}
import ./piles { Count }

with test_tabs

const switch = "The store rounds cash to 5¢"

fn rounding_for(names: [Str]) -> BrowserTab {
  tab = shopping_for(names)
  load(tab, rounding(saved_trip(tab)))
  tab
}

fn flip(tab: BrowserTab, button: Str = "Set up") {
  open_setup(tab, button: button)
  for label in [switch, "Back to shopping"] { tab.click(label) }
}

fn written(tab: BrowserTab) -> Text { tab.texts(css(".sums p")).join(" ") }

// The coins that she gives, and what she's told of her change.
fn counter(tab: BrowserTab) -> (Text, Text) {
  (faces(tab, ".give"), tab.texts(css(".change h2")).join(" "))
}

const no_change = "Just right. No change."

test "she chooses by the exact total, and pays the rounded one" {
  set_time_limit(120s)
  tab = rounding_for(["Apple", "Juice", "Chips"])
  expect figures(tab) == ["$2.84", "$1.16 left", "$4.00"]
  move_on(tab, "Go and pay")
  for _ in 0..2 {
    expect counter(tab) == ("$1 $1 $1", "I get back $0.15")
    expect tab.texts(css(".request li span")) == ["$0.60", "$1.25", "$0.99"]
    expect written(tab)
      == "It comes to $2.84, or $2.85 in cash. I am giving you $3.00. My change is $0.15."
    tab.reload()
  }

  move_on(tab, "I paid")
  open_setup(tab, button: "Add change")
  expect tab.is_visible("She was due $0.15 in change. What did she get?")
}

test "the request gives a second amount only where rounding changes the total" {
  set_time_limit(120s)
  (names, total, coins, change) = each(
    ("Chips Chips", "$1.98, or $2.00 in cash", "$1 $1", no_change),
    ("Chips Chips Chips", "$2.97, or $2.95 in cash", "$1 $1 $1", "I get back $0.05"),
    ("Apple Juice", "$1.85", "$1 $1", "I get back $0.15"),
  )

  tab = rounding_for(names.split(' ').list())
  move_on(tab, "Go and pay")
  expect tab.is_visible("It comes to {total}.") and counter(tab) == (coins, change)
}

test "four chips leave her just her pennies" {
  tab = rounding_for(["Chips"; 4])
  move_on(tab, "Go and pay")
  expect written(tab)
    == "It comes to $3.96, or $3.95 in cash. I am giving you $3.95. I need no change."
  for label in ["I paid", "Empty my basket"] { move_on(tab, label) }
  expect faces(tab, ".my-purse") == "1¢ 1¢ 1¢ 1¢ 1¢"
}

test "today's price is rounded when she pays, and asked about as the cashier gave it" {
  set_time_limit(120s)
  (price, coins) = each(("0.27", "25¢"), ("0.28", "25¢ 5¢"), ("0.03", "5¢"), ("0.02", "1¢ 1¢"))
  tab = rounding_for(["Lollipop"])
  enter_price(tab, "Lollipop", price)
  move_on(tab, "Go and pay")
  expect counter(tab) == (coins, no_change)
  for label in ["I paid", "Empty my basket"] { move_on(tab, label) }
  open_setup(tab, button: "Check prices")
  expect tab.texts(css(".price-check p")) == ["Lollipop cost ${price}, not $0.25."]
  expect tab.is_checked(switch)
}

test "if it's flipped while she's paying, she's shown the new coins" {
  set_time_limit(120s)
  tab = shopping_for(["Chips"])
  move_on(tab, "Go and pay")
  expect counter(tab) == ("$1", "I get back $0.01")
  flip(tab)
  expect counter(tab) == ("$1", no_change)
  flip(tab)
  expect counter(tab) == ("$1", "I get back $0.01")
}

test "once she has paid it changes nothing, and she can still take that back" {
  set_time_limit(120s)
  tab = shopping_for(["Chips"])
  pay(tab)
  flip(tab, button: "Add change")
  expect tab.is_visible("I get back $0.01") and saved_trip(tab).purse.uncounted_change == 1
  move_on(tab, "Not paid yet")
  expect counter(tab) == ("$1", no_change)
  move_on(tab, "Back")
  expect figures(tab)[2] == "$4.00"
}

test "it's off at first, and then outlasts practice and a new currency, in every tab" {
  set_time_limit(120s)
  tab = open_tab("/")
  open_setup(tab)
  expect not tab.is_checked(switch)
  for label in [switch, "Back to shopping", "Add Chips", "Add Chips"] { tab.click(label) }
  move_on(tab, "Go and pay")
  expect counter(tab) == ("$1 $1", no_change)
  expect written(tab) == "This is only practice. My money hasn't been counted yet."

  open_setup(tab)
  tab.click("Count her real purse")
  other = open_tab("/")
  open_setup(other)
  expect tab.is_checked(switch) and other.is_checked(switch)
  tab.type("Currency", "British pounds")
  tab.click("Switch")
  expect tab.is_checked("The store rounds cash to 5p")
  other.click("The store rounds cash to 5p")
  expect not tab.is_checked("The store rounds cash to 5p")
}

test "a tab that missed the switch doesn't take coins that she wasn't shown" {
  tab = shopping_for(["Chips"; 4])
  move_on(tab, "Go and pay")
  elsewhere = rounding(saved_trip(tab))
  load(tab, elsewhere, is_heard: false)
  expect tab.is_visible("I give $3.96")
  move_on(tab, "I paid")
  expect saved_trip(tab) == elsewhere and tab.is_visible("I give $3.95")
}

test "flipping it in a tab that missed her paying doesn't undo that" {
  tab = shopping_for(["Chips"])
  move_on(tab, "Go and pay")
  open_setup(tab)
  var elsewhere = saved_trip(tab)
  elsewhere.tap(:hand_over)
  load(tab, elsewhere, is_heard: false)
  tab.click(switch)
  expect saved_trip(tab) == rounding(elsewhere)
}

const ninety_nine_cents: List<(Int, Count)> = [(25, 3), (10, 2), (1, 4)]
const four_pennies: List<(Int, Count)> = [(1, 4)]
const four_dollars: List<(Int, Count)> = [(100, 4)]

// $1.95, and so many pennies.
fn nearly_two_dollars(pennies: Count) -> List<(Int, Count)> {
  [(100, 1), (25, 2), (10, 3), (5, 3), (1, pennies)]
}

fn carrying(coins: [(Int, Count)], names: [Str], is_rounded: Bool = true) -> BrowserTab {
  tab = open_tab("/")
  load(tab, if is_rounded { rounding(with_coins(coins)) } else { with_coins(coins) })
  for name in names { tab.click("Add {name}") }
  tab
}

fn heading(tab: BrowserTab) -> Text { tab.texts(css(".put-back h2")).join(" ") }

const too_much_in_cash = "Too much in cash. I can put back…"

test "with 99¢, chips are too much only where the till would ask for a dollar" {
  set_time_limit(120s)
  tab = carrying(ninety_nine_cents, ["Chips"])
  expect figures(tab) == ["$1.00", "$0.01 too much", "$0.99"] and not tab.is_visible("Go and pay")
  expect heading(tab) == too_much_in_cash and card_labels(tab) == ["Put back 1 Chips"]

  flip(tab)
  expect figures(tab) == ["$0.99", "$0.00 left", "$0.99"]
  move_on(tab, "Go and pay")
  expect counter(tab) == ("25¢ 25¢ 25¢ 10¢ 10¢ 1¢ 1¢ 1¢ 1¢", no_change)
  expect written(tab) == "It comes to $0.99. I am giving you $0.99. I need no change."
}

test "no card leaves her a basket that the till would round up past her money" {
  set_time_limit(120s)
  tab = carrying(nearly_two_dollars(4), ["Chips", "Chips", "Lollipop"])
  expect figures(tab) == ["$2.23", "$0.24 too much", "$1.99"]
  expect heading(tab) == "Too much. I can put back…" and card_labels(tab) == ["Put back 1 Chips"]
  for label in ["Put back 1 Chips", "Go and pay"] { move_on(tab, label) }
  expect tab.is_visible("It comes to $1.24, or $1.25 in cash.")
  expect counter(tab) == ("$1 25¢", no_change)
}

test "the bar has the total in cash only where nothing else is too much" {
  set_time_limit(120s)
  (coins, price, shown, outcome) = each(
    (nearly_two_dollars(3), "1.97", "$1.97, $0.01 left, $1.98", "I give $1.95"),
    (nearly_two_dollars(3), "1.98", "$2.00, $0.02 too much, $1.98", too_much_in_cash),
    (four_pennies, "0.02", "$0.02, $0.02 left, $0.04", "I give $0.02"),
    (four_pennies, "0.03", "$0.05, $0.01 too much, $0.04", too_much_in_cash),
    (four_dollars, "4.01", "$4.01, $0.01 too much, $4.00", "Too much. I can put back…"),
  )

  tab = carrying(coins, ["Comic"])
  enter_price(tab, "Comic", price)
  expect figures(tab).join(", ") == shown
  if tab.is_visible("Go and pay") { move_on(tab, "Go and pay") }
  expect tab.texts(css(".give h2, .put-back h2")) == [outcome]
}

test "if the rest is too much in cash, a card has more than what's sold out" {
  tab = carrying(ninety_nine_cents, ["Chips", "Apple"])
  load(tab, sold_out(saved_trip(tab), 0))
  expect card_labels(tab) == ["Put back 1 Apple and 1 Chips"]
  expect figures(tab)[1] == "$0.01 too much" and heading(tab) == "Sold out. I can put back…"
}

test "however she'd come to pay for what's too much in cash, she's choosing instead" {
  set_time_limit(120s)
  tab = carrying(nearly_two_dollars(3), ["Chips", "Chips"], is_rounded: false)
  move_on(tab, "Go and pay")
  match each("the switch", "not paid yet", "an older save") {
    "the switch" => flip(tab)
    "not paid yet" => {
      move_on(tab, "I paid")
      flip(tab)
      move_on(tab, "Not paid yet")
    }
    else => {
      paying = saved_text(tab) else panic("her trip has been saved")
      older = paying.replace(`"rounds_cash":false`, `"rounds_cash":true`)
      load_text(tab, older, is_heard: false)
      tab.reload()
    }
  }

  expect tab.texts(css("[aria-current]")) == ["Choose"] and tab.texts(css(".tile .count")) == ["2"]
  expect figures(tab) == ["$2.00", "$0.02 too much", "$1.98"]
  expect card_labels(tab) == ["Put back 1 Chips"]
  for label in ["Put back 1 Chips", "Go and pay"] { move_on(tab, label) }
  expect counter(tab) == ("$1", no_change)
}
