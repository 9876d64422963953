import test_tabs { BrowserTab, css }
import ./helpers {
  after, card_labels, counted_sample, enter_price, figures, finished, first_visit, load, marked,
  move_on, open_form, open_setup, pay_and_empty, priced, saved_trip, shopping_for, sold_out,
  switch_sold_out,
}
import ./sample
import ./shop { Shop }

with test_tabs

const juice = 2
const chips = 4

fn questions(tab: BrowserTab) -> List<Text> { tab.texts(css(".price-check p")) }
fn changes(tab: BrowserTab) -> List<Text> { tab.texts(css(".today p")) }
fn price_at(tab: BrowserTab, at: Int) -> Text { tab.texts(css(".tile .price"))[at] }

test "after her change, a grown-up is asked about the dearer juice, and can answer three ways" {
  set_time_limit(120s)
  tab = shopping_for(["Apple", "Juice", "Chips"])
  enter_price(tab, "Juice", "1.40")
  pay_and_empty(tab)
  expect price_at(tab, juice) == "$1.25" and marked(tab).is_empty()
  open_setup(tab, button: "Add change")
  for label in ["Add these to her purse", "Back to shopping"] { tab.click(label) }
  tab.reload()
  open_setup(tab, button: "Check prices")
  expect questions(tab) == ["Juice cost $1.40, not $1.25."] and changes(tab).is_empty()

  (button, price) = each(("Keep it", "$1.40"), ("Forget it", "$1.25"), ("Change Juice", "$1.30"))
  tab.click(button)
  if button == "Change Juice" {
    tab.type("Price ($)", "1.30")
    tab.click("Save")
  }

  expect questions(tab).is_empty()
  tab.click("Back to shopping")
  expect price_at(tab, juice) == price and marked(tab).is_empty() and tab.is_visible("Set up")
}

test "it asks about a price though she put the thing back, and with practice money too" {
  set_time_limit(120s)
  tab = shopping_for([])
  load(tab, each(counted_sample(), sample.shop()))
  for name in ["Juice", "Lollipop", "Comic"] { tab.click("Add {name}") }
  enter_price(tab, "Lollipop", "0,30")
  move_on(tab, "Put back 1 Lollipop")
  pay_and_empty(tab)
  open_setup(tab, button: "Check prices")
  expect questions(tab) == ["Lollipop cost $0.30, not $0.25."]
}

test "it asks about a sold-out thing's price too, and a failed save only hides that for a while" {
  set_time_limit(120s)
  tab = first_visit()
  for name in ["Juice", "Apple"] { tab.click("Add {name}") }
  open_form(tab)
  tab.type("Price of one Juice", "1.40")
  for label in ["Sold out: Juice", "Show her"] { move_on(tab, label) }
  expect figures(tab)[0] == "$0.60"
  move_on(tab, "Put back 1 Juice")
  pay_and_empty(tab)
  expect tab.texts(css(".set-up")) == ["Check prices"]

  tab.set_storage_full(true)
  tab.click("Add Juice")
  expect figures(tab)[0] == "$1.25" and tab.texts(css(".set-up")) == ["Not saved"]
  tab.set_storage_full(false)
  tab.click("Take out Juice")
  open_setup(tab, button: "Check prices")
  expect questions(tab) == ["Juice cost $1.40, not $1.25."]
}

test "nothing is asked about what was only sold out, or a price that was put right" {
  start = after(counted_sample(), [:add(juice)])
  expect finished(sold_out(start, chips)) == finished(start)
  expect finished(priced(priced(start, juice, 1750), juice, 125)) == finished(start)
}

test "the setup lists today's changes, and \"Back to usual\" drops them with no question" {
  set_time_limit(120s)
  tab = shopping_for(["Ice cream"])
  load(tab, sold_out(sold_out(priced(priced(saved_trip(tab), 7, 1750), juice, 99), juice), chips))
  open_setup(tab)
  expect changes(tab) == [
    "Juice costs $0.99 today, not $1.25, and is sold out.",
    "Chips is sold out today.",
    "Ice cream costs $17.50 today, not $1.75.",
  ]

  tab.click("Back to usual")
  expect not tab.is_visible("Back to usual")
  tab.click("Back to shopping")
  expect figures(tab) == ["$1.75", "$2.25 left", "$4.00"] and marked(tab).is_empty()
  expect tab.count(css(".cross")) == 0
  pay_and_empty(tab)
  open_setup(tab, button: "Add change")
  expect questions(tab).is_empty()
}

// Juice and chips were both dearer on her last trip, and today the juice is dearer still.
fn second_trip() -> Shop {
  first = finished(priced(priced(after(counted_sample(), [:add(0)]), juice, 140), chips, 105))
  priced(after(first, [:add(juice)]), juice, 150)
}

test "a thing has one question, the latest, which waits until it's answered" {
  tab = shopping_for([])
  load(tab, second_trip())
  open_setup(tab, button: "Check prices")
  tab.click("Back to usual")
  expect questions(tab) == ["Juice cost $1.40, not $1.25.", "Chips cost $1.05, not $0.99."]
  load(tab, finished(second_trip()))
  expect questions(tab) == ["Juice cost $1.50, not $1.25.", "Chips cost $1.05, not $0.99."]
}

test "saving or clearing a place drops its own change and question, and no other's" {
  set_time_limit(120s)
  tab = shopping_for([])
  load(tab, sold_out(second_trip(), chips))
  open_setup(tab, button: "Check prices")
  for label in ["Change Chips", each("Save", "Take off the shelf")] { tab.click(label) }
  expect questions(tab) == ["Juice cost $1.40, not $1.25."]
  expect changes(tab) == ["Juice costs $1.50 today, not $1.25."]
}

test "keeping a price drops its own question, and nothing that the cashier said" {
  tab = shopping_for([])
  load(tab, sold_out(second_trip(), chips))
  open_setup(tab, button: "Check prices")
  tab.click(css("[aria-labelledby=price-check-{chips}] .primary"))
  expect questions(tab) == ["Juice cost $1.40, not $1.25."]
  expect changes(tab) == ["Juice costs $1.50 today, not $1.25.", "Chips is sold out today."]
}

// She has one juice, and the question about its $1.40 is waiting from an earlier trip.
fn with_old_question() -> BrowserTab {
  tab = shopping_for([])
  load(tab, after(finished(priced(after(counted_sample(), [:add(0)]), juice, 140)), [:add(juice)]))
  tab
}

fn keep_old_price(tab: BrowserTab) {
  open_setup(tab, button: "Check prices")
  expect questions(tab) == ["Juice cost $1.40, not $1.25."]
  tab.click("Keep it")
  expect questions(tab).is_empty() and price_at(tab, juice) == "$1.40"
  tab.click("Back to shopping")
}

test "she's still paying today's price after an old one is kept, and it's asked about afterwards" {
  set_time_limit(120s)
  tab = with_old_question()
  enter_price(tab, "Juice", "1.60")
  move_on(tab, "Go and pay")
  keep_old_price(tab)
  expect tab.is_visible("It comes to $1.60.")
  for label in ["I paid", "Empty my basket"] { move_on(tab, label) }
  open_setup(tab, button: "Add change")
  expect questions(tab) == ["Juice cost $1.60, not $1.40."]
}

test "if the price that's kept is today's too, it's unmarked, and no question follows" {
  set_time_limit(120s)
  tab = with_old_question()
  enter_price(tab, "Juice", "1.40")
  expect marked(tab) == ["Juice", "$1.40"]
  move_on(tab, "Go and pay")
  keep_old_price(tab)
  move_on(tab, "Back")
  expect price_at(tab, juice) == "$1.40" and marked(tab).is_empty()
  pay_and_empty(tab)
  open_setup(tab, button: "Add change")
  expect questions(tab).is_empty()
}

test "what's sold out is still sold out after its old price is kept" {
  set_time_limit(120s)
  tab = with_old_question()
  switch_sold_out(tab, "Juice")
  keep_old_price(tab)
  expect card_labels(tab) == ["Put back 1 Juice"] and not tab.is_visible("Go and pay")
  expect tab.attribute(css(".tile .picture:has(.cross)"), "data-symbol") == "juice"
}

test "a double tap on an answer doesn't answer the next question too" {
  tab = shopping_for([])
  load(tab, second_trip())
  open_setup(tab, button: "Check prices")
  tab.double_click(css("[aria-labelledby=price-check-{juice}] .primary"))
  expect questions(tab) == ["Chips cost $1.05, not $0.99."] and price_at(tab, juice) == "$1.40"
}

test "a tab that missed a newer question doesn't answer it" {
  tab = shopping_for([])
  load(tab, second_trip())
  open_setup(tab, button: "Check prices")
  newer = finished(second_trip())
  load(tab, newer, is_heard: false)
  tab.click(css("[aria-labelledby=price-check-{juice}] .primary"))
  expect saved_trip(tab) == newer and questions(tab)[0] == "Juice cost $1.50, not $1.25."
}
