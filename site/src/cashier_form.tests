import test_tabs { BrowserTab, css, open_tab, wait }
import ./helpers {
  card_labels, enter_price, faces, figures, load, marked, move_on, open_form, open_setup, priced,
  saved_trip, shopping_for, switch_sold_out, with_one_of_each,
}
import ./layout_helpers { are_in_sight, are_inside, resize_to, screens }
import ./sample

with test_tabs

fn paying_for(names: [Str]) -> BrowserTab {
  tab = shopping_for(names)
  move_on(tab, "Go and pay")
  tab
}

fn listed(tab: BrowserTab) -> List<Text> { tab.texts(css("dialog li b")) }

fn expect_paying_for_dearer_juice(tab: BrowserTab) {
  expect faces(tab, ".give") == "$1 $1 $1" and tab.is_visible("I get back $0.01")
  expect tab.texts(css(".request li span")) == ["$0.60", "$1.40", "$0.99"]
  expect tab.is_visible("It comes to $2.99.")
}

test "a dearer juice takes her back to choosing, and she then pays today's total" {
  set_time_limit(120s)
  tab = paying_for(["Apple", "Juice", "Chips"])
  open_form(tab)
  expect listed(tab) == ["Apple", "Juice", "Chips"] and tab.value("Price of one Juice") == "1.25"
  expect tab.attribute(css("dialog li:last-child .picture"), "data-symbol") == "chips"
  tab.type("Price of one Juice", "1.40")
  move_on(tab, "Show her")
  expect figures(tab) == ["$2.99", "$1.01 left", "$4.00"] and marked(tab) == ["Juice", "$1.40"]
  expect tab.count(css(".basket button")) == 3

  move_on(tab, "Go and pay")
  expect_paying_for_dearer_juice(tab)
  tab.reload()
  expect_paying_for_dearer_juice(tab)
  for label in ["I paid", "Not paid yet"] { move_on(tab, label) }
  expect_paying_for_dearer_juice(tab)
  move_on(tab, "Back")
  expect marked(tab) == ["Juice", "$1.40"] and marked(open_tab("/")) == ["Juice", "$1.40"]

  open_setup(tab)
  expect tab.texts(css(".tile .price"))[2] == "$1.25" and marked(tab).is_empty()
}

test "five cents too much leaves her basket whole, and she picks what goes back" {
  set_time_limit(120s)
  tab = paying_for(["Juice", "Lollipop", "Comic"])
  enter_price(tab, "Lollipop", "0,30")
  expect figures(tab)[1] == "$0.05 too much" and tab.count(css(".basket button")) == 3
  expect card_labels(tab) == ["Put back 1 Lollipop", "Put back 1 Juice", "Put back 1 Comic"]
  for label in ["Put back 1 Lollipop", "Go and pay"] { move_on(tab, label) }
  expect tab.texts(css(".money h2")) == ["I give $3.75", "Just right. No change."]
}

test "she puts back the chips that are sold out, pays for the rest, and can have them next time" {
  set_time_limit(120s)
  tab = paying_for(["Apple", "Juice", "Chips"])
  switch_sold_out(tab, "Chips")
  tab.click("Add Chips")
  expect tab.count(css(":is(.tile, .basket) [data-symbol=chips] .cross")) == 2
  expect figures(tab)[0] == "$1.85" and not tab.is_visible("Go and pay")
  expect card_labels(tab) == ["Put back 1 Chips"]

  for label in ["Put back 1 Chips", "Go and pay"] { move_on(tab, label) }
  expect faces(tab, ".give") == "$1 $1" and tab.is_visible("I get back $0.15")
  expect tab.texts(css(".request li b")) == ["1 × Apple", "1 × Juice"]
  for label in ["I paid", "Empty my basket", "Add Chips"] { move_on(tab, label) }
  expect figures(tab)[0] == "$0.99" and tab.count(css(".cross")) == 0
}

test "when the rest is too much as well, every card has what's sold out and what else must go" {
  set_time_limit(120s)
  tab = shopping_for(["Juice", "Milk", "Cookie", "Cookie"])
  open_form(tab)
  expect tab.value("Price of one Cookie") == "0.75"
  tab.click("Sold out: Cookie")
  tab.type("Price of one Juice", "3.00")
  move_on(tab, "Show her")
  expect figures(tab) == ["$4.10", "$0.10 too much", "$4.00"]
  expect card_labels(tab) == ["Put back 1 Milk and 2 Cookie", "Put back 1 Juice and 2 Cookie"]
  tab.click("Take out Cookie")
  expect card_labels(tab) == ["Put back 1 Milk and 1 Cookie", "Put back 1 Juice and 1 Cookie"]
  tab.click("Take out Milk")
  expect card_labels(tab) == ["Put back 1 Cookie"]
}

test "a bad price is refused by name, and neither that nor \"Cancel\" applies anything" {
  set_time_limit(120s)
  tab = paying_for(["Apple", "Juice"])
  before = saved_trip(tab)
  (good, bad) = each(("Juice", "Apple"), ("Apple", "Juice"))
  open_form(tab)
  tab.type("Price of one {good}", "1.40")
  for typed in ["0", "100", "0.605", "abc", ""] {
    tab.type("Price of one {bad}", typed)
    tab.click("Show her")
    expect tab.texts(css("dialog [role=alert]")) == ["{bad} needs a price from 0.01 to 99.99."]
    expect tab.is_focused("Price of one {bad}") and saved_trip(tab) == before
  }

  move_on(tab, "Cancel")
  expect tab.is_visible("It comes to $1.85.")
  open_form(tab)
  move_on(tab, "Show her")
  expect tab.count(css("dialog")) == 0 and tab.is_visible("It comes to $1.85.")
  expect saved_trip(tab) == before
}

test "on a phone, a form that changes nothing leaves her at her request" {
  tab = paying_for(["Apple"])
  tab.resize(360, 640)
  move_on(tab, "Next")
  open_form(tab)
  tab.type("Price of one Apple", ",6")
  move_on(tab, "Show her")
  expect tab.count(css("dialog")) == 0 and tab.is_visible("I show this")
}

test "a wrong answer to the grown-ups' question opens no form" {
  tab = paying_for(["Apple", "Juice"])
  for label in ["Help", "Something is different"] { tab.click(label) }
  tab.type("What is 6 × 7?", "41")
  tab.press("enter")
  expect tab.is_disabled("Open") and not tab.is_visible("Show her")
  move_on(tab, "Go back")
  expect tab.count(css("dialog")) == 0 and tab.is_visible("It comes to $1.85.")
}

test "the cashier can undo a slip, even once the thing has left her basket" {
  set_time_limit(120s)
  tab = shopping_for(["Ice cream"])
  switch_sold_out(tab, "Ice cream")
  tab.click("Take out Ice cream")
  open_form(tab)
  expect listed(tab) == ["Ice cream"] and tab.is_checked("Sold out: Ice cream")
  for label in ["Sold out: Ice cream", "Show her", "Add Ice cream"] { move_on(tab, label) }
  enter_price(tab, "Ice cream", "17.50")
  expect figures(tab)[1] == "$13.50 too much" and marked(tab) == ["Ice cream", "$17.50"]
  enter_price(tab, "Ice cream", "1.75")
  expect figures(tab) == ["$1.75", "$2.25 left", "$4.00"] and marked(tab).is_empty()
}

test "with nothing to list, the form says so" {
  tab = shopping_for([])
  open_form(tab)
  expect tab.is_visible("There's nothing in her basket yet.")
}

test "the form keeps what another tab has done, and is checked again if it missed that" {
  set_time_limit(120s)
  tab = shopping_for(["Apple", "Juice"])
  open_form(tab)
  tab.type("Price of one Juice", "1.40")
  var elsewhere = priced(saved_trip(tab), 0, 65)
  elsewhere.tap(:add(1))
  is_heard = each(true, false)
  load(tab, elsewhere, is_heard: is_heard)
  if not is_heard {
    tab.click("Show her")
    expect tab.is_visible("This list has just changed. Please check it, and try again.")
  }

  expect listed(tab) == ["Apple", "Banana", "Juice"] and saved_trip(tab) == elsewhere
  tab.click("Show her")
  expect saved_trip(tab) == priced(elsewhere, 2, 140)
}

test "what's typed for one thing isn't applied to another that has taken its place" {
  tab = shopping_for(["Juice"])
  open_form(tab)
  tab.type("Price of one Juice", "1.40")
  var elsewhere = saved_trip(tab)
  elsewhere.tap(:take_out(2))
  _ = elsewhere.stock(2, Item { name: "Cheese", symbol: :cheese, tint: :yellow, price: 35 })
  elsewhere.tap(:add(2))
  load(tab, elsewhere)
  tab.click("Show her")
  expect saved_trip(tab) == elsewhere
}

test "a form that's still open when she pays in another tab changes nothing" {
  tab = paying_for(["Juice"])
  open_form(tab)
  tab.click("Sold out: Juice")
  var elsewhere = saved_trip(tab)
  elsewhere.tap(:hand_over)
  load(tab, elsewhere, is_heard: false)
  wait(1s)
  for label in ["Show her", "Empty my basket"] { tab.click(label) }
  expect saved_trip(tab) == elsewhere
}

test "on any screen, the form's buttons are in sight, and each of twelve things can be reached" {
  set_time_limit(240s)
  tab = shopping_for([])
  window = resize_to(tab, screens[each(0..screens.size)])
  load(tab, with_one_of_each(sample.shop()))
  open_form(tab)
  expect are_in_sight(tab, css("dialog :is(h2, ul, button)"), window)
  expect not tab.overflows_horizontally(css("dialog ul"))

  tab.type("Price of one Ball", "")
  tab.click("Show her")
  expect are_in_sight(tab, css("dialog :is(ul, .alert, button)"), window)
  expect are_inside(tab, "Price of one Ball", tab.bounding_box(css("dialog ul")))
  tab.type("Price of one Ball", "1.55")
  for name in tab.texts(css("dialog li b")) { tab.click("Sold out: {name}") }
  wait(1s)

  // Whatever the second tap of two lands on, it's ignored.
  for label in ["Show her", "Take out Apple", css(".way")] { tab.click(label) }
  things = saved_trip(tab).shelf.chosen_things()
  expect things.count(thing => thing.is_sold_out) == 12 and things[11].item.price == 155
}
