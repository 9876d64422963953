// Practice money, from a first visit until a grown-up counts her real purse.
import random
import test_tabs { BrowserTab, css, open_tab }
import ./helpers { faces, figures, move_on, open_setup }

with test_tabs

test "if a grown-up sets up only the shelf, the sample's $4.00 doesn't pass for hers" {
  tab = open_tab("/")
  open_setup(tab)
  tab.click("Change Apple")
  tab.type("Price ($)", "0.65")
  for label in ["Save", "Back to shopping", "Add Apple", "Go and pay"] { move_on(tab, label) }
  expect not tab.has_text(css(".request"), "I am giving you")
  expect tab.is_visible("Practice money")
}

test "a first trip is practice from start to finish, and afterwards" {
  tab = open_tab("/")
  tab.click("Add Chips")
  expect tab.is_visible("Practice money")
  move_on(tab, "Go and pay")
  expect tab.is_visible("Practice money")
  expect faces(tab, ".give") == "$1" and tab.is_visible("I get back $0.01")
  expect tab.texts(css(".request li b, .sums p"))
    == ["1 × Chips", "This is only practice. My money hasn't been counted yet."]

  move_on(tab, "I paid")
  tab.reload()
  open_setup(tab, button: "Add change")
  for label in ["Add these to her purse", "Change Milk"] { tab.click(label) }
  tab.type("Price ($)", "1.20")
  tab.click("Save")
  expect tab.is_visible("Count her real purse") and tab.count(css(".counter, select")) == 0
  tab.click("Back to shopping")
  expect tab.is_visible("Practice money")
}

test "counting her real purse starts it from nothing, and ends practice for good" {
  tab = open_tab("/")
  for label in ["Add Apple", "Go and pay"] { move_on(tab, label) }
  open_setup(tab)
  tab.double_click("Count her real purse")
  expect tab.count(css(".counter.unused")) == 8 and tab.value("Currency") == "dollars"
  tab.click("Back to shopping")
  expect figures(tab) == ["$0.60", "$0.60 too much", "$0.00"] and tab.is_visible("Take out Apple")

  open_setup(tab)
  expect not tab.is_visible("Count her real purse")
  for label in ["One more $1 bill", "Back to shopping"] { tab.click(label) }
  expect not tab.is_visible("Practice money")
  tab.reload()
  move_on(tab, "Go and pay")
  expect not tab.is_visible("Practice money")
  expect tab.texts(css(".sums p"))
    == ["It comes to $0.60.", "I am giving you $1.00.", "My change is $0.40."]
}

test "if practice ends after she has paid, neither its change nor its purse comes back" {
  tab = open_tab("/")
  for label in ["Add Chips", "Go and pay", "I paid"] { move_on(tab, label) }
  expect tab.is_visible("I get back $0.01")
  open_setup(tab, button: "Add change")
  tab.click("Count her real purse")
  expect tab.is_visible("She has $0.00") and tab.count(css(".question")) == 0
  tab.click("Back to shopping")
  tab.reload()
  expect tab.texts(css(".mine li")) == ["1 × Chips"] and tab.count(css(".change")) == 0
  expect tab.is_disabled("Not paid yet") and tab.is_visible("Set up")
}

// Any money that's on her screen says that it's for practice, and the cashier isn't promised any.
fn expect_only_practice(tab: BrowserTab) {
  expect tab.is_visible("Practice money")
  for promise in ["It comes to", "I am giving you", "My change is", "I need no change"] {
    expect not tab.has_text(css("body"), promise)
  }
}

// Whatever a grown-up can do without counting her purse.
fn visit_setup(tab: BrowserTab, edit dice: random.Rng) {
  open_setup(tab, button: if tab.is_visible("Set up") { "Set up" } else { "Add change" })
  if tab.is_visible("I'll count it myself") {
    tab.click(["Add these to her purse", "I'll count it myself"][dice.below(2)])
  } else {
    tab.click("Change Banana")
    tab.type("Price ($)", "0.{10 + dice.below(40)}")
    tab.click("Save")
  }

  expect not tab.has_text(css("body"), "She has $")
  tab.click("Back to shopping")
}

const her_buttons: List<Text> = [
  "Add Banana", "Take out Banana", "Go and pay", "Back", "I paid", "Not paid yet",
  "Empty my basket",
]

test "whatever else happens, money that nobody has counted is never shown as hers" {
  set_time_limit(240s)
  var dice = random.new(u64(each(0..4)))
  tab = open_tab("/")
  for _ in 0..30 {
    expect_only_practice(tab)
    match dice.below(6) {
      0 => tab.reload()
      1 => visit_setup(tab, edit dice)
      else => {
        buttons = her_buttons.filter(label => tab.is_visible(label) and tab.is_enabled(label))
        move_on(tab, buttons[dice.below(buttons.size)])
      }
    }
  }
}
