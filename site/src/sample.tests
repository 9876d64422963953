import random
import test_tabs { BrowserTab, css, open_tab }
import ./helpers { move_on, open_setup }

with test_tabs

test "if a grown-up sets up only the shelf, the sample's $4.00 doesn't pass for hers" {
  tab = open_tab("/")
  open_setup(tab)
  tab.click("Change Apple")
  tab.type("Price ($)", "0.65")
  for label in ["Save", "Back to shopping", "Add Apple", "Go and pay"] { move_on(tab, label) }
  expect not tab.has_text(css(".request"), "I am giving you")
  expect tab.is_visible("Practice money")
}

// Any money that's on her screen says that it's for practice, and the cashier isn't promised any.
fn expect_only_practice(tab: BrowserTab) {
  expect tab.is_visible("Practice money")
  for promise in ["It comes to", "I am giving you", "My change is", "I need no change"] {
    expect not tab.has_text(css("body"), promise)
  }
}

// Whatever a grown-up can do without counting her purse.
fn visit_setup(tab: BrowserTab, edit dice: random.Rng) {
  open_setup(tab, button: if tab.is_visible("Set up") { "Set up" } else { "Add change" })
  if tab.is_visible("I'll count it myself") {
    tab.click(["Add these to her purse", "I'll count it myself"][dice.below(2)])
  } else {
    tab.click("Change Banana")
    tab.type("Price ($)", "0.{10 + dice.below(40)}")
    tab.click("Save")
  }

  expect not tab.has_text(css("body"), "She has $")
  tab.click("Back to shopping")
}

const her_buttons: List<Text> = [
  "Add Banana", "Take out Banana", "Go and pay", "Back", "I paid", "Not paid yet",
  "Empty my basket",
]

test "whatever else happens, money that nobody has counted is never shown as hers" {
  set_time_limit(240s)
  var dice = random.new(u64(each(0..4)))
  tab = open_tab("/")
  for _ in 0..30 {
    expect_only_practice(tab)
    match dice.below(6) {
      0 => tab.reload()
      1 => visit_setup(tab, edit dice)
      else => {
        buttons = her_buttons.filter(label => tab.is_visible(label) and tab.is_enabled(label))
        move_on(tab, buttons[dice.below(buttons.size)])
      }
    }
  }
}
