import test_tabs { css, open_tab }
import ./helpers { load, move_on, open_setup, priced, rounding, saved_trip, shopping_for }

type FakeVoice {}

FakeVoice is Voice {
  fn say(self, _words: Str) {}
}

with test_tabs, Voice = FakeVoice {}

test "the page is silent unless a grown-up turns its voice on" {
  tab = shopping_for(["Apple"])
  for label in ["Go and pay", "Help"] { move_on(tab, label) }
  expect Voice.say.calls.is_empty() and not tab.is_visible("Say it for me")
}

test "with its voice on, it names what she taps, and reads out her request" {
  tab = shopping_for([])
  open_setup(tab)
  for label in [
    "Say her choices aloud",
    "Back to shopping",
    "Add Milk",
    "Go and pay",
    "Say it for me",
  ] {
    move_on(tab, label)
  }

  expect Voice.say.calls.map(call => call.args.words) == [
    "Milk",
    "I would like to buy 1 Milk, please. It comes to $1.10. I am giving you $1.10. "
      + "I need no change. Thank you.",
  ]
}

test "the cashier reads the greeting that a grown-up wrote" {
  tab = shopping_for(["Apple"])
  open_setup(tab)
  tab.type("What the cashier reads first", "Hi, I'm Mia.")
  tab.reload()
  move_on(tab, "Go and pay")
  expect tab.texts(css(".greeting")) == ["Hi, I'm Mia."]
}

test "a tenth tap adds nothing, so it says nothing" {
  tab = shopping_for([])
  open_setup(tab)
  for label in ["Say her choices aloud", "Back to shopping"] { tab.click(label) }
  for _ in 0..10 { tab.click("Add Lollipop") }
  expect Voice.say.calls.size == 9
}

test "with practice money, it tells the cashier so" {
  tab = open_tab("/")
  open_setup(tab)
  for label in [
    "Say her choices aloud",
    "Back to shopping",
    "Add Milk",
    "Go and pay",
    "Say it for me",
  ] {
    move_on(tab, label)
  }

  expect Voice.say.calls[1].args.words
    == "I would like to buy 1 Milk, please. This is only practice. "
      + "My money hasn't been counted yet. Thank you."
}

test "her request is written and spoken at today's price" {
  tab = shopping_for(["Milk", "Milk"])
  tab.store(:local, "picture-basket-words", `{"is_spoken":true}`)
  load(tab, priced(saved_trip(tab), 3, 99))
  for label in ["Go and pay", "Say it for me"] { move_on(tab, label) }
  expect tab.texts(css(".request li b, .request li span")) == ["2 × Milk", "$1.98"]
  expect Voice.say.calls.map(call => call.args.words) == [
    "I would like to buy 2 Milk, please. It comes to $1.98. I am giving you $2.00. "
      + "My change is $0.02. Thank you.",
  ]
}

test "it says the amount in cash too, where that's rounded" {
  tab = shopping_for(["Apple", "Juice", "Chips"])
  tab.store(:local, "picture-basket-words", `{"is_spoken":true}`)
  load(tab, rounding(saved_trip(tab)))
  for label in ["Go and pay", "Say it for me"] { move_on(tab, label) }
  expect Voice.say.calls.map(call => call.args.words) == [
    "I would like to buy 1 Apple, 1 Juice, 1 Chips, please. It comes to $2.84, or $2.85 in cash. "
      + "I am giving you $3.00. My change is $0.15. Thank you.",
  ]
}

test "with its voice on, it asks her question when she presses \"Help\"" {
  tab = shopping_for([])
  tab.store(:local, "picture-basket-words", `{"is_spoken":true}`)
  tab.click("Help")
  expect Voice.say.calls.map(call => call.args.words)
    == ["I need help, please. Is a price different, or is something sold out?"]
}
