import test_tabs { css, open_tab }
import ./helpers {
  first_visit, load, load_words, move_on, open_setup, priced, rounding, saved_trip, shopping_for,
  switch_sold_out,
}

type FakeVoice {}

FakeVoice is Voice {
  fn say(self, _words: Str) {}
}

with test_tabs, Voice = FakeVoice {}

const her_question = "I need help, please. Is a price different, or is something sold out?"

test "the page is silent unless a grown-up turns its voice on" {
  tab = shopping_for(["Apple"])
  for label in ["Go and pay", "Help"] { move_on(tab, label) }
  expect Voice.say.calls.is_empty() and not tab.is_visible("Say it for me")
}

test "with its voice on, it names what she taps, and reads out her request" {
  tab = shopping_for([])
  open_setup(tab)
  for label in [
    "Say her choices aloud",
    "Back to shopping",
    "Add Milk",
    "Go and pay",
    "Say it for me",
  ] {
    move_on(tab, label)
  }

  expect Voice.say.calls.map(call => call.args.words) == [
    "Milk",
    "I would like to buy 1 Milk, please. It comes to $1.10. I am giving you $1.10. "
      + "I need no change. Thank you.",
  ]
}

test "a blank greeting is left out of her note and her request" {
  tab = first_visit()
  open_setup(tab)
  tab.type("What the cashier reads first", "  ")
  for label in ["Back to shopping", "Add Apple", "Help"] { move_on(tab, label) }
  expect tab.count(css("dialog p")) == 1 and tab.texts(css("dialog p")) == [her_question]
  for label in ["Back", "Go and pay"] { move_on(tab, label) }
  expect tab.texts(css(".request > :first-child")) == ["I would like to buy these, please."]
}

test "a tenth tap adds nothing, so it says nothing" {
  tab = shopping_for([])
  open_setup(tab)
  for label in ["Say her choices aloud", "Back to shopping"] { tab.click(label) }
  for _ in 0..10 { tab.click("Add Lollipop") }
  expect Voice.say.calls.size == 9
}

test "a tap on what's sold out says nothing, and it stays sold out if she buys nothing" {
  set_time_limit(120s)
  tab = first_visit()
  open_setup(tab)
  for label in ["Say her choices aloud", "Back to shopping", "Add Ice cream"] { tab.click(label) }
  switch_sold_out(tab, "Ice cream")
  for label in ["Add Ice cream", "Put back 1 Ice cream"] { move_on(tab, label) }
  expect Voice.say.calls.map(call => call.args.words) == ["Ice cream", her_question]

  tab.reload()
  expect tab.attribute(css(".tile .picture:has(.cross)"), "data-symbol") == "ice_cream"
  expect tab.count(css(".basket button")) == 0 and tab.texts(css(".set-up")) == ["Set up"]
}

test "with practice money, it tells the cashier so" {
  tab = open_tab("/")
  open_setup(tab)
  for label in [
    "Say her choices aloud",
    "Back to shopping",
    "Add Milk",
    "Go and pay",
    "Say it for me",
  ] {
    move_on(tab, label)
  }

  expect Voice.say.calls[1].args.words
    == "I would like to buy 1 Milk, please. This is only practice. "
      + "My money hasn't been counted yet. Thank you."
}

test "her request is written and spoken at today's price" {
  tab = shopping_for(["Milk", "Milk"])
  load_words(tab, is_spoken: true)
  load(tab, priced(saved_trip(tab), 3, 99))
  for label in ["Go and pay", "Say it for me"] { move_on(tab, label) }
  expect tab.texts(css(".request li b, .request li span")) == ["2 × Milk", "$1.98"]
  expect Voice.say.calls.map(call => call.args.words) == [
    "I would like to buy 2 Milk, please. It comes to $1.98. I am giving you $2.00. "
      + "My change is $0.02. Thank you.",
  ]
}

test "it says the amount in cash too, where that's rounded" {
  tab = shopping_for(["Apple", "Juice", "Chips"])
  load_words(tab, is_spoken: true)
  load(tab, rounding(saved_trip(tab)))
  for label in ["Go and pay", "Say it for me"] { move_on(tab, label) }
  expect Voice.say.calls.map(call => call.args.words) == [
    "I would like to buy 1 Apple, 1 Juice, 1 Chips, please. It comes to $2.84, or $2.85 in cash. "
      + "I am giving you $3.00. My change is $0.15. Thank you.",
  ]
}

test "with its voice on, it asks her question when she presses \"Help\"" {
  tab = shopping_for([])
  load_words(tab, is_spoken: true)
  tab.click("Help")
  expect Voice.say.calls.map(call => call.args.words) == [her_question]
}
