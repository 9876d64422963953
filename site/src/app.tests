import json
import test_tabs { BrowserTab, css, open_tab, wait }
import ./helpers {
  after_counting, card_labels, faces, figures, load_text, move_on, open_setup, pay_and_empty,
  saved_text, shopping_for, trip_key,
}
import ./sample

with test_tabs

fn marked_step(tab: BrowserTab) -> Text { tab.texts(css("[aria-current]")).join(" ") }

test "a whole trip, from counting her purse to confirming her change" {
  set_time_limit(120s)
  tab = after_counting([("$1 bills", 2), ("25¢ coins", 1)])
  for name in ["Juice", "Milk"] { tab.click("Add {name}") }
  expect figures(tab) == ["$2.35", "$0.10 too much", "$2.25"]
  expect card_labels(tab) == ["Put back 1 Milk", "Put back 1 Juice"]
  move_on(tab, "Put back 1 Juice")
  expect marked_step(tab) == "Choose"

  move_on(tab, "Go and pay")
  expect faces(tab, ".give") == "$1 25¢" and faces(tab, ".change") == "10¢ 5¢"
  expect tab.texts(css(".sums p"))
    == ["It comes to $1.10.", "I am giving you $1.25.", "My change is $0.15."]
  expect marked_step(tab) == "Pay"
  move_on(tab, "I paid")
  expect marked_step(tab) == "Done"
  move_on(tab, "Empty my basket")
  expect figures(tab)[2] == "$1.00"

  open_setup(tab, button: "Add change")
  expect tab.is_visible("She was due $0.15 in change. What did she get?")
  tab.click("Add these to her purse")
  expect tab.is_visible("She has $1.15")
}

test "a save that can't be read is owned up to" {
  tab = open_tab("/")
  expect not tab.is_visible("Please ask a grown-up")
  load_text(tab, `{"shelf":{"places":[]}}`)
  tab.reload()
  expect tab.is_visible("Please ask a grown-up")
}

test "the sample's coins don't become hers when she taps past that warning" {
  tab = open_tab("/")
  load_text(tab, `{"shelf":{"places":[]}}`)
  tab.reload()
  for label in ["OK", "Add Apple"] { move_on(tab, label) }
  tab.reload()
  expect figures(tab) == ["$0.60", "$0.60 too much", "$0.00"]
  expect not tab.is_visible("Practice money")
}

test "after a save is lost, she has only the coins that a grown-up counts, whoever acts first" {
  set_time_limit(120s)
  whole = json.encode(sample.shop())
  damaged = each(whole[..whole.size / 2].text(), whole.replace(`"value":25`, `"value":24`))
  tab = open_tab("/")
  load_text(tab, damaged)
  tab.reload()
  move_on(tab, "OK")
  expect faces(tab, ".my-purse") == ""

  first = each("her tap", "a price", "a count")
  if first == "her tap" {
    for label in ["Add Apple", "Take out Apple"] { tab.click(label) }
  } else {
    open_setup(tab)
    if first == "a count" {
      tab.click("One more 5¢ coin")
    } else {
      tab.click("Change Apple")
      tab.type("Price ($)", "0.65")
      tab.click("Save")
    }
  }

  tab.reload()
  expect faces(tab, ".my-purse") == if first == "a count" { "5¢" } else { "" }
  expect tab.stored(:unsent, "{trip_key}.unread") == damaged
}

test "however a dialog over her screen closes, her taps wait until she has paused" {
  set_time_limit(120s)
  (steps, button) =
    each((0, "Add Apple"), (1, "Take out Comic"), (2, "I paid"), (3, "Empty my basket"))

  tab = open_tab("/")
  for label in ["Add Comic", "Go and pay", "I paid"][..steps] { move_on(tab, label) }
  way_out = each("Go back", "escape", "outside", "OK")
  if way_out == "OK" {
    if steps > 0 { return }
    load_text(tab, "damaged")
  } else {
    tab.click("Set up")
  }

  wait(1s)
  match way_out {
    "escape" => tab.press("escape")
    "outside" => {
      tab.point_at(css("dialog"), -20.0, -20.0)
      tab.pointer_down()
      tab.pointer_up()
    }
    else => tab.click(way_out)
  }

  before = saved_text(tab)
  move_on(tab, button)
  expect saved_text(tab) == before
  tab.click(button)
  expect saved_text(tab) != before
}

test "she can still shop when the device has no room to save" {
  tab = open_tab("/")
  if each(false, true) {
    for label in ["Add Ball", "Take out Ball"] { tab.click(label) }
  }

  tab.set_storage_full(true)
  for name in ["Apple", "Milk"] { tab.click("Add {name}") }
  expect figures(tab)[0] == "$1.70"
  tab.hide()
  tab.show()
  expect figures(tab)[0] == "$1.70"
}

test "a grown-up can count her purse again when the save is lost and there's no room for another" {
  tab = open_tab("/")
  load_text(tab, "damaged")
  tab.set_storage_full(true)
  tab.click("OK")
  open_setup(tab)
  for _ in 0..2 { tab.click("One more $5 bill") }
  expect tab.texts(css(".summary b")) == ["She has $10.00"]
}

test "a thing that she chooses while a grown-up is editing it stays as she chose it" {
  theirs = open_tab("/")
  open_setup(theirs)
  theirs.click("Change Apple")
  theirs.click("Picture: Cheese")
  hers = shopping_for(["Apple"])
  theirs.click("Save")
  expect theirs.is_visible("She has just chosen this, so it wasn't changed.")
  expect hers.is_visible("Take out Apple")
}

test "her change stays in the currency that she paid in" {
  tab = shopping_for(["Cookie"])
  pay_and_empty(tab)
  for label in ["Add Apple", "Go and pay", "I paid"] { move_on(tab, label) }
  open_setup(tab, button: "Add change")
  tab.type("Currency", "Euros")
  for label in ["Switch", "Back to shopping"] { tab.click(label) }
  expect tab.is_visible("I get back $0.40")
}

test "tapping at random never breaks the page" {
  set_time_limit(120s)
  tab = if each(false, true) { open_tab("/") } else { shopping_for([]) }
  tab.click("Add Comic")
  if each(false, true) { open_setup(tab) }
  tab.run_random_steps(120)
}
