import test_tabs { BrowserTab, css, open_tab, wait }
import ./helpers {
  after_counting, card_labels, faces, figures, load_text, move_on, open_setup, pay_and_empty,
  saved_text, shopping_for,
}

with test_tabs

fn marked_step(tab: BrowserTab) -> Text { tab.texts(css("[aria-current]")).join(" ") }

// README.md gives this trip as its example.
test "a whole trip, from counting her purse to confirming her change" {
  set_time_limit(120s)
  tab = after_counting([("$1 bills", 2), ("25¢ coins", 1)])
  for name in ["Juice", "Milk"] { tab.click("Add {name}") }
  expect figures(tab) == ["$2.35", "$0.10 too much", "$2.25"]
  expect card_labels(tab) == ["Put back 1 Milk", "Put back 1 Juice"]
  move_on(tab, "Put back 1 Juice")
  expect marked_step(tab) == "Choose"

  move_on(tab, "Go and pay")
  expect faces(tab, ".give") == "$1 25¢" and faces(tab, ".change") == "10¢ 5¢"
  expect tab.texts(css(".sums p"))
    == ["It comes to $1.10.", "I am giving you $1.25.", "My change is $0.15."]
  expect marked_step(tab) == "Pay"
  move_on(tab, "I paid")
  expect marked_step(tab) == "Done"
  move_on(tab, "Empty my basket")
  expect figures(tab)[2] == "$1.00"

  open_setup(tab, button: "Add change")
  expect tab.is_visible("She was due $0.15 in change. What did she get?")
  tab.click("Add these to her purse")
  expect tab.is_visible("She has $1.15")
}

test "however a dialog over her screen closes, her taps wait until she has paused" {
  set_time_limit(120s)
  (steps, button) =
    each((0, "Add Apple"), (1, "Take out Comic"), (2, "I paid"), (3, "Empty my basket"))

  tab = open_tab("/")
  for label in ["Add Comic", "Go and pay", "I paid"][..steps] { move_on(tab, label) }
  way_out = each("Go back", "escape", "outside", "OK")
  if way_out == "OK" {
    if steps > 0 { return }
    load_text(tab, "damaged")
  } else {
    tab.click("Set up")
  }

  wait(1s)
  match way_out {
    "escape" => tab.press("escape")
    "outside" => {
      tab.point_at(css("dialog"), -20.0, -20.0)
      tab.pointer_down()
      tab.pointer_up()
    }
    else => tab.click(way_out)
  }

  before = saved_text(tab)
  move_on(tab, button)
  expect saved_text(tab) == before
  tab.click(button)
  expect saved_text(tab) != before
}

test "a thing that she chooses while a grown-up is editing it stays as she chose it" {
  theirs = open_tab("/")
  open_setup(theirs)
  theirs.click("Change Apple")
  theirs.click("Picture: Cheese")
  hers = shopping_for(["Apple"])
  theirs.click("Save")
  expect theirs.is_visible("She has just chosen this, so it wasn't changed.")
  expect hers.is_visible("Take out Apple")
}

test "her change stays in the currency that she paid in" {
  tab = shopping_for(["Cookie"])
  pay_and_empty(tab)
  for label in ["Add Apple", "Go and pay", "I paid"] { move_on(tab, label) }
  open_setup(tab, button: "Add change")
  tab.type("Currency", "Euros")
  for label in ["Switch", "Back to shopping"] { tab.click(label) }
  expect tab.is_visible("I get back $0.40")
}

test "tapping at random never breaks the page" {
  set_time_limit(120s)
  tab = if each(false, true) { open_tab("/") } else { shopping_for([]) }
  tab.click("Add Comic")
  if each(false, true) { open_setup(tab) }
  tab.run_random_steps(120)
}
