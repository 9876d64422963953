import random
import test_tabs { BrowserTab, css, open_tab, role, wait }
import ./helpers { after_counting, faces, figures, move_on, open_setup, saved_trip, shopping_for }

with test_tabs

test "counting less money overflows her basket, and takes nothing out of it" {
  tab = shopping_for(["Comic", "Apple"])
  move_on(tab, "Go and pay")
  open_setup(tab)
  tab.click("One more 25¢ coin")
  tab.click("One fewer 1¢ coin")
  tab.type("Number of $1 bills", "1")
  tab.click("Back to shopping")
  expect figures(tab) == ["$3.10", "$0.86 too much", "$2.24"]
}

test "a grown-up who types over a count either changes it, or is told that it wasn't taken" {
  set_time_limit(120s)
  (typed, meant) = each(
    ("", some(0)),
    (" ", some(0)),
    ("0", some(0)),
    (" 07 ", some(7)),
    ("99", some(99)),
    ("100", none),
    ("-1", none),
    ("1.5", none),
    ("two", none),
    ("none", none),
  )

  tab = shopping_for([])
  open_setup(tab)
  tab.type("Number of $1 bills", typed)
  money = "${(meant else 3) + 1}.00"
  if each(false, true) {
    tab.press("tab")
    expect tab.is_visible("She has {money}")
  }

  expect tab.is_visible("Must be 0 to 99.") == (meant is none)
  tab.click("Back to shopping")
  expect figures(tab)[2] == money and tab.count(role(:alert)) == 0
}

test "a refused count is explained beside it, and she never sees that" {
  set_time_limit(120s)
  pennies = "Number of 1¢ coins"
  tab = shopping_for([])
  tab.resize(390, 844)
  open_setup(tab)
  tab.type(pennies, each("120", "abc"))
  if each(true, false) { tab.press("enter") }
  expect tab.texts(css(".counter:first-child [role=alert]")) == ["Must be 0 to 99."]
  expect tab.count(role(:alert)) == 1 and tab.is_visible("She has $4.00")

  tab.click("Back to shopping")
  expect tab.count(role(:alert)) == 0 and figures(tab)[2] == "$4.00"
  for label in ["Add Apple", "Go and pay"] { tab.click(label) }
  expect tab.is_visible("I give $0.60")
}

test "a refusal moves no button, and lasts until that count is typed in or changed" {
  set_time_limit(120s)
  tab = shopping_for([])
  tab.resize(320, 548)
  open_setup(tab)
  tab.focus("Number of 1¢ coins")
  homes = tab.bounding_boxes(css("button"))
  for typed in ["120", "abc"] {
    tab.type("Number of 1¢ coins", typed)
    tab.press("enter")
    expect tab.value("Number of 1¢ coins") == "5" and tab.is_visible("Must be 0 to 99.")
    expect tab.bounding_boxes(css("button")) == homes
    if typed == "120" { tab.press("5") } else { tab.click("One more 1¢ coin") }
    expect not tab.is_visible("Must be 0 to 99.")
  }

  expect tab.value("Number of 1¢ coins") == "6" and tab.is_visible("She has $4.01")
}

type Pointer = finger | mouse

// Presses a field this far across it, where 0.5 is its middle.
fn press_into(tab: BrowserTab, field: Str, pointer: Pointer, across: F64) {
  box = tab.bounding_box(field)
  (x, y) = (box.width * across, box.height / 2.0)
  if pointer is :finger {
    tab.finger_down(field, x, y)
    tab.finger_up()
  } else {
    tab.point_at(field, x, y)
    tab.pointer_down()
    tab.pointer_up()
  }
}

// Unlike `type`, this leaves what's in the field to the page.
fn press_keys(tab: BrowserTab, keys: Str) {
  for key in keys.chars { tab.press("{key}") }
}

test "after a tap or a click into a count, typing replaces it" {
  set_time_limit(120s)
  (pointer, across) = (each(Pointer.finger, :mouse), each(0.15, 0.5, 0.85))
  bills = "Number of $5 bills"
  tab = open_tab("/")
  open_setup(tab)
  tab.click("Count her real purse")
  wait(1s)
  for (typed, total) in [("1", "$5.00"), ("12", "$60.00")] {
    press_into(tab, bills, pointer, across)
    press_keys(tab, typed)
    tab.press("enter")
    expect tab.value(bills) == typed and tab.is_visible("She has {total}")
  }

  press_into(tab, bills, pointer, across)
  tab.press("tab")
  expect tab.value(bills) == "12" and tab.is_visible("She has $60.00")
}

test "however a grown-up goes from count to count, each is just what was typed, or as it was" {
  set_time_limit(240s)
  var dice = random.new(u64(each(0..3)))
  fields = ["Number of 1¢ coins", "Number of 5¢ coins"]
  var counts = [5, 3], at = 0, is_ready = false
  tab = shopping_for([])
  open_setup(tab)
  wait(1s)
  for _ in 0..25 {
    // After Enter, they may type on where they are.
    if not is_ready or dice.below(3) > 0 {
      at = dice.below(fields.size)
      for _ in 0..=dice.below(2) {
        press_into(
          tab,
          fields[at],
          [Pointer.finger, :mouse][dice.below(2)],
          0.15 + 0.7 * dice.float(),
        )
        wait([0s, 1s][dice.below(2)])
      }
    }

    typed = ["", "{dice.below(10)}", "{dice.below(100)}", "{100 + dice.below(50)}"][dice.below(4)]
    press_keys(tab, typed)
    is_ready = dice.below(3) > 0
    tab.press(if is_ready { "enter" } else { "tab" })
    if typed.to_int() is some(number) and number <= 99 { counts[at] = number }
    expect saved_trip(tab).purse.coins[..2].map(pile => Int(pile.count)) == counts.list()
  }
}

test "the currency changes only after a yes, and her basket stays" {
  tab = shopping_for(["Juice"])
  open_setup(tab)
  tab.type("Currency", "British pounds")
  tab.click("Cancel")
  expect tab.is_visible("She has $4.00") and tab.value("Currency") == "dollars"

  tab.type("Currency", "British pounds")
  for label in ["Switch", "One more £2 coin", "Back to shopping", "Go and pay"] { tab.click(label) }
  expect faces(tab, ".give") == "£2" and faces(tab, ".change") == "50p 20p 5p"
  expect tab.is_visible("My change is £0.75.")
}

// She has $3.95 and no pennies, and buys chips with a dollar.
fn due_one_cent() -> BrowserTab {
  tab = shopping_for(["Chips"])
  open_setup(tab)
  tab.type("Number of 1¢ coins", "0")
  for label in ["Back to shopping", "Go and pay", "I paid", "Empty my basket"] {
    move_on(tab, label)
  }

  open_setup(tab, button: "Add change")
  tab
}

test "change joins her purse when a grown-up says that she got those coins" {
  tab = due_one_cent()
  expect tab.is_visible("She was due $0.01 in change. What did she get?")
  expect faces(tab, ".question") == "1¢" and tab.is_visible("She has $2.95")
  expect tab.is_disabled("One more 1¢ coin")
  tab.click("Add these to her purse")
  expect tab.is_visible("She has $2.96") and tab.count(css(".question")) == 0
}

test "a grown-up can count the change by hand instead" {
  tab = due_one_cent()
  tab.click("I'll count it myself")
  tab.click("One more 5¢ coin")
  expect tab.is_visible("She has $3.00")
}

test "change that her purse has no room for can only be counted by hand" {
  set_time_limit(120s)
  tab = after_counting([("$1 bills", 1), ("1¢ coins", 99)])
  open_setup(tab)
  expect tab.is_disabled("One more 1¢ coin") and tab.is_disabled("One fewer 5¢ coin")
  for label in ["Back to shopping", "Add Chips", "Go and pay"] { move_on(tab, label) }
  expect faces(tab, ".give") == "$1"
  for label in ["I paid", "Empty my basket"] { move_on(tab, label) }

  open_setup(tab, button: "Add change")
  expect tab.is_visible("She was due $0.01 in change. What did she get?")
  expect faces(tab, ".question") == ""
  expect tab.texts(css(".question button")) == ["I'll count it myself"]
  for label in ["I'll count it myself", "Back to shopping"] { tab.click(label) }
  expect figures(tab)[2] == "$0.99" and tab.texts(css(".set-up")) == ["Set up"]
}

test "the change from two trips is drawn as one sum" {
  set_time_limit(120s)
  tab = after_counting([("$1 bills", 4)])
  for _ in 0..2 {
    for label in ["Add Ball", "Go and pay"] { move_on(tab, label) }
    expect faces(tab, ".give") == "$1 $1" and faces(tab, ".change") == "25¢ 25¢"
    for label in ["I paid", "Empty my basket"] { move_on(tab, label) }
  }

  expect figures(tab)[2] == "$0.00"
  open_setup(tab, button: "Add change")
  expect tab.is_visible("She was due $1.00 in change. What did she get?")
  expect faces(tab, ".question") == "$1"
}
