// Saves that are older, can't be read or can't be written.
import json
import test_tabs { css, open_tab }
import ./helpers { faces, figures, load_text, move_on, open_setup, trip_key }
import ./sample

with test_tabs

// A trip as the page saved it before there was practice money. She has paid $1 for chips.
fn older_save() -> Text {
  chips = `{"item":{"name":"Chips","symbol":"chips","tint":"green","price":99},"chosen":1}`
  places = chips + `,{"item":null,"chosen":0}`.repeat(11)
  receipt = `{"currency":"dollars","change":1,"purse_before":` + older_purse(3, 0) + "}"
  `{"shelf":{"places":[`
    + places
    + `]},"purse":`
    + older_purse(2, 1)
    + `,"stage":{"paid":`
    + receipt
    + "}}"
}

fn older_purse(bills: Int, change: Int) -> Text {
  coins = [(1, 0), (5, 3), (10, 3), (25, 2), (100, bills), (500, 0), (1000, 0), (2000, 0)].map(
    ((value, count)) => "\{\"value\":{value},\"count\":{count}}"
  )
  `{"currency":"dollars","coins":[` + coins.join(",") + `],"uncounted_change":` + "{change}}"
}

test "a purse that was saved before there was practice money is real" {
  tab = open_tab("/")
  load_text(tab, older_save())
  tab.reload()
  expect tab.is_visible("I get back $0.01") and not tab.is_visible("Practice money")
  move_on(tab, "Not paid yet")
  expect tab.is_visible("I am giving you $1.00.") and not tab.is_visible("Practice money")
}

test "an older save opens with nothing changed today, no price to check, and no rounding" {
  tab = open_tab("/")
  load_text(tab, older_save())
  tab.reload()
  for label in ["Not paid yet", "Back"] { move_on(tab, label) }
  expect figures(tab)[0] == "$0.99" and tab.count(css(".price-mark, .cross")) == 0
  open_setup(tab)
  expect tab.count(css(".today, .price-check")) == 0
  expect not tab.is_checked("The store rounds cash to 5¢")
}

test "a save that can't be read is owned up to" {
  tab = open_tab("/")
  expect not tab.is_visible("Please ask a grown-up")
  load_text(tab, `{"shelf":{"places":[]}}`)
  tab.reload()
  expect tab.is_visible("Please ask a grown-up")
}

test "the sample's coins don't become hers when she taps past that warning" {
  tab = open_tab("/")
  load_text(tab, `{"shelf":{"places":[]}}`)
  tab.reload()
  for label in ["OK", "Add Apple"] { move_on(tab, label) }
  tab.reload()
  expect figures(tab) == ["$0.60", "$0.60 too much", "$0.00"]
  expect not tab.is_visible("Practice money")
}

test "after a save is lost, she has only the coins that a grown-up counts, whoever acts first" {
  set_time_limit(120s)
  whole = json.encode(sample.shop())
  damaged = each(whole[..whole.size / 2].text(), whole.replace(`"value":25`, `"value":24`))
  tab = open_tab("/")
  load_text(tab, damaged)
  tab.reload()
  move_on(tab, "OK")
  expect faces(tab, ".my-purse") == ""

  first = each("her tap", "a price", "a count")
  if first == "her tap" {
    for label in ["Add Apple", "Take out Apple"] { tab.click(label) }
  } else {
    open_setup(tab)
    if first == "a count" {
      tab.click("One more 5¢ coin")
    } else {
      tab.click("Change Apple")
      tab.type("Price ($)", "0.65")
      tab.click("Save")
    }
  }

  tab.reload()
  expect faces(tab, ".my-purse") == if first == "a count" { "5¢" } else { "" }
  expect tab.stored(:unsent, "{trip_key}.unread") == damaged
}

test "she can still shop when the device has no room to save" {
  tab = open_tab("/")
  if each(false, true) {
    for label in ["Add Ball", "Take out Ball"] { tab.click(label) }
  }

  tab.set_storage_full(true)
  for name in ["Apple", "Milk"] { tab.click("Add {name}") }
  expect figures(tab)[0] == "$1.70"
  tab.hide()
  tab.show()
  expect figures(tab)[0] == "$1.70"
}

test "a grown-up can count her purse again when the save is lost and there's no room for another" {
  tab = open_tab("/")
  load_text(tab, "damaged")
  tab.set_storage_full(true)
  tab.click("OK")
  open_setup(tab)
  for _ in 0..2 { tab.click("One more $5 bill") }
  expect tab.texts(css(".summary b")) == ["She has $10.00"]
}
