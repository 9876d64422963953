import test_tabs { BrowserTab, css, wait }
import ./helpers {
  counted_sample, figures, finished, load, load_words, longest_greeting, move_on, open_form,
  open_setup, priced, saved_trip, shopping_for, widest_name, with_one_of_each,
}
import ./item { Item, max_name_length }
import ./layout_helpers { are_in_sight, are_inside, are_legible, resize_to, screens }
import ./sample
import ./shop { Tap }

with test_tabs

test "her note has her greeting and her question, and \"Back\" leaves her where she was" {
  tab = shopping_for(["Apple"])
  tab.resize(360, 640)
  for label in ["Go and pay", "Next", "Help"] { move_on(tab, label) }
  expect tab.texts(css("dialog p")) == [
    "Hello. I don't use speech, so please read this. I may need a little time.",
    "I need help, please. Is a price different, or is something sold out?",
  ]

  move_on(tab, css("dialog button", text: "Back"))
  expect tab.count(css("dialog")) == 0 and tab.is_visible("I show this")
  move_on(tab, "I paid")
  expect tab.is_visible("Empty my basket") and not tab.is_visible("Help")
}

test "a double tap doesn't close her note, or reach what it was covering" {
  tab = shopping_for(["Apple"])
  tab.point_at("Help", 20.0, 20.0)
  for _ in 0..2 {
    tab.pointer_down()
    tab.pointer_up()
  }

  wait(1s)
  for label in ["Back", "Take out Apple"] { tab.click(label) }
  expect figures(tab)[0] == "$0.60"
}

test "on any screen, \"Help\" is in sight and in one place, and so is all of her note" {
  set_time_limit(240s)
  tab = shopping_for([])
  window = resize_to(tab, screens[each(0..screens.size)])
  home = tab.bounding_box("Help")
  expect min(home.width, home.height) >= 44.0

  // On her second trip, the button beside it says "Add change".
  trips = [Tap.add(4), :go_to_pay, :hand_over, :empty_basket, :add(0), :go_to_pay]
  for start in [sample.shop(), counted_sample()] {
    var shop = copy start
    for tap in trips {
      shop.tap(tap)
      if shop.stage is :paid(_) { continue }
      load(tab, shop)
      expect tab.bounding_box("Help") == home and not tab.overflows_horizontally(css("html"))
      expect are_in_sight(tab, css(".steps, .practice, header button, main"), window)
    }
  }

  var asking = priced(sample.shop(), 2, 140)
  asking.tap(:add(0))
  load(tab, finished(asking))
  expect tab.bounding_box("Help") == home and not tab.overflows_horizontally("Check prices")

  load_words(tab, greeting: longest_greeting)
  move_on(tab, "Help")
  expect are_in_sight(tab, css("dialog :is(p, button)"), window)
  expect not tab.bounding_boxes(css("dialog button")).any(button => button.overlaps(home))
}

test "on any screen, the form's buttons are in sight, and each of twelve things can be reached" {
  set_time_limit(240s)
  tab = shopping_for([])
  window = resize_to(tab, screens[each(0..screens.size)])
  load(tab, with_one_of_each(sample.shop()))
  open_form(tab)
  expect are_in_sight(tab, css("dialog :is(h2, ul, button)"), window)
  expect not tab.overflows_horizontally(css("dialog ul"))

  tab.type("Price of one Ball", "")
  tab.click("Show her")
  expect are_in_sight(tab, css("dialog :is(ul, .alert, button)"), window)
  expect are_inside(tab, "Price of one Ball", tab.bounding_box(css("dialog ul")))
  tab.type("Price of one Ball", "1.55")
  for name in tab.texts(css("dialog li b")) { tab.click("Sold out: {name}") }
  wait(1s)

  // Whatever the second tap of two lands on, it's ignored.
  for label in ["Show her", "Take out Apple", css(".way")] { tab.click(label) }
  things = saved_trip(tab).shelf.chosen_things()
  expect things.count(thing => thing.is_sold_out) == 12 and things[11].item.price == 155
}

// Lengths go by the text's size, so these are also larger windows with larger text. The least is 16
// times the text's size.
fn expect_legible_at_any_width(tab: BrowserTab, groups: [Str]) {
  for width in 256..=512 by 16 {
    window = resize_to(tab, (width, 563))
    for parts in groups { expect are_legible(tab, css(parts), window) }
  }
}

test "however large the text is for the window, no field or button is cut off or overlapped" {
  set_time_limit(240s)
  var shop = sample.shop()
  for at, name in [widest_name, "Strawberries"] {
    usual = shop.shelf.places[at].item else panic("the sample shelf is full")
    _ = shop.stock(at, Item { ..usual, name, price: 9999 })
  }

  shop.tap(:add(0))
  tab = shopping_for([])
  load(tab, shop)
  fields = ["dialog", "dialog :is(h2, .picture:not(button *), b, label, button)", "dialog input"]
  match each("her screen", "her note", "the question", "the form", "the editor") {
    "her screen" => expect_legible_at_any_width(tab, ["html", ".steps, .practice, header button"])
    "her note" => {
      tab.click("Help")
      expect_legible_at_any_width(tab, fields[..2])
    }
    "the question" => {
      tab.click("Set up")
      expect_legible_at_any_width(tab, fields)
    }
    "the form" => {
      open_form(tab)
      expect_legible_at_any_width(tab, fields)
    }
    else => {
      open_setup(tab)
      tab.click("Change Strawberries")
      expect_legible_at_any_width(tab, fields)
    }
  }
}
