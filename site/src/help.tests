import test_tabs { css, wait }
import ./helpers {
  counted_sample, figures, finished, load, load_words, longest_greeting, move_on, priced,
  shopping_for,
}
import ./layout_helpers { are_in_sight, resize_to, screens }
import ./sample
import ./shop { Tap }

with test_tabs

test "her note has her greeting and her question, and \"Back\" leaves her where she was" {
  tab = shopping_for(["Apple"])
  tab.resize(360, 640)
  for label in ["Go and pay", "Next", "Help"] { move_on(tab, label) }
  expect tab.texts(css("dialog p")) == [
    "Hello. I don't use speech, so please read this. I may need a little time.",
    "I need help, please. Is a price different, or is something sold out?",
  ]

  move_on(tab, css("dialog button", text: "Back"))
  expect tab.count(css("dialog")) == 0 and tab.is_visible("I show this")
  move_on(tab, "I paid")
  expect tab.is_visible("Empty my basket") and not tab.is_visible("Help")
}

test "a double tap doesn't close her note, or reach what it was covering" {
  tab = shopping_for(["Apple"])
  tab.point_at("Help", 20.0, 20.0)
  for _ in 0..2 {
    tab.pointer_down()
    tab.pointer_up()
  }

  wait(1s)
  for label in ["Back", "Take out Apple"] { tab.click(label) }
  expect figures(tab)[0] == "$0.60"
}

test "on any screen, \"Help\" is in sight and in one place, and so is all of her note" {
  set_time_limit(240s)
  tab = shopping_for([])
  window = resize_to(tab, screens[each(0..screens.size)])
  home = tab.bounding_box("Help")
  expect min(home.width, home.height) >= 44.0

  // On her second trip, the button beside it says "Add change".
  trips = [Tap.add(4), :go_to_pay, :hand_over, :empty_basket, :add(0), :go_to_pay]
  for start in [sample.shop(), counted_sample()] {
    var shop = copy start
    for tap in trips {
      shop.tap(tap)
      if shop.stage is :paid(_) { continue }
      load(tab, shop)
      expect tab.bounding_box("Help") == home and not tab.overflows_horizontally(css("html"))
      expect are_in_sight(tab, css(".steps, .practice, header button, main"), window)
    }
  }

  var asking = priced(sample.shop(), 2, 140)
  asking.tap(:add(0))
  load(tab, finished(asking))
  expect tab.bounding_box("Help") == home and not tab.overflows_horizontally("Check prices")

  load_words(tab, greeting: longest_greeting)
  move_on(tab, "Help")
  expect are_in_sight(tab, css("dialog :is(p, button)"), window)
  expect not tab.bounding_boxes(css("dialog button")).any(button => button.overlaps(home))
}
