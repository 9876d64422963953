import test_tabs { BrowserTab, css }
import ./helpers { is_inside, move_on, open_setup, screens, shopping_for, window_of }

with test_tabs

// No message, whether it's the page's or Stet's own, is over a picture, a coin or a button of hers.
fn expect_nothing_covered(tab: BrowserTab) {
  hers = tab.bounding_boxes(css(".help, main :is(button, .picture, .coin)"))
  for message in tab.bounding_boxes(css(".steps, [role=alert], [role=status], [popover], dialog")) {
    expect not hers.any(part => part.overlaps(message))
  }
}

// She has an apple, and goes on until she's done.
fn expect_clear_way_to_the_end(tab: BrowserTab) {
  expect_nothing_covered(tab)
  for label in ["Go and pay", "Next", "I paid"] {
    if label == "Next" and not tab.is_visible(label) { continue }
    move_on(tab, label)
    expect_nothing_covered(tab)
  }
}

test "a failed save shows at once on any screen, and covers and moves nothing of hers" {
  set_time_limit(240s)
  (width, height) = screens[each(0..screens.size)]
  tab = shopping_for(["Apple"])
  tab.resize(width, height)
  parts = css(".help, main :is(button, .shelves .picture, .basket .picture)")
  homes = tab.bounding_boxes(parts)
  tab.click("Take out Apple")
  tab.set_storage_full(true)
  tab.click("Add Apple")
  expect_nothing_covered(tab)
  expect tab.bounding_boxes(parts) == homes
  expect is_inside(tab.bounding_box("Not saved"), window_of(width, height))
  expect not tab.overflows_horizontally("Not saved")
  expect_clear_way_to_the_end(tab)

  open_setup(tab, button: "Not saved")
  explanation = css("[role=alert]", showing: "couldn't be saved on this device")
  expect is_inside(tab.bounding_box(explanation), window_of(width, height))
}
