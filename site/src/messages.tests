import test_tabs { BrowserTab, css, role, wait }
import ./helpers { load, move_on, open_form, open_setup, saved_trip, shopping_for }
import ./layout_helpers { are_clear_of, are_inside, resize_to, screens }

with test_tabs

// No message, whether it's the page's or Stet's own, is over a picture, a coin or a button of hers.
fn expect_nothing_covered(tab: BrowserTab) {
  hers = css(".help, main :is(button, .picture, .coin)")
  expect are_clear_of(tab, css(".steps, [role=alert], [role=status], [popover], dialog"), hers)
}

// She has an apple, and goes on until she's done.
fn expect_clear_way_to_the_end(tab: BrowserTab) {
  expect_nothing_covered(tab)
  for label in ["Go and pay", "Next", "I paid"] {
    if label == "Next" and not tab.is_visible(label) { continue }
    move_on(tab, label)
    expect_nothing_covered(tab)
  }
}

test "a failed save shows at once on any screen, and covers and moves nothing of hers" {
  set_time_limit(240s)
  tab = shopping_for(["Apple"])
  window = resize_to(tab, screens[each(0..screens.size)])
  parts = css(".help, main :is(button, .shelves .picture, .basket .picture)")
  homes = tab.bounding_boxes(parts)
  tab.click("Take out Apple")
  tab.set_storage_full(true)
  tab.click("Add Apple")
  expect_nothing_covered(tab)
  expect tab.bounding_boxes(parts) == homes
  expect are_inside(tab, "Not saved", window)
  expect not tab.overflows_horizontally("Not saved")
  expect_clear_way_to_the_end(tab)

  open_setup(tab, button: "Not saved")
  explanation = css("[role=alert]", showing: "couldn't be saved on this device")
  expect are_inside(tab, explanation, window)
}

// Each way that we know for a message to come unasked, from the page or from Stet.
type Mishap = refused_count | unsaved_count | unsaved_words | count_taken_away | price_taken_away

fn cause(tab: BrowserTab, mishap: Mishap) {
  var elsewhere = saved_trip(tab)
  match mishap {
    :refused_count | :unsaved_count => {
      open_setup(tab)
      tab.set_storage_full(mishap is :unsaved_count)
      tab.type("Number of 1¢ coins", if mishap is :refused_count { "120" } else { "12" })
      tab.press("enter")
    }
    :unsaved_words => {
      open_setup(tab)
      tab.set_storage_full(true)
      tab.type("What the cashier reads first", "Hi.")
    }
    // Another tab removes a field while someone is typing in it.
    :count_taken_away => {
      open_setup(tab)
      tab.type("Number of 25¢ coins", "1")
      elsewhere.change_purse(:currency(:euros))
      elsewhere.change_purse(:count(100, 1))
      load(tab, elsewhere)
      tab.press("2")
    }
    :price_taken_away => {
      open_form(tab)
      tab.type("Price of one Apple", "0.6")
      elsewhere.tap(:take_out(0))
      elsewhere.tap(:add(1))
      load(tab, elsewhere)
      tab.press("5")
    }
  }
}

test "whatever goes wrong, it's made known, and no message is over anything of hers" {
  set_time_limit(240s)
  mishap = Mishap.all[each(0..Mishap.all.size)]
  (width, height) = each((390, 844), (568, 320))
  tab = shopping_for(["Apple"])
  tab.resize(width, height)
  cause(tab, mishap)
  wait(3s)
  expect tab.count(role(:alert)) == 1
  move_on(tab, if mishap is :price_taken_away { "Cancel" } else { "Back to shopping" })

  // Nor does one come up over her note.
  move_on(tab, "Help")
  expect tab.texts(css("[popover]")) == []
  move_on(tab, "Back")
  expect_clear_way_to_the_end(tab)
}

test "\"Not saved\" goes before \"Add change\", until a save has worked" {
  tab = shopping_for(["Chips"])
  move_on(tab, "Go and pay")
  tab.set_storage_full(true)
  move_on(tab, "I paid")
  expect tab.texts(css(".set-up")) == ["Not saved"] and tab.count(role(:alert)) == 1
  tab.set_storage_full(false)
  tab.click("Empty my basket")
  expect tab.texts(css(".set-up")) == ["Add change"] and tab.count(role(:alert)) == 0
  expect saved_trip(tab).purse.money() == 300
}
