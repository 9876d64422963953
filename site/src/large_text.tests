// A page test can't turn up the browser's font, so these narrow the window instead.
// test/large_text.mjs tries the real setting.
import test_tabs { BrowserTab, css }
import ./helpers { load, open_form, open_setup, shopping_for, widest_name }
import ./item { Item }
import ./layout_helpers { are_legible, resize_to }
import ./sample

with test_tabs

// Lengths go by the text's size, so these are also larger windows with larger text. The least is 16
// times the text's size.
fn expect_legible_at_any_width(tab: BrowserTab, groups: [Str]) {
  for width in 256..=512 by 16 {
    window = resize_to(tab, (width, 563))
    for parts in groups { expect are_legible(tab, css(parts), window) }
  }
}

test "however large the text is for the window, no field or button is cut off or overlapped" {
  set_time_limit(240s)
  var shop = sample.shop()
  for at, name in [widest_name, "Strawberries"] {
    usual = shop.shelf.places[at].item else panic("the sample shelf is full")
    _ = shop.stock(at, Item { ..usual, name, price: 9999 })
  }

  shop.tap(:add(0))
  tab = shopping_for([])
  load(tab, shop)
  fields = ["dialog", "dialog :is(h2, .picture:not(button *), b, label, button)", "dialog input"]
  match each("her screen", "her note", "the question", "the form", "the editor") {
    "her screen" => expect_legible_at_any_width(tab, ["html", ".steps, .practice, header button"])
    "her note" => {
      tab.click("Help")
      expect_legible_at_any_width(tab, fields[..2])
    }
    "the question" => {
      tab.click("Set up")
      expect_legible_at_any_width(tab, fields)
    }
    "the form" => {
      open_form(tab)
      expect_legible_at_any_width(tab, fields)
    }
    else => {
      open_setup(tab)
      tab.click("Change Strawberries")
      expect_legible_at_any_width(tab, fields)
    }
  }
}
