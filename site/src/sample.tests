import test_tabs { css, open_tab }
import ./helpers { move_on, open_setup }

with test_tabs

test "if a grown-up sets up only the shelf, the sample's $4.00 doesn't pass for hers" {
  tab = open_tab("/")
  open_setup(tab)
  tab.click("Change Apple")
  tab.type("Price ($)", "0.65")
  for label in ["Save", "Back to shopping", "Add Apple", "Go and pay"] { move_on(tab, label) }
  expect not tab.has_text(css(".request"), "I am giving you")
  expect tab.is_visible("Practice money")
}
