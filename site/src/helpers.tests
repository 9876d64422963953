import test_tabs { BrowserTab, css, open_tab }

// Opens the sample shop, where she has $4.00, and taps these things.
pub fn shopping_for(names: [Str]) -> BrowserTab {
  tab = open_tab("/")
  for name in names { tab.click("Add {name}") }
  tab
}

// The basket's cost, what's left or over, and her money.
pub fn figures(tab: BrowserTab) -> List<Text> { tab.texts(css(".bar b, .bar .verdict")) }
