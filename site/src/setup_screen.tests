import json
import test_tabs { css }
import ./helpers { figures, load_text, open_setup, shopping_for }
import ./sample

with test_tabs

test "a cleared place stays as a gap, which a new thing can fill" {
  tab = shopping_for([])
  open_setup(tab)
  for label in ["Change Banana", "Take off the shelf", "Back to shopping"] { tab.click(label) }
  expect tab.count(css(".tile")) == 11 and tab.texts(css(".place:nth-child(3) .name")) == ["Juice"]

  open_setup(tab)
  tab.click("Fill place 2")
  tab.click("Picture: Donut")
  expect tab.value("Name") == "Donut"
  tab.type("Name", " Blue car ")
  tab.click("Picture: Toy car")
  tab.click("Color: Blue")
  tab.type("Price ($)", "1.5")
  for label in ["Save", "Back to shopping", "Add Blue car"] { tab.click(label) }
  expect figures(tab)[0] == "$1.50"
  expect tab.attribute(css(".place:nth-child(2) .picture"), "data-symbol") == "car"
  expect tab.attribute(css(".place:nth-child(2) .picture"), "style") == "color: rgb(120, 176, 220);"
}

test "a bad price isn't saved, and neither is a form that's abandoned" {
  tab = shopping_for([])
  open_setup(tab)
  tab.click("Change Apple")
  tab.type("Name", "Pear")
  tab.type("Price ($)", each("", "0", "-1", "100", "cheap", "0.605"))
  tab.click("Save")
  expect tab.texts(css("dialog [role=alert]")) == ["Enter a price from 0.01 to 99.99."]
  tab.click("Cancel")
  tab.click("Change Apple")
  expect tab.value("Name") == "Apple" and tab.value("Price ($)") == "0.60"
}

test "a price can be typed with a comma" {
  tab = shopping_for([])
  open_setup(tab)
  tab.click("Change Apple")
  tab.type("Price ($)", "1,50")
  tab.click("Save")
  expect tab.texts(css(".tile .price"))[0] == "$1.50"
}

test "a thing needs a name" {
  tab = shopping_for([])
  open_setup(tab)
  tab.click("Change Apple")
  tab.type("Name", "  ")
  tab.click("Save")
  expect tab.is_visible("Give it a name, for the cashier to read.")
}

test "only the price can change on something that she has chosen" {
  tab = shopping_for(["Comic"])
  open_setup(tab)
  tab.click("Change Comic")
  expect tab.is_disabled("Name") and not tab.is_visible("Take off the shelf")
  tab.type("Price ($)", "4.01")
  tab.click("Save")
  tab.click("Back to shopping")
  expect figures(tab) == ["$4.01", "$0.01 too much", "$4.00"] and tab.is_visible("Put back 1 Comic")
}

const apple_has_it = "Apple already has this picture and color. Pick another color."

test "a second red apple is refused, and a green one is saved" {
  tab = shopping_for([])
  open_setup(tab)
  for label in ["Change Banana", "Picture: Apple", "Color: Red"] { tab.click(label) }
  tab.type("Name", "Cherry")
  tab.click("Save")
  expect tab.texts(css("dialog [role=alert]")) == [apple_has_it]
  expect tab.texts(css(".tile .name"))[..2] == ["Apple", "Banana"]

  for label in ["Color: Green", "Save"] { tab.click(label) }
  expect tab.count(css("dialog")) == 0 and tab.texts(css(".tile .name"))[..2] == ["Apple", "Cherry"]
}

test "a twin is refused in an empty place too, until the first has left the shelf" {
  tab = shopping_for([])
  open_setup(tab)
  for label in ["Change Ball", "Take off the shelf", "Fill place 12"] { tab.click(label) }
  tab.type("Price ($)", "1")
  tab.click("Save")
  expect tab.is_visible(apple_has_it)

  for label in ["Cancel", "Change Apple", "Take off the shelf", "Fill place 12"] {
    tab.click(label)
  }

  tab.type("Price ($)", "1")
  tab.click("Save")
  expect tab.texts(css(".tile .name"))[10..] == ["Apple"]
}

test "a shelf that was saved with two red apples opens, and either can have a new price or name" {
  twins = json.encode(sample.shop())
    .replace(`"symbol":"banana","tint":"yellow"`, `"symbol":"apple","tint":"red"`)
  tab = shopping_for([])
  load_text(tab, twins)
  tab.reload()
  expect tab.count(css(".tile [data-symbol=apple]")) == 2

  open_setup(tab)
  for (name, price) in [("Apple", "0.70"), ("Banana", "0.80")] {
    tab.click("Change {name}")
    tab.type("Name", "Red {name}")
    tab.type("Price ($)", price)
    tab.click("Save")
  }

  expect tab.texts(css(".tile .name, .tile .price"))[..4]
    == ["Red Apple", "$0.70", "Red Banana", "$0.80"]
}
