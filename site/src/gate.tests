import test_tabs
import ./helpers { figures, shopping_for }

with test_tabs

test "a wrong answer doesn't open the setup" {
  tab = shopping_for([])
  tab.click("Set up")
  tab.type("What is 6 × 7?", "4")
  tab.press("enter")
  expect tab.is_disabled("Open")
  tab.click("Go back")
  expect tab.is_visible("Add Apple")
}

test "a double tap on the way out of the grown-ups' question takes nothing out of her basket" {
  tab = shopping_for(["Banana"])
  tab.resize(360, 640)
  banana = tab.bounding_box("Take out Banana")
  tab.click("Set up")
  way_out = tab.bounding_box("Go back")
  expect way_out.overlaps(banana)
  tab.point_at("Go back", banana.x + banana.width / 2.0 - way_out.x, way_out.height / 2.0)
  for _ in 0..2 {
    tab.pointer_down()
    tab.pointer_up()
  }

  expect not tab.is_visible("For grown-ups") and figures(tab)[0] == "$0.35"
}
