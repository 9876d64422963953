import random
import test_tabs { css }
import ./helpers { after_counting, card_labels, faces, figures, load, shopping_for }
import ./layout_helpers { are_inside, expect_whole_purse, is_inside, resize_to, screens }
import ./money { Currency }
import ./purse { Purse }
import ./sample
import ./shop { Shop }

with test_tabs

test "her purse shows every coin that she has, largest first" {
  tab = shopping_for([])
  expect faces(tab, ".my-purse") == "$1 $1 $1 25¢ 25¢ 10¢ 10¢ 10¢ 5¢ 5¢ 5¢ 1¢ 1¢ 1¢ 1¢ 1¢"
}

test "she can go and pay only for a basket that has something in it, and fits" {
  tab = shopping_for([])
  expect tab.is_disabled("Go and pay")
  for name in ["Comic", "Ball"] { tab.click("Add {name}") }
  expect not tab.is_disabled("Go and pay")
  tab.click("Add Lollipop")
  expect not tab.is_visible("Go and pay")
}

test "an empty purse says so, and anything that she takes is too much" {
  tab = after_counting([])
  expect figures(tab) == ["$0.00", "$0.00 left", "$0.00"] and tab.is_disabled("Go and pay")
  expect tab.texts(css(".my-purse p")) == ["My purse is empty. A grown-up can add money."]
  expect tab.texts(css(".basket p")) == ["Tap a picture to choose it."]
  tab.click("Add Lollipop")
  expect tab.count(css(".basket p")) == 0 and figures(tab)[1] == "$0.25 too much"
  expect card_labels(tab) == ["Put back 1 Lollipop"]
}

fn purse_of(currency: Currency, count: fn() -> Int) -> Purse {
  var hers = Purse(currency)
  for value in currency.values() { hers.set_count(value, count()) }
  hers
}

test "on any screen, her purse shows all of her money, with nothing cut off" {
  set_time_limit(240s)
  (width, height) = screens[each(0..screens.size)]
  tab = shopping_for([])
  window = resize_to(tab, (width, height))
  expect_whole_purse(tab, sample.shop().purse)
  expect are_inside(tab, css(".my-purse"), window)
  expect are_inside(tab, css(".my-purse > *"), tab.bounding_box(css(".my-purse")))

  fullest = purse_of(:pounds, () => 99)
  load(tab, Shop(sample.shop().shelf, fullest))
  expect tab.texts(css(".my-purse .count")) == List.filled(11, "99")
  expect_whole_purse(tab, fullest)

  var dice = random.new(width * height)
  for currency in Currency.all {
    for most in [1, 3, 8] {
      var hers = purse_of(currency, () => dice.below(most + 1))
      hers.set_count(1, most)
      load(tab, Shop(sample.shop().shelf, hers))
      expect_whole_purse(tab, hers)
    }
  }
}

test "on any screen, a count of 99 stays inside its badge, clear of the rounded corners" {
  set_time_limit(240s)
  tab = shopping_for([])
  fullest = purse_of(Currency.all[each(0..Currency.all.size)], () => 99)
  load(tab, Shop(sample.shop().shelf, fullest))
  for (width, height) in screens {
    tab.resize(width, height)
    expect_whole_purse(tab, fullest)
    badges = tab.bounding_boxes(css(".my-purse .count"))
    for i, digits in tab.bounding_boxes(css(".my-purse .count span")) {
      expect is_inside(digits, badges[i]) and digits.width <= badges[i].width * 0.75
    }
  }
}

test "her coins are counted only while the window is too small for them all" {
  tab = shopping_for([])
  tab.resize(568, 320)
  expect faces(tab, ".my-purse") == "$1 25¢ 10¢ 5¢ 1¢"
  expect tab.texts(css(".my-purse .count")) == ["3", "2", "3", "3", "5"]
  tab.resize(1024, 768)
  expect tab.count(css(".my-purse .coin")) == 16 and tab.count(css(".my-purse .count")) == 0
}
