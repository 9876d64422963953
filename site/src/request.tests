// The request as it's written. her_words.tests has what's spoken.
import test_tabs { css }
import ./helpers {
  after, counted_sample, faces, load, load_words, move_on, open_setup, rounding, shopping_for,
  widest_of_three,
}
import ./layout_helpers { pay_in_sight, resize_to, screens }

with test_tabs

test "she's shown the coins to give, and a request that lists her things" {
  tab = shopping_for(["Chips", "Apple", "Apple"])
  move_on(tab, "Go and pay")
  tab.reload()
  expect tab.texts(css("[aria-current]")) == ["Pay"]
  expect faces(tab, ".give") == "$1 $1 10¢ 10¢"
  expect tab.texts(css(".money h2")) == ["I give $2.20", "I get back $0.01"]
  expect tab.texts(css(".request li b, .request li span"))
    == ["2 × Apple", "$1.20", "1 × Chips", "$0.99"]
  expect tab.texts(css(".sums p"))
    == ["It comes to $2.19.", "I am giving you $2.20.", "My change is $0.01."]
}

test "her things keep their own pictures at the counter" {
  tab = shopping_for(["Comic"])
  move_on(tab, "Go and pay")
  expect tab.attribute(css(".request .picture"), "data-symbol") == "comic"
  move_on(tab, "I paid")
  expect tab.attribute(css(".mine .picture"), "data-symbol") == "comic"
}

test "the cashier reads the greeting that a grown-up wrote" {
  tab = shopping_for(["Apple"])
  open_setup(tab)
  tab.type("What the cashier reads first", "Hi, I'm Mia.")
  tab.reload()
  move_on(tab, "Go and pay")
  expect tab.texts(css(".greeting")) == ["Hi, I'm Mia."]
}

test "on any screen, a request that gives the amount in cash is still wholly in sight" {
  set_time_limit(240s)
  tab = shopping_for([])
  window = resize_to(tab, (screens + [(375, 667)])[each(0..=screens.size)])
  usual = after(counted_sample(), [:add(0), :add(2), :add(4), :go_to_pay])
  load(tab, rounding(usual))
  pay_in_sight(tab, window)

  // "Say it for me" takes some of the request's room.
  load_words(tab, is_spoken: true)
  for paying in [usual, widest_of_three()] {
    load(tab, rounding(paying))
    pay_in_sight(tab, window)
  }
}
