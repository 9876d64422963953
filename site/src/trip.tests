import test_tabs { BrowserTab, css }
import ./helpers {
  after, counted_sample, faces, load, move_on, open_setup, priced, saved_trip, shopping_for,
}
import ./shop { Shop }

with test_tabs

test "a tab that missed a grown-up's count doesn't take coins that she wasn't shown" {
  tab = shopping_for(["Apple"])
  move_on(tab, "Go and pay")
  var elsewhere = saved_trip(tab)
  elsewhere.change_purse(:count(25, 0))
  load(tab, elsewhere, is_heard: false)
  expect faces(tab, ".give") == "25¢ 25¢ 10¢"
  move_on(tab, "I paid")
  expect saved_trip(tab) == elsewhere and faces(tab, ".give") == "$1"
}

test "a tab that was asleep shows the coins that she has now, before she taps anything" {
  tab = shopping_for(["Apple"])
  move_on(tab, "Go and pay")
  var elsewhere = saved_trip(tab)
  elsewhere.change_purse(:count(25, 0))
  tab.hide()
  load(tab, elsewhere, is_heard: false)
  tab.show()
  expect faces(tab, ".give") == "$1"
}

fn recounted(take shop: Shop, change: PurseChange) -> Shop {
  shop.change_purse(change)
  shop
}

// She has no quarters, so an apple or a cookie brings her change.
fn without_quarters() -> Shop { recounted(counted_sample(), :count(25, 0)) }

// Other trips that another tab might have saved. In each, her purse is different too.
fn newer_than(shown: Shop) -> List<Shop> {
  real = recounted(shown, :end_practice)
  var restocked = recounted(real, :count(1, 0))
  _ = restocked.stock(1, Item { name: "Cheese", symbol: :cheese, tint: :yellow, price: 35 })
  next_trip = after(without_quarters(), [:add(5), :go_to_pay, :hand_over])
  [restocked, recounted(real, :count(100, 4)), recounted(real, :currency(:euros)), next_trip]
}

// Presses a button that was drawn for `shown`, once for each newer trip and once with none.
fn expect_it_acts_only_on(tab: BrowserTab, shown: Shop, button: Str) {
  for newer in newer_than(shown) {
    load(tab, newer)
    up_to_date = tab.screen()
    load(tab, shown)
    load(tab, newer, is_heard: false)
    move_on(tab, button)
    expect saved_trip(tab) == newer and tab.screen() == up_to_date
  }

  load(tab, shown)
  move_on(tab, button)
  expect saved_trip(tab) != shown
}

test "each of her buttons acts on the trip that it was drawn for, and on no other" {
  set_time_limit(120s)
  choosing = after(without_quarters(), [:add(0)])
  paying = after(choosing, [:go_to_pay])
  paid = after(paying, [:hand_over])
  tab = shopping_for([])
  for (shown, button) in [
    (copy choosing, "Add Banana"),
    (copy choosing, "Take out Apple"),
    (copy choosing, "Go and pay"),
    (after(choosing, [:add(10), :add(11)]), "Put back 1 Comic"),
    (copy paying, "Back"),
    (copy paying, "I paid"),
    (copy paid, "Not paid yet"),
    (copy paid, "Empty my basket"),
  ] {
    expect_it_acts_only_on(tab, shown, button)
  }
}

test "each of the purse's buttons acts on the purse that it was drawn for, and on no other" {
  set_time_limit(120s)
  due_change = after(without_quarters(), [:add(0), :go_to_pay, :hand_over, :empty_basket])
  tab = shopping_for([])
  open_setup(tab)
  for (shown, button) in [
    (without_quarters(), "One more $1 bill"),
    (without_quarters(), "One fewer 1¢ coin"),
    (sample.shop(), "Count her real purse"),
    (copy due_change, "Add these to her purse"),
    (copy due_change, "I'll count it myself"),
  ] {
    expect_it_acts_only_on(tab, shown, button)
  }
}

test "a place is saved onto the newest trip, even in a tab that's out of date" {
  tab = shopping_for([])
  open_setup(tab)
  tab.click("Change Apple")
  tab.type("Price ($)", "0.65")
  var elsewhere = after(without_quarters(), [:add(1)])
  load(tab, elsewhere, is_heard: false)
  tab.click("Save")
  _ = elsewhere.stock(0, Item { name: "Apple", symbol: :apple, tint: :red, price: 65 })
  expect saved_trip(tab) == elsewhere
}

test "a change to the purse is taken though the shelf is out of date, and the other way round" {
  tab = shopping_for([])
  load(tab, priced(counted_sample(), 0, 65))
  open_setup(tab)
  newer_shelf = after(saved_trip(tab), [:add(1)])
  load(tab, newer_shelf, is_heard: false)
  tab.click("One more $5 bill")
  expect saved_trip(tab) == recounted(newer_shelf, :count(500, 1))

  var newer_purse = recounted(saved_trip(tab), :count(25, 0))
  load(tab, newer_purse, is_heard: false)
  tab.click("Back to usual")
  newer_purse.change_prices(:back_to_usual)
  expect saved_trip(tab) == newer_purse
}

test "a place that's refused isn't saved, so it can't fail to be" {
  tab = shopping_for([])
  tab.set_storage_full(true)
  open_setup(tab)
  for label in ["Change Banana", "Picture: Apple", "Save", "Cancel", "Back to shopping"] {
    tab.click(label)
  }

  expect tab.texts(css(".set-up")) == ["Set up"]
}
