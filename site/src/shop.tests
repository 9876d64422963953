import ./helpers { after, counted_sample, finished, priced, rounding, sold_out, with_coins }
import ./item { Price }
import ./sample

const apple = 0
const chips = 4
const ice_cream = 7
const lollipop = 8
const comic = 10

test "she can't go to pay with an empty basket, or one that's too full" {
  expect after(counted_sample(), [:go_to_pay]).stage is :choosing
  expect after(counted_sample(), [:add(comic), :add(ice_cream), :go_to_pay]).stage is :choosing
}

test "a way to put back works once, though it's tapped twice" {
  var shop = after(counted_sample(), [:add(comic), :add(comic)])
  way = shop.ways_to_put_back()[0]
  shop.tap(:put_back(way))
  shop.tap(:put_back(way))
  expect shop.shelf.total() == 250
}

test "paying twice takes the coins once, and going back returns them" {
  var shop = after(counted_sample(), [:add(comic), :go_to_pay, :hand_over, :hand_over])
  expect shop.purse.money() == 150 and shop.shelf.total() == 250
  shop.tap(:go_back)
  expect shop == after(counted_sample(), [:add(comic), :go_to_pay])
}

test "going back doesn't undo a grown-up's newer count" {
  var shop = after(counted_sample(), [:add(comic), :go_to_pay, :hand_over])
  shop.change_purse(:count(100, 0))
  shop.tap(:go_back)
  expect shop.purse.money() == 50 and shop.stage is :paid(_)
}

test "a price that turns out too high sends her back to choose, with her basket whole" {
  var shop = after(counted_sample(), [:add(apple), :go_to_pay])
  expect shop.stock(apple, Item { name: "Apple", symbol: :apple, tint: :red, price: 401 }) is none
  expect shop.stage is :choosing and shop.shelf.total() == 401
}

test "what she has chosen can't be removed, or turned into something else" {
  var shop = after(counted_sample(), [:add(apple)])
  expect shop.stock(apple, none) is some(:in_her_basket)
  expect shop.stock(apple, Item { name: "Pear", symbol: :apple, tint: :red, price: 60 })
    is some(:in_her_basket)
  expect shop.stock(apple, Item { name: "Apple", symbol: :ball, tint: :red, price: 60 })
    is some(:in_her_basket)
  expect shop.stock(apple, Item { name: "Apple", symbol: :apple, tint: :green, price: 60 })
    is some(:in_her_basket)
  expect shop == after(counted_sample(), [:add(apple)])
}

test "every cent is in her purse, due as change or spent, and the trip reads back as it's saved" (
  taps: List<Tap>,
) {
  var shop = after(counted_sample(), [:add(comic), :add(4), :go_to_pay]), spent = 0
  for tap in taps {
    if shop.stage is :paid(_) and tap is :empty_basket { spent += shop.shelf.total() }
    shop.tap(tap)
    just_paid = if shop.stage is :paid(_) { shop.shelf.total() } else { 0 }
    expect shop.purse.money() + shop.purse.uncounted_change + spent + just_paid == 400
  }

  expect json.try_decode<Shop>(json.encode(shop)) == shop
}

test "going back after her change was confirmed doesn't make her pay again" {
  var shop = counted_sample()
  shop.change_purse(:count(25, 0))
  for tap in [Tap.add(apple), :go_to_pay, :hand_over] { shop.tap(tap) }
  shop.change_purse(:add_change)
  expect shop.purse.money() == 350 - 60
  for tap in [Tap.go_back, :hand_over] { shop.tap(tap) }
  expect shop.purse.money() + shop.purse.uncounted_change == 350 - 60
}

test "practice money can't be counted, or changed into another currency" {
  var shop = sample.shop()
  shop.change_purse(each(PurseChange.count(100, 9), :currency(:euros)))
  expect shop == sample.shop()
}

test "ending practice a second time doesn't empty her real purse" {
  var shop = counted_sample()
  shop.change_purse(:end_practice)
  expect shop == counted_sample()
}

test "a different price takes her back to choosing, and the same price leaves her where she was" {
  paying = after(counted_sample(), [:add(apple), :go_to_pay])
  expect priced(paying, apple, 60) == paying
  cheaper = priced(paying, apple, 59)
  expect cheaper.stage is :choosing and cheaper.shelf.total() == 59
  expect priced(cheaper, apple, 60) == after(counted_sample(), [:add(apple)])
}

test "it's too late for a different price once she has paid" {
  paid = after(counted_sample(), [:add(apple), :go_to_pay, :hand_over])
  expect priced(paid, apple, 61) == paid
}

test "she can't stay at the counter, or go back to it, with something that's sold out" {
  var shop = sold_out(after(counted_sample(), [:add(apple), :add(comic), :go_to_pay]), comic)
  for tap in [Tap.go_to_pay, :hand_over] { shop.tap(tap) }
  expect shop.stage is :choosing and shop.payment() is none and shop.purse.money() == 400
}

test "going back to usual prices sends her back to choose only if she can no longer pay" {
  (usual, stage) = each((400, Stage.paying), (401, Stage.choosing))
  var shop = after(counted_sample(), [:add(apple)])
  _ = shop.stock(apple, Item { name: "Apple", symbol: :apple, tint: :red, price: usual })
  shop = priced(shop, apple, 60)
  shop.tap(:go_to_pay)
  shop.change_prices(:back_to_usual)
  expect shop.stage == stage and shop.shelf.total() == usual
}

test "a usual price that the cashier enters is no change, so \"Keep it\" replaces it" {
  var shop = finished(priced(after(counted_sample(), [:add(apple)]), apple, 70))
  shop.tap(:add(apple))
  shop = priced(priced(shop, apple, 80), apple, 60)
  shop.change_prices(:keep(apple))
  expect shop.shelf.total() == 70
}

// What she hands over, and her change.
fn given(shop: Shop) -> (Int, Int)? {
  shop.payment().map(payment => (worth(payment.coins), payment.change))
}

test "it's the total that's rounded, and not each price" {
  (count, exact, rounded) = each(
    (1, (100, 1), (100, 0)),
    (2, (200, 2), (200, 0)),
    (3, (300, 3), (300, 5)),
    (4, (396, 0), (395, 0)),
  )
  shop = after(counted_sample(), List.filled(count, Tap.add(chips)))
  expect given(shop) == exact and given(rounding(shop)) == rounded
}

test "a total that would round up to more than she has is too much" {
  (price, paid) = each((397, some(395)), (398, none), (399, none))
  var shop = rounding(priced(after(counted_sample(), [:add(lollipop)]), lollipop, price))
  shop.change_purse(:count(1, 4))
  expect given(shop) == paid.map(amount => (amount, 0))
  expect shop.ways_to_put_back().is_empty() == (paid is not none)
  for tap in [Tap.go_to_pay, :hand_over] { shop.tap(tap) }
  expect shop.purse.money() == 399 - (paid else 0)
}

test "a total that's over her money is too much, though it would round down to it" {
  var shop = rounding(priced(after(counted_sample(), [:add(lollipop)]), lollipop, each(401, 402)))
  shop.tap(:go_to_pay)
  expect shop.stage is :choosing and shop.payment() is none and shop.ways_to_put_back().size == 1
}

// A plain model of a till that rounds. A last digit of 1, 2, 6 or 7 goes down to a multiple of 5,
// and 3, 4, 8 or 9 goes up. A total of just 1 or 2 cents stays as it is.
fn at_the_till(total: Int) -> Int {
  if total is 1 | 2 { return total }
  step = if total % 10 is 1 | 2 | 6 | 7 { -1 } else { 1 }
  var cash = total
  while cash % 5 != 0 { cash += step }
  cash
}

test "at every price, she either has coins for the till's amount, or is offered a card" {
  var start = after(counted_sample(), [:add(lollipop)])
  start.change_purse(:count(1, each(0..=5)))
  money = start.purse.money()
  for price in 1..=money + 3 {
    exact = priced(start, lollipop, price)
    is_too_much = max(price, at_the_till(price)) > money
    expect exact.payment() == paying.pay(start.purse.coins, price)
    expect rounding(exact).payment()
      == if is_too_much { none } else { paying.pay(start.purse.coins, at_the_till(price)) }
    expect rounding(exact).ways_to_put_back().size == if is_too_much { 1 } else { 0 }
  }
}

// Prices of a few cents often leave a total that's just at the edge.
type Pennies = Int where 1 <= it <= 12

test "where the store rounds cash, each card is enough, and has nothing that she could have kept" (
  things: [(Pennies, Spot); 4],
  money: Pennies,
) {
  var shop = rounding(with_coins([(1, money)]))
  for at, (price, count) in things {
    shop = priced(shop, at, price)
    for _ in 0..count { shop.tap(:add(at)) }
  }

  total = shop.shelf.total()
  ways = shop.ways_to_put_back()
  expect ways.is_empty() == (max(total, at_the_till(total)) <= money)
  for way in ways {
    rest = total - worth(way)
    expect max(rest, at_the_till(rest)) <= money
    for pile in way.filter(it => it.count > 0) {
      expect max(rest + pile.value, at_the_till(rest + pile.value)) > money
    }
  }

  // If putting back one kind of thing is enough, that's offered alone.
  for at, (price, count) in things {
    rest = total - price * count
    if not ways.is_empty() and max(rest, at_the_till(rest)) <= money {
      expect ways.any(way => way[at].count == piles.count_all(way))
    }
  }
}

// With few places and prices, one step often undoes or repeats another.
type Spot = Int where 0 <= it <= 2

type Step =
  | add(Spot)
  | first_card
  | pay
  | go_back
  | empty
  | say(Spot, Spot, Bool)
  | save(Spot, Spot)
  | keep(Spot)
  | forget(Spot)
  | back_to_usual

// A plain model of one thing, by the rules under "Today's prices" in README.md. `today` is what it
// costs now, and `asked` is the price that the setup has a question about.
data Tag { usual: Int, today: Int, is_sold_out: Bool = false, asked: Int? = none }

test "prices and questions follow a plain model, and the trip reads back as it's saved" (
  steps: List<Step>,
) {
  prices: [Price; 3] = [60, 35, 125]
  var shop = counted_sample(), tags = prices.map(price => Tag { usual: price, today: price })
  for step in steps {
    is_paid = shop.stage is :paid(_)
    match step {
      :add(at) => shop.tap(:add(at))
      :first_card => if shop.ways_to_put_back().first() is some(way) { shop.tap(:put_back(way)) }
      :pay => for tap in [Tap.go_to_pay, :hand_over] { shop.tap(tap) }
      :go_back => shop.tap(:go_back)
      :empty => {
        shop.tap(:empty_basket)
        for edit tag in tags {
          asked = if tag.today != tag.usual { some(tag.today) } else { tag.asked }
          if is_paid { tag = Tag { usual: tag.usual, today: tag.usual, asked } }
        }
      }
      :say(at, which, is_sold_out) => {
        shop.correct(
          Map.of([Int(at)], it => (it, Correction { price: prices[which], is_sold_out }))
        )
        if not is_paid {
          tags[at] = Tag { ..tags[at], today: prices[which], is_sold_out }
        }
      }
      :save(at, which) => {
        usual = shop.shelf.places[at].item else panic("the sample shelf is full")
        expect shop.stock(at, Item { ..usual, price: prices[which] }) is none
        tags[at] = Tag { usual: prices[which], today: prices[which] }
      }
      :keep(at) => {
        shop.change_prices(:keep(at))
        tag = copy tags[at]
        if tag.asked is some(price) {
          today = if tag.today == tag.usual { price } else { tag.today }
          tags[at] = Tag { usual: price, today, is_sold_out: tag.is_sold_out }
        }
      }
      :forget(at) => {
        shop.change_prices(:forget(at))
        tags[at].asked = none
      }
      :back_to_usual => {
        shop.change_prices(:back_to_usual)
        for edit tag in tags { tag = Tag { ..tag, today: tag.usual, is_sold_out: false } }
      }
    }

    var total = 0
    for at, tag in tags {
      place = shop.shelf.places[at]
      expect place.item?.price == tag.usual and place.item_today()?.price == tag.today
      expect place.is_changed() == (tag.is_sold_out or tag.today != tag.usual)
      expect place.price_to_check == tag.asked
      if not tag.is_sold_out { total += place.chosen * tag.today }
    }

    expect shop.shelf.total() == total
    expect json.try_decode<Shop>(json.encode(shop)) == shop
  }
}
