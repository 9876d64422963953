import random
import ./money { Currency }
import ./sample

fn piles_of(pairs: [(Value, Count)]) -> List<Pile> {
  pairs.map(((value, count)) => Pile { value, count })
}

// How many of each coin are handed over, and the change.
fn paid(purse: [(Value, Count)], price: Int) -> (List<Int>, Int)? {
  payment = try pay(piles_of(purse), price)
  (payment.coins.map(pile => Int(pile.count)), payment.change)
}

test "three dimes pay 30¢ exactly, where starting with the quarter wouldn't" {
  expect paid([(10, 3), (25, 1)], 30) == some(([3, 0], 0))
}

test "of two exact payments, the one with fewer coins wins" {
  expect paid([(5, 5), (10, 2), (25, 1)], 25) == some(([0, 0, 1], 0))
}

test "without the exact money, she hands over the least that covers it" {
  expect paid([(10, 1), (25, 3), (100, 1)], 70) == some(([0, 3, 0], 5))
  expect paid([(1, 4), (500, 1)], 5) == some(([0, 1], 495))
}

test "she can spend her last cent, and no more" {
  expect paid([(1, 2), (25, 1)], 27) == some(([2, 1], 0))
  expect paid([(1, 2), (25, 1)], 28) is none
  expect paid([], 1) is none
}

test "the sample purse pays with up to five pieces, or with as few as cover the price" {
  purse = sample.shop().purse.coins[..5].map(pile => (pile.value, pile.count))
  expect paid(purse, 99) == some(([0, 0, 0, 0, 1], 1))
  expect paid(purse, 75) == some(([0, 1, 2, 2, 0], 0))
  expect paid(purse, 175) == some(([0, 0, 0, 0, 2], 25))
  expect paid(purse, 374) == some(([0, 1, 2, 2, 3], 1))
}

test "a bill is better than 99 pennies, unless they're all that she has" {
  expect paid([(1, 99), (100, 1)], 99) == some(([0, 1], 1))
  expect paid([(1, 99), (100, 0)], 99) == some(([99, 0], 0))
}

test "five coins are better than change, and six aren't" {
  expect paid([(10, 6), (500, 1)], 50) == some(([5, 0], 0))
  expect paid([(10, 6), (500, 1)], 60) == some(([0, 1], 440))
  expect paid([(20, 3), (50, 1), (100, 1)], 60) == some(([3, 0, 0], 0))
}

test "a tie goes to the larger coin" {
  expect paid([(5, 2), (20, 3), (50, 1)], 60) == some(([2, 0, 1], 0))
}

test "change is counted out from the largest coin down" {
  expect likely_change([1, 5, 10, 25], 68) == piles_of([(1, 3), (5, 1), (10, 1), (25, 2)])
  expect likely_change([5, 10], 3) is none
}

// A slow model. For each sum up to all that's in the purse, it has the fewest coins that make it.
fn fewest_coins(purse: [Pile]) -> List<Int?> {
  var fewest: List<Int?> = [0]
  for pile in purse {
    before = copy fewest
    fewest.grow_by(pile.value * pile.count, none)
    for sum, way in before {
      coins = way else continue
      for count in 1..=pile.count {
        edit best = fewest[sum + count * pile.value]
        best = min(best else Int.max_value(), coins + count)
      }
    }
  }

  fewest
}

// For each price, the fewest coins that cover it, whatever the change.
fn fewest_to_cover(fewest: [Int?]) -> List<Int> {
  var covering = fewest.map(coins => coins else Int.max_value())
  for sum in reverse 1..covering.size { covering[sum - 1] = min(covering[sum - 1], covering[sum]) }
  covering
}

type Model { fewest: List<Int?>, to_cover: List<Int> }

fn Model.new(purse: [Pile]) -> Model {
  fewest = fewest_coins(purse)
  Model { to_cover: fewest_to_cover(fewest), fewest }
}

// The least sum that covers the price within her allowance, and how many coins it takes.
fn Model.best_handful(self, price: Int) -> (Int, Int)? {
  allowance = max(5, try @to_cover.get(price))
  for sum in price..@fewest.size {
    if @fewest[sum] is some(coins) and coins <= allowance { return (sum, coins) }
  }

  none
}

fn given(purse: [Pile], price: Int) -> (Int, Int)? {
  pay(purse, price).map(payment => (worth(payment.coins), count_all(payment.coins)))
}

type Few = Int where 0 <= it <= 7
type SmallPrice = Int where 0 <= it <= 3000

// A none is a coin that she has none of, since it's the gaps in a purse that make paying hard.
test "no handful within her allowance is nearer the price, or as near with fewer coins" (
  currency: Currency,
  counts: [Few?; 11],
  prices: [SmallPrice; 8],
) {
  set_time_limit(120s)
  values = currency.values()
  purse = List.filled_by(values.size, i => Pile { value: values[i], count: counts[i] else 0 })
  model = Model(purse)
  for price in prices { expect given(purse, price) == model.best_handful(price) }
}

// Generated numbers lean toward small ones, so this draws its own from a seed.
test "nor with up to 99 of each coin, at prices up to all that she has" (
  currency: Currency,
  seed: u32,
) {
  set_time_limit(120s)
  var dice = random.new(seed), purse = List<Pile>()
  for value in currency.values() {
    counts = [0, 0, dice.below(8), dice.below(100), 99]
    purse.push(Pile { value, count: counts[dice.below(counts.size)] })
  }

  model = Model(purse)
  for limit in [100, 1000, 10_000, model.fewest.size] {
    for _ in 0..10 {
      price = dice.below(limit)
      expect given(purse, price) == model.best_handful(price)
    }
  }
}

// Here the small coins could stand in for any number of the large ones.
test "nor with 99 of one coin and some of a larger one, at each price where the answer changes" {
  set_time_limit(120s)
  values = Currency.all[each(0..Currency.all.size)].values()
  count = each(1, 2, 3, 4, 9, 99)
  for i, small in values {
    for large in values[i + 1..] {
      purse = piles_of([(small, 99), (large, count)])
      model = Model(purse)
      for sum, coins in model.fewest {
        if coins is none { continue }
        for price in [sum, sum + 1] { expect given(purse, price) == model.best_handful(price) }
      }
    }
  }
}

test "nor with the fullest purse" {
  set_time_limit(120s)
  values = Currency.all[each(0..Currency.all.size)].values()
  purse = values.map(value => Pile { value, count: 99 })
  model = Model(purse)
  for step in 0..model.fewest.size by 1999 {
    for price in [step, model.fewest.size - step] {
      expect given(purse, price) == model.best_handful(price)
    }
  }
}

test "the fullest purse pays a large price with as few pieces as cover it" {
  purse = Currency.euros.values().map(value => Pile { value, count: 99 })

  // That's 99 each of €20 and €10, six €5 notes, and a €2 coin.
  expect given(purse, 300_123) == some((300_200, 205))
}

test "her change is drawn exactly, in the fewest coins, however many that is" {
  values = Currency.all[each(0..Currency.all.size)].values()
  fewest = fewest_coins(values.map(value => Pile { value, count: 9 }))
  for change in 0..=6000 {
    drawn = likely_change(values, change) else panic("any change can be given")
    expect worth(drawn) == change and fewest[change] == count_all(drawn)
  }
}
