import random
import ./money { Currency }

fn piles_of(pairs: [(Value, Count)]) -> List<Pile> {
  pairs.map(((value, count)) => Pile { value, count })
}

// How many of each coin are handed over, and the change.
fn paid(purse: [(Value, Count)], price: Int) -> (List<Int>, Int)? {
  payment = try pay(piles_of(purse), price)
  (payment.coins.map(pile => Int(pile.count)), payment.change)
}

test "three dimes pay 30¢ exactly, where starting with the quarter wouldn't" {
  expect paid([(10, 3), (25, 1)], 30) == some(([3, 0], 0))
}

test "of two exact payments, the one with fewer coins wins" {
  expect paid([(5, 5), (10, 2), (25, 1)], 25) == some(([0, 0, 1], 0))
}

test "without the exact money, she hands over the least that covers it" {
  expect paid([(10, 1), (25, 3), (100, 1)], 70) == some(([0, 3, 0], 5))
  expect paid([(1, 4), (500, 1)], 5) == some(([0, 1], 495))
}

test "she can spend her last cent, and no more" {
  expect paid([(1, 2), (25, 1)], 27) == some(([2, 1], 0))
  expect paid([(1, 2), (25, 1)], 28) is none
  expect paid([], 1) is none
}

test "change is counted out from the largest coin down" {
  expect likely_change([1, 5, 10, 25], 68) == piles_of([(1, 3), (5, 1), (10, 1), (25, 2)])
  expect likely_change([5, 10], 3) is none
}

// A slow model. For each sum up to all that's in the purse, it has the fewest coins that make it.
fn fewest_coins(purse: [Pile]) -> List<Int?> {
  var fewest: List<Int?> = [0]
  for pile in purse {
    before = copy fewest
    fewest.grow_by(pile.value * pile.count, none)
    for sum, way in before {
      coins = way else continue
      for count in 1..=pile.count {
        edit best = fewest[sum + count * pile.value]
        best = min(best else Int.max_value(), coins + count)
      }
    }
  }

  fewest
}

// The least sum that covers the price, and how many coins it takes.
fn best_handful(fewest: [Int?], price: Int) -> (Int, Int)? {
  for sum in price..fewest.size {
    if fewest[sum] is some(coins) { return (sum, coins) }
  }

  none
}

fn handful(purse: [Pile], price: Int) -> (Int, Int)? {
  pay(purse, price).map(payment => (worth(payment.coins), count_all(payment.coins)))
}

type Few = Int where 0 <= it <= 7
type SmallPrice = Int where 0 <= it <= 3000

// A none is a coin that she has none of, since it's the gaps in a purse that make paying hard.
test "no handful is nearer the price, or as near with fewer coins" (
  currency: Currency,
  counts: [Few?; 11],
  prices: [SmallPrice; 8],
) {
  set_time_limit(120s)
  values = currency.values()
  purse = List.filled_by(values.size, i => Pile { value: values[i], count: counts[i] else 0 })
  fewest = fewest_coins(purse)
  for price in prices { expect handful(purse, price) == best_handful(fewest, price) }
}

// Generated numbers lean toward small ones, so this draws its own from a seed.
test "nor with up to 99 of each coin, at prices up to all that she has" (
  currency: Currency,
  seed: u32,
) {
  set_time_limit(120s)
  var dice = random.new(seed), purse = List<Pile>()
  for value in currency.values() {
    counts = [0, 0, dice.below(8), dice.below(100), 99]
    purse.push(Pile { value, count: counts[dice.below(counts.size)] })
  }

  fewest = fewest_coins(purse)
  for limit in [100, 1000, 10_000, fewest.size] {
    for _ in 0..10 {
      price = dice.below(limit)
      expect handful(purse, price) == best_handful(fewest, price)
    }
  }
}

// This is where `cover` leans hardest on its shortcut, since the small coins could stand in for any
// number of the large ones.
test "nor with 99 of one coin and some of a larger one, at each price where the answer changes" {
  set_time_limit(120s)
  values = Currency.all[each(0..Currency.all.size)].values()
  count = each(1, 2, 3, 4, 9, 99)
  for i, small in values {
    for large in values[i + 1..] {
      purse = piles_of([(small, 99), (large, count)])
      fewest = fewest_coins(purse)
      for sum, coins in fewest {
        if coins is none { continue }
        for price in [sum, sum + 1] { expect handful(purse, price) == best_handful(fewest, price) }
      }
    }
  }
}

test "nor with the fullest purse" {
  set_time_limit(120s)
  values = Currency.all[each(0..Currency.all.size)].values()
  purse = values.map(value => Pile { value, count: 99 })
  fewest = fewest_coins(purse)
  for step in 0..fewest.size by 1999 {
    for price in [step, fewest.size - step] {
      expect handful(purse, price) == best_handful(fewest, price)
    }
  }
}

test "the fullest purse pays a large price exactly" {
  purse = Currency.euros.values().map(value => Pile { value, count: 99 })
  expect pay(purse, 300_123)?.change == 0
}
