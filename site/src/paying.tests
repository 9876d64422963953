import ./money { Currency }

fn piles_of(pairs: [(Value, Count)]) -> List<Pile> {
  pairs.map(((value, count)) => Pile { value, count })
}

// How many of each coin are handed over, and the change.
fn paid(purse: [(Value, Count)], price: Int) -> (List<Int>, Int)? {
  payment = try pay(piles_of(purse), price)
  (payment.coins.map(pile => Int(pile.count)), payment.change)
}

test "three dimes pay 30¢ exactly, where starting with the quarter wouldn't" {
  expect paid([(10, 3), (25, 1)], 30) == some(([3, 0], 0))
}

test "of two exact payments, the one with fewer coins wins" {
  expect paid([(5, 5), (10, 2), (25, 1)], 25) == some(([0, 0, 1], 0))
}

test "without the exact money, she hands over the least that covers it" {
  expect paid([(10, 1), (25, 3), (100, 1)], 70) == some(([0, 3, 0], 5))
  expect paid([(1, 4), (500, 1)], 5) == some(([0, 1], 495))
}

test "she can spend her last cent, and no more" {
  expect paid([(1, 2), (25, 1)], 27) == some(([2, 1], 0))
  expect paid([(1, 2), (25, 1)], 28) is none
  expect paid([], 1) is none
}

test "change is counted out from the largest coin down" {
  expect likely_change([1, 5, 10, 25], 68) == piles_of([(1, 3), (5, 1), (10, 1), (25, 2)])
  expect likely_change([5, 10], 3) is none
}

// A slow model: every sum that the purse can make, with the fewest coins that make it.
fn every_sum(purse: [Pile]) -> Map<Int, Int> {
  var fewest = Map<Int, Int>()
  fewest[0] = 0
  for pile in purse {
    for sum, coins in copy fewest {
      for count in 1..=pile.count {
        edit best = fewest.get_or_insert(sum + count * pile.value, coins + count)
        best = min(best, coins + count)
      }
    }
  }

  fewest
}

type Few = Int where 0 <= it <= 7
type SmallPrice = Int where 0 <= it <= 3000

// A none is a coin that she has none of, since it's the gaps in a purse that make paying hard.
test "no handful is nearer the price, or as near with fewer coins" (
  currency: Currency,
  counts: [Few?; 11],
  prices: [SmallPrice; 8],
) {
  set_time_limit(120s)
  values = currency.values()
  purse = List.filled_by(values.size, i => Pile { value: values[i], count: counts[i] else 0 })
  handfuls = every_sum(purse).map((sum, coins) => (sum, coins))
  for price in prices {
    found = pay(purse, price).map(payment => (worth(payment.coins), count_all(payment.coins)))
    expect found == handfuls.filter(((sum, _)) => sum >= price).min()
  }
}

test "the fullest purse pays a large price exactly" {
  purse = Currency.euros.values().map(value => Pile { value, count: 99 })
  expect pay(purse, 300_123)?.change == 0
}
