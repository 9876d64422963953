// Which coins to hand over, and which might come back. A note counts as a coin here, and piles go
// from the smallest coin to the largest.
import ./piles { Count, Pile, Value, count_all, is_part_of, sum_of, worth }

// How many coins she may be asked for, even if fewer would cover the price.
const handful = 5

pub data Payment { coins: List<Pile>, change: Int }

spec fn is_ascending(piles: [Pile]) -> Bool {
  every i in 0..piles.size {
    every j in 0..i { piles[j].value <= piles[i].value }
  }
}

spec fn pieces(coins: [Pile]) -> Int { coins.sum(pile => pile.count) }

// Whether she has these coins, and they're enough.
spec fn can_pay_with(coins: [Pile], purse: [Pile], price: Int) -> Bool {
  is_part_of(coins, purse) and sum_of(coins) >= price
}

spec fn is_allowed(coins: [Pile], purse: [Pile], price: Int, allowance: Int) -> Bool {
  can_pay_with(coins, purse, price) and pieces(coins) <= allowance
}

// Whether `coins` is nearer the price than `other`, or as near and no more to hand over.
spec fn is_as_good(coins: [Pile], other: [Pile]) -> Bool {
  sum_of(coins) < sum_of(other)
    or (sum_of(coins) == sum_of(other) and pieces(coins) <= pieces(other))
}

// She may give a handful, or if no handful is enough, as few coins as are. Within that allowance,
// she pays as near to the price as she can, and then with the fewest coins.
pub fn pay(purse: [Pile], price: Int) -> Payment? {
  require price >= 0
  proved require is_ascending(purse)
  claim (result is none) == (price > worth(purse))
  claim if result is some(payment) {
    is_part_of(payment.coins, purse)
      and payment.change >= 0
      and worth(payment.coins) == price + payment.change
  }

  // It's more than five coins only if there's no way to pay with fewer.
  claim if result is some(payment) {
    every other: List<Pile> {
      if can_pay_with(other, purse, price) { pieces(payment.coins) <= max(5, pieces(other)) }
    }
  }

  // And nothing within that allowance is better.
  claim if result is some(payment) {
    every other: List<Pile> {
      if is_allowed(other, purse, price, max(5, pieces(payment.coins))) {
        is_as_good(payment.coins, other)
      }
    }
  }

  // She never hands over a coin that she could have kept.
  claim if result is some(payment) {
    every pile in payment.coins { pile.count == 0 or pile.value > payment.change }
  }

  if price > worth(purse) { return none }
  var allowance = handful
  while worth(largest_coins(purse, allowance)) < price {
    invariant allowance == handful or every other: List<Pile> {
      if can_pay_with(other, purse, price) { pieces(other) >= allowance }
    }

    prove every other: List<Pile> { is_within_reach(other, purse, allowance) } by {
      none_is_worth_more(other, purse, allowance)
    }

    allowance += 1
  }

  coins = nearest(purse, price, allowance)
  prove every at in 0..coins.size {
    coins[at].count == 0 or coins[at].value > sum_of(coins) - price
  } by {
    none_to_spare(coins, purse, price, at)
  }

  Payment { change: worth(coins) - price, coins }
}

// Taking as many of the largest coin as will go isn't always best, since three dimes make 30¢ and a
// quarter can't. So this tries every number of it that leaves a sum which the smaller coins can
// reach. Few do, as an allowance of more than a handful is only just enough. A tie goes to the
// larger coin.
fn nearest(purse: [Pile], price: Int, allowance: Int) -> List<Pile> {
  proved require is_ascending(purse) and allowance >= 0 and price <= most_from(purse, allowance)
  claim is_allowed(result, purse, price, allowance)
  claim every other: List<Pile> {
    if is_allowed(other, purse, price, allowance) { is_as_good(result, other) }
  }

  if price <= 0 { return largest_coins(purse, 0) }
  largest = purse.last() else return []
  smaller = purse[..purse.size - 1]
  var best = largest_coins(purse, allowance)
  for count in 0..=min(largest.count, allowance) {
    invariant is_allowed(best, purse, price, allowance)
    invariant every other: List<Pile> {
      if is_allowed(other, purse, price, allowance) and other[smaller.size].count < count {
        is_as_good(best, other)
      }
    }

    rest = price - count * largest.value

    // Any payment with this many of the largest coin pays the rest with smaller ones, so the best
    // for the rest gives the best of those payments.
    prove every other: List<Pile> {
      if is_allowed(other, purse, price, allowance) and other[smaller.size].count == count {
        is_allowed(other[..smaller.size], smaller, rest, allowance - count)
          and rest <= most_from(smaller, allowance - count)
      }
    } by {
      if other.size == purse.size {
        none_is_worth_more(other[..smaller.size], smaller, allowance - count)
      }
    }

    if rest > worth(largest_coins(smaller, allowance - count)) { continue }
    var coins = nearest(smaller, rest, allowance - count)
    prove every other: List<Pile> {
      if is_allowed(other, purse, price, allowance) and other[smaller.size].count == count {
        is_as_good(coins, other[..smaller.size])
      }
    }

    coins.push(Pile { value: largest.value, count })
    prove every other: List<Pile> {
      if is_allowed(other, purse, price, allowance) and other[smaller.size].count == count {
        is_as_good(coins, other)
      }
    }

    if (worth(coins), count_all(coins)) <= (worth(best), count_all(best)) { best = coins }
  }

  best
}

// As many coins as she's allowed, from the largest down.
fn largest_coins(purse: [Pile], allowance: Int) -> List<Pile> {
  proved require allowance >= 0
  claim is_part_of(result, purse) and pieces(result) <= allowance
  claim sum_of(result) == most_from(purse, allowance)
  claim if allowance == 0 { sum_of(result) == 0 }

  largest = purse.last() else return []
  count = min(largest.count, allowance)
  var coins = largest_coins(purse[..purse.size - 1], allowance - count)
  coins.push(Pile { value: largest.value, count })
  coins
}

// The change as a cashier would most likely count it out, from the largest coin down, with a till
// that has plenty of each.
pub fn likely_change(values: [Value], change: Int) -> List<Pile>? {
  require change >= 0
  claim if result is some(coins) {
    sum_of(coins) == change
      and coins.size == values.size
      and every i in 0..values.size { coins[i].value == values[i] }
  }

  value = values.last() else return if change == 0 { some(List<Pile>()) } else { none }
  count = if value == 0 { 0 } else { min(change / value, piles.max_count) }
  var coins = try likely_change(values[..values.size - 1], change - count * value)
  coins.push(Pile { value, count })
  coins
}

// What `largest_coins` come to. The two lemmas below show that no other coins come to more.
spec fn most_from(purse: [Pile], allowance: Int) -> Int {
  largest = purse.last() else return 0
  count = min(largest.count, allowance)
  count * largest.value + most_from(purse[..purse.size - 1], allowance - count)
}

spec fn is_within_reach(coins: [Pile], purse: [Pile], allowance: Int) -> Bool {
  not is_part_of(coins, purse)
    or pieces(coins) > allowance
    or sum_of(coins) <= most_from(purse, allowance)
}

proof fn none_is_worth_more(coins: [Pile], purse: [Pile], allowance: Int) {
  require is_ascending(purse)
  claim is_within_reach(coins, purse, allowance)

  if not is_part_of(coins, purse) or pieces(coins) > allowance { return }
  largest = purse.last() else return
  last = purse.size - 1
  most = min(largest.count, allowance)
  none_is_worth_more(coins[..last], purse[..last], allowance - coins[last].count)
  extra_coins_add_at_most(purse[..last], allowance - most, most - coins[last].count, largest.value)
}

proof fn extra_coins_add_at_most(purse: [Pile], allowance: Int, extra: Int, value: Int) {
  require allowance >= 0
    and extra >= 0
    and value >= 0
    and every pile in purse { pile.value <= value }
  claim most_from(purse, allowance + extra) <= most_from(purse, allowance) + extra * value

  largest = purse.last() else return
  few = min(largest.count, allowance)
  many = min(largest.count, allowance + extra)
  extra_coins_add_at_most(purse[..purse.size - 1], allowance - few, extra - (many - few), value)
}

// If she could keep one of the coins, the rest would be a better payment.
proof fn none_to_spare(coins: [Pile], purse: [Pile], price: Int, at: Int) {
  require is_part_of(coins, purse) and 0 <= at < coins.size
  require every other: List<Pile> {
    if is_allowed(other, purse, price, pieces(coins)) { is_as_good(coins, other) }
  }

  claim coins[at].count == 0 or coins[at].value > sum_of(coins) - price

  if coins[at].count == 0 { return }
  rest = coins.with_item_at(at, Pile { ..coins[at], count: coins[at].count - 1 })
  prove is_part_of(rest, purse)
    and pieces(rest) == pieces(coins) - 1
    and sum_of(rest) == sum_of(coins) - coins[at].value
}
