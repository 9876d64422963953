// Which coins to hand over, and which might come back. A note counts as a coin here, and piles go
// from the smallest coin to the largest.
import ./piles { Count, Pile, Value, count_all, is_part_of, worth }

// How many coins she may be asked for, even if fewer would cover the price.
const handful = 5

pub data Payment { coins: List<Pile>, change: Int }

// She may give a handful, or if no handful is enough, as few coins as are. Within that allowance,
// she pays as near to the price as she can, and then with the fewest coins.
pub fn pay(purse: [Pile], price: Int) -> Payment? {
  require price >= 0
  claim (result is none) == (price > worth(purse))
  claim if result is some(payment) {
    is_part_of(payment.coins, purse)
      and payment.change >= 0
      and worth(payment.coins) == price + payment.change
  }

  if price > worth(purse) { return none }
  var allowance = handful
  while worth_of_largest(purse, allowance) < price { allowance += 1 }
  coins = nearest(purse, price, allowance)
  Payment { change: worth(coins) - price, coins }
}

// The most that so many of her coins can come to.
fn worth_of_largest(purse: [Pile], allowance: Int) -> Int {
  largest = purse.last() else return 0
  count = min(largest.count, allowance)
  count * largest.value + worth_of_largest(purse[..purse.size - 1], allowance - count)
}

// Taking as many of the largest coin as will go isn't always best, since three dimes make 30¢ and a
// quarter can't. So this tries every number of it that leaves a sum which the smaller coins can
// reach. Few do, as an allowance of more than a handful is only just enough. A tie goes to the
// larger coin.
fn nearest(purse: [Pile], price: Int, allowance: Int) -> List<Pile> {
  largest = purse.last() else return []
  smaller = purse[..purse.size - 1]
  var best: List<Pile>? = none
  for count in 0..=min(min(largest.count, allowance), price.ceil_div(largest.value)) {
    rest = max(0, price - count * largest.value)
    if rest > worth_of_largest(smaller, allowance - count) { continue }
    var coins = nearest(smaller, rest, allowance - count)
    coins.push(Pile { value: largest.value, count })
    if best is some(other) and is_better(other, coins) { continue }
    best = coins
  }

  best else panic("her largest coins reach the price")
}

fn is_better(coins: [Pile], other: [Pile]) -> Bool {
  (worth(coins), count_all(coins)) < (worth(other), count_all(other))
}

// The change as a cashier would most likely count it out, from the largest coin down, with a till
// that has plenty of each.
pub fn likely_change(values: [Value], change: Int) -> List<Pile>? {
  require change >= 0
  claim if result is some(coins) {
    worth(coins) == change
      and coins.size == values.size
      and every i in 0..values.size { coins[i].value == values[i] }
  }

  value = values.last() else return if change == 0 { some(List<Pile>()) } else { none }
  count = if value == 0 { 0 } else { min(change / value, piles.max_count) }
  var coins = try likely_change(values[..values.size - 1], change - count * value)
  coins.push(Pile { value, count })
  coins
}
