// Which coins to hand over, and which might come back. A note counts as a coin here.
import ./piles { Count, Pile, Value, count_all, is_part_of, worth }

pub data Payment { coins: List<Pile>, change: Int }

// Pays as near to the price as the purse allows, and then with the fewest coins. The purse's piles
// go from the smallest coin to the largest.
pub fn pay(purse: [Pile], price: Int) -> Payment? {
  require price >= 0
  claim (result is none) == (price > worth(purse))
  claim if result is some(payment) {
    is_part_of(payment.coins, purse)
      and payment.change >= 0
      and worth(payment.coins) == price + payment.change
  }

  if price > worth(purse) { return none }
  coins = cover(purse, price)
  Payment { change: worth(coins) - price, coins }
}

// Taking as many of the largest coin as will go isn't always best, since three dimes make 30¢ and a
// quarter can't. So this tries one and two fewer as well. With fewer still, some of the small coins
// could be swapped for large ones, in each of the currencies that the page knows.
fn cover(purse: [Pile], price: Int) -> List<Pile> {
  proved require 0 <= price <= worth(purse)
  claim is_part_of(result, purse) and worth(result) >= price

  largest = purse.last() else return []
  smaller = purse[..purse.size - 1]
  most = if largest.value == 0 { 0 } else { min(largest.count, price.ceil_div(largest.value)) }

  var best = purse.list()
  for count in max(0, most - 2)..=most {
    rest = max(0, price - count * largest.value)
    if rest > worth(smaller) { continue }
    var coins = cover(smaller, rest)
    coins.push(Pile { value: largest.value, count })
    if (worth(coins), count_all(coins)) <= (worth(best), count_all(best)) { best = coins }
  }

  best
}

// The change as a cashier would most likely count it out, from a till that has plenty of each coin.
pub fn likely_change(values: [Value], change: Int) -> List<Pile>? {
  require change >= 0
  claim if result is some(coins) {
    worth(coins) == change
      and coins.size == values.size
      and every i in 0..values.size { coins[i].value == values[i] }
  }

  till = values.map(value => Pile { value, count: piles.max_count })
  payment = try pay(till, change)
  if payment.change == 0 { payment.coins } else { none }
}
