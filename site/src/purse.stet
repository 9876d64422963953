// The money that she's carrying.
import json { Json }
import unicode
import ./money { Currency }
import ./paying { Payment }
import ./piles { Count, Pile, is_part_of, splits_into, sum_of, worth }

pub type Purse {
  pub readonly currency: Currency,
  pub readonly coins: List<Pile>,
  // The page can't know which coins a cashier gave back. So change isn't spent, or drawn as hers,
  // until a grown-up has looked at it.
  pub readonly uncounted_change: Int = 0,
  // Nobody has counted practice money, so it mustn't be shown as hers.
  pub readonly is_practice: Bool = false,
}
  claim @coins.map(pile => pile.value) == @currency.values()
  claim @uncounted_change >= 0

pub Purse is Json

pub fn Purse.new(currency: Currency) -> Purse {
  Purse { currency, coins: currency.values().map(value => Pile { value, count: 0 }) }
}

pub fn Purse.for_practice(self) -> Purse { Purse { ..self, is_practice: true } }

// Change that nobody has counted isn't part of it.
pub fn Purse.money(self) -> Int {
  claim result == sum_of(@coins)

  worth(@coins)
}

// Her coins, and the change that she's due.
pub spec fn Purse.all_she_has(self) -> Int { sum_of(@coins) + @uncounted_change }

pub fn Purse.set_count(edit self, value: Int, count: Count) {
  at = @coins.find_where(pile => pile.value == value) else return
  @coins[at].count = count
}

// Reads a count as a person types it, in the digits of any keyboard. A blank is none of that coin.
pub fn read_count(typed: Str) -> Count? {
  var plain = ""
  for letter in unicode.trim(typed).chars {
    plain.add(if unicode.digit_value(letter) is some(digit) { "{digit}" } else { "{letter}" })
  }

  if plain.is_empty() { 0 } else { Count.of(try plain.to_int()) }
}

// This is `before` without the payment's coins, and with its change due to her.
pub spec fn Purse.is_left_from(self, before: Purse, payment: Payment) -> Bool {
  @currency == before.currency
    and @uncounted_change == before.uncounted_change + payment.change
    and splits_into(before.coins, @coins, payment.coins)
}

pub fn Purse.spend(edit self, payment: Payment) {
  proved require is_part_of(payment.coins, @coins) and payment.change >= 0
  claim @is_left_from(old self, payment)
  claim sum_of(@coins) == sum_of(old @coins) - sum_of(payment.coins)

  @coins = List.filled_by(@coins.size, i => {
    Pile { value: @coins[i].value, count: @coins[i].count - payment.coins[i].count }
  })

  @uncounted_change += payment.change
}

// The coins that her change probably came in. It's none if the purse couldn't hold them.
pub fn Purse.likely_change(self) -> List<Pile>? {
  claim if result is some(drawn) {
    sum_of(drawn) == @uncounted_change
      and drawn.size == @coins.size
      and every i in 0..@coins.size { drawn[i].value == @coins[i].value }
  }

  change = try paying.likely_change(@currency.values(), @uncounted_change)
  for i, pile in change {
    if @coins[i].count + pile.count > piles.max_count { return none }
  }

  change
}

pub fn Purse.add_likely_change(edit self) {
  claim @all_she_has() == (old self).all_she_has()

  change = @likely_change() else return
  @coins = List.filled_by(@coins.size, i => {
    Pile { value: @coins[i].value, count: @coins[i].count + change[i].count }
  })

  proof piles.parts_add_up(@coins, old @coins, change)
  @uncounted_change = 0
}

pub fn Purse.forget_change(edit self) { @uncounted_change = 0 }
