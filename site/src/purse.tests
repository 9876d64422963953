fn counts(purse: Purse) -> List<Int> { purse.coins.map(pile => Int(pile.count)) }

fn spend(edit purse: Purse, price: Int) {
  purse.spend(paying.pay(purse.coins, price) else panic("the test's purse is too small"))
}

test "change can't be spent until it has been counted in, which happens once" {
  var purse = Purse(:dollars)
  purse.set_count(100, 2)
  spend(edit purse, 65)
  expect purse.money() == 100 and purse.uncounted_change == 35
  purse.add_likely_change()
  purse.add_likely_change()
  expect counts(purse) == [0, 0, 1, 1, 1, 0, 0, 0] and purse.uncounted_change == 0
}

test "change that the purse can't hold stays uncounted" {
  var purse = Purse(:dollars)
  purse.set_count(100, 1)
  spend(edit purse, 99)
  purse.set_count(1, 99)
  purse.add_likely_change()
  expect purse.money() == 99 and purse.uncounted_change == 1
}

test "a coin of another currency isn't taken" {
  var purse = Purse(:pounds)
  purse.set_count(25, 3)
  expect purse.money() == 0
}
