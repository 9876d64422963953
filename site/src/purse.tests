fn counts(purse: Purse) -> List<Int> { purse.coins.map(pile => Int(pile.count)) }

fn spend(edit purse: Purse, price: Int) {
  purse.spend(paying.pay(purse.coins, price) else panic("the test's purse is too small"))
}

test "change can't be spent until it has been counted in, which happens once" {
  var purse = Purse(:dollars)
  purse.set_count(100, 2)
  spend(edit purse, 65)
  expect purse.money() == 100 and purse.uncounted_change == 35
  purse.add_likely_change()
  purse.add_likely_change()
  expect counts(purse) == [0, 0, 1, 1, 1, 0, 0, 0] and purse.uncounted_change == 0
}

test "change that the purse can't hold stays uncounted" {
  var purse = Purse(:dollars)
  purse.set_count(100, 1)
  spend(edit purse, 99)
  purse.set_count(1, 99)
  purse.add_likely_change()
  expect purse.money() == 99 and purse.uncounted_change == 1
}

test "a coin of another currency isn't taken" {
  var purse = Purse(:pounds)
  purse.set_count(25, 3)
  expect purse.money() == 0
}

type UpToTwenty = Int where 1 <= it <= 2000

// The claims say what confirming does when there are coins to confirm, and this that there are.
test "any change can be confirmed, if her purse has room for it" (
  currency: Currency,
  price: UpToTwenty,
) {
  var purse = Purse(currency)
  purse.set_count(2000, 1)
  spend(edit purse, price)
  purse.add_likely_change()
  expect purse.money() == 2000 - price and purse.uncounted_change == 0
}

test "change can fill the last room in her purse" {
  var purse = Purse(:dollars)
  purse.set_count(100, 1)
  spend(edit purse, 99)
  purse.set_count(1, 98)
  purse.add_likely_change()
  expect purse.money() == 99 and purse.uncounted_change == 0
}

test "a count from 0 to 99 is read on any keyboard, and nothing else is" {
  for number in -9..=199 { expect read_count("{number}") == Count.of(number) }
  for typed in [" 12 ", "012", "+12", "١٢", "１２"] { expect read_count(typed) == 12 }
  expect read_count("") == 0 and read_count(" ") == 0
  for typed in ["abc", "1.5", "1,0", "1 2", "1e1", "²", "-", "9".repeat(30)] {
    expect read_count(typed) is none
  }
}
