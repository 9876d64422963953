// A shopping trip. It changes in just two ways: by one of her taps, or by a grown-up's change.
import json { Json }
import ./item { Item }
import ./money { Currency }
import ./paying { Payment }
import ./piles { Count, Pile, is_part_of, sum_of, worth }
import ./purse { Purse }
import ./putting_back { is_just_enough }
import ./shelf { Position, Shelf, max_chosen, place_count }

// `purse_before` lets her take back a mistaken "I paid". It's none once a grown-up has changed the
// purse, since their count is the newer one.
pub data Receipt { currency: Currency, change: Size, purse_before: Purse? }
pub type Stage = choosing | paying | paid(Receipt)
pub Stage is Json

pub type Tap =
  | add(Position)
  | take_out(Position)
  | put_back(List<Pile>)
  | go_to_pay
  | hand_over
  | go_back
  | empty_basket

pub type PurseChange =
  | count(value: Int, count: Count)
  | currency(Currency)
  | add_change
  | forget_change

pub type Shop { pub readonly shelf: Shelf, pub readonly purse: Purse, pub readonly stage: Stage }
pub Shop is Json

pub fn Shop.new(take shelf: Shelf, take purse: Purse) -> Shop {
  Shop { shelf, purse, stage: :choosing }
}

spec fn Shop.chosen(self, at: Int) -> Int { @shelf.places[at].chosen }

pub fn Shop.ways_to_put_back(self) -> List<List<Pile>> {
  claim every way in result { is_just_enough(way, @shelf.basket(), @purse.money()) }
  claim result.is_empty() == (@shelf.total() <= @purse.money())

  putting_back.ways(@shelf.basket(), @purse.money())
}

pub fn Shop.payment(self) -> Payment? {
  claim (result is not none) == (0 < @shelf.total() <= @purse.money())
  claim if result is some(payment) {
    is_part_of(payment.coins, @purse.coins)
      and payment.change >= 0
      and worth(payment.coins) == @shelf.total() + payment.change
  }

  if @shelf.total() == 0 { none } else { paying.pay(@purse.coins, @shelf.total()) }
}

// How many of the thing at `at` a tap should leave in her basket.
spec fn Shop.chosen_after(self, tap: Tap, at: Int) -> Int {
  match (@stage, tap) {
    (:choosing, :add(position)) if at == position and @shelf.places[at].item is not none =>
      min(@chosen(at) + 1, max_chosen)
    (:choosing, :take_out(position)) if at == position => max(@chosen(at) - 1, 0)
    (:choosing, :put_back(way)) if @ways_to_put_back().has(way) => @chosen(at) - way[at].count
    (:paid(_), :empty_basket) => 0
    else => @chosen(at)
  }
}

// A tap that doesn't belong to the present stage does nothing.
pub fn Shop.tap(edit self, tap: Tap) {
  // No tap moves a picture.
  claim every at in 0..place_count { @shelf.places[at].item == (old @shelf).places[at].item }

  // Nothing leaves the basket but what she has asked to take out.
  claim every at in 0..place_count {
    (old self).chosen(at) - @chosen(at) <= match tap {
      :take_out(position) => if at == position { 1 } else { 0 }
      :put_back(way) => if at < way.size { way[at].count } else { 0 }
      :empty_basket => if old @stage is :paid(_) { (old self).chosen(at) } else { 0 }
      else => 0
    }
  }

  // Nothing enters it but one of the thing that she tapped.
  claim every at in 0..place_count {
    @chosen(at) - (old self).chosen(at)
      <= if tap is :add(position) and at == position { 1 } else { 0 }
  }

  // And what she asks for does happen.
  claim every at in 0..place_count { @chosen(at) == (old self).chosen_after(tap, at) }

  // She never gives something up, only to find that it's still too much.
  claim if tap is :put_back(_) {
    identical(self, old self) or sum_of(@shelf.basket()) <= sum_of(@purse.coins)
  }

  // And every way that she's offered does work.
  claim if tap is :put_back(way)
      and old @stage is :choosing
      and (old self).ways_to_put_back().has(way) {
    sum_of(@shelf.basket()) <= sum_of(@purse.coins)
  }

  match (copy @stage, tap) {
    (:choosing, :add(at)) => @shelf.add_one(at)
    (:choosing, :take_out(at)) => @shelf.remove_one(at)
    (:choosing, :put_back(way)) => if @ways_to_put_back().has(way) { @shelf.put_back(way) }
    (:choosing, :go_to_pay) => @pay_if_able()
    (:paying, :go_back) => @stage = :choosing
    (:paying, :hand_over) => @hand_over()
    (:paid(receipt), :go_back) => {
      if receipt.purse_before is some(purse) { @purse = purse }
      @pay_if_able()
    }
    (:paid(_), :empty_basket) => {
      @shelf.empty_basket()
      @stage = :choosing
    }
    else => {}
  }
}

fn Shop.pay_if_able(edit self) {
  @stage = if @payment() is none { :choosing } else { :paying }
}

fn Shop.hand_over(edit self) {
  payment = @payment() else return
  @stage =
    :paid(Receipt { currency: @purse.currency, change: payment.change, purse_before: @purse })
  @purse.spend(payment)
}

// Returns false if that would take away or disguise something in her basket.
pub fn Shop.stock(edit self, position: Position, item: Item?) -> Bool {
  claim every at in 0..place_count { @chosen(at) == (old self).chosen(at) }
  claim every at in 0..place_count {
    @shelf.places[at].item
      == if at == position and result { item } else { (old @shelf).places[at].item }
  }

  claim if @chosen(position) > 0 and (old @shelf).places[position].item is some(hers) {
    @shelf.places[position].item is some(now) and now.looks_like(hers)
  } else {
    result
  }

  if not @shelf.stock(position, item) { return false }
  if @stage is :paying { @pay_if_able() }
  true
}

pub fn Shop.change_purse(edit self, change: PurseChange) {
  // Even if there's now too little money, it's she who decides what goes back.
  claim identical(@shelf, old @shelf)

  match change {
    :count(value, count) => @purse.set_count(value, count)
    :currency(currency) => if currency != @purse.currency { @purse = Purse(currency) }
    :add_change => @purse.add_likely_change()
    :forget_change => @purse.forget_change()
  }

  if edit @stage is :paid(receipt) { receipt.purse_before = none }
  if @stage is :paying { @pay_if_able() }
}
