// A shopping trip. It changes in just three ways: by one of her taps, by a grown-up's change, or by
// what the cashier says.
import json { Json }
import ./item { Item }
import ./money { Currency, round_to_five, rounded_by_last_digit }
import ./paying { Payment }
import ./piles { Count, Pile, is_part_of, splits_into, sum_of, worth }
import ./purse { Purse }
import ./putting_back { is_just_enough, keeps_if_affordable }
import ./shelf { Correction, Place, Position, Refusal, Shelf, Today, max_chosen, place_count }

// `purse_before` lets her take back a mistaken "I paid". It's none once a grown-up has changed the
// purse, which settles the payment: their count is the newer one, and mustn't be undone.
// `change` is none if it was practice money, and practice has ended since.
pub data Receipt { currency: Currency, change: Size?, purse_before: Purse? }
pub type Stage = choosing | paying | paid(Receipt)
pub Stage is Json

pub type Tap =
  | add(Position)
  | take_out(Position)
  | put_back(List<Pile>)
  | go_to_pay
  | hand_over
  | go_back
  | empty_basket

pub type PurseChange =
  | count(value: Int, count: Count)
  | currency(Currency)
  | add_change
  | forget_change
  | end_practice

pub type PriceChange = keep(Position) | forget(Position) | back_to_usual

pub type Shop {
  pub readonly shelf: Shelf,
  pub readonly purse: Purse,
  pub readonly stage: Stage,
  // It isn't part of the purse, since it has to outlast a new one, and "Not paid yet".
  pub readonly rounds_cash: Bool = false,
}
  // "Not paid yet" can't swap her real purse for a practice one, or the other way round.
  claim if @stage is :paid(receipt) and receipt.purse_before is some(before) {
    before.is_practice == @purse.is_practice
  }

  // She's never at the counter, or done, with something that's sold out.
  claim @stage is :choosing or not @shelf.has_sold_out()

pub Shop is Json

pub fn Shop.new(take shelf: Shelf, take purse: Purse) -> Shop {
  Shop { shelf, purse, stage: :choosing }
}

spec fn Shop.chosen(self, at: Int) -> Int { @shelf.places[at].chosen }

// What the store wants for a basket of this total. It has no idea what's in her purse.
spec fn Shop.till_asks(self, total: Int) -> Int {
  if @rounds_cash { rounded_by_last_digit(total) } else { total }
}

// A total is too much if either it or what the till asks for it is more than this purse has.
spec fn Shop.can_afford(self, total: Int, purse: Purse) -> Bool {
  total <= sum_of(purse.coins) and @till_asks(total) <= sum_of(purse.coins)
}

// Nothing has to go back: her basket isn't too much for this purse, and none of it is sold out.
spec fn Shop.can_keep_all(self, purse: Purse) -> Bool {
  @can_afford(sum_of(@shelf.basket()), purse) and not @shelf.has_sold_out()
}

// The largest exact total that isn't too much. With 99 cents that's 97, if the store rounds cash.
fn Shop.budget(self) -> Int {
  claim result >= 0
  claim every total: Int {
    if total >= 0 { (total <= result) == @can_afford(total, @purse) }
  }

  money = @purse.money()
  if not @rounds_cash or round_to_five(money) <= money { return money }

  // Spending it all would round up past what she has. So the till can ask for no more than the
  // multiple of 5 below it, and a total still rounds down to that from 2 cents above.
  most_in_cash = money / 5 * 5
  most_in_cash + 2
}

pub fn Shop.is_too_much(self) -> Bool {
  claim result == not @can_afford(sum_of(@shelf.basket()), @purse)

  @shelf.total() > @budget()
}

// She has enough for the exact total, but the till would round it up past her money.
pub fn Shop.is_too_much_only_in_cash(self) -> Bool {
  spec exact = sum_of(@shelf.basket())
  claim result == (exact <= sum_of(@purse.coins) < @till_asks(exact))

  @is_too_much() and @shelf.total() <= @purse.money()
}

// The total that her bar sets against her money. It's exact, unless only the cash total is too
// much.
pub fn Shop.bar_total(self) -> Int {
  spec exact = sum_of(@shelf.basket())
  claim result
    == if exact <= sum_of(@purse.coins) < @till_asks(exact) { @till_asks(exact) } else { exact }

  // So the bar spills just when her basket is too much.
  claim (result > sum_of(@purse.coins)) == @is_too_much()

  if @is_too_much_only_in_cash() { @cash_total() } else { @shelf.total() }
}

pub fn Shop.ways_to_put_back(self) -> List<List<Pile>> {
  // No card leaves her short at the till.
  claim every way in result {
    @till_asks(sum_of(@shelf.basket()) - sum_of(way)) <= sum_of(@purse.coins)
  }

  claim every way in result { is_just_enough(way, @shelf.basket(), @budget()) }
  claim result.is_empty() == @can_keep_all(@purse)
  claim every way in result { result.count(other => other == way) == 1 }
  claim if not @can_keep_all(@purse) {
    every at in 0..place_count {
      any way in result { keeps_if_affordable(way, @shelf.basket(), @budget(), at) }
    }
  }

  // Every card has all that's sold out. If the rest isn't too much, that's the only card.
  claim every way in result {
    every at, place in @shelf.places {
      if place.today.is_sold_out {
        way[at].count == place.chosen
      } else if not @is_too_much() {
        way[at].count == 0
      }
    }
  }

  putting_back.ways(@shelf.basket(), @budget())
}

// What she pays for her basket.
pub fn Shop.cash_total(self) -> Int {
  claim result == @till_asks(sum_of(@shelf.basket()))

  // However many things she has, rounding moves the total by 2 cents at most, and never makes it
  // free.
  claim -2 <= result - sum_of(@shelf.basket()) <= 2
  claim if sum_of(@shelf.basket()) > 0 { result > 0 }

  if @rounds_cash { round_to_five(@shelf.total()) } else { @shelf.total() }
}

// Whether there's a payment. Picking its coins can take a second, so this doesn't.
fn Shop.can_pay(self) -> Bool {
  @shelf.total() > 0 and not @is_too_much() and not @shelf.has_sold_out()
}

pub fn Shop.payment(self) -> Payment? {
  claim (result is not none) == (@shelf.total() > 0 and @can_keep_all(@purse))
  claim if result is some(payment) {
    is_part_of(payment.coins, @purse.coins)
      and payment.change >= 0
      and worth(payment.coins) == @cash_total() + payment.change
  }

  // Once nothing has to go back, she can pay, unless her basket is empty.
  claim if result is none and @can_keep_all(@purse) {
    every place in @shelf.places { place.chosen == 0 }
  }

  // She's never shown coins that the till would turn down.
  claim if result is some(payment) { sum_of(payment.coins) >= @till_asks(sum_of(@shelf.basket())) }

  if not @can_pay() { return none }
  paying.pay(@purse.coins, @cash_total())
}

// How many of the thing at `at` a tap should leave in her basket.
spec fn Shop.chosen_after(self, tap: Tap, at: Int) -> Int {
  match (@stage, tap) {
    (:choosing, :add(_)) if @shelf.places[at].today.is_sold_out => @chosen(at)
    (:choosing, :add(position)) if at == position and @shelf.places[at].item is not none =>
      min(@chosen(at) + 1, max_chosen)
    (:choosing, :take_out(position)) if at == position => max(@chosen(at) - 1, 0)
    (:choosing, :put_back(way)) if @ways_to_put_back().has(way) => @chosen(at) - way[at].count
    (:paid(_), :empty_basket) => 0
    else => @chosen(at)
  }
}

// She's at the counter only if there's something to pay for, none of it is sold out, and this purse
// is enough.
spec fn Shop.stage_with(self, purse: Purse) -> Stage {
  if sum_of(@shelf.basket()) > 0 and @can_keep_all(purse) { :paying } else { :choosing }
}

// Where a tap should take her. Only "I paid" writes a receipt, and no tap alters one.
spec fn Shop.stage_after(self, tap: Tap) -> Stage {
  match (@stage, tap) {
    (:choosing, :go_to_pay) => @stage_with(@purse)
    (:paying, :hand_over) if @payment() is some(shown) =>
      :paid(Receipt { currency: @purse.currency, change: shown.change, purse_before: @purse })
    (:paid(receipt), :go_back) if receipt.purse_before is some(before) => @stage_with(before)
    (:paying, :go_back) | (:paid(_), :empty_basket) => :choosing
    else => @stage
  }
}

// A tap that doesn't belong to the present stage does nothing.
pub fn Shop.tap(edit self, tap: Tap) {
  // No tap moves a picture.
  claim every at in 0..place_count { @shelf.places[at].item == (old @shelf).places[at].item }

  // Today's changes last until she empties her basket, and no longer.
  spec is_ending = old @stage is :paid(_) and tap is :empty_basket
  claim every at, place in (old @shelf).places {
    @shelf.places[at].today == if is_ending { Today {} } else { place.today }
  }

  // Each price that was different then becomes its thing's one question, whether or not she bought
  // it. No other question comes or goes.
  claim every at, place in (old @shelf).places {
    @shelf.places[at].price_to_check
      == if is_ending and place.today.price is not none {
        place.today.price
      } else {
        place.price_to_check
      }
  }

  // Nothing leaves the basket but what she has asked to take out.
  claim every at in 0..place_count {
    (old self).chosen(at) - @chosen(at) <= match tap {
      :take_out(position) => if at == position { 1 } else { 0 }
      :put_back(way) => if at < way.size { way[at].count } else { 0 }
      :empty_basket => if old @stage is :paid(_) { (old self).chosen(at) } else { 0 }
      else => 0
    }
  }

  // Nothing enters it but one of the thing that she tapped.
  claim every at in 0..place_count {
    @chosen(at) - (old self).chosen(at)
      <= if tap is :add(position) and at == position { 1 } else { 0 }
  }

  // And what she asks for does happen.
  claim every at in 0..place_count { @chosen(at) == (old self).chosen_after(tap, at) }

  // She never gives something up, only to find that it's still too much, or still sold out.
  claim if tap is :put_back(_) { identical(self, old self) or @can_keep_all(@purse) }

  // And every way that she's offered does work.
  claim if tap is :put_back(way)
      and old @stage is :choosing
      and (old self).ways_to_put_back().has(way) {
    @can_keep_all(@purse)
  }

  // "I paid" takes out just the coins that she was shown, "Not paid yet" brings back the purse that
  // she had, and no other tap touches it.
  claim match (old @stage, tap) {
    (:paying, :hand_over) if (old self).payment() is some(shown) =>
      @purse.is_left_from(old @purse, shown)
    (:paid(receipt), :go_back) if receipt.purse_before is some(before) => @purse == before
    else => identical(@purse, old @purse)
  }

  // Paying leaves her poorer by the price of her basket in cash, to the cent.
  claim if old @stage is not :paid(_) and @stage is :paid(_) {
    @purse.all_she_has() == (old @purse).all_she_has() - (old self).cash_total()
  }

  // She never pays twice for one basket. If it stops being paid for, either she has emptied it or
  // she has the purse back that she paid from.
  claim if old @stage is :paid(receipt) and @stage is not :paid(_) {
    @shelf.places.all(place => place.chosen == 0) or receipt.purse_before == @purse
  }

  // No tap turns practice money into real money, or the other way round.
  claim @purse.is_practice == (old @purse).is_practice

  claim @stage == (old self).stage_after(tap)
  claim @rounds_cash == old @rounds_cash

  match (copy @stage, tap) {
    (:choosing, :add(at)) => @shelf.add_one(at)
    (:choosing, :take_out(at)) => @shelf.remove_one(at)
    (:choosing, :put_back(way)) => if @ways_to_put_back().has(way) { @shelf.put_back(way) }
    (:choosing, :go_to_pay) => if @can_pay() { @stage = :paying }
    (:paying, :go_back) => @stage = :choosing
    (:paying, :hand_over) => @hand_over()
    (:paid(receipt), :go_back) if receipt.purse_before is some(purse) => {
      @purse = purse
      @stage = :paying
      @leave_counter_if_unable_to_pay()
    }
    (:paid(_), :empty_basket) => {
      @shelf.empty_basket()
      @stage = :choosing
    }
    else => {}
  }
}

// A mistaken "I paid" costs her nothing: she's back at the counter with the very same coins.
pub proof fn paying_can_be_taken_back(at_counter: Shop) {
  require at_counter.stage is :paying and at_counter.payment() is not none
  claim at_counter.tapped(:hand_over).tapped(:go_back) == at_counter
}

// For the claim above, since a claim can't call a function that edits.
fn Shop.tapped(self, tap: Tap) -> Shop {
  var shop = self
  shop.tap(tap)
  shop
}

// She's at the counter only while she can pay. So a change in the setup, "Not paid yet" and opening
// a save all end with this. The rule can't be a claim on Shop, since an older save that breaks it
// would then be unreadable.
fn Shop.leave_counter_if_unable_to_pay(edit self) {
  if @stage is :paying and not @can_pay() { @stage = :choosing }
}

fn Shop.hand_over(edit self) {
  payment = @payment() else return
  @stage =
    :paid(Receipt { currency: @purse.currency, change: payment.change, purse_before: @purse })
  @purse.spend(payment)
}

// The corrections are keyed by position. Once she has paid, it's too late for them.
pub fn Shop.correct(edit self, corrections: Map<Int, Correction>) {
  // Nothing that the cashier enters changes what's in her basket, a usual price or her purse.
  claim every at, place in (old @shelf).places {
    @shelf.places[at] == Place { ..place, today: @shelf.places[at].today }
  }

  claim identical(@purse, old @purse)

  // Each thing is then just as the cashier said, or else as it was.
  claim every at, place in (old @shelf).places {
    if old @stage is not :paid(_)
        and corrections.get(at) is some(said)
        and place.item is some(usual) {
      (@shelf.places[at].today.price else usual.price) == said.price
        and @shelf.places[at].today.is_sold_out == said.is_sold_out
    } else {
      @shelf.places[at] == place
    }
  }

  // No thing is left marked for costing what it usually does.
  claim every place in @shelf.places {
    if place.item is some(usual) { place.today.price != usual.price }
  }

  // If anything has changed, she's the one who decides how to go on.
  claim @stage == if @shelf == old @shelf { old @stage } else { Stage.choosing }
  claim @rounds_cash == old @rounds_cash

  if @stage is :paid(_) { return }
  before = copy @shelf
  @shelf.correct(corrections)
  if @shelf != before { @stage = :choosing }
}

// It's refused if that would take away or disguise something in her basket, or make two things look
// alike.
pub fn Shop.stock(edit self, position: Position, item: Item?) -> Refusal? {
  // Nothing leaves her basket, and no other picture moves. The claim about whole places, below,
  // implies both. They're SPEC.md's own rules, so they stand apart from one that may be reworded.
  claim every at in 0..place_count { @chosen(at) == (old self).chosen(at) }
  claim every at in 0..place_count {
    @shelf.places[at].item
      == if at == position and result is none { item } else { (old @shelf).places[at].item }
  }

  claim if @chosen(position) > 0 and (old @shelf).places[position].item is some(hers) {
    @shelf.places[position].item is some(now) and now.is_same_but_for_price(hers)
  } else {
    result is not some(:in_her_basket)
  }

  // It drops what the store said of that place, and of no other.
  claim every at, place in (old @shelf).places {
    @shelf.places[at]
      == if at == position and result is none {
        Place { item, chosen: place.chosen }
      } else {
        place
      }
  }

  // Two things look alike afterwards only if they did before.
  claim every at in 0..place_count {
    every other in 0..place_count {
      if at != other and @shelf.places[at].item is some(thing) and @shelf.shows(other, thing) {
        (old @shelf).shows(at, thing) and (old @shelf).shows(other, thing)
      }
    }
  }

  // A twin that's named is really there, and a thing that keeps its looks is never refused for one.
  claim if result is some(:twin(twin)) {
    item is some(new)
      and not (old @shelf).shows(position, new)
      and any at in 0..place_count { @shelf.places[at].item == twin and @shelf.shows(at, new) }
  }

  // Her purse stays as it is, and so does the one that "Not paid yet" would bring back.
  claim identical(@purse, old @purse)
  claim @stage
    == if old @stage is :paying and result is none { @stage_with(@purse) } else { old @stage }

  claim @rounds_cash == old @rounds_cash

  if @shelf.stock(position, item) is some(refusal) { return refusal }
  @leave_counter_if_unable_to_pay()
  none
}

pub fn Shop.change_prices(edit self, change: PriceChange) {
  // A price that's kept becomes the usual one. One that's forgotten changes nothing else, and
  // "Back to usual" neither asks a question nor answers one.
  claim every at, place in (old @shelf).places {
    @shelf.places[at] == match change {
      :keep(position)
        if at == position
          and place.item is some(usual)
          and place.price_to_check is some(price) => Place {
            item: Item { ..usual, price },
            chosen: place.chosen,
            today: if place.today.price == price {
              Today { ..place.today, price: none }
            } else {
              place.today
            },
          }
      :forget(position) if at == position => Place { ..place, price_to_check: none }
      :back_to_usual => Place { ..place, today: Today {} }
      else => place
    }
  }

  // No answer undoes what the cashier said today: she pays that price, and what's gone is gone.
  claim if change is not :back_to_usual {
    every at, place in (old @shelf).places {
      @shelf.places[at].today.is_sold_out == place.today.is_sold_out
        and if place.today.price is some(said) { @shelf.places[at].item_today()?.price == said }
    }
  }

  // Whatever the answer, her basket and her purse stay as they are.
  claim every at in 0..place_count { @chosen(at) == (old self).chosen(at) }
  claim identical(@purse, old @purse)
  claim @stage == if old @stage is :paying { @stage_with(@purse) } else { old @stage }
  claim @rounds_cash == old @rounds_cash

  match change {
    :keep(at) => @shelf.keep_price(at)
    :forget(at) => @shelf.forget_price(at)
    :back_to_usual => @shelf.back_to_usual()
  }

  @leave_counter_if_unable_to_pay()
}

pub fn Shop.change_purse(edit self, change: PurseChange) {
  // Even if there's now too little money, it's she who decides what goes back.
  claim identical(@shelf, old @shelf)

  // Confirming her change adds just the coins that were drawn, which come to what was due.
  claim if change is :add_change {
    if (old @purse).likely_change() is some(drawn) {
      splits_into(@purse.coins, (old @purse).coins, drawn)
        and sum_of(drawn) == (old @purse).uncounted_change
        and @purse.uncounted_change == 0
    } else {
      identical(@purse, old @purse)
    }
  }

  // However often it's confirmed, she's never a cent richer or poorer for it.
  claim if change is :add_change { @purse.all_she_has() == (old @purse).all_she_has() }

  claim if change is :forget_change {
    @purse.coins == (old @purse).coins and @purse.uncounted_change == 0
  }

  // A count sets the number of that one coin.
  claim if change is :count(value, count) and not (old @purse).is_practice {
    @purse.uncounted_change == (old @purse).uncounted_change
      and every i, pile in (old @purse).coins {
        @purse.coins.get(i) == if pile.value == value { Pile { ..pile, count } } else { pile }
      }
  }

  // No coins, and no change that's due, are carried into another currency.
  claim @purse.currency == match change {
    :currency(currency) if not (old @purse).is_practice => currency
    else => (old @purse).currency
  }

  claim if change is :currency(currency) and not (old @purse).is_practice {
    if currency == (old @purse).currency {
      identical(@purse, old @purse)
    } else {
      @purse.all_she_has() == 0
    }
  }

  // Only one change ends practice, and none begins it. Real money is never counted into a practice
  // purse, and never emptied for having been one.
  claim @purse.is_practice == ((old @purse).is_practice and change is not :end_practice)
  claim if (old @purse).is_practice and change is :count(_, _) | :currency(_) {
    identical(@purse, old @purse)
  }

  claim if not (old @purse).is_practice and change is :end_practice {
    identical(@purse, old @purse)
  }

  // No practice money becomes hers: not in her purse, as change that's due, or on her receipt.
  spec is_ending_practice = (old @purse).is_practice and change is :end_practice
  claim if is_ending_practice { @purse.all_she_has() == 0 }

  // "Not paid yet" can't undo a grown-up's count, and she can't stay at the counter with too
  // little.
  claim @stage == match old @stage {
    :choosing => Stage.choosing
    :paying => @stage_with(@purse)
    :paid(receipt) if is_ending_practice =>
      :paid(Receipt { ..receipt, change: none, purse_before: none })
    :paid(receipt) => :paid(Receipt { ..receipt, purse_before: none })
  }

  // The switch outlasts the end of practice, and a change of currency.
  claim @rounds_cash == old @rounds_cash

  match (change, @purse.is_practice) {
    (:count(value, count), false) => @purse.set_count(value, count)
    (:currency(currency), false) => if currency != @purse.currency { @purse = Purse(currency) }
    (:add_change, _) => @purse.add_likely_change()
    (:forget_change, _) => @purse.forget_change()
    (:end_practice, true) => {
      @purse = Purse(@purse.currency)
      if edit @stage is :paid(receipt) { receipt.change = none }
    }
    else => {}
  }

  if edit @stage is :paid(receipt) { receipt.purse_before = none }
  @leave_counter_if_unable_to_pay()
}

// Unlike a change to her purse, this doesn't settle a payment.
pub fn Shop.set_rounding(edit self, is_on: Bool) {
  claim identical(self, Shop { ..old self, rounds_cash: is_on, stage: @stage })
  claim @stage == if old @stage is :paying { @stage_with(@purse) } else { old @stage }

  @rounds_cash = is_on
  @leave_counter_if_unable_to_pay()
}

// A saved trip, as she finds it. An older page let her go to pay with too little for the till.
pub fn Shop.resumed(take self) -> Shop {
  claim identical(result, Shop { ..self, stage: result.stage })
  claim result.stage == if @stage is :paying { @stage_with(@purse) } else { @stage }

  var shop = self
  shop.leave_counter_if_unable_to_pay()
  shop
}
