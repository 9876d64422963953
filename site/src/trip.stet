// The trip as it stands. It's saved at every change, so a reload never costs her the basket.
// Other tabs share the save, so each change begins by catching up with them.
import storage
import ./item { Item }
import ./sample
import ./shelf { Correction, Position, Refusal }
import ./shop { PriceChange, PurseChange, Shop, Tap }

live saved = storage.slot("picture-basket", sample.shop(), area: :unsent, shows_notice: false)

pub live is_unreadable = @saved.is_unreadable
pub live is_unsaved = @saved.has_failed

// The sample stands in for a save that can't be read, but its coins mustn't pass for hers.
pub live now = @saved.found.map(it => it.resumed())
  else if @is_unreadable { sample.shop_without_money() } else { sample.shop() }

pub live places = @now.shelf.places
pub live currency = @now.purse.currency
pub live is_practice = @now.purse.is_practice
pub live things = @now.shelf.chosen_things()
pub live has_sold_out = @now.shelf.has_sold_out()
pub live has_prices_to_check = @places.any(place => place.price_to_check is not none)
pub live total = @now.shelf.total()
pub live bar_total = @now.bar_total()
pub live is_too_much = @now.is_too_much()
pub live is_too_much_only_in_cash = @now.is_too_much_only_in_cash()
pub live money = @now.purse.money()

// The part of the trip that someone was going by when they asked for a change. If the screen had
// missed another tab's change to that part, theirs is dropped.
pub type Basis = whole_trip | shelf | purse | nothing

pub type Freshness = was_current | was_stale
pub type Outcome = changed | unchanged | dropped

// A tab that's asleep doesn't hear of other tabs' changes, and mustn't wake up asking for old
// coins.
task catch_up_on_waking {
  loop {
    await Window.wait_for(["visibilitychange"])
    catch_up(:nothing)
  }
}

// Rereads the save, which puts the newest trip on the screen, and says how that part of it stood.
pub fn catch_up(basis: Basis) -> ignorable Freshness {
  shown = copy @now
  @saved.read_again()
  is_same = match basis {
    :whole_trip => @now == shown
    :shelf => @now.shelf == shown.shelf
    :purse => @now.purse == shown.purse
    :nothing => true
  }

  if is_same { :was_current } else { :was_stale }
}

// Changes the newest trip and saves it, unless `change` fails. The slot's own `change` wouldn't do,
// since after a lost save it would start from the sample's coins.
fn update<E>(basis: Basis, change: fn(edit Shop) fails E) -> ignorable Outcome fails E {
  if catch_up(basis) is :was_stale { return :dropped }
  var next = copy @now
  change(edit next)
  outcome: Outcome = if next == @now { :unchanged } else { :changed }
  @saved.set(next)
  outcome
}

// Her screens reach this through her_taps.stet.
pub fn tap(what: Tap) -> Outcome { update(:whole_trip, it => it.tap(what)) }

pub fn correct(corrections: Map<Int, Correction>) -> Outcome {
  update(:shelf, it => it.correct(corrections))
}

pub fn change_prices(change: PriceChange) { update(:shelf, it => it.change_prices(change)) }

pub fn change_purse(change: PurseChange) { update(:purse, it => it.change_purse(change)) }

// The switch means the same whatever the trip.
pub fn set_rounding(is_on: Bool) { update(:nothing, it => it.set_rounding(is_on)) }

// The editor gives a whole thing, and the newest trip refuses one that doesn't suit it.
pub fn stock(at: Position, item: Item?) -> Refusal? {
  _ = update(:nothing, it => {
    if it.stock(at, item) is some(refusal) { fail refusal }
  }) catch refusal {
    return refusal
  }

  none
}
