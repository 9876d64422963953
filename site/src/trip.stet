// The trip as it stands. It's saved at every change, so a reload never costs her the basket.
import storage
import ./item { Item }
import ./sample
import ./shelf { Correction, Position, Refusal }
import ./shop { PriceChange, PurseChange, Shop, Tap }

const settling_time = 600ms

live saved = storage.slot("picture-basket", sample.shop(), area: :unsent, shows_notice: false)

pub live is_unreadable = @saved.is_unreadable
pub live is_unsaved = @saved.has_failed

// The sample stands in for a save that can't be read, but its coins mustn't pass for hers.
pub live now = @saved.found.map(it => it.resumed())
  else if @is_unreadable { sample.shop_without_money() } else { sample.shop() }

pub live places = @now.shelf.places
pub live currency = @now.purse.currency
pub live is_practice = @now.purse.is_practice
pub live things = @now.shelf.chosen_things()
pub live has_sold_out = @now.shelf.has_sold_out()
pub live has_prices_to_check = @places.any(place => place.price_to_check is not none)
pub live total = @now.shelf.total()
pub live bar_total = @now.bar_total()
pub live is_too_much = @now.is_too_much()
pub live is_too_much_only_in_cash = @now.is_too_much_only_in_cash()
pub live money = @now.purse.money()

// A tab that's asleep doesn't hear of other tabs' changes, and mustn't wake up asking for old
// coins.
task catch_up {
  loop {
    await Window.wait_for(["visibilitychange"])
    @saved.read_again()
  }
}

// Returns whether it changed the trip.
pub fn tap(what: Tap) -> ignorable Bool {
  if not is_tap_taken() { return false }
  shown = copy @now
  var next = copy shown
  next.tap(what)
  @saved.set(next)
  next != shown
}

// A tap means what was on her screen, so if another tab has saved a different trip, she's shown
// that instead.
fn is_tap_taken() -> Bool {
  shown = copy @now
  if newest() == shown and not settle.running { return true }
  settle()
  false
}

// For a tap that changes her screen, and not the trip. Returns whether to act on it.
pub fn look_elsewhere() -> Bool {
  is_taken = is_tap_taken()
  settle()
  is_taken
}

// For a tap that changes what's under her finger.
pub fn move_on(what: Tap) {
  tap(what)
  settle()
}

// Her taps are ignored until she pauses, so that a run of them can't land on something that she
// hasn't seen yet.
pub action settle() {
  restart if running

  await sleep(settling_time)
}

// Returns false, having changed nothing, if the form was drawn from a shelf that's out of date.
pub fn correct(corrections: Map<Int, Correction>) -> Bool {
  settle()
  shown = copy @now.shelf
  var next = newest()
  if next.shelf != shown { return false }
  next.correct(corrections)
  @saved.set(next)
  true
}

pub fn stock(at: Position, item: Item?) -> Refusal? {
  var next = newest()
  if next.stock(at, item) is some(refusal) { return refusal }
  @saved.set(next)
  none
}

// As with a tap, this does nothing to a purse that isn't the one on the screen.
pub fn change_purse(change: PurseChange) {
  shown = copy @now.purse
  var next = newest()
  if next.purse != shown { return }
  next.change_purse(change)
  @saved.set(next)
}

// Nor does this to a shelf that isn't the one on the screen.
pub fn change_prices(change: PriceChange) {
  shown = copy @now.shelf
  var next = newest()
  if next.shelf != shown { return }
  next.change_prices(change)
  @saved.set(next)
}

// The switch means the same whatever the trip, so it's taken even in a tab that's out of date.
pub fn set_rounding(is_on: Bool) {
  var next = newest()
  next.set_rounding(is_on)
  @saved.set(next)
}

// Changes start from this, since the slot's own `change` would start from the sample's coins.
fn newest() -> Shop {
  @saved.read_again()
  @now
}
