// The trip as it stands. It's saved at every change, so a reload never costs her the basket.
import storage
import ./item { Item }
import ./sample
import ./shelf { Position }
import ./shop { PurseChange, Tap }

const settling_time = 600ms

live saved = storage.slot("picture-basket", sample.shop(), area: :unsent)

pub live now = @saved.value
pub live is_unreadable = @saved.is_unreadable
pub live places = @now.shelf.places
pub live currency = @now.purse.currency
pub live things = @now.shelf.chosen_things()
pub live total = @now.shelf.total()
pub live money = @now.purse.money()

pub fn tap(what: Tap) {
  if settle.running { settle() } else { @saved.change(it => it.tap(what)) }
}

// For a tap that changes what's under her finger. Others are ignored until she pauses, so that a
// run of taps can't land on something that she hasn't seen yet.
pub fn move_on(what: Tap) {
  tap(what)
  settle()
}

action settle() {
  restart if running

  await sleep(settling_time)
}

// Returns false if it's refused because the thing is in her basket.
pub fn stock(at: Position, item: Item?) -> Bool { @saved.change(it => it.stock(at, item)) }

pub fn change_purse(change: PurseChange) { @saved.change(it => it.change_purse(change)) }
