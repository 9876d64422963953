// The trip as it stands. It's saved at every change, so a reload never costs her the basket.
import storage
import ./sample
import ./shop { Tap }

const settling_time = 600ms

live saved = storage.slot("picture-basket", sample.shop(), area: :unsent)

pub live now = @saved.value
pub live places = @now.shelf.places
pub live currency = @now.purse.currency
pub live total = @now.shelf.total()
pub live money = @now.purse.money()

pub fn tap(what: Tap) {
  if not move_on.running { @saved.change(it => it.tap(what)) }
}

// For a tap that changes what's under her finger. Others are ignored for a moment, so that the
// second half of a double tap can't land on something that she hasn't seen yet.
pub action move_on(what: Tap) {
  skip if running

  @saved.change(it => it.tap(what))
  await sleep(settling_time)
}
