// The trip as it stands. It's saved at every change, so a reload never costs her the basket.
import storage
import ./sample
import ./shop { Tap }

live saved = storage.slot("picture-basket", sample.shop(), area: :unsent)

pub live now = @saved.value
pub live places = @now.shelf.places
pub live currency = @now.purse.currency
pub live total = @now.shelf.total()
pub live money = @now.purse.money()

pub fn tap(what: Tap) { @saved.change(it => it.tap(what)) }
