// What the store has said, for a grown-up: today's changes, and the questions from earlier trips.
import ./item { Item }
import ./picture { Picture }
import ./shelf { Position, Today }
import ./trip

fn describe(usual: Item, today: Today) -> Text {
  price = today.price else return "{usual.name} is sold out today."
  prices = "{trip.currency.write(price)} today, not {trip.currency.write(usual.price)}"
  "{usual.name} costs {prices}{if today.is_sold_out { ", and is sold out" } else { "" }}."
}

pub view PriceChecks() {
  for at, place in trip.places key at {
    if place.item is some(usual) and place.price_to_check is some(price) {
      <Question at={at} usual={usual} price={price}/>
    }
  }
  if trip.places.any(place => place.is_changed()) { <TodaysChanges/> }
}

view Question(at: Position, usual: Item, price: Int) {
  <div class="price-check" role="group" aria-labelledby="price-check-{at}">
    <p id="price-check-{at}">
      <Picture symbol={usual.symbol} tint={usual.tint}/>
      "{usual.name} cost {trip.currency.write(price)}, not {trip.currency.write(usual.price)}."
    </p>
    <div class="answers">
      <button class="primary" on.click={trip.change_prices(:keep(at))}>"Keep it"</button>
      <button on.click={trip.change_prices(:forget(at))}>"Forget it"</button>
    </div>
  </div>
}

view TodaysChanges() {
  <div class="today" role="group" aria-label="Today's changes">
    for at, place in trip.places key at {
      if place.item is some(usual) and place.is_changed() {
        <p><Picture symbol={usual.symbol} tint={usual.tint}/>{describe(usual, place.today)}</p>
      }
    }
    <button on.click={trip.change_prices(:back_to_usual)}>"Back to usual"</button>
  </div>
}
