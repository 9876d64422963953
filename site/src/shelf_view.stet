import ./her_taps
import ./her_words
import ./item { Item }
import ./picture { Picture }
import ./price_mark { PriceMark, mark_in_words }
import ./shelf { Position, Today }
import ./trip

// The name is said only if the tap was taken, so that what she hears is what happened.
fn choose(at: Position, name: Str) {
  if her_taps.change_trip(:add(at)) { her_words.say_aloud(name) }
}

pub view ShelfView() {
  <Shelves>
    for at, place in trip.places key at {
      if place.item_today() is some(item) {
        <Tile
          item={item}
          chosen={place.chosen}
          today={place.today}
          aria-label="Add {item.name}"
          aria-description="{trip.currency.write(item.price)}{mark_in_words(place.today)}"
          on.click={choose(at, item.name)}
        />
      } else {
        <div class="place"></div>
      }
    }
  </Shelves>
}

pub view Shelves(children: view()) {
  <section class="shelves" aria-label="Shelf">children()</section>
}

pub view Tile(item: Item, chosen: Int, today: Today = Today {}, ...button) {
  <button
    type="button"
    class="plain place tile"
    class.chosen={chosen > 0}
    class.sold-out={today.is_sold_out}
    class.marked={today.price is not none}
    ...
  >
    <Picture symbol={item.symbol} tint={item.tint} is_crossed_out={today.is_sold_out}/>
    <span class="name">{item.name}</span>
    <span class="price">{trip.currency.write(item.price)}</span>
    <PriceMark today={today}/>
    if chosen > 0 { <span class="count">"{chosen}"</span> }
  </button>
}
