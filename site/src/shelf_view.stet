import ./her_words
import ./item { Item }
import ./picture { Picture }
import ./shelf { Position }
import ./trip

// The name is said only if the tap was taken, so that what she hears is what happened.
fn choose(at: Position, name: Str) {
  if trip.tap(:add(at)) { her_words.say_aloud(name) }
}

pub view ShelfView() {
  <Shelves>
    for at, place in trip.places key at {
      if place.item is some(item) {
        <Tile
          item={item}
          chosen={place.chosen}
          aria-label="Add {item.name}"
          aria-description={trip.currency.write(item.price)}
          on.click={choose(at, item.name)}
        />
      } else {
        <div class="place"></div>
      }
    }
  </Shelves>
}

pub view Shelves(children: view()) {
  <section class="shelves" aria-label="Shelf">children()</section>
}

pub view Tile(item: Item, chosen: Int, ...button) {
  <button type="button" class="plain place tile" class.chosen={chosen > 0} ...>
    <Picture symbol={item.symbol} tint={item.tint}/>
    <span class="name">{item.name}</span>
    <span class="price">{trip.currency.write(item.price)}</span>
    if chosen > 0 { <span class="count">"{chosen}"</span> }
  </button>
}
