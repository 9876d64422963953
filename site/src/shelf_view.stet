import ./item { Item }
import ./picture { Picture }
import ./trip

pub view ShelfView() {
  <Shelves>
    for at, place in trip.places key at {
      if place.item is some(item) {
        <Tile
          item={item}
          chosen={place.chosen}
          aria-label="Add {item.name}"
          aria-description={trip.currency.write(item.price)}
          on.click={trip.tap(:add(at))}
        />
      } else {
        <div class="place"></div>
      }
    }
  </Shelves>
}

pub view Shelves(children: view()) {
  <section class="shelves" aria-label="Shelf">children()</section>
}

pub view Tile(item: Item, chosen: Int, ...button) {
  <button type="button" class="plain place tile" class.chosen={chosen > 0} ...>
    <Picture symbol={item.symbol} tint={item.tint}/>
    <span class="name">{item.name}</span>
    <span class="price">{trip.currency.write(item.price)}</span>
    if chosen > 0 { <span class="count">"{chosen}"</span> }
  </button>
}
