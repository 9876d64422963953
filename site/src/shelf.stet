// The shelf has a fixed number of places, and the basket is just a count at each one. So there's no
// list to close up or to sort, and no way for a picture to move.
import json { Json }
import ./item { Item, Price }
import ./piles { Pile, is_part_of, sum_of, worth }

pub const place_count = 12
pub const max_chosen = 9

pub type Position = Int where 0 <= it < place_count
pub type Chosen = Int where 0 <= it <= max_chosen

// How the store differs from her shelf, until she empties her basket.
pub data Today { price: Price? = none, is_sold_out: Bool = false }
pub Today is Json

// What the cashier says of one thing.
pub data Correction { price: Price, is_sold_out: Bool }

// `price_to_check` is what it cost on an earlier trip, until a grown-up keeps or forgets that.
pub data Place {
  item: Item? = none,
  chosen: Chosen = 0,
  today: Today = Today {},
  price_to_check: Price? = none,
}
  where if item is some(usual) {
    today.price != usual.price and price_to_check != usual.price
  } else {
    chosen == 0 and today == Today {} and price_to_check is none
  }

pub Place is Json

pub fn Place.is_changed(self) -> Bool { @today != Today {} }

// The thing as she and the cashier see it. `item` keeps the usual price.
pub fn Place.item_today(self) -> Item? {
  claim (result is none) == (@item is none)
  claim if @item is some(usual) {
    result == Item { ..usual, price: @today.price else usual.price }
  }

  usual = try @item
  if @today.price is some(price) { Item { ..usual, price } } else { usual }
}

fn Place.pile(self) -> Pile {
  value = if @item_today() is some(item) and not @today.is_sold_out { item.price } else { 0 }
  Pile { value, count: @chosen }
}

pub type Shelf { pub readonly places: List<Place> }
  claim @places.size == place_count

pub Shelf is Json

pub fn Shelf.new() -> Shelf { Shelf { places: List.filled(place_count, Place {}) } }

// It's at today's prices, and what's sold out is worth nothing.
pub fn Shelf.basket(self) -> List<Pile> {
  claim result.size == @places.size
  claim every at, place in @places {
    result[at].count == place.chosen
      and if place.item is some(item) {
        result[at].value
          == if place.today.is_sold_out { 0 } else { place.today.price else item.price }
      }
  }

  @places.map(place => place.pile())
}

pub fn Shelf.total(self) -> Int {
  claim result == sum_of(@basket())

  // Nothing is free, unless it's sold out.
  claim every place in @places {
    if result == 0 and place.chosen > 0 { place.today.is_sold_out }
  }

  worth(@basket())
}

// Whether something that's sold out is still in her basket.
pub fn Shelf.has_sold_out(self) -> Bool {
  claim result == any place in @places { place.chosen > 0 and place.today.is_sold_out }

  @places.any(place => place.chosen > 0 and place.today.is_sold_out)
}

// Some of one thing, at today's price.
pub data Thing { item: Item, count: Int, is_sold_out: Bool }

spec fn Thing.cost(self) -> Int {
  if @is_sold_out { 0 } else { @item.price * @count }
}

// What's shown for one place: its own thing with the part's count, or nothing if that count is 0.
spec fn Shelf.thing_at(self, part: [Pile], at: Int) -> [Thing] {
  if @places.get(at) is some(place)
      and place.item_today() is some(item)
      and part.get(at) is some(pile)
      and pile.count > 0 {
    [Thing { item, count: pile.count, is_sold_out: place.today.is_sold_out }]
  } else {
    []
  }
}

// The things in the basket, or in a part of it, and how many there are of each.
pub fn Shelf.things_in(self, part: [Pile]) -> List<Thing> {
  claim result == range_list(0, part.size).flat_map(at => @thing_at(part, at))

  // A card or a request hides nothing and adds nothing: it has as many things, and they cost as
  // much.
  claim if is_part_of(part, @basket()) {
    result.sum(thing => thing.count) == part.sum(pile => pile.count)
      and result.sum(thing => thing.cost()) == sum_of(part)
  }

  var things = List<Thing>()
  for at, pile in part {
    if pile.count > 0 and @places[at].item_today() is some(item) {
      things.push(Thing { item, count: pile.count, is_sold_out: @places[at].today.is_sold_out })
    }
  }

  things
}

// What she asks the cashier for: all that she has chosen, and nothing else.
pub fn Shelf.chosen_things(self) -> List<Thing> {
  claim every place in @places {
    if place.chosen > 0 {
      place.item_today() is some(item)
        and result.has(Thing { item, count: place.chosen, is_sold_out: place.today.is_sold_out })
    }
  }

  claim every thing in result {
    thing.count > 0 and any place in @places {
      place.item_today() == thing.item
        and place.chosen == thing.count
        and place.today.is_sold_out == thing.is_sold_out
    }
  }

  claim result.sum(thing => thing.cost()) == @total()

  @things_in(@basket())
}

pub fn Shelf.add_one(edit self, at: Position) {
  if @places[at].item is none or @places[at].today.is_sold_out { return }
  if @places[at].chosen < max_chosen { @places[at].chosen += 1 }
}

pub fn Shelf.remove_one(edit self, at: Position) {
  if @places[at].chosen > 0 { @places[at].chosen -= 1 }
}

pub fn Shelf.put_back(edit self, way: [Pile]) {
  proved require is_part_of(way, @basket())
  claim sum_of(@basket()) == sum_of(old @basket()) - sum_of(way)
  claim every at, place in old @places {
    @places[at] == Place { ..place, chosen: @places[at].chosen }
      and @places[at].chosen == place.chosen - way[at].count
  }

  for at, pile in way {
    invariant @places.size == place_count
    invariant sum_of(@basket()) == sum_of(old @basket()) - sum_of(way[..at])
    invariant every i, place in old @places {
      @places[i] == Place { ..place, chosen: @places[i].chosen }
        and @places[i].chosen == place.chosen - (if i < at { way[i].count } else { 0 })
    }

    @places[at].chosen -= pile.count
  }
}

pub fn Shelf.empty_basket(edit self) {
  claim every at, place in old @places {
    @places[at] == Place {
      item: place.item,
      price_to_check: if place.today.price is none {
        place.price_to_check
      } else {
        place.today.price
      },
    }
  }

  for edit place in @places {
    if place.today.price is some(price) { place.price_to_check = price }
    place.today = Today {}
    place.chosen = 0
  }
}

pub fn Shelf.back_to_usual(edit self) {
  for edit place in @places { place.today = Today {} }
}

// The question is about an earlier trip, so what the cashier said today still stands.
pub fn Shelf.keep_price(edit self, at: Position) {
  price = @places[at].price_to_check else return
  usual = @places[at].item else return
  var today = @places[at].today
  if today.price == price { today.price = none }
  @places[at] = Place { item: Item { ..usual, price }, chosen: @places[at].chosen, today }
}

pub fn Shelf.forget_price(edit self, at: Position) { @places[at].price_to_check = none }

// The corrections are keyed by position.
pub fn Shelf.correct(edit self, corrections: Map<Int, Correction>) {
  for at, edit place in @places {
    if corrections.get(at) is some(said) and place.item is some(usual) {
      place.today = Today {
        price: if said.price == usual.price { none } else { said.price },
        is_sold_out: said.is_sold_out,
      }
    }
  }
}

// Why a place wasn't changed. A twin is the thing elsewhere that has the same picture and color.
pub type Refusal = in_her_basket | twin(Item)

// Whether the thing at `at` has this one's picture and color.
pub spec fn Shelf.shows(self, at: Int, item: Item) -> Bool {
  @places[at].item is some(there) and there.symbol == item.symbol and there.tint == item.tint
}

// Fills, changes or clears a place. What she has chosen is hers, so this refuses to change anything
// about it but its price. Whatever the store said of that place is dropped.
pub fn Shelf.stock(edit self, at: Position, item: Item?) -> Refusal? {
  if @places[at].chosen > 0 and @places[at].item is some(hers) {
    replacement = item else return Refusal.in_her_basket
    if not replacement.is_same_but_for_price(hers) { return Refusal.in_her_basket }
  }

  if item is some(new) and @new_twin(at, new) is some(twin) { return Refusal.twin(twin) }
  @places[at] = Place { ..@places[at], item, today: Today {}, price_to_check: none }
  none
}

// An older shelf may have twins already, and a change that keeps a thing's looks makes no new one.
fn Shelf.new_twin(self, at: Position, item: Item) -> Item? {
  if @places[at].item is some(present) and present.looks_like(item) { return none }
  for place in @places {
    if place.item is some(other) and other.looks_like(item) { return other }
  }

  none
}
