// The shelf has a fixed number of places, and the basket is just a count at each one. So there's no
// list to close up or to sort, and no way for a picture to move.
import json { Json }
import ./item { Item }
import ./piles { Pile, is_part_of, sum_of, worth }

pub const place_count = 12
pub const max_chosen = 9

pub type Position = Int where 0 <= it < place_count
pub type Chosen = Int where 0 <= it <= max_chosen

pub data Place { item: Item? = none, chosen: Chosen = 0 } where item is not none or chosen == 0
pub Place is Json

fn Place.pile(self) -> Pile {
  Pile { value: if @item is some(item) { item.price } else { 0 }, count: @chosen }
}

pub type Shelf { pub readonly places: List<Place> }
  claim @places.size == place_count

pub Shelf is Json

pub fn Shelf.new() -> Shelf { Shelf { places: List.filled(place_count, Place {}) } }

pub fn Shelf.basket(self) -> List<Pile> {
  claim result.size == @places.size
  claim every at, place in @places {
    result[at].count == place.chosen
      and if place.item is some(item) { result[at].value == item.price }
  }

  @places.map(place => place.pile())
}

pub fn Shelf.total(self) -> Int {
  claim result == sum_of(@basket())

  worth(@basket())
}

// What's shown for one place: its own thing with the part's count, or nothing if that count is 0.
spec fn Shelf.thing_at(self, part: [Pile], at: Int) -> [(Item, Int)] {
  if @places.get(at)?.item is some(item) and part.get(at) is some(pile) and pile.count > 0 {
    [(item, pile.count)]
  } else {
    []
  }
}

// The things in the basket, or in a part of it, and how many there are of each.
pub fn Shelf.things_in(self, part: [Pile]) -> List<(Item, Int)> {
  claim result == range_list(0, part.size).flat_map(at => @thing_at(part, at))

  // A card or a request hides nothing and adds nothing: it has as many things, and they cost as
  // much.
  claim if is_part_of(part, @basket()) {
    result.sum(((_, count)) => count) == part.sum(pile => pile.count)
      and result.sum(((item, count)) => item.price * count) == sum_of(part)
  }

  var things = List<(Item, Int)>()
  for at, pile in part {
    if pile.count > 0 and @places[at].item is some(item) { things.push((item, pile.count)) }
  }

  things
}

// What she asks the cashier for: all that she has chosen, and nothing else.
pub fn Shelf.chosen_things(self) -> List<(Item, Int)> {
  claim every place in @places {
    if place.chosen > 0 {
      place.item is some(item) and result.has((item, place.chosen))
    }
  }

  claim every (item, count) in result {
    count > 0 and any place in @places { place.item == item and place.chosen == count }
  }

  claim result.sum(((item, count)) => item.price * count) == @total()

  @things_in(@basket())
}

pub fn Shelf.add_one(edit self, at: Position) {
  if @places[at].item is not none and @places[at].chosen < max_chosen { @places[at].chosen += 1 }
}

pub fn Shelf.remove_one(edit self, at: Position) {
  if @places[at].chosen > 0 { @places[at].chosen -= 1 }
}

pub fn Shelf.put_back(edit self, way: [Pile]) {
  proved require is_part_of(way, @basket())
  claim sum_of(@basket()) == sum_of(old @basket()) - sum_of(way)
  claim every at, place in old @places {
    @places[at].item == place.item and @places[at].chosen == place.chosen - way[at].count
  }

  for at, pile in way {
    invariant @places.size == place_count
    invariant sum_of(@basket()) == sum_of(old @basket()) - sum_of(way[..at])
    invariant every i, place in old @places {
      @places[i].item == place.item
        and @places[i].chosen == place.chosen - (if i < at { way[i].count } else { 0 })
    }

    @places[at].chosen -= pile.count
  }
}

pub fn Shelf.empty_basket(edit self) {
  for edit place in @places { place.chosen = 0 }
}

// Why a place wasn't changed. A twin is the thing elsewhere that has the same picture and color.
pub type Refusal = in_her_basket | twin(Item)

// Whether the thing at `at` has this one's picture and color.
pub spec fn Shelf.shows(self, at: Int, item: Item) -> Bool {
  @places[at].item is some(there) and there.symbol == item.symbol and there.tint == item.tint
}

// Fills, changes or clears a place. What she has chosen is hers, so this refuses to change anything
// about it but its price.
pub fn Shelf.stock(edit self, at: Position, item: Item?) -> Refusal? {
  if @places[at].chosen > 0 and @places[at].item is some(hers) {
    replacement = item else return Refusal.in_her_basket
    if not replacement.looks_like(hers) { return Refusal.in_her_basket }
  }

  if item is some(new) and @new_twin(at, new) is some(twin) { return Refusal.twin(twin) }
  @places[at].item = item
  none
}

// An older shelf may have twins already, and a change that keeps a thing's looks makes no new one.
fn Shelf.new_twin(self, at: Position, item: Item) -> Item? {
  if @places[at].item is some(present) and present.is_drawn_like(item) { return none }
  for place in @places {
    if place.item is some(other) and other.is_drawn_like(item) { return other }
  }

  none
}
