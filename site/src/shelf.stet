// The shelf has a fixed number of places, and the basket is just a count at each one. So there's no
// list to close up or to sort, and no way for a picture to move.
import json { Json }
import ./item { Item }
import ./piles { Pile, is_part_of, sum_of, worth }

pub const place_count = 12
pub const max_chosen = 9

pub type Position = Int where 0 <= it < place_count
pub type Chosen = Int where 0 <= it <= max_chosen

pub data Place { item: Item? = none, chosen: Chosen = 0 } where item is not none or chosen == 0
pub Place is Json

fn Place.pile(self) -> Pile {
  Pile { value: if @item is some(item) { item.price } else { 0 }, count: @chosen }
}

pub type Shelf { pub readonly places: List<Place> }
  claim @places.size == place_count

pub Shelf is Json

pub fn Shelf.new() -> Shelf { Shelf { places: List.filled(place_count, Place {}) } }

pub fn Shelf.basket(self) -> List<Pile> {
  claim result.size == @places.size
  claim every at, place in @places {
    result[at].count == place.chosen
      and if place.item is some(item) { result[at].value == item.price }
  }

  @places.map(place => place.pile())
}

pub fn Shelf.total(self) -> Int {
  claim result == sum_of(@basket())

  worth(@basket())
}

// What's shown for one place: its own thing with the part's count, or nothing if that count is 0.
spec fn Shelf.thing_at(self, part: [Pile], at: Int) -> [(Item, Int)] {
  if @places.get(at)?.item is some(item) and part.get(at) is some(pile) and pile.count > 0 {
    [(item, pile.count)]
  } else {
    []
  }
}

// The things in the basket, or in a part of it, and how many there are of each.
pub fn Shelf.things_in(self, part: [Pile]) -> List<(Item, Int)> {
  claim result == range_list(0, part.size).flat_map(at => @thing_at(part, at))

  // A card or a request hides nothing and adds nothing: it has as many things, and they cost as
  // much.
  claim if is_part_of(part, @basket()) {
    result.sum(((_, count)) => count) == part.sum(pile => pile.count)
      and result.sum(((item, count)) => item.price * count) == sum_of(part)
  }

  var things = List<(Item, Int)>()
  for at, pile in part {
    if pile.count > 0 and @places[at].item is some(item) { things.push((item, pile.count)) }
  }

  things
}

// What she asks the cashier for: all that she has chosen, and nothing else.
pub fn Shelf.chosen_things(self) -> List<(Item, Int)> {
  claim every place in @places {
    if place.chosen > 0 {
      place.item is some(item) and result.has((item, place.chosen))
    }
  }

  claim every (item, count) in result {
    count > 0 and any place in @places { place.item == item and place.chosen == count }
  }

  claim result.sum(((item, count)) => item.price * count) == @total()

  @things_in(@basket())
}

pub fn Shelf.add_one(edit self, at: Position) {
  if @places[at].item is not none and @places[at].chosen < max_chosen { @places[at].chosen += 1 }
}

pub fn Shelf.remove_one(edit self, at: Position) {
  if @places[at].chosen > 0 { @places[at].chosen -= 1 }
}

pub fn Shelf.put_back(edit self, way: [Pile]) {
  proved require is_part_of(way, @basket())
  claim sum_of(@basket()) == sum_of(old @basket()) - sum_of(way)
  claim every at, place in old @places {
    @places[at].item == place.item and @places[at].chosen == place.chosen - way[at].count
  }

  for at, pile in way {
    invariant @places.size == place_count
    invariant sum_of(@basket()) == sum_of(old @basket()) - sum_of(way[..at])
    invariant every i, place in old @places {
      @places[i].item == place.item
        and @places[i].chosen == place.chosen - (if i < at { way[i].count } else { 0 })
    }

    @places[at].chosen -= pile.count
  }
}

pub fn Shelf.empty_basket(edit self) {
  for edit place in @places { place.chosen = 0 }
}

// Fills, changes or clears a place. What she has chosen is hers, so this refuses to change anything
// about it but its price, and returns false.
pub fn Shelf.stock(edit self, at: Position, item: Item?) -> Bool {
  if @places[at].chosen > 0 and @places[at].item is some(hers) {
    replacement = item else return false
    if not replacement.looks_like(hers) { return false }
  }

  @places[at].item = item
  true
}
