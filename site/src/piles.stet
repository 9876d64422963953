// A purse and a basket have the same shape: so many of this, and so many of that. Each is a list of
// piles, and all money is counted in cents or pence.

pub const max_value = 9999
pub const max_count = 99

pub type Value = Int where 0 <= it <= max_value
pub type Count = Int where 0 <= it <= max_count

// Several of one coin, or of one thing to buy.
pub data Pile { value: Value, count: Count }

// What `worth` means, for claims. Its arithmetic can't overflow.
pub spec fn sum_of(piles: [Pile]) -> Int { piles.sum(pile => pile.value * pile.count) }

pub fn worth(piles: [Pile]) -> Int {
  claim result == sum_of(piles) and result >= 0

  piles.sum(pile => pile.value * pile.count)
}

pub fn count_all(piles: [Pile]) -> Int { piles.sum(pile => pile.count) }

// Whether `part` could be picked out of `whole`, pile by pile.
pub spec fn is_part_of(part: [Pile], whole: [Pile]) -> Bool {
  part.size == whole.size and every i in 0..whole.size {
    part[i].value == whole[i].value and part[i].count <= whole[i].count
  }
}

// Whether `whole` is exactly `part` and `rest` put together, pile by pile.
pub spec fn splits_into(whole: [Pile], part: [Pile], rest: [Pile]) -> Bool {
  is_part_of(part, whole)
    and is_part_of(rest, whole)
    and every i in 0..whole.size { whole[i].count == part[i].count + rest[i].count }
}

pub proof fn parts_add_up(whole: [Pile], part: [Pile], rest: [Pile]) {
  require splits_into(whole, part, rest)
  claim sum_of(whole) == sum_of(part) + sum_of(rest)

  if whole.size > 0 { parts_add_up(whole[1..], part[1..], rest[1..]) }
}

expect worth([]) == 0
expect worth([Pile { value: 25, count: 3 }, Pile { value: 10, count: 2 }]) == 95
expect count_all([Pile { value: 25, count: 3 }, Pile { value: 10, count: 2 }]) == 5
