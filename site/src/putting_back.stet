// What she could put back when the basket is over budget, or has something that's sold out. The
// budget is the most that the basket may cost, which is less than she has if the till would round
// that up. No price is 0, so a pile that's worth nothing is sold out, and goes back in every way.
//
// A big basket has thousands of ways, which would be no help to her. So there's one for each thing
// that she might want most: keep that, and then keep whatever else still fits.
import ./piles { Pile, count_all, is_part_of, sum_of, worth }

// What the basket would cost without the things in `way`.
spec fn total_after(basket: [Pile], way: [Pile]) -> Int { sum_of(basket) - sum_of(way) }

pub spec fn can_stay_as_it_is(basket: [Pile], budget: Int) -> Bool {
  sum_of(basket) <= budget and every pile in basket { pile.value > 0 or pile.count == 0 }
}

// The way is enough, has all that's sold out, and has nothing else that she could have kept.
pub spec fn is_just_enough(way: [Pile], basket: [Pile], budget: Int) -> Bool {
  is_part_of(way, basket) and total_after(basket, way) <= budget and every i, pile in way {
    if pile.value == 0 {
      pile.count == basket[i].count
    } else {
      pile.count == 0 or total_after(basket, way) + pile.value > budget
    }
  }
}

// The way leaves her at least one from the pile `at`, if she chose any and can buy one.
pub spec fn keeps_if_affordable(way: [Pile], basket: [Pile], budget: Int, at: Int) -> Bool {
  0 <= at < min(way.size, basket.size)
    and if basket[at].count > 0 and 0 < basket[at].value <= budget {
      way[at].count < basket[at].count
    }
}

// Each way says how many of each pile go back. Those with the fewest things come first.
pub fn ways(basket: [Pile], budget: Int) -> List<List<Pile>> {
  require budget >= 0
  claim every way in result { is_just_enough(way, basket, budget) }
  claim result.is_empty() == can_stay_as_it_is(basket, budget)
  claim every way in result { result.count(other => other == way) == 1 }

  // She's never left without a way to keep something that she can afford.
  claim if not can_stay_as_it_is(basket, budget) {
    every i in 0..basket.size {
      any way in result { keeps_if_affordable(way, basket, budget, i) }
    }
  }

  if worth(basket) <= budget and basket.all(pile => pile.value > 0 or pile.count == 0) { return [] }

  var found = List<List<Pile>>()
  for favorite in 0..basket.size {
    invariant every i in 0..favorite {
      any way in found { keeps_if_affordable(way, basket, budget, i) }
    }

    way = way_to_keep(basket, budget, favorite)
    if not found.has(way) { found.push(way) }
  }

  found.sort_by(way => (count_all(way), worth(way)))
  found
}

// Goes once round the basket from the favorite, keeping all that fits. Each pile comes last for
// some favorite, so if putting back one kind of thing is enough, that's among the ways.
fn way_to_keep(basket: [Pile], budget: Int, favorite: Int) -> List<Pile> {
  proved require budget >= 0 and 0 <= favorite < basket.size
  claim is_just_enough(result, basket, budget)
  claim keeps_if_affordable(result, basket, budget, favorite)

  var way = basket.list(), spare = budget
  keep_what_fits(edit way, edit spare, favorite, basket.size)
  keep_what_fits(edit way, edit spare, 0, favorite)
  way
}

// Takes things out of the piles in `from..to`, for as long as what's spare pays for them.
fn keep_what_fits(edit way: List<Pile>, edit spare: Int, from: Int, to: Int) {
  proved require spare >= 0 and 0 <= from <= to <= way.size

  for at in from..to {
    invariant is_part_of(way, old way) and 0 <= spare <= old spare
    invariant sum_of(way) - spare == sum_of(old way) - old spare
    invariant every i in from..at {
      way[i].value == 0 or way[i].count == 0 or way[i].value > spare
    }

    invariant every i in 0..way.size {
      if way[i].value == 0 { way[i].count == (old way)[i].count }
    }

    invariant if at > from and (old way)[from].count > 0 and 0 < way[from].value <= old spare {
      way[from].count < (old way)[from].count
    }

    Pile { value, count } = way[at]
    kept = if value == 0 { 0 } else { min(count, spare / value) }
    way[at].count -= kept
    spare -= kept * value
  }
}
