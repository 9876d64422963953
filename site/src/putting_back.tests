// How many of each thing go back, in each way.
fn offered(basket: [(piles.Value, piles.Count)], budget: Int) -> List<List<Int>> {
  found = ways(basket.map(((value, count)) => Pile { value, count }), budget)
  found.map(way => way.map(pile => Int(pile.count)))
}

test "a basket that costs exactly the budget needs nothing put back" {
  expect offered([(60, 1), (40, 1)], 100).is_empty()
  expect offered([], 0).is_empty()
}

test "one cent over, either thing will do, and the cheaper comes first" {
  expect offered([(60, 1), (40, 1)], 99) == [[0, 1], [1, 0]]
}

test "a thing that's too cheap to help isn't offered" {
  expect offered([(10, 1), (150, 1)], 100) == [[0, 1]]
}

test "she can give up several small things to keep a large one" {
  expect offered([(30, 2), (100, 1), (20, 1)], 100) == [[0, 1, 0], [2, 0, 1]]
}

test "with no budget, everything goes back" {
  expect offered([(30, 2), (0, 0), (20, 1)], 0) == [[2, 0, 1]]
}

test "what's sold out goes back alone if the rest is within the budget, and in every way if not" {
  expect offered([(60, 1), (0, 2), (40, 1)], 100) == [[0, 2, 0]]
  expect offered([(60, 1), (0, 2), (40, 1)], 99) == [[0, 2, 1], [1, 2, 0]]
  expect offered([(0, 1)], 0) == [[1]]
}

type Price = Int where 1 <= it <= 200
type Few = Int where 0 <= it <= 4

test "whenever one kind of thing is enough, it's offered alone, and no way is offered twice" (
  things: [(Price, Few); 5],
  over_by: Price,
) {
  budget = max(0, things.sum(((price, count)) => price * count) - over_by)
  basket = things.map(((value, count)) => Pile { value, count })
  found = ways(basket, budget)
  expect Set.of(found).size == found.size
  expect found.size <= basket.count(pile => pile.count > 0)
  for i, pile in basket {
    is_enough = pile.count > 0 and worth(basket) - pile.value * pile.count <= budget
    expect is_enough == found.any(way => way[i].count == count_all(way))
  }
}

test "what's sold out joins the ways that there would be without it, and changes nothing else" (
  things: [(Price, Few, Bool); 5],
  over_by: Price,
) {
  rest = things.map(((price, count, is_gone)) => Pile {
    value: price,
    count: if is_gone { 0 } else { count },
  })

  gone = things.map(((_, count, is_gone)) => if is_gone { Int(count) } else { 0 })
  budget = max(0, worth(rest) - over_by + 1)
  var usual = offered(rest.map(pile => (pile.value, pile.count)), budget)
  if usual.is_empty() and gone.sum() > 0 { usual.push(List.filled(5, 0)) }

  basket = things.map(
    ((price, count, is_gone)) => (
      if is_gone { piles.Value(0) } else { piles.Value(price) },
      piles.Count(count),
    )
  )
  expect offered(basket, budget) == usual.map(way => List.filled_by(5, i => way[i] + gone[i]))
}
