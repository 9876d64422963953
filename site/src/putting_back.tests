// How many of each thing go back, in each way.
fn offered(basket: [(piles.Value, piles.Count)], money: Int) -> List<List<Int>> {
  found = ways(basket.map(((value, count)) => Pile { value, count }), money)
  found.map(way => way.map(pile => Int(pile.count)))
}

test "a basket that costs exactly her money needs nothing put back" {
  expect offered([(60, 1), (40, 1)], 100).is_empty()
  expect offered([], 0).is_empty()
}

test "one cent over, either thing will do, and the cheaper comes first" {
  expect offered([(60, 1), (40, 1)], 99) == [[0, 1], [1, 0]]
}

test "a thing that's too cheap to help isn't offered" {
  expect offered([(10, 1), (150, 1)], 100) == [[0, 1]]
}

test "she can give up several small things to keep a large one" {
  expect offered([(30, 2), (100, 1), (20, 1)], 100) == [[0, 1, 0], [2, 0, 1]]
}

test "with no money, everything goes back" {
  expect offered([(30, 2), (0, 0), (20, 1)], 0) == [[2, 0, 1]]
}

type Price = Int where 1 <= it <= 200
type Few = Int where 0 <= it <= 4

test "whenever one kind of thing is enough, it's offered alone, and no way is offered twice" (
  things: [(Price, Few); 5],
  over_by: Price,
) {
  money = max(0, things.sum(((price, count)) => price * count) - over_by)
  basket = things.map(((value, count)) => Pile { value, count })
  found = ways(basket, money)
  expect Set.of(found).size == found.size
  expect found.size <= basket.count(pile => pile.count > 0)
  for i, pile in basket {
    is_enough = pile.count > 0 and worth(basket) - pile.value * pile.count <= money
    expect is_enough == found.any(way => way[i].count == count_all(way))
  }
}
