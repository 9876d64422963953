// What a first visit shows, so that there's something to try before anything has been set up.
import ./item { Item, Price, Symbol }
import ./piles { Count }
import ./purse { Purse }
import ./shelf { Shelf }
import ./shop { Shop }

const goods: List<(Symbol, Price)> = [
  (:apple, 60), (:banana, 35), (:juice, 125), (:milk, 110),
  (:chips, 99), (:cookie, 75), (:chocolate, 140), (:ice_cream, 175),
  (:lollipop, 25), (:stickers, 100), (:comic, 250), (:ball, 150),
]

const coins: List<(Int, Count)> = [(1, 5), (5, 3), (10, 3), (25, 2), (100, 3)]

pub fn shop_without_money() -> Shop {
  var shelf = Shelf()
  for at, (symbol, price) in goods {
    _ = shelf.stock(at, Item { name: symbol.title, symbol, tint: symbol.usual_tint, price })
  }

  Shop(shelf, Purse(:dollars))
}

pub fn shop() -> Shop {
  var purse = Purse(:dollars)
  for (value, count) in coins { purse.set_count(value, count) }
  Shop(shop_without_money().shelf, purse.for_practice())
}

expect shop().purse.money() == 400 and shop().purse.is_practice
