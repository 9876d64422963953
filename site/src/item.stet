// Something that the store sells, as a grown-up has described it.
import json { Json }
import unicode
import ./piles

pub table Symbol | title: Str     | usual_tint: Tint {
  apple          | "Apple"        | :red
  banana         | "Banana"       | :yellow
  orange         | "Orange"       | :orange
  strawberry     | "Strawberries" | :red
  juice          | "Juice"        | :orange
  milk           | "Milk"         | :blue
  water          | "Water"        | :blue
  can            | "Fizzy drink"  | :green
  chips          | "Chips"        | :green
  cookie         | "Cookie"       | :brown
  donut          | "Donut"        | :pink
  bread          | "Bread"        | :brown
  cheese         | "Cheese"       | :yellow
  yogurt         | "Yogurt"       | :pink
  chocolate      | "Chocolate"    | :purple
  lollipop       | "Lollipop"     | :red
  candy          | "Candy"        | :purple
  ice_cream      | "Ice cream"    | :pink
  ice_pop        | "Ice pop"      | :orange
  comic          | "Comic"        | :blue
  stickers       | "Stickers"     | :purple
  ball           | "Ball"         | :green
  car            | "Toy car"      | :red
  crayon         | "Crayons"      | :blue
}

pub Symbol is Json

// A picture can be colored to match the packet that she knows.
pub table Tint | title: Str | color: Literal {
  red          | "Red"      | "#e0706a"
  orange       | "Orange"   | "#f0a257"
  yellow       | "Yellow"   | "#f3d164"
  green        | "Green"    | "#84bd7f"
  blue         | "Blue"     | "#78b0dc"
  purple       | "Purple"   | "#a48ed0"
  pink         | "Pink"     | "#f0a6bf"
  brown        | "Brown"    | "#cf9f6c"
}

pub Tint is Json

pub const max_name_length = 24

type Amount = Decimal(2)
pub type Price = Int where 1 <= it <= piles.max_value

// Reads a price as a person types it: with a point or a comma, in the digits of any keyboard.
pub fn read_price(typed: Str) -> Price? {
  var plain = ""
  for letter in unicode.trim(typed).chars {
    if letter is '.' | ',' | '٫' {
      plain.add(".")
    } else {
      plain.add("{try unicode.digit_value(letter)}")
    }
  }

  if plain.cut('.').1 is some(decimals) and decimals.size > 2 { return none }
  Price.of((try Amount.read(plain)).units)
}

// A price as a field shows it.
pub fn write_price(price: Price) -> Text { Amount.units(price).text() }

pub data Item { name: Text, symbol: Symbol, tint: Tint, price: Price }
pub Item is Json

// Whether she would take the two for the same thing, whatever they cost.
pub fn Item.is_same_but_for_price(self, other: Item) -> Bool {
  // Shop.stock's claim relies on this, so nothing but the price may be left out of it.
  claim result == (Item { ..self, price: other.price } == other)

  @name == other.name and @symbol == other.symbol and @tint == other.tint
}

// No two things on the shelf may look alike. She chooses by picture, so their names don't count.
pub fn Item.looks_like(self, other: Item) -> Bool {
  @symbol == other.symbol and @tint == other.tint
}
