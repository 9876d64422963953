// The currencies that the page knows. Each has a coin worth 1, so any change can be given exactly.
import json { Json }
import ./piles { Value }

pub table Currency | title: Str       | sign: Str | small_sign: Str | smallest_note: Int {
  dollars          | "US dollars"     | "$"       | "¢"             | 100
  pounds           | "British pounds" | "£"       | "p"             | 500
  euros            | "Euros"          | "€"       | "c"             | 500
}

pub Currency is Json

// The coins and notes that a child might carry, smallest first.
pub fn Currency.values(self) -> List<Value> {
  match self {
    :dollars => [1, 5, 10, 25, 100, 500, 1000, 2000]
    :pounds | :euros => [1, 2, 5, 10, 20, 50, 100, 200, 500, 1000, 2000]
  }
}

// An amount as a price tag has it.
pub fn Currency.write(self, cents: Int) -> Text {
  require cents >= 0

  "{@sign}{cents / 100}.{(cents % 100).zero_pad(2)}"
}

// What's written on a coin or a note.
pub fn Currency.face(self, value: Value) -> Text {
  if value < 100 { "{value}{@small_sign}" } else { "{@sign}{value / 100}" }
}

pub fn Currency.is_note(self, value: Value) -> Bool { value >= @smallest_note }

pub fn Currency.coin_name(self, value: Value) -> Text {
  kind = if not @is_note(value) { "coin" } else if self == :dollars { "bill" } else { "note" }
  "{@face(value)} {kind}"
}

// What `round_to_five` means, for claims.
pub spec fn rounded_by_last_digit(total: Int) -> Int {
  if total <= 2 { return total }
  match total % 10 {
    1 | 6 => total - 1
    2 | 7 => total - 2
    3 | 8 => total + 2
    4 | 9 => total + 1
    else => total
  }
}

// A cash total as a till rounds it, to the nearest 5. It never makes a basket free.
pub fn round_to_five(total: Int) -> Int {
  require total >= 0
  claim result == rounded_by_last_digit(total)

  if total <= 2 { total } else { (total + 2) / 5 * 5 }
}

expect [0, 1, 2, 3, 4, 5, 6, 7, 8, 9, 10, 11, 12].map(round_to_five)
  == [0, 1, 2, 5, 5, 5, 5, 5, 10, 10, 10, 10, 10]

expect Currency.dollars.write(5) == "$0.05"
expect Currency.pounds.write(1230) == "£12.30"
expect Currency.dollars.coin_name(100) == "$1 bill"
expect Currency.pounds.coin_name(100) == "£1 coin"
expect Currency.euros.coin_name(50) == "50c coin"
expect Currency.euros.coin_name(500) == "€5 note"
