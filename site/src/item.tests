test "every price reads back, with a point or a comma" {
  for cents in 1..=9999 {
    written = write_price(cents)
    expect written == "{cents / 100}.{(cents % 100).zero_pad(2)}"
    expect read_price(written) == cents and read_price(written.replace(".", ",")) == cents
  }
}

test "a price can be typed loosely, and on any keyboard" {
  for typed in ["1.5", "1,5", " 01.50 ", "١٫٥", "１.５"] { expect read_price(typed) == 150 }
  expect read_price("2") == 200 and read_price("2.") == 200 and read_price(",05") == 5
}

test "anything else is refused" {
  for typed in [
    "", " ", ".", "0", "0,00", "100", "0.605", "1,000", "1.2.3", "1,2.3", "1 40", "-1", "1e1", "$1",
    "abc", "99999999999999999999999",
  ] {
    expect read_price(typed) is none
  }
}
