// The gentle mark on a thing whose price is different today.
import icons { Icon }
import ./shelf { Today }

pub view PriceMark(today: Today) {
  if today.price is not none { <span class="price-mark"><Icon name={icons.tag}/></span> }
}

// For a screen reader, to follow the rest of a button's description.
pub fn mark_in_words(today: Today) -> Str {
  if today.is_sold_out { return ", sold out" }
  if today.price is not none { ", a different price today" } else { "" }
}
