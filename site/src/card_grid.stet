// How the put-back cards are laid out. Their corner of the screen can't grow, since that would move
// her pictures, and she might never think to scroll it. So the cards shrink to fit, and if that
// would make them too small, they come a page at a time. All lengths are in CSS pixels.
import ./room { Room }
import ./shelf { place_count }

pub const gap = 6
pub const card_edge = 3
pub const arrow_width = 24
pub const more_button_width = 52
const largest_picture = 72

// A page has `columns` by `rows` cards, and a card has `across` by `down` pictures.
pub data Grid { picture: Int, across: Int, down: Int, columns: Int, rows: Int }

pub fn Grid.card_width(self) -> Int { @across * @picture + arrow_width + 2 * card_edge }
pub fn Grid.card_height(self) -> Int { @down * @picture + 2 * card_edge }
pub fn Grid.page_size(self) -> Int { @columns * @rows }

// Each card holds that many pictures, and a page of whole cards stays within these lengths.
spec fn Grid.fits(self, pictures: Int, width: Int, height: Int) -> Bool {
  @columns >= 1
    and @rows >= 1
    and @across * @down >= pictures
    and @columns * (@card_width() + gap) - gap <= width
    and @rows * (@card_height() + gap) - gap <= height
}

// `pictures` is how many the fullest card has.
pub fn arrange(cards: Int, pictures: Int, room: Room) -> Grid? {
  // No card is cut off, and if some are on another page, there's room for the button that says so.
  claim if result is some(grid) {
    grid.fits(
      pictures,
      if grid.page_size() < cards { room.width - more_button_width - gap } else { room.width },
      room.height,
    )
  }

  // Even on a small phone, there's a layout for any basket, with pictures that she can make out.
  claim if 1 <= pictures <= place_count and room.width >= 260 and room.height >= 62 {
    result is some(grid) and grid.picture >= 28
  }

  comfortable = (room.height / 6).clamp(32, 48)
  for picture in reverse comfortable..=largest_picture {
    if fullest_grid(picture, pictures, room.width, room.height) is some(grid)
        and grid.page_size() >= cards {
      return grid
    }
  }

  width = if cards > 1 { room.width - more_button_width - gap } else { room.width }
  for picture in reverse 1..=comfortable {
    invariant if 1 <= pictures <= place_count and room.width >= 260 and room.height >= 62 {
      picture >= 28
    }

    if fullest_grid(picture, pictures, width, room.height) is some(grid) { return grid }
  }

  none
}

// Whether there's room for a card with the whole shelf on it, in two rows.
spec fn holds_the_fullest_card(picture: Int, width: Int, height: Int) -> Bool {
  6 * picture + arrow_width + 2 * card_edge <= width and 2 * picture + 2 * card_edge <= height
}

// Tries each shape of card, from one row of pictures to one column, for the most cards on a page.
fn fullest_grid(picture: Int, pictures: Int, width: Int, height: Int) -> Grid? {
  proved require 1 <= picture <= largest_picture
  claim if result is some(grid) {
    grid.picture == picture and grid.fits(pictures, width, height)
  }

  claim if 1 <= pictures <= place_count and holds_the_fullest_card(picture, width, height) {
    result is not none
  }

  var best: Grid? = none
  for down in 1..=pictures {
    invariant if down > min(pictures, 2)
        and 1 <= pictures <= place_count
        and holds_the_fullest_card(picture, width, height) {
      best is not none
    }

    card = Grid { picture, across: pictures.ceil_div(down), down, columns: 1, rows: 1 }
    if card.card_width() > width or card.card_height() > height { continue }
    grid = Grid {
      ..card,
      columns: (width + gap) / (card.card_width() + gap),
      rows: (height + gap) / (card.card_height() + gap),
    }

    if best is some(other) and other.page_size() >= grid.page_size() { continue }
    best = grid
  }

  best
}

// The cards that show once she has asked for more `turns` times. After the last page comes the
// first.
pub fn page_of<T>(cards: [T], page_size: Int, turns: Int) -> [T] {
  require page_size >= 1 and turns >= 0
  claim result.size <= page_size and result.is_empty() == cards.is_empty()

  // Every card has its turn.
  claim every at in 0..cards.size {
    if at / page_size == turns {
      at % page_size < result.size and identical(result[at % page_size], cards[at])
    }
  }

  if cards.is_empty() { return cards }
  first = (turns % cards.size.ceil_div(page_size)) * page_size
  cards[first..min(first + page_size, cards.size)]
}
