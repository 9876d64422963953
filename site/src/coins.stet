// Coins and notes, drawn in their real colors, shapes and proportions so that she can match them to
// those in her hand.
import ./money { Currency }
import ./piles { Pile, Value }

table Metal | color: Literal {
  copper    | "#dda179"
  silver    | "#d9dde0"
  gold      | "#e9cb74"
}

type Shape = round | seven_sided | ringed(Metal)

// A coin's width in millimeters, its metal and its shape.
table design(currency: Currency, value: Value) -> (Int, Metal, Shape) {
  :dollars | 1   => (19, :copper, :round)
  :dollars | 5   => (21, :silver, :round)
  :dollars | 10  => (18, :silver, :round)
  :dollars | _   => (24, :silver, :round)
  :pounds  | 1   => (20, :copper, :round)
  :pounds  | 2   => (26, :copper, :round)
  :pounds  | 5   => (18, :silver, :round)
  :pounds  | 10  => (24, :silver, :round)
  :pounds  | 20  => (21, :silver, :seven_sided)
  :pounds  | 50  => (27, :silver, :seven_sided)
  :pounds  | 100 => (23, :silver, :ringed(:gold))
  :pounds  | _   => (28, :silver, :ringed(:gold))
  :euros   | 1   => (16, :copper, :round)
  :euros   | 2   => (19, :copper, :round)
  :euros   | 5   => (21, :copper, :round)
  :euros   | 10  => (20, :gold, :round)
  :euros   | 20  => (22, :gold, :round)
  :euros   | 50  => (24, :gold, :round)
  :euros   | 100 => (23, :silver, :ringed(:gold))
  :euros   | _   => (26, :gold, :ringed(:silver))
}

table note_color(currency: Currency, value: Value) -> Literal {
  :dollars | 100  => "#cfe0c3"
  :dollars | 500  => "#dcd3de"
  :dollars | 1000 => "#f0dbb4"
  :dollars | _    => "#bfdccb"
  :pounds  | 500  => "#b4dedb"
  :pounds  | 1000 => "#efc7a0"
  :pounds  | _    => "#d0bfe2"
  :euros   | 500  => "#ccd6cc"
  :euros   | 1000 => "#efb9b2"
  :euros   | _    => "#b5cdea"
}

// In millimeters. A note is drawn smaller than it is, and no taller than the largest coin.
const note_width = 54

// How many millimeters wide and high it's drawn.
pub fn size_of(currency: Currency, value: Value) -> (Int, Int) {
  if currency.is_note(value) { return (note_width, note_width / 2) }
  width = design(currency, value).0
  (width, width)
}

// The CSS variable --mm says how large a millimeter is drawn.
pub view Coin(currency: Currency, value: Value) {
  if currency.is_note(value) {
    <svg
      class="coin"
      viewBox="0 0 200 100"
      role="img"
      aria-label={currency.coin_name(value)}
      style.--width="{note_width}"
    >
      <rect x="2" y="2" width="196" height="96" rx="8" fill={note_color(currency, value)}/>
      <rect class="rim" x="12" y="12" width="176" height="76" rx="4" fill="none"/>
      <path class="rim" d="M32 38l9 12-9 12-9-12zM168 38l9 12-9 12-9-12z" fill="none"/>
      <ellipse class="rim" cx="100" cy="50" rx="46" ry="31" fill="#fffdf8"/>
      <text x="100" y="64" font-size="40">{currency.face(value)}</text>
    </svg>
  } else {
    (width, metal, shape) = design(currency, value)
    <svg
      class="coin"
      viewBox="0 0 100 100"
      role="img"
      aria-label={currency.coin_name(value)}
      style.--width="{width}"
    >
      <Blank metal={metal} shape={shape}/>
      <text x="50" y="62" font-size="34">{currency.face(value)}</text>
    </svg>
  }
}

view Blank(metal: Metal, shape: Shape) {
  match shape {
    :round => <circle cx="50" cy="50" r="48" fill={metal.color}/>
    :seven_sided => <path d="M50 2l39 19 9 42-27 34H29L2 63l9-42z" fill={metal.color}/>
    :ringed(ring) => <circle cx="50" cy="50" r="48" fill={ring.color}/>
  }
  if shape is not :seven_sided {
    <circle
      class="rim"
      cx="50"
      cy="50"
      r={if shape is :round { 40 } else { 33 }}
      fill={metal.color}
    />
  }
}

// There's a picture for every single coin, largest first, so that matching needs no counting.
pub view Coins(currency: Currency, piles: [Pile]) {
  <div class="coins">
    for pile in piles.reversed() key pile.value {
      for _ in 0..pile.count { <Coin currency={currency} value={pile.value}/> }
    }
  </div>
}
