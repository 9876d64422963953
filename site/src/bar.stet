// The bar is a tube that holds exactly her money. What doesn't fit spills out of its end.
import icons { Icon }
import ./picture { Picture }
import ./piles { Pile, worth }
import ./trip

// How much of the tube an amount fills. The scale is her money, so it stays the same while she
// chooses.
fn percent_of_tube(amount: Int, money: Int) -> F64 {
  if amount == 0 { 0.0 } else if amount >= money { 100.0 } else { F64(amount * 100) / F64(money) }
}

// A piece stops at the tube's end, so that its picture is in the part that shows.
fn percent_of_piece(basket: [Pile], at: Int, money: Int) -> F64 {
  before = worth(basket[..at])
  cost = worth(basket[at..=at])
  percent_of_tube(if before == 0 { cost } else { min(cost, max(0, money - before)) }, money)
}

// The room for a spill is a fifth as long as the tube. Even one cent over has to be plain to see.
fn percent_of_spill(total: Int, money: Int) -> F64 {
  if total <= money { return 0.0 }
  (percent_of_tube(total - money, money) * 5.0).clamp(15.0, 100.0)
}

pub view Bar() {
  live difference = trip.currency.write((trip.money - trip.bar_total).abs())
  live verdict = if trip.is_too_much { "{@difference} too much" } else { "{@difference} left" }

  // A tube that spills is full, even if it's only the rounding that doesn't fit.
  live capacity = if trip.is_too_much_only_in_cash { trip.total } else { trip.money }

  <section class="bar" class.over={trip.is_too_much} aria-label="My money">
    <p class="figures">
      <span class="total">
        <Icon name={icons.shopping_basket}/><span class="sr-only">"My basket costs "</span>
        <b>{trip.currency.write(trip.bar_total)}</b>
      </span>
      <span class="verdict" role="status">{@verdict}</span>
      <span class="money">
        <Icon name={icons.wallet}/><span class="sr-only">"I have "</span>
        <b>{trip.currency.write(trip.money)}</b>
      </span>
    </p>
    <div class="tube">
      basket = trip.now.shelf.basket()
      for at, place in trip.places key at {
        item = place.item else continue
        percent = percent_of_piece(basket, at, @capacity)
        <div id="fill-{at}" style.width="{percent}%" style.background-color={item.tint.color}>
          if percent > 0.0 {
            <span class="disc"><Picture symbol={item.symbol} tint={item.tint}/></span>
          }
        </div>
      }
    </div>
    <div class="spill" style.width="{percent_of_spill(trip.bar_total, trip.money)}%"></div>
  </section>
}

expect percent_of_tube(0, 0) == 0.0 and percent_of_tube(1, 0) == 100.0
expect percent_of_spill(400, 400) == 0.0 and percent_of_spill(401, 400) == 15.0
expect percent_of_spill(1, 0) == 100.0
