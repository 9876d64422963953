// The written request that she shows the cashier.
import icons { Icon }
import ./her_words
import ./paying { Payment }
import ./picture { Picture }
import ./piles { worth }
import ./shelf { Thing }
import ./trip

fn sums(payment: Payment) -> List<Text> {
  if trip.is_practice {
    return ["This is only practice. My money hasn't been counted yet."]
  }

  currency = trip.currency
  cash = trip.now.cash_total()
  in_cash = if cash == trip.total { "" } else { ", or {currency.write(cash)} in cash" }
  [
    "It comes to {currency.write(trip.total)}{in_cash}.",
    "I am giving you {currency.write(worth(payment.coins))}.",
    if payment.change == 0 {
      "I need no change."
    } else {
      "My change is {currency.write(payment.change)}."
    },
  ]
}

fn spoken(payment: Payment) -> Text {
  things = trip.things.map(thing => "{thing.count} {thing.item.name}").join(", ")
  "I would like to buy {things}, please. {sums(payment).join(" ")} Thank you."
}

pub view Request(payment: Payment) {
  <article class="request">
    if not her_words.greeting.is_blank() { <p class="greeting">{her_words.greeting}</p> }
    <p class="ask">"I would like to buy these, please."</p>
    <ul>
      for i, Thing { item, count, .. } in trip.things key i {
        <li>
          <Picture symbol={item.symbol} tint={item.tint}/>
          <b>"{count} × {item.name}"</b>
          <span>{trip.currency.write(count * item.price)}</span>
        </li>
      }
    </ul>
    <div class="sums">
      for line in sums(payment) { <p>{line}</p> }
    </div>
    <p class="ask thanks">"Thank you."</p>
  </article>
}

pub view SayIt(payment: Payment) {
  if her_words.is_spoken {
    <button class="big say-it" on.click={her_words.say_aloud(spoken(payment))}>
      <Icon name={icons.volume_2}/>"Say it for me"
    </button>
  }
}
