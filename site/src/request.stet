// The written request that she shows the cashier.
import ./paying { Payment }
import ./picture { Picture }
import ./piles { worth }
import ./trip

fn sums(payment: Payment) -> List<Text> {
  currency = trip.currency
  [
    "It comes to {currency.write(trip.total)}.",
    "I am giving you {currency.write(worth(payment.coins))}.",
    if payment.change == 0 {
      "I need no change."
    } else {
      "My change is {currency.write(payment.change)}."
    },
  ]
}

pub view Request(payment: Payment) {
  <article class="request">
    <p class="greeting">"Hello. I don't use speech, so please read this."</p>
    <p class="ask">"I would like to buy these, please."</p>
    <ul>
      for i, (item, count) in trip.things key i {
        <li>
          <Picture symbol={item.symbol} tint={item.tint}/>
          <b>"{count} × {item.name}"</b>
          <span>{trip.currency.write(count * item.price)}</span>
        </li>
      }
    </ul>
    <div class="sums">
      for line in sums(payment) { <p>{line}</p> }
    </div>
    <p class="ask">"Thank you."</p>
  </article>
}
