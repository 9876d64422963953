// The two screens at the counter: paying, and having paid.
import icons { Icon }
import ./coins { Coins, row_length }
import ./money { Currency }
import ./paying { Payment, likely_change }
import ./picture { Picture }
import ./piles { worth }
import ./request { Request }
import ./shop { Receipt }
import ./trip

pub view PayScreen(payment: Payment) {
  <div class="pay">
    <div class="money">
      <section class="give">
        <h2><Icon name={icons.hand_coins}/>"I give {trip.currency.write(worth(payment.coins))}"</h2>
        <div class="tray" style.--length="{row_length(trip.currency, payment.coins)}">
          <Coins currency={trip.currency} piles={payment.coins}/>
        </div>
      </section>
      <Change currency={trip.currency} change={payment.change}/>
    </div>
    <section class="show">
      <h2><Icon name={icons.message_square_text}/>"I show this"</h2>
      <Request payment={payment}/>
    </section>
    <footer>
      <button class="big" on.click={trip.move_on(:go_back)}>
        <Icon name={icons.arrow_left}/>"Back"
      </button>
      <button class="primary big" on.click={trip.move_on(:hand_over)}>
        <Icon name={icons.check}/>"I paid"
      </button>
    </footer>
  </div>
}

pub view DoneScreen(receipt: Receipt) {
  <div class="done">
    <section class="mine">
      <h2><Icon name={icons.smile}/>"All done. These are mine."</h2>
      <ul>
        for i, (item, count) in trip.things key i {
          <li><Picture symbol={item.symbol} tint={item.tint}/>"{count} × {item.name}"</li>
        }
      </ul>
      <button class="primary big" on.click={trip.move_on(:empty_basket)}>
        <Icon name={icons.shopping_basket}/>"Empty my basket"
      </button>
    </section>
    if receipt.change is some(change) { <Change currency={receipt.currency} change={change}/> }
    <footer>
      <button class="big" disabled={receipt.purse_before is none} on.click={trip.move_on(:go_back)}>
        <Icon name={icons.arrow_left}/>"Not paid yet"
      </button>
    </footer>
  </div>
}

view Change(currency: Currency, change: Int) {
  <section class="change">
    if change == 0 {
      <h2><Icon name={icons.equal}/>"Just right. No change."</h2>
    } else {
      <h2><Icon name={icons.wallet}/>"I get back {currency.write(change)}"</h2>
      if likely_change(currency.values(), change) is some(likely) {
        <Coins currency={currency} piles={likely}/>
        <p>"The coins may be different. That's OK."</p>
      }
    }
  </section>
}
