// The screens at the counter: paying, and having paid. She might never think to scroll, so each
// fills the window and no more.
import icons { Icon }
import ./coins { Coins }
import ./fitted { Fitted }
import ./her_taps
import ./money { Currency }
import ./paying { Payment, likely_change }
import ./picture { Picture }
import ./piles { worth }
import ./request { Request, SayIt }
import ./shelf { Thing }
import ./shop { Receipt }
import ./trip

// In a smaller window than this, the coins come first and the request after them.
const room_for_both = "(min-width: 37rem) and (min-height: 35rem)"

pub view PayScreen(payment: Payment) {
  var has_room = Window.matches_media(room_for_both)
  var is_at_request = false

  live shows_coins = @has_room or not @is_at_request
  live shows_request = @has_room or @is_at_request

  task follow_window {
    loop {
      await Window.wait_for(["resize"])
      @has_room = Window.matches_media(room_for_both)
    }
  }

  // If another tab changes the trip, she has to see the new coins before she can say "I paid".
  task start_with_coins {
    restart on trip.now

    @is_at_request = false
  }

  fn turn() {
    her_taps.change_screen(() => { @is_at_request = not @is_at_request })
  }

  <div class="pay" class.both={@has_room}>
    if @shows_coins { <Money payment={payment}/> }
    if @shows_request {
      <section class="show">
        <h2><Icon name={icons.message_square_text}/>"I show this"</h2>
        <Fitted scrolling_fit={0.5}><Request payment={payment}/></Fitted>
      </section>
    }
    <footer>
      <button
        class="big"
        on.click={if @shows_coins { her_taps.change_trip_and_screen(:go_back) } else { turn() }}
      >
        <Icon name={icons.arrow_left}/>
        if not @shows_coins { <Icon name={icons.hand_coins}/> }
        "Back"
      </button>
      if @shows_request { <SayIt payment={payment}/> }
      <button
        class="primary big"
        on.click={if @shows_request { her_taps.change_trip_and_screen(:hand_over) } else { turn() }}
      >
        if @shows_request {
          <Icon name={icons.check}/>"I paid"
        } else {
          "Next"<Icon name={icons.message_square_text}/><Icon name={icons.arrow_right}/>
        }
      </button>
    </footer>
  </div>
}

view Money(payment: Payment) {
  <div class="money">
    <section class="give">
      <h2><Icon name={icons.hand_coins}/>"I give {trip.currency.write(worth(payment.coins))}"</h2>
      <Fitted><Coins currency={trip.currency} piles={payment.coins}/></Fitted>
    </section>
    <Change currency={trip.currency} change={payment.change}/>
  </div>
}

pub view DoneScreen(receipt: Receipt) {
  <div class="done">
    <div class="outcome">
      <section class="mine">
        <h2><Icon name={icons.smile}/>"All done. These are mine."</h2>
        <Fitted>
          <ul>
            for i, Thing { item, count, .. } in trip.things key i {
              <li><Picture symbol={item.symbol} tint={item.tint}/>"{count} × {item.name}"</li>
            }
          </ul>
        </Fitted>
        <button class="primary big" on.click={her_taps.change_trip_and_screen(:empty_basket)}>
          <Icon name={icons.shopping_basket}/>"Empty my basket"
        </button>
      </section>
      if receipt.change is some(change) { <Change currency={receipt.currency} change={change}/> }
    </div>
    <footer>
      <button
        class="big"
        disabled={receipt.purse_before is none}
        on.click={her_taps.change_trip_and_screen(:go_back)}
      >
        <Icon name={icons.arrow_left}/>"Not paid yet"
      </button>
    </footer>
  </div>
}

view Change(currency: Currency, change: Int) {
  <section class="change" class.due={change > 0}>
    if change == 0 {
      <h2><Icon name={icons.equal}/>"Just right. No change."</h2>
    } else {
      <h2><Icon name={icons.wallet}/>"I get back {currency.write(change)}"</h2>
      if likely_change(currency.values(), change) is some(likely) {
        <Fitted>
          <Coins currency={currency} piles={likely}/>
          <p>"The coins may be different. That's OK."</p>
        </Fitted>
      }
    }
  </section>
}
