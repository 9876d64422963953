// Where a grown-up counts the coins in her purse, and says whether the store rounds cash.
import browser
import icons { Icon }
import widgets/dialog
import ./coins { Coin, Coins }
import ./money { Currency }
import ./piles { Count, Pile, max_count }
import ./purse { read_count }
import ./trip

pub view PurseEditor() {
  if trip.is_practice {
    <button class="primary big" on.click={trip.change_purse(:end_practice)}>
      "Count her real purse"
    </button>
    <p class="practice">"Until then she has practice money, which is only for trying the page."</p>
  }
  if trip.now.purse.uncounted_change > 0 { <ChangeQuestion/> }
  if not trip.is_practice { <Counts/> }
  <label>
    <input
      type="checkbox"
      role="switch"
      checked={trip.now.rounds_cash}
      on.change={trip.set_rounding(checked)}
    />
    "The store rounds cash to {trip.currency.face(5)}"
  </label>
}

view Counts() {
  live hers = trip.now.purse

  // The counts wait for that answer, or the same change could be counted in twice.
  <fieldset disabled={@hers.uncounted_change > 0} aria-label="Coins and notes">
    for pile in @hers.coins key pile.value { <Counter pile={pile}/> }
  </fieldset>
  <div class="summary">
    <select aria-label="Currency" value={trip.currency} on.change={switch_currency(value)}>
      for currency in Currency.all { <option value={currency.name}>{currency.title}</option> }
    </select>
    <b role="status">"She has {trip.currency.write(trip.money)}"</b>
  </div>
  <dialog.ConfirmDialog/>
}

action switch_currency(currency: Currency) {
  skip if running

  detail =
    "You'll count her purse again from nothing. Prices keep their numbers, so check those too."
  if await dialog.confirm("Switch to {currency.title}?", detail: detail, accept: "Switch") {
    trip.change_purse(:currency(currency))
  }
}

view Counter(pile: Pile) {
  var field: HTMLInputElement? = none
  var typed: Text? = none  // It's taken or dropped at Enter, or when they leave the field.
  var is_refused = false

  live name = trip.currency.coin_name(pile.value)

  task forget_refusal {
    restart on pile, trip.currency

    @is_refused = false
  }

  fn set_count(number: Int) {
    if Count.of(number) is some(count) { trip.change_purse(:count(pile.value, count)) }
  }

  // A refusal shows at once, since they might go straight back to shopping.
  fn keep_typing(text: Str) {
    @typed = text
    @is_refused = read_count(text) is none
  }

  fn finish_typing() {
    text = @typed.take() else return
    if read_count(text) is some(count) and count != pile.count { set_count(count) }
  }

  // What's typed next then replaces the count, and doesn't join its digits.
  fn select_count() {
    input = @field else return
    input.focus()
    input.select()
  }

  <div class="counter" class.unused={pile.count == 0}>
    <Coin currency={trip.currency} value={pile.value}/>
    <div class="stepper">
      <button
        class="icon"
        aria-label="One fewer {@name}"
        disabled={pile.count == 0}
        on.click={set_count(pile.count - 1)}
      >
        <Icon name={icons.minus}/>
      </button>
      <input
        inputmode="numeric"
        aria-label="Number of {@name}s"
        aria-describedby={if @is_refused { "refusal-{pile.value}" }}
        value={@typed else "{pile.count}"}
        on.mount={@field = element}
        // A finger sends this too. Left to itself, it would put a caret among the digits.
        on.mousedown.prevent={select_count()}
        on.input={keep_typing(value)}
        on.change={finish_typing()}
        // No change is sent if the text ends as it began.
        on.blur={finish_typing()}
        on.keydown.enter={
          finish_typing()
          await next_draw()
          select_count()
        }
      />
      <button
        class="icon"
        aria-label="One more {@name}"
        disabled={pile.count == max_count}
        on.click={set_count(pile.count + 1)}
      >
        <Icon name={icons.plus}/>
      </button>
    </div>
    if @is_refused {
      <p id="refusal-{pile.value}" class="refusal" role="alert">"Must be 0 to {max_count}."</p>
    }
  </div>
}

view ChangeQuestion() {
  <div class="question">
    <b>
      "She was due {trip.currency.write(trip.now.purse.uncounted_change)} in change. What did she get?"
    </b>
    if trip.now.purse.likely_change() is some(likely) {
      <Coins currency={trip.currency} piles={likely}/>
      <button class="primary" on.click={trip.change_purse(:add_change)}>
        "Add these to her purse"
      </button>
    }
    <button on.click={trip.change_purse(:forget_change)}>"I'll count it myself"</button>
  </div>
}
