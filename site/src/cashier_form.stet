// Where the cashier says that a price is different today, or that something is sold out.
import widgets/dialog
import ./her_taps
import ./item { Item, read_price, write_price }
import ./picture { Picture }
import ./shelf { Correction }
import ./trip

// One line of the form. Its price is just as it was typed.
data Row { key at: Int, usual: Item, price: Text, is_sold_out: Bool }

pub view CashierForm(on.close) {
  // Nothing is applied until "Show her". An edit is kept with the thing that it's about, in case
  // another tab gives that place to something else.
  var edits = Map<(Int, Item), Row>()
  var problem = ""

  live rows = {
    var listed = List<Row>()
    for at, place in trip.places {
      if place.chosen == 0 and not place.is_changed() { continue }
      usual = place.item else continue
      price = write_price(place.today.price else usual.price)
      unedited = Row { at, usual, price, is_sold_out: place.today.is_sold_out }
      listed.push(@edits.get((at, usual)) else unedited)
    }

    listed
  }

  fn change(row: Row) { @edits[(row.at, row.usual)] = row }

  fn show_her() {
    var corrections = Map<Int, Correction>()
    for row in @rows {
      price = read_price(row.price) else {
        @problem = "{row.usual.name} needs a price from 0.01 to 99.99."
        Window.focus("todays-price-{row.at}")
        return
      }

      corrections[row.at] = Correction { price, is_sold_out: row.is_sold_out }
    }

    // If she has paid in another tab, catching up takes this form away without closing it.
    her_taps.ignore_until_pause()
    if trip.correct(corrections) is :dropped {
      @problem = "This list has just changed. Please check it, and try again."
    } else {
      on.close()
    }
  }

  <dialog.AlertDialog class="cashier" aria-labelledby="cashier-title" on.close={on.close()}>
    <form on.submit={show_her()}>
      // The focus starts here, since in a field it would bring a keyboard up over the list.
      <h2 id="cashier-title" tabindex="-1" autofocus>"What's different today?"</h2>
      if @rows.is_empty() {
        <p>"There's nothing in her basket yet."</p>
      } else {
        <ul>
          for row in @rows { <Fields row={row} on.edit={change(value)}/> }
        </ul>
      }
      if not @problem.is_empty() { <p class="alert danger" role="alert">{@problem}</p> }
      <footer>
        <button type="button" on.click={on.close()}>"Cancel"</button>
        <button class="primary">"Show her"</button>
      </footer>
    </form>
  </dialog.AlertDialog>
}

view Fields(row: Row, on.edit: Row) {
  <li>
    <Picture symbol={row.usual.symbol} tint={row.usual.tint}/>
    <b>{row.usual.name}</b>
    <label class="price">
      {trip.currency.sign}
      <input
        id="todays-price-{row.at}"
        inputmode="decimal"
        autocomplete="off"
        aria-label="Price of one {row.usual.name}"
        value={row.price}
        on.input={on.edit(Row { ..row, price: value })}
      />
      "each"
    </label>
    <label>
      <input
        type="checkbox"
        role="switch"
        aria-label="Sold out: {row.usual.name}"
        checked={row.is_sold_out}
        on.change={on.edit(Row { ..row, is_sold_out: checked })}
      />
      "Sold out"
    </label>
  </li>
}
