// The dialog in which a grown-up fills, changes or clears one place on the shelf.
import widgets/dialog
import ./item { Item, Symbol, Tint, max_name_length, read_price, write_price }
import ./picture { Picture }
import ./shelf { Position }
import ./trip

pub view ItemEditor(position: Position, original: Item?, on.close) {
  var name = original?.name else Symbol.apple.title
  var symbol = original?.symbol else Symbol.apple
  var tint = original?.tint else Symbol.apple.usual_tint
  var amount = original.map(it => write_price(it.price)) else ""
  var problem = ""

  live is_hers = trip.places[position].chosen > 0

  // A name that the grown-up has typed is kept, and one that came with a picture follows it.
  fn pick(picked: Symbol) {
    if picked == @symbol { return }
    if @name.is_blank() or @name == @symbol.title { @name = picked.title }
    @symbol = picked
    @tint = picked.usual_tint
  }

  fn save() {
    if @name.is_blank() {
      @problem = "Give it a name, for the cashier to read."
    } else if read_price(@amount) is some(price) {
      stock(Item { name: @name.trim(), symbol: @symbol, tint: @tint, price })
    } else {
      @problem = "Enter a price from 0.01 to 99.99."
    }
  }

  fn stock(replacement: Item?) {
    match trip.stock(position, replacement) {
      none => on.close()
      some(:in_her_basket) => @problem = "She has just chosen this, so it wasn't changed."
      some(:twin(twin)) =>
        @problem = "{twin.name} already has this picture and color. Pick another color."
    }
  }

  <dialog.AlertDialog class="editor" aria-labelledby="editor-title" on.close={on.close()}>
    <form on.submit={save()}>
      <h2 id="editor-title">
        if original is some(it) { "Change {it.name}" } else { "Add something" }
      </h2>
      if @is_hers {
        <p class="alert">"This is in her basket, so only its price can change."</p>
      }
      <div class="fields">
        <Picture symbol={@symbol} tint={@tint}/>
        <label>
          "Name" <input maxlength={max_name_length} disabled={@is_hers} value={edit @name}/>
        </label>
        <label>
          "Price ({trip.currency.sign})" <input inputmode="decimal" value={edit @amount}/>
        </label>
      </div>
      if not @is_hers {
        <Choices symbol={@symbol} tint={edit @tint} on.pick={pick(value)}/>
      }
      if not @problem.is_empty() { <p class="alert danger" role="alert">{@problem}</p> }
      <footer>
        if original is not none and not @is_hers {
          <button type="button" class="ghost clear" on.click={stock(none)}>
            "Take off the shelf"
          </button>
        }
        <button type="button" on.click={on.close()}>"Cancel"</button>
        <button class="primary">"Save"</button>
      </footer>
    </form>
  </dialog.AlertDialog>
}

view Choices(symbol: Symbol, edit tint: Tint, on.pick: Symbol) {
  <div class="choices symbols" role="group" aria-label="Picture">
    for choice in Symbol.all {
      <button
        type="button"
        class="plain"
        aria-label="Picture: {choice.title}"
        aria-pressed={choice == symbol}
        on.click={on.pick(choice)}
      >
        <Picture symbol={choice} tint={if choice == symbol { @tint } else { choice.usual_tint }}/>
      </button>
    }
  </div>
  <div class="choices" role="group" aria-label="Color">
    for choice in Tint.all {
      <button
        type="button"
        class="plain"
        aria-label="Color: {choice.title}"
        aria-pressed={choice == @tint}
        on.click={@tint = choice}
      >
        <span class="swatch" style.background-color={choice.color}></span>
      </button>
    }
  </div>
}
