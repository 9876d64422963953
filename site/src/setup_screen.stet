// The grown-ups' side of the page.
import icons { Icon }
import ./her_words
import ./item_editor { ItemEditor }
import ./price_checks { PriceChecks }
import ./purse_editor { PurseEditor }
import ./shelf { Position }
import ./shelf_view { Shelves, Tile }
import ./trip

pub view SetupScreen() {
  <div class="setup">
    <section>
      <h2>"Her shelf"</h2>
      <p>"Tap a place to change it. Give the price that the cashier will ask, with any tax."</p>
      <PriceChecks/>
      <ShelfEditor/>
    </section>
    <section>
      <h2>"Her purse"</h2>
      <p>"Count what's really in it. She'll only be asked for these coins."</p>
      <PurseEditor/>
    </section>
    <section class="words"><h2>"Her words"</h2><WordsEditor/></section>
  </div>
}

view ShelfEditor() {
  var editing: Position? = none

  <div class="shelf">
    <Shelves>
      for at, place in trip.places key at {
        if place.item is some(item) {
          <Tile
            item={item}
            chosen={place.chosen}
            aria-label="Change {item.name}"
            on.click={@editing = at}
          />
        } else {
          <button class="plain vacant" aria-label="Fill place {at + 1}" on.click={@editing = at}>
            <Icon name={icons.plus}/>
          </button>
        }
      }
    </Shelves>
  </div>
  if @editing is some(at) {
    <ItemEditor position={at} original={trip.places[at].item} on.close={@editing = none}/>
  }
}

view WordsEditor() {
  <label>
    "What the cashier reads first"
    <textarea
      maxlength="200"
      value={her_words.greeting}
      on.input={her_words.set_greeting(value)}
    ></textarea>
  </label>
  <label>
    <input
      type="checkbox"
      role="switch"
      checked={her_words.is_spoken}
      on.change={her_words.set_spoken(checked)}
    />
    "Say her choices aloud"
  </label>
}
