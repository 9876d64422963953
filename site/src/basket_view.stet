// Each thing has a spot of its own in the basket, so taking one out never shifts another.
import icons { Icon }
import ./her_taps
import ./picture { Picture }
import ./price_mark { PriceMark, mark_in_words }
import ./trip

pub view BasketView() {
  <section class="basket" aria-label="My basket" tabindex="-1">
    <h2>"My basket"</h2>
    <div class="spots">
      if trip.things.is_empty() { <p class="hint">"Tap a picture to choose it."</p> }
      for at, place in trip.places key at {
        <div class="spot">
          if place.chosen > 0 and place.item is some(item) {
            <button
              class="plain"
              class.marked={place.today.price is not none}
              aria-label="Take out {item.name}"
              aria-description="{place.chosen} in the basket{mark_in_words(place.today)}"
              on.click={her_taps.change_trip(:take_out(at))}
            >
              <Picture
                symbol={item.symbol}
                tint={item.tint}
                is_crossed_out={place.today.is_sold_out}
              />
              <PriceMark today={place.today}/>
              <span class="minus"><Icon name={icons.minus}/></span>
              if place.chosen > 1 { <span class="count">"{place.chosen}"</span> }
            </button>
          }
        </div>
      }
    </div>
  </section>
}
