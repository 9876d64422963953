import icons { Icon }
import ./picture { Picture }
import ./piles { Pile }
import ./trip

pub view PutBackChoices() {
  <section class="put-back" aria-labelledby="put-back-title">
    <h2 id="put-back-title">"Too much. I can put back…"</h2>
    <div class="ways">
      for i, way in trip.now.ways_to_put_back() key i { <Way way={way}/> }
    </div>
  </section>
}

view Way(way: List<Pile>) {
  live things = trip.now.shelf.things_in(way)
  live words = @things.map(((item, count)) => "{count} {item.name}").join(" and ")

  <button class="plain way" aria-label="Put back {@words}" on.click={trip.move_on(:put_back(way))}>
    for i, (item, count) in @things key i {
      <span class="thing">
        <Picture symbol={item.symbol} tint={item.tint}/>
        if count > 1 { <span class="count">"{count}"</span> }
      </span>
    }
    <span class="arrow"><Icon name={icons.undo_2}/></span>
  </button>
}
