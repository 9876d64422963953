import icons { Icon }
import ./card_grid { Grid }
import ./her_taps
import ./measured { Measured }
import ./picture { Picture }
import ./piles { Pile }
import ./room { Room }
import ./shelf { Thing }
import ./trip

pub view PutBackChoices() {
  var room = Room { width: 0, height: 0 }

  live ways = trip.now.ways_to_put_back()
  live most_pictures = @ways.map(way => trip.now.shelf.things_in(way).size).max() else 0

  <section class="put-back" aria-labelledby="put-back-title">
    <h2 id="put-back-title" class.telling={trip.has_sold_out or trip.is_too_much_only_in_cash}>
      if trip.has_sold_out {
        "Sold out. I can put back…"
      } else if trip.is_too_much_only_in_cash {
        "Too much in cash. I can put back…"
      } else {
        "Too much. I can put back…"
      }
    </h2>
    <Measured room={edit @room}>
      if card_grid.arrange(@ways.size, @most_pictures, @room) is some(grid) {
        <Cards ways={@ways} grid={grid}/>
      }
    </Measured>
  </section>
}

view Cards(ways: List<List<Pile>>, grid: Grid) {
  var turns = 0

  live page_count = ways.size.ceil_div(grid.page_size())

  task start_from_first_page {
    restart on ways, grid.page_size()

    @turns = 0
  }

  <div
    class="cards"
    style.--picture-size="{grid.picture}px"
    style.--card-width="{grid.card_width()}px"
    style.--card-height="{grid.card_height()}px"
    style.--columns="{grid.columns}"
    style.--card-gap="{card_grid.gap}px"
    style.--card-edge="{card_grid.card_edge}px"
    style.--arrow-width="{card_grid.arrow_width}px"
    style.--more-width="{card_grid.more_button_width}px"
  >
    <div class="ways">
      for i, way in card_grid.page_of(ways, grid.page_size(), @turns) key i { <Way way={way}/> }
    </div>
    if @page_count > 1 {
      <button
        class="plain more"
        aria-label="More cards"
        aria-describedby="card-page"
        on.click={@turns += 1}
      >
        <Icon name={icons.chevrons_right}/>"More"
        <small id="card-page">"{@turns % @page_count + 1} of {@page_count}"</small>
      </button>
    }
  </div>
}

view Way(way: List<Pile>) {
  live things = trip.now.shelf.things_in(way)
  live words = @things.map(thing => "{thing.count} {thing.item.name}").join(" and ")

  <button
    class="plain way"
    aria-label="Put back {@words}"
    on.click={her_taps.change_trip_and_screen(:put_back(way))}
  >
    <span class="things">
      for i, Thing { item, count, is_sold_out } in @things key i {
        <span class="thing">
          <Picture symbol={item.symbol} tint={item.tint} is_crossed_out={is_sold_out}/>
          if count > 1 { <span class="count">"{count}"</span> }
        </span>
      }
    </span>
    <span class="arrow"><Icon name={icons.undo_2}/></span>
  </button>
}
