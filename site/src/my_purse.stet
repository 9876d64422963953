import icons { Icon }
import ./coins { Coin, Coins, size_of }
import ./her_taps
import ./measured { Measured }
import ./purse_layout { Kind }
import ./room { Room }
import ./trip

pub view MyPurse() {
  <section class="my-purse" aria-label="My purse">
    <h2>"My purse"</h2>
    if trip.money == 0 {
      <p>"My purse is empty. A grown-up can add money."</p>
    } else {
      <Contents/>
    }
    <button
      class="primary big"
      disabled={trip.total == 0}
      on.click={her_taps.change_trip_and_screen(:go_to_pay)}
    >
      <Icon name={icons.hand_coins}/>"Go and pay"
    </button>
  </section>
}

view Contents() {
  var room = Room { width: 0, height: 0 }

  live largest_first = trip.now.purse.coins.filter(pile => pile.count > 0).reversed()
  live kinds = @largest_first.map(pile => {
    (width, height) = size_of(trip.currency, pile.value)
    Kind { width, height, count: pile.count }
  })

  // Coins wrap by themselves, so a room that was rounded up could push one onto another row.
  live sure_room = Room { width: max(0, @room.width - 1), height: max(0, @room.height - 1) }

  <Measured class="contents" room={edit @room}>
    if purse_layout.arrange(@kinds, @sure_room) is some(layout) {
      <div
        style.--mm="{F64(layout.scale) / 100.0}px"
        style.--count-width="{purse_layout.count_width}"
        style.--count-height="{purse_layout.count_height}"
      >
        if layout.is_counted {
          <div class="kinds">
            for pile in @largest_first key pile.value {
              <div class="kind">
                <Coin currency={trip.currency} value={pile.value}/>
                <b class="count"><span>"{pile.count}"</span></b>
              </div>
            }
          </div>
        } else {
          <Coins currency={trip.currency} piles={trip.now.purse.coins}/>
        }
      </div>
    }
  </Measured>
}
