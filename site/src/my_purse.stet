import icons { Icon }
import ./coins { Coins }
import ./trip

pub view MyPurse() {
  <section class="my-purse" aria-label="My purse">
    <h2>"My purse"</h2>
    <div class="contents">
      if trip.money == 0 {
        <p>"My purse is empty. A grown-up can add money."</p>
      } else {
        <Coins currency={trip.currency} piles={trip.now.purse.coins}/>
      }
    </div>
    <button class="primary big" disabled={trip.total == 0} on.click={trip.move_on(:go_to_pay)}>
      <Icon name={icons.hand_coins}/>"Go and pay"
    </button>
  </section>
}
