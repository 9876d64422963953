import icons { Icon }
import ./choose_screen { ChooseScreen }
import ./pay_screen { DoneScreen, PayScreen }
import ./trip

view Page() {
  <div class="app light">
    <header><h1>"My Picture Shopping Basket"</h1><Steps/></header>
    <main tabindex="-1"><HerScreen/></main>
  </div>
}

view HerScreen() {
  if trip.now.stage is :paid(receipt) {
    <DoneScreen change={receipt.change}/>
  } else if trip.now.stage is :paying and trip.now.payment() is some(payment) {
    <PayScreen payment={payment}/>
  } else {
    <ChooseScreen/>
  }
}

// A picture schedule, so that she can always see where she is and what comes next.
view Steps() {
  stage = trip.now.stage

  <ol class="steps" aria-label="Steps">
    <li aria-current={if stage is :choosing { "step" }}>
      <Icon name={icons.pointer}/>"Choose"
    </li>
    <li aria-current={if stage is :paying { "step" }}>
      <Icon name={icons.hand_coins}/>"Pay"
    </li>
    <li aria-current={if stage is :paid(_) { "step" }}>
      <Icon name={icons.smile}/>"Done"
    </li>
  </ol>
}
