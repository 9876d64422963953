import icons { Icon }
import site
import widgets/dialog
import ./cashier_form { CashierForm }
import ./choose_screen { ChooseScreen }
import ./gate { Gate }
import ./help { Help }
import ./her_taps
import ./her_words
import ./messages { Messages }
import ./pay_screen { DoneScreen, PayScreen }
import ./setup_screen { SetupScreen }
import ./shop
import ./trip
import ./voice { BrowserVoice, Voice }

with Voice = BrowserVoice {}

// A corner store may have no signal, so the page opens without one.
const config = site.Config {
  base: "./",
  offline: site.Offline { files: ["icon.png"] },
  install: site.Install {
    name: "My Picture Shopping Basket",
    short_name: "My Basket",
    icon: "icon.png",
    theme_color: "#f8f3e9",
  },
}

// Only her screens tap, and only the setup changes the shelf, her purse or the rounding.
claim never uses shop.Shop.tap except [HerScreen]
claim never uses shop.Shop.stock except [SetupScreen]
claim never uses shop.Shop.change_prices except [SetupScreen]
claim never uses shop.Shop.change_purse except [SetupScreen]
claim never uses shop.Shop.set_rounding except [SetupScreen]

// None of her taps skips the wait for a pause.
claim never uses trip.tap except [her_taps.change_trip]

// Only the cashier's form says what's different today.
claim never uses shop.Shop.correct except [CashierForm]

// Nothing saves a trip by going round those.
claim never uses Storage.set except [
  trip.tap,
  trip.correct,
  trip.stock,
  trip.change_prices,
  trip.change_purse,
  trip.set_rounding,
  her_words.set_greeting,
  her_words.set_spoken,
]

type Side = hers | at_gate | setup

view Page() {
  var side = Side.hers

  fn close_gate() {
    @side = :hers
    her_taps.ignore_until_pause()
  }

  <div class="app light">
    <header>
      <h1>"My Picture Shopping Basket"</h1>
      if @side is :setup {
        <button class="primary" on.click={@side = :hers}>
          <Icon name={icons.shopping_basket}/>"Back to shopping"
        </button>
      } else {
        <Steps/>
        if trip.is_practice { <p class="practice">"Practice money"</p> }
        <div class="corner">
          if trip.now.stage is not :paid(_) { <Help/> }
          <button
            class="small set-up"
            class.unsaved={messages.is_unsaved}
            on.click={@side = :at_gate}
          >
            if messages.is_unsaved {
              "Not saved"
            } else if trip.now.purse.uncounted_change > 0 {
              "Add change"
            } else if trip.has_prices_to_check {
              "Check prices"
            } else {
              "Set up"
            }
          </button>
        </div>
      }
    </header>
    <main tabindex="-1">
      if @side is :setup { <SetupScreen/> } else { <HerScreen/> }
    </main>
    <Messages is_shown={@side is :setup}/>
    if trip.is_unreadable { <LostSetup/> }
    if @side is :at_gate {
      <Gate
        purpose="Set up her shelf and her purse."
        on.pass={@side = :setup}
        on.close={close_gate()}
      />
    }
  </div>
}

view HerScreen() {
  // In a small window, the last screen's scrolling would otherwise shift all of her pictures.
  task start_at_top {
    restart on trip.now.stage

    Window.scroll("html", 0, 0)
  }

  if trip.now.stage is :paid(receipt) {
    <DoneScreen receipt={receipt}/>
  } else if trip.now.stage is :paying and trip.now.payment() is some(payment) {
    <PayScreen payment={payment}/>
  } else {
    <ChooseScreen/>
  }
}

view LostSetup() {
  var is_read = false

  fn close() {
    @is_read = true
    her_taps.ignore_until_pause()
  }

  if not @is_read {
    <dialog.AlertDialog aria-labelledby="lost-title" on.close={close()}>
      <h2 id="lost-title">"Please ask a grown-up"</h2>
      <p>
        "The saved shelf and purse couldn't be read. This shelf is only an example, so set it up and count her purse again before shopping."
      </p>
      <footer><button class="primary" on.click={close()}>"OK"</button></footer>
    </dialog.AlertDialog>
  }
}

// A picture schedule, so that she can always see where she is and what comes next.
view Steps() {
  stage = trip.now.stage

  <ol class="steps" aria-label="Steps">
    <li aria-current={if stage is :choosing { "step" }}>
      <Icon name={icons.pointer}/>"Choose"
    </li>
    <li aria-current={if stage is :paying { "step" }}>
      <Icon name={icons.hand_coins}/>"Pay"
    </li>
    <li aria-current={if stage is :paid(_) { "step" }}>
      <Icon name={icons.smile}/>"Done"
    </li>
  </ol>
}
