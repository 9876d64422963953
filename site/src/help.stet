// How she asks the cashier whether the store is different from her shelf.
import icons { Icon }
import widgets/dialog
import ./cashier_form { CashierForm }
import ./fitted { Fitted }
import ./gate { Gate }
import ./her_taps
import ./her_words

const question = "I need help, please. Is a price different, or is something sold out?"

type Step = closed | note | gate | form

pub view Help() {
  var step = Step.closed

  fn ask() {
    @step = :note
    her_words.say_aloud(question)
  }

  fn close() {
    @step = :closed
    her_taps.ignore_until_pause()
  }

  <button class="plain help" on.click={her_taps.change_screen(() => ask())}>
    <Icon name={icons.message_circle_question_mark}/>"Help"
  </button>
  match @step {
    :closed => {}
    :note => <Note on.different={@step = :gate} on.close={close()}/>
    :gate => <Gate
      purpose="Change a price, or say what's sold out."
      on.pass={@step = :form}
      on.close={close()}
    />
    :form => <CashierForm on.close={close()}/>
  }
}

// A tap outside doesn't close it, or a double tap on "Help" would.
view Note(on.different, on.close) {
  <dialog.AlertDialog class="note" aria-label="I need help" on.close={on.close()}>
    <Fitted>
      if not her_words.greeting.is_blank() { <p class="greeting">{her_words.greeting}</p> }
      <p class="question">{question}</p>
    </Fitted>
    <footer>
      <button class="big" on.click={on.close()}><Icon name={icons.arrow_left}/>"Back"</button>
      <button class="primary big" on.click={on.different()}>
        <Icon name={icons.tag}/>"Something is different"
      </button>
    </footer>
  </dialog.AlertDialog>
}
