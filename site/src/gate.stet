import icons { Icon }
import widgets/dialog

// This keeps a stray tap out of the setup and the cashier's form. It isn't meant to be a lock.
pub view Gate(purpose: Str, on.pass, on.close) {
  var answer = ""

  <dialog.Dialog aria-labelledby="gate-title" on.close={on.close()}>
    <form on.submit={on.pass()}>
      <h2 id="gate-title">"For grown-ups"</h2>
      <p>"{purpose} This question keeps stray taps out."</p>
      <label>
        "What is 6 × 7?" <input inputmode="numeric" autocomplete="off" value={edit @answer}/>
      </label>
      <footer>
        <button type="button" on.click={on.close()}>
          <Icon name={icons.arrow_left}/>"Go back"
        </button>
        <button class="primary" disabled={@answer.trim() != "42"}>"Open"</button>
      </footer>
    </form>
  </dialog.Dialog>
}
