// What the page has to tell a grown-up. Left to itself, Stet would put each notice at the foot of
// the window, over her buttons. So they're all drawn here, and only the setup shows them.
import notices { Notices }
import ./her_words
import ./trip

pub live is_unsaved = trip.is_unsaved or her_words.is_unsaved

// Stet takes a notice back from a view that's hidden, so on her screens this is there for screen
// readers.
pub view Messages(is_shown: Bool) {
  <div class={if is_shown { "messages" } else { "sr-only" }}>
    if @is_unsaved {
      <p role="alert">
        "Your changes couldn't be saved on this device. It may be full, or the browser may be blocking it. She can still shop, but closing or reloading this page will lose them."
      </p>
    }
    <Notices/>
    <Notices status/>
  </div>
}
