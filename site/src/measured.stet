import browser
import ./room { Room }

// A box that takes the space that's left, and keeps `room` at its size. The browser rounds that to
// whole pixels, perhaps upward.
pub view Measured(edit room: Room, children: view(), ...div) {
  fn measure(element: HTMLElement) {
    @room = Room { width: element.client_width, height: element.client_height }
  }

  fn keep_measuring(element: HTMLElement) {
    measure(element)
    ResizeObserver(_ => measure(element)).observe(element)
  }

  <div class="measured" on.mount={keep_measuring(element)} ...>children()</div>
}
