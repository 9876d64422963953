// Which of her taps count. Once something new is under her finger, they're ignored until she
// pauses, so that a run of them can't land on something that she hasn't seen yet.
//
// Each of her buttons calls one of the three functions here, according to what it changes.
import ./shop { Tap }
import ./trip

const pause = 600ms

// Call this when something else changes her screen, as when a dialog closes.
pub action ignore_until_pause() {
  restart if running

  await sleep(pause)
}

// For a tap that leaves her on the same screen, where she may tap again at once. Returns whether
// the trip changed.
pub fn change_trip(tap: Tap) -> ignorable Bool {
  if ignore_until_pause.running {
    // A tap that's ignored still brings her screen up to date, and begins the wait again.
    trip.catch_up(:nothing)
    ignore_until_pause()
    return false
  }

  outcome = trip.tap(tap)

  // She's now looking at another tab's newer trip.
  if outcome is :dropped { ignore_until_pause() }
  outcome is :changed
}

// For a tap that also replaces what's under her finger, such as "Go and pay" or a put-back card.
pub fn change_trip_and_screen(tap: Tap) {
  change_trip(tap)
  ignore_until_pause()
}

// For a tap that only shows her something else, such as "Help" or "Next".
pub fn change_screen(show: fn()) {
  freshness = trip.catch_up(:whole_trip)
  if freshness is :was_current and not ignore_until_pause.running { show() }
  ignore_until_pause()
}
