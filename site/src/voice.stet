// The page's only sound. It's behind a port so that tests can hear it.
import browser

pub port Voice {
  say(words: Str)
}

pub data BrowserVoice {}

pub BrowserVoice is Voice {
  fn say(self, words: Str) {
    if not window.supports("speechSynthesis") { return }

    // Without this, quick taps would queue up, and go on talking long after she had stopped.
    window.speech_synthesis.cancel()
    window.speech_synthesis.speak(SpeechSynthesisUtterance(words))
  }
}
