// The browser's own voice, for someone who wants to listen and has no screen reader. It's a port so
// that a test can hear it.
import browser

pub port Voice {
  is_available() -> Bool
  say(text: Str)
  hush()
}

pub data BrowserVoice {}

pub BrowserVoice is Voice {
  fn is_available(self) -> Bool { window.supports("speechSynthesis") }

  fn say(self, text: Str) {
    window.speech_synthesis.cancel()
    window.speech_synthesis.speak(SpeechSynthesisUtterance(text))
  }

  fn hush(self) { window.speech_synthesis.cancel() }
}
