// Speaks each prompt aloud, for someone whose eyes are on the glass.
import browser
import storage

// Speech is behind a port so that a test can listen to it.
pub port Speech {
  speak(words: Str)
}

pub data BrowserSpeech {}

pub BrowserSpeech is Speech {
  fn speak(self, words: Str) {
    if not window.supports("speechSynthesis") { return }
    utterance = SpeechSynthesisUtterance(words)
    utterance.lang = "en"
    window.speech_synthesis.cancel()
    window.speech_synthesis.speak(utterance)
  }
}

live choice = storage.slot("voice", false)

pub live is_on = @choice.value

pub fn toggle() {
  was_on = @is_on
  @choice.set(not was_on)
  if not was_on { Speech.speak("I'll call out each turn.") }
}

pub fn announce(words: Str) {
  if @is_on { Speech.speak(words) }
}
