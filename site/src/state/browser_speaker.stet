// Makes the page's sounds with the browser's own audio and voice.
import browser
import random
import ./sound { Speaker }

const rustle_samples = 9_000
const samples_per_second = 22_050

// A browser allows sound only after a click or a key press, so this is made for the first one.
var audio: AudioContext? = none

pub data BrowserSpeaker {}

pub BrowserSpeaker is Speaker {
  fn rustle(self) { play_rustle() }

  fn say(self, line: Text) {
    if not window.supports("speechSynthesis") { return }
    utterance = SpeechSynthesisUtterance(line)
    utterance.lang = "en-GB"
    utterance.rate = 1.15
    window.speech_synthesis.speak(utterance)
  }

  fn hush(self) {
    if window.supports("speechSynthesis") { window.speech_synthesis.cancel() }
  }
}

fn play_rustle() {
  if @audio is none and window.supports("AudioContext") { @audio = AudioContext() }
  context = @audio else return
  samples = crackle()
  buffer = AudioBuffer(length: samples.size, sample_rate: samples_per_second)
  buffer.copy_to_channel(Float32Array(samples), 0)
  source = AudioBufferSourceNode(context, buffer: buffer)
  filter = BiquadFilterNode(context, type: :bandpass, frequency: 2600, q: 0.6)
  source.connect(filter)
  filter.connect(context.destination)
  source.start()
}

// Noise that swells and fades. Cubing it leaves a few loud samples, which sound like paper.
fn crackle() -> List<F32> {
  var rng = random.new(0)
  List.filled_by(rustle_samples, i => {
    (progress, noise) = (F64(i) / F64(rustle_samples), rng.float() * 2.0 - 1.0)
    F32(noise * noise * noise * progress * (1.0 - progress))
  })
}
