// Makes the page's sounds with the browser's own audio and voice.
import browser
import random
import ./sound { Speaker }

const rustle_samples = 9_000
const samples_per_second = 22_050

// A browser allows sound only after a click or a key press, so this is made for the first one.
var audio: AudioContext? = none

// The line that's being spoken. A browser may never report the end of one that nothing holds.
var speaking: SpeechSynthesisUtterance? = none

pub data BrowserSpeaker {}

pub BrowserSpeaker is Speaker {
  fn rustle(self) { play_rustle() }

  fn say(self, line: Text) { start_line(line) }

  fn hush(self) { stop_line() }

  fn is_speaking(self) -> Bool { has_line() }
}

fn start_line(line: Str) {
  if not window.supports("speechSynthesis") { return }
  utterance = SpeechSynthesisUtterance(line)
  utterance.lang = "en-GB"
  utterance.rate = 1.15
  utterance.on_end(_ => end_line(utterance))
  utterance.on_error(_ => end_line(utterance))
  @speaking = utterance
  window.speech_synthesis.speak(utterance) catch _ { end_line(utterance) }
}

// A line that was hushed reports that later, when the next may have begun.
fn end_line(utterance: SpeechSynthesisUtterance) {
  if @speaking == utterance { @speaking = none }
}

fn stop_line() {
  @speaking = none
  if window.supports("speechSynthesis") { window.speech_synthesis.cancel() }
}

fn has_line() -> Bool { @speaking is not none }

fn play_rustle() {
  if @audio is none and window.supports("AudioContext") { @audio = AudioContext() }
  context = @audio else return
  samples = crackle()
  buffer = AudioBuffer(length: samples.size, sample_rate: samples_per_second)
  buffer.copy_to_channel(Float32Array(samples), 0)
  source = AudioBufferSourceNode(context, buffer: buffer)
  filter = BiquadFilterNode(context, type: :bandpass, frequency: 2600, q: 0.6)
  source.connect(filter)
  filter.connect(context.destination)
  source.start()
}

// Noise that swells and fades. Cubing it leaves a few loud samples, which sound like paper.
fn crackle() -> List<F32> {
  var rng = random.new(0)
  List.filled_by(rustle_samples, i => {
    (progress, noise) = (F64(i) / F64(rustle_samples), rng.float() * 2.0 - 1.0)
    F32(noise * noise * noise * progress * (1.0 - progress))
  })
}
