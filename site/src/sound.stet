// The sounds, which are all made from short tones.
import browser
import storage
import ./cues { Cue }

live muting = storage.slot("muted", false)
pub live is_muted = @muting.value

// A browser allows sound only after a click or a key press, so this is made by `wake`.
var audio: AudioContext? = none

pub fn wake() {
  if @audio is none and window.supports("AudioContext") { @audio = AudioContext() }
}

pub fn toggle() { @muting.set(not @is_muted) }

// The pitch is in hertz and times are in seconds. `bend` multiplies the pitch over the tone's
// length.
data Tone {
  pitch: F64,
  length: F64,
  volume: F64,
  delay: F64 = 0.0,
  bend: F64 = 1.0,
  is_brassy: Bool = false,
}

pub fn play(cue: Cue) {
  if @is_muted { return }
  context = @audio else return
  for tone in tones_for(cue) { play_tone(context, tone) }
}

fn tones_for(cue: Cue) -> List<Tone> {
  clop = Tone { pitch: 260.0, length: 0.07, volume: 0.09, bend: 0.4 }
  horn = Tone { pitch: 392.0, length: 0.55, volume: 0.06, is_brassy: true }
  match cue {
    :hoofbeats => tune(clop, 0.09, [1.0, 1.2, 0.85])
    :aye => [Tone { pitch: 784.0, length: 0.14, volume: 0.1 }]
    :no => [Tone { pitch: 294.0, length: 0.14, volume: 0.14 }]
    :grumble => [Tone { ..horn, pitch: 150.0, length: 0.4, bend: 0.5 }]
    :countdown => [Tone { pitch: 1175.0, length: 0.7, volume: 0.07 }]
    :fanfare => tune(horn, 0.13, [1.0, 1.333, 1.667, 2.0, 1.667, 2.0])
    :groan => tune(Tone { ..horn, bend: 0.94 }, 0.3, [0.6, 0.56, 0.5])
  }
}

// Repeats a tone on each beat, at these multiples of its pitch.
fn tune(tone: Tone, beat: F64, multiples: [F64]) -> List<Tone> {
  List.filled_by(multiples.size, index => Tone {
    ..tone,
    pitch: tone.pitch * multiples[index],
    delay: beat * F64(index),
  })
}

fn play_tone(context: AudioContext, tone: Tone) {
  start = context.current_time + tone.delay
  end = start + tone.length
  voice = OscillatorNode(context, type: if tone.is_brassy { :sawtooth } else { :triangle })
  voice.frequency.set_value_at_time(tone.pitch, start)
  voice.frequency.exponential_ramp_to_value_at_time(tone.pitch * tone.bend, end)
  loudness = GainNode(context)
  loudness.gain.set_value_at_time(tone.volume, start)
  loudness.gain.exponential_ramp_to_value_at_time(0.001, end)
  voice.connect(loudness)
  loudness.connect(context.destination)
  voice.start(start)
  voice.stop(end)
}
