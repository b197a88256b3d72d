// The game's sounds, which are all short synthesized notes.
import browser
import icons { Icon }
import storage
import ./rules/family { Family }

live is_on = storage.slot("sound", true)

// A browser allows sound only after a click or a key press, so this is made for the first note.
var audio: AudioContext? = none

// Notes of a pentatonic scale, in semitones, which sound well in any order.
const scale = [0, 2, 4, 7, 9]

// The pitch slides from one frequency to the other as the note dies away.
fn note(from: F64, to: F64, seconds: F64, volume: F64, delay: F64 = 0.0) {
  if not @is_on.value { return }
  if @audio is none and window.supports("AudioContext") { @audio = AudioContext() }
  context = @audio else return
  start = context.current_time + delay
  tone = OscillatorNode(context, type: :triangle)
  tone.frequency.set_value_at_time(from, start)
  tone.frequency.exponential_ramp_to_value_at_time(to, start + seconds)
  loudness = GainNode(context)
  loudness.gain.set_value_at_time(volume, start)
  loudness.gain.exponential_ramp_to_value_at_time(0.001, start + seconds)
  tone.connect(loudness)
  loudness.connect(context.destination)
  tone.start(start)
  tone.stop(start + seconds)
}

fn pitch(step: Int) -> F64 { 196.0 * (F64(step / 5 * 12 + scale[step % 5]) / 12.0).exp2() }

pub fn whoosh() { note(130.0, 420.0, 0.3, 0.12) }

// Sounds each opening and each strike between two ticks. Smaller umbrellas are higher and quieter.
pub fn fates(family: Family, after: Int, until: Int) {
  for i, member in family.members {
    if not (after < member.fate_tick() <= until) { continue }
    if member.climb.opens {
      frequency = pitch(member.generation * 3 - 3 + i % 3)
      volume = 0.3 / F64(member.generation * member.generation)
      note(frequency, frequency, 0.45, volume, delay: F64(i % 8) * 0.025)
    } else {
      note(150.0, 55.0, 0.18, 0.2)
    }
  }
}

// The drops' pitches lie between these, in hertz.
const lowest_drop = 900
const highest_drop = 3100

pub fn patter(downpour: Duration) {
  for _ in 0..90 {
    frequency = F64(lowest_drop + Random.below(highest_drop - lowest_drop))
    note(frequency, frequency / 2.0, 0.03, 0.025, delay: F64(Random.below(downpour.ms())) / 1000.0)
  }
}

pub fn fanfare(stars: Int) {
  for i in 0..stars {
    note(pitch(5 + i * 3), pitch(5 + i * 3), 0.6, 0.16, delay: F64(i) * 0.14)
  }
}

pub view SoundButton() {
  <button
    class="ghost icon"
    aria-label="Sound"
    data-tip="Sound"
    aria-pressed={@is_on.value}
    on.click={@is_on.set(not @is_on.value)}
  >
    <Icon name={if @is_on.value { icons.volume_2 } else { icons.volume_x }}/>
  </button>
}

expect pitch(0) == 196.0 and pitch(5) == 392.0
