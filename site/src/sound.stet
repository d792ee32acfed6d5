// The hum of her wings, a rising note for each sip, and a peep for each mouthful.
import browser
import storage
import ./game
import ./rules/ledger { crop_size }

// The steps of a pentatonic scale, in semitones.
const scale = [0, 2, 4, 7, 9, 12, 14, 16, 19, 21, 24]

live muted = storage.slot("muted", false)
pub live is_on = not @muted.value

// A browser allows sound only after a click or a key press, so this is made for the first flight.
var audio: AudioContext? = none

pub fn toggle() { @muted.set(@is_on) }

task accompany {
  run while @is_on and game.phase == :flying

  if @audio is none and window.supports("AudioContext") { @audio = AudioContext() }
  context = @audio else return
  var heard = game.today.ledger
  var next_hum = 0.0
  loop {
    now = await Window.next_frame()
    if now >= next_hum {
      hum(context)
      next_hum = now + 150.0
    }

    if game.today.ledger.sipped > heard.sipped { chime(context) }
    if game.today.ledger.fed / 2 > heard.fed / 2 { peep(context) }
    heard = game.today.ledger
  }
}

// The hum is made of short notes that overlap, so it dies away by itself whenever the game stops.
fn hum(context: AudioContext) {
  pitch = 84.0 + game.today.world.bird.velocity.length() / 20.0
  play(context, Note { from: pitch, to: pitch, seconds: 0.3, volume: 0.025, attack: 0.5 })
}

fn chime(context: AudioContext) {
  step = scale[game.today.ledger.carried * (scale.size - 1) / crop_size]
  pitch = 392.0 * (F64(step) / 12.0).exp2()
  play(context, Note { from: pitch, to: pitch, seconds: 0.12, volume: 0.05 })
}

fn peep(context: AudioContext) {
  pitch = if game.today.mouthfuls.last()?.chick == :pip { 2100.0 } else { 1750.0 }
  play(context, Note { from: pitch, to: pitch * 1.4, seconds: 0.07, volume: 0.025 })
}

// A note slides between two pitches. `attack` is the share of its length that it takes to swell.
data Note { from: F64, to: F64, seconds: F64, volume: F64, attack: F64 = 0.1 }

fn play(context: AudioContext, note: Note) {
  start = context.current_time
  end = start + note.seconds
  tone = OscillatorNode(context, type: :triangle)
  tone.frequency.set_value_at_time(note.from, start)
  tone.frequency.linear_ramp_to_value_at_time(note.to, end)

  loudness = GainNode(context)
  loudness.gain.set_value_at_time(0.0, start)
  loudness.gain.linear_ramp_to_value_at_time(note.volume, start + note.seconds * note.attack)
  loudness.gain.linear_ramp_to_value_at_time(0.0, end)

  tone.connect(loudness)
  loudness.connect(context.destination)
  tone.start(start)
  tone.stop(end)
}
