// Each crumb rings a note, so crumbs that are eaten in order make a rising scale.
import browser
import ../rules/outing { Ending }
import ../saves/slots
import ./game
import ./walk

const lowest_hertz = 392.0
const pentatonic = [0, 2, 4, 7, 9]

pub live is_on = slots.current_sound.value

// A browser allows sound only after a click or a key press, so this is made for the first note.
var audio: AudioContext? = none

pub fn toggle() { slots.current_sound.set(not @is_on) }

task ring_for_crumb {
  restart on walk.collected

  crumb = walk.collected.last() else return
  rung = (game.played.cellar.number_of(crumb) else walk.collected.size) - 1
  ring(12 * (rung / pentatonic.size) + pentatonic[rung % pentatonic.size])
}

task ring_for_ending {
  restart on walk.finished

  outcome = walk.finished else return
  for i, semitones in tune(outcome.ending) { ring(semitones, delay: 0.11 * F64(i)) }
}

fn tune(ending: Ending) -> List<Int> {
  match ending {
    :fed => [0, 4, 7, 12, 16]
    :hungry | :out_of_order => [-5, -8]
    :caught => [-6, -7, -13]
  }
}

fn ring(semitones: Int, delay: F64 = 0.0) {
  if not @is_on { return }
  if @audio is none and window.supports("AudioContext") { @audio = AudioContext() }
  context = @audio else return
  start = context.current_time + delay
  tone = OscillatorNode(context, frequency: lowest_hertz * (F64(semitones) / 12.0).exp2())
  volume = GainNode(context)
  volume.gain.set_value_at_time(0.0, start)
  volume.gain.linear_ramp_to_value_at_time(0.09, start + 0.01)
  volume.gain.exponential_ramp_to_value_at_time(0.001, start + 0.9)
  tone.connect(volume)
  volume.connect(context.destination)
  tone.start(start)
  tone.stop(start + 0.9)
}
