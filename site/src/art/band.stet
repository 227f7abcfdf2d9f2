// Plays the parade's music, with sounds that are made on the spot.
import browser
import ./rhythm { Instrument, beats_a_second, ticks_a_beat }

const tick_seconds = 1.0 / (beats_a_second * F64(ticks_a_beat))

// Notes are booked this many seconds ahead, so that a slow frame doesn't make them stumble.
const lead = 0.25

// A browser allows sound only after a click or a key press, so this is made when it's first needed.
var audio: AudioContext? = none

// The pitch slides from one frequency to the other as the note dies away.
data Voice { wave: OscillatorType, from: F64, to: F64, volume: F64, seconds: F64 }

// A cowbell is two notes that don't agree, and a whistle is two that are close enough to warble.
table voices(instrument: Instrument) -> List<Voice> {
  :bass_drum => [Voice { wave: :sine, from: 140, to: 45, volume: 0.45, seconds: 0.3 }]
  :tom       => [Voice { wave: :triangle, from: 260, to: 130, volume: 0.2, seconds: 0.16 }]
  :low_bell  => [steady(:square, 420, 0.022), steady(:square, 632, 0.018)]
  :high_bell => [steady(:square, 562, 0.022), steady(:square, 845, 0.018)]
  :whistle   => [steady(:sine, 2650, 0.03), steady(:sine, 2690, 0.03)]
}

fn steady(wave: OscillatorType, pitch: F64, volume: F64) -> Voice {
  Voice { wave, from: pitch, to: pitch, volume, seconds: 0.2 }
}

pub fn is_held_back() -> Bool { @audio?.state != :running }

// Plays until its task is stopped. It's driven by frames, so it rests while the tab is hidden.
pub fn play_music() {
  if @audio is none and window.supports("AudioContext") { @audio = AudioContext() }
  context = @audio else return
  await context.resume() catch _ { return }

  start = context.current_time + 0.05
  var tick: Size = 0
  loop {
    while start + F64(tick) * tick_seconds < context.current_time + lead {
      play_tick(context, tick, start + F64(tick) * tick_seconds)
      tick += 1
    }

    _ = await Window.next_frame()
  }
}

fn play_tick(context: AudioContext, tick: Size, time: F64) {
  if time < context.current_time { return }
  for instrument in Instrument.all {
    force = instrument.force_at(tick) else continue
    for voice in voices(instrument) { sound(context, voice, force, time) }
  }
}

fn sound(context: AudioContext, voice: Voice, force: F64, time: F64) {
  end = time + voice.seconds
  tone = OscillatorNode(context, type: voice.wave)
  tone.frequency.set_value_at_time(voice.from, time)
  tone.frequency.exponential_ramp_to_value_at_time(voice.to, end)
  volume = GainNode(context, gain: 0)
  volume.gain.set_value_at_time(voice.volume * force, time)
  volume.gain.exponential_ramp_to_value_at_time(0.001, end)
  tone.connect(volume)
  volume.connect(context.destination)
  tone.start(time)
  tone.stop(end)
}
