// Laws about whole sessions. This file is only here for its proofs, and users can't import it.

import ./core/highlights { lists_changes }
import ./core/stream { ends, is_playable, starts }
import ./touchkeys {
  Changes, Keyboard, Latch, Layout, NoteEvent, Octave, Options, Pitch, Point, Velocity,
}

pub type Input =
  | touch_down(Int, Point, Velocity)
  | touch_move(Int, Point)
  | touch_up(Int)
  | touch_cancel(Int)
  | key_down(Text, Velocity)
  | key_up(Text)
  | sustain(Bool)
  | sostenuto(Bool)
  | latch(Latch)
  | octave(Octave)
  | release_all
  | start_part_note(Int, Pitch, Velocity)
  | stop_part_note(Int, Pitch)
  | stop_part(Int)

// Whatever is played, a synthesizer hears each note that starts end exactly once, and never has
// more notes than the limit.
pub fn play_session(layout: Layout, options: Options, inputs: [Input]) -> List<NoteEvent> {
  claim is_playable(result, options.max_notes)
  claim every pitch: Pitch { starts(result, pitch) == ends(result, pitch) }

  var keyboard = Keyboard.new(layout, options), heard = List<NoteEvent>()
  for input in inputs {
    invariant heard == keyboard.reported() and keyboard.is_at_rest()
    invariant keyboard.options.max_notes == options.max_notes

    heard.append(respond(edit keyboard, input).notes)
  }

  heard + keyboard.release_all().notes
}

// Once a computer key is down, its repeats do nothing, whatever else is played until it comes up.
pub fn repeat_key(
  edit keyboard: Keyboard,
  code: Text,
  velocity: Velocity,
  meanwhile: [Input],
) -> Changes {
  require not meanwhile.any(input => lifts_key(input, code))
  claim result == Changes {}

  _ = keyboard.key_down(code, velocity)
  for input in meanwhile {
    // The keyboard remembers the key all along, unless it ignores that code anyway.
    invariant keyboard.is_letter_down(code) or not keyboard.layout.letters.has(code)

    _ = respond(edit keyboard, input)
  }

  keyboard.key_down(code, velocity)
}

fn lifts_key(input: Input, code: Text) -> Bool { input == :key_up(code) or input == :release_all }

fn respond(edit keyboard: Keyboard, input: Input) -> Changes {
  claim keyboard.reported() == (old keyboard).reported() + result.notes
  claim if (old keyboard).is_at_rest() { keyboard.is_at_rest() }

  claim identical(keyboard.layout, old keyboard.layout)
  claim every code: Text {
    if (old keyboard).is_letter_down(code) and not lifts_key(input, code) {
      keyboard.is_letter_down(code)
    }
  }

  // A screen that redraws only the keys that are reported stays up to date.
  claim lists_changes(result.highlights, old keyboard.highlights, keyboard.highlights)

  match input {
    :touch_down(finger, point, velocity) => keyboard.touch_down(finger, point, velocity)
    :touch_move(finger, point) => keyboard.touch_move(finger, point)
    :touch_up(finger) => keyboard.touch_up(finger)
    :touch_cancel(finger) => keyboard.touch_cancel(finger)
    :key_down(code, velocity) => keyboard.key_down(code, velocity)
    :key_up(code) => keyboard.key_up(code)
    :sustain(is_down) => keyboard.set_sustain(is_down)
    :sostenuto(is_down) => keyboard.set_sostenuto(is_down)
    :latch(latch) => keyboard.set_latch(latch)
    :octave(octave) => keyboard.set_octave(octave)
    :release_all => keyboard.release_all()
    :start_part_note(part, pitch, velocity) => keyboard.start_part_note(part, pitch, velocity)
    :stop_part_note(part, pitch) => keyboard.stop_part_note(part, pitch)
    :stop_part(part) => keyboard.stop_part(part)
  }
}

// With both pedals up and the latch off, the only notes that haven't ended are those that the
// player or a part holds.
pub proof fn no_note_is_stuck(keyboard: Keyboard, pitch: Pitch) {
  require keyboard.is_at_rest() and not keyboard.is_held(pitch) and not keyboard.is_in_a_part(pitch)
  require not keyboard.is_sustain_down() and not keyboard.is_sostenuto_down()
  require keyboard.latch() == :off

  claim starts(keyboard.reported(), pitch) == ends(keyboard.reported(), pitch)
}

// A note that sounds lights each key that would play it, and a key is lit as sounding only for a
// note that does.
pub proof fn lights_are_true(keyboard: Keyboard, key: Size) {
  require keyboard.is_at_rest() and key < keyboard.highlights.size

  spec look = keyboard.highlights[key]
  spec own_note_sounds = any note in keyboard.notes() { note.pitch == keyboard.pitch_of(key) }

  claim if own_note_sounds { look != :off }
  claim if look is :held_elsewhere | :latched | :guided | :sustained { own_note_sounds }
  claim if keyboard.notes().is_empty() { look is :off | :silenced }
}
