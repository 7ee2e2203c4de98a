// Works out how each key should look.

import ./pitch { Pitch }
import ./voices { Hold, Voices }

// A key that's down shows the note that it was pressed for. Any other key shows the note that it
// would play now, so after an octave shift, the lit key is still the one that turns a latch off.
pub type Highlight =
  | off
  // The key is down, and its note sounds.
  | pressed
  // The key is down, but its note gave way at the limit.
  | silenced
  // Its note is held on another key.
  | held_elsewhere
  | latched
  | sustained
  // A part holds its note, which the player neither holds nor has latched.
  | guided
  // The key is down, and a part holds its note too.
  | matched

// A key is named by its position in the layout.
pub data KeyHighlight { key: Size, highlight: Highlight }

// Returns each key's highlight, given the pitch that each would play now.
pub fn highlights_for(pitches: [Pitch?], voices: Voices) -> List<Highlight> {
  claim result.size == pitches.size
  claim every key, highlight in result { highlight == key_look(voices, key, pitches[key]) }

  var by_pitch = [Highlight.off; 128]
  for at, note in voices.sounds.notes {
    invariant every pitch in 0..128 {
      by_pitch[pitch]
        == if any seen in voices.sounds.notes[..at] { seen.pitch == pitch } {
          note_look(voices, pitch)
        } else {
          Highlight.off
        }
    }

    by_pitch[note.pitch] = match voices.need_of_sounding(note.pitch) {
      :held => :held_elsewhere
      :latched => :latched
      :guided => :guided
      :sustained => :sustained
    }
  }

  var by_key =
    pitches.map(found => if found is some(pitch) { by_pitch[pitch] } else { Highlight.off })
  for at, hold in voices.holds {
    // Each key looks as it would if only the holds so far were down.
    invariant every key, highlight in by_key {
      highlight == look_under(voices.holds[..at], voices, key, pitches[key])
    }

    // One key can be down for two pitches after an octave shift. It's matched if a part holds
    // either, and pressed if either sounds.
    is_matched = voices.parts.has(hold.pitch) or by_key[hold.key] == :matched
    is_sounding = by_pitch[hold.pitch] != :off or by_key[hold.key] == :pressed
    by_key[hold.key] = if is_matched {
      :matched
    } else if is_sounding {
      :pressed
    } else {
      :silenced
    }
  }

  by_key
}

pub fn changed_highlights(before: [Highlight], after: [Highlight]) -> List<KeyHighlight> {
  require before.size == after.size
  claim lists_changes(result, before, after)

  var changed = List<KeyHighlight>()
  for key, highlight in after {
    if highlight != before[key] { changed.push(KeyHighlight { key, highlight }) }
  }

  changed
}

// The claims above are written in terms of these definitions.

// How a key should look, given the pitch that it would play now.
pub spec fn key_look(voices: Voices, key: Int, pitch: Pitch?) -> Highlight {
  look_under(voices.holds, voices, key, pitch)
}

spec fn look_under(holds: [Hold], voices: Voices, key: Int, pitch: Pitch?) -> Highlight {
  if any hold in holds { hold.key == key and voices.parts.has(hold.pitch) } { return :matched }
  if any hold in holds { hold.key == key and voices.is_sounding(hold.pitch) } { return :pressed }
  if any hold in holds { hold.key == key } { return :silenced }
  if pitch is some(own) and voices.is_sounding(own) { note_look(voices, own) } else { :off }
}

// How a sounding note looks on a key that isn't down.
spec fn note_look(voices: Voices, pitch: Pitch) -> Highlight {
  if any hold in voices.holds { hold.pitch == pitch } { return :held_elsewhere }
  if voices.is_latched(pitch) { return :latched }
  if voices.parts.has(pitch) { :guided } else { :sustained }
}

// The changes name just the keys that look different, each with its new look.
pub spec fn lists_changes(
  changes: [KeyHighlight],
  before: [Highlight],
  after: [Highlight],
) -> Bool {
  before.size == after.size
    and (every change in changes {
      change.key < after.size
        and before[change.key] != change.highlight
        and after[change.key] == change.highlight
    })
    and every key in 0..after.size {
      before[key] == after[key] or any change in changes { change.key == key }
    }
}
