// Works out how each key should look.

import ./pitch { Pitch }
import ./voices { Voices }

// A key that's down shows the note that it was pressed for. Any other key shows the note that it
// would play now, so after an octave shift, the lit key is still the one that turns a latch off.
pub type Highlight =
  | off
  // The key is down, and its note sounds.
  | pressed
  // The key is down, but its note gave way at the limit.
  | silenced
  // Its note is held on another key.
  | held_elsewhere
  | latched
  | sustained

// A key is named by its position in the layout.
pub data KeyHighlight { key: Size, highlight: Highlight }

// Returns each key's highlight, given the pitch that each would play now.
pub fn highlights_for(pitches: [Pitch?], voices: Voices) -> List<Highlight> {
  var by_pitch = [Highlight.off; 128]
  for note in voices.sounds.notes {
    by_pitch[note.pitch] = match voices.need_of_sounding(note.pitch) {
      :held => :held_elsewhere
      :latched => :latched
      :sustained => :sustained
    }
  }

  var by_key =
    pitches.map(found => if found is some(pitch) { by_pitch[pitch] } else { Highlight.off })
  for hold in voices.holds {
    // One key can be down for two pitches after an octave shift. It's pressed if either sounds.
    is_sounding = by_pitch[hold.pitch] != :off or by_key[hold.key] == :pressed
    by_key[hold.key] = if is_sounding { :pressed } else { :silenced }
  }

  by_key
}

pub fn changed_highlights(before: [Highlight], after: [Highlight]) -> List<KeyHighlight> {
  require before.size == after.size

  var changed = List<KeyHighlight>()
  for key, highlight in after {
    if highlight != before[key] { changed.push(KeyHighlight { key, highlight }) }
  }

  changed
}
