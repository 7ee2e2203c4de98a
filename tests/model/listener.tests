// A listener knows only what the package has reported, as a synthesizer and a screen would.

import touchkeys { Changes, Highlight }

pub data Heard { pitch: Int, velocity: Int, bend: Int = 0 }
pub data Listener { notes: List<Heard> = [], keys: List<Highlight> }

pub fn Listener.hear(edit self, changes: Changes, limit: Int) {
  for event in changes.notes {
    match event {
      :start(pitch, velocity) => {
        expect not @notes.any(note => note.pitch == pitch) and @notes.size < limit
        @notes.push(Heard { pitch, velocity })
      }
      :bend(pitch, cents) => {
        expect @notes.any(note => note.pitch == pitch and note.bend != cents)
        for edit note in @notes {
          if note.pitch == pitch { note.bend = cents }
        }
      }
      :end(pitch, _) => {
        expect @notes.any(note => note.pitch == pitch)
        @notes.retain(note => note.pitch != pitch)
      }
    }
  }

  for change in changes.highlights {
    expect @keys[change.key] != change.highlight
    @keys[change.key] = change.highlight
  }
}
