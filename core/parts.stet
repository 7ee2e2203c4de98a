// Remembers which of the program's parts hold each note, and whether it's the player's too.

import ./pitch { Pitch }

data PartNote { parts: Set<Int> = Set(), is_players: Bool }

pub type Parts { notes: Map<Pitch, PartNote> = Map() }
  claim every _, note in @notes { not note.parts.is_empty() }

pub fn Parts.new() -> Parts { Parts {} }

// Whether any part holds a pitch.
pub fn Parts.has(self, pitch: Pitch) -> Bool { @notes.has(pitch) }

pub fn Parts.pitches(self) -> List<Pitch> { @notes.keys() }

// Whether parts hold a note that's the player's too, so that a pedal may keep it.
pub fn Parts.is_players(self, pitch: Pitch) -> Bool {
  @notes.get(pitch) is some(note) and note.is_players
}

// `is_players` only counts for the first part on a pitch.
pub fn Parts.add(edit self, part: Int, pitch: Pitch, is_players: Bool) {
  @notes.get_or_insert(pitch, PartNote { is_players }).parts.add(part)
}

pub fn Parts.remove(edit self, part: Int, pitch: Pitch) {
  claim every each: Pitch {
    every other: Int {
      @holds(other, each)
        == ((old self).holds(other, each) and not (other == part and each == pitch))
    }
  }

  claim every each: Pitch {
    (if each == pitch {
      not @has(each) or (old self).has(each)
    } else {
      @has(each) == (old self).has(each)
    }) and @is_players(each) == ((old self).is_players(each) and @has(each))
  }

  edit note = @notes.get(pitch) else return
  _ = note.parts.swap_remove(part)
  if note.parts.is_empty() { @notes.swap_remove(pitch) }
}

// Records whether a note is the player's too, if any part holds it.
pub fn Parts.set_players(edit self, pitch: Pitch, is_players: Bool) {
  if edit @notes.get(pitch) is some(note) { note.is_players = is_players }
}

// Takes a note away from every part.
pub fn Parts.lose(edit self, pitch: Pitch) { @notes.swap_remove(pitch) }

pub fn Parts.clear(edit self) { @notes.clear() }

pub spec fn Parts.holds(self, part: Int, pitch: Pitch) -> Bool {
  @notes.get(pitch) is some(note) and note.parts.has(part)
}

// So a pitch is forgotten just when its last part lets go.
pub proof fn has_means_some_part_holds(parts: Parts, pitch: Pitch) {
  claim parts.has(pitch) == any part: Int { parts.holds(part, pitch) }
}
