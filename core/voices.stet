// Decides which notes sound, from what's holding them. It knows nothing of where the keys are.
//
// This file has the state, and what keeps a note. Each of the other rules has a file in voices/,
// with its code first and then the definitions that its claims use.

part voices/holds, voices/pedals, voices/latch, voices/part_notes, voices/limit, voices/bends
part voices/endings, proofs/voices

import ./options { Options }
import ./parts { Parts }
import ./pitch { BendRange, Cents, Pitch, Velocity }
import ./sounds { Ending, Note, NoteEvent, Sounds }
import ./stream { ends, ends_for, has_only_bends, has_only_releases, mentions }

pub type Holder = finger(Int) | letter(Text)

// A finger or a computer key that's down on a key. The pitch is fixed when it lands, so a later
// octave shift can't change which note it lets go of.
pub data Hold { holder: Holder, key: Size, pitch: Pitch, velocity: Velocity, bend: Cents = 0 }

// What keeps a note sounding. At the limit, a note of a lower rank gives way first. A guided note
// is one that a part holds, and "held" by itself always means by a finger or a computer key.
pub table Need | rank: Int {
  sustained    | 0
  guided       | 1
  latched      | 2
  held         | 3
}

pub type Voices {
  pub readonly options: Options,
  pub readonly sounds: Sounds,
  // A hold stays here even if its note yields, so it counts again if the pitch is struck again.
  pub readonly holds: List<Hold> = [],
  pub readonly is_sustain_down: Bool = false,
  // The pitches that were held when the sostenuto pedal went down. It's none while that pedal is
  // up.
  caught: List<Pitch>? = none,
  pub readonly latch: Latch = :off,
  latched: Set<Pitch> = Set(),
  pub readonly parts: Parts = Parts.new(),
}
  claim @sounds.limit == @options.max_notes
  claim every method except [take_events] { @sounds.sent == old @sounds.sent }
  claim every method { identical(@options, old @options) }
  claim every pub method {
    if (old self).is_settled() { @is_settled() }
  }

  claim every pub method {
    if (old self).has_one_pitch_each() { @has_one_pitch_each() }
  }

  // The player takes a note from a part only by making it yield.
  claim every pub method except [
    release_all,
    take_events,
    start_part_note,
    stop_part_note,
    stop_part,
  ] {
    if (old self).is_settled() { @parts_lost_only_yields(old self) }
  }

  claim every pub method {
    if (old self).is_settled() { @followed_players_notes(old self) }
  }

pub fn Voices.new(options: Options) -> Voices {
  claim result.is_settled()

  Voices { options, sounds: Sounds.new(options.max_notes) }
}

// Returns the strongest thing that would keep a note of this pitch sounding.
pub fn Voices.need(self, pitch: Pitch) -> Need? {
  if @is_held(pitch) { return :held }
  if @latched.has(pitch) { return :latched }
  if @parts.has(pitch) { return :guided }
  if @is_under_pedal(pitch) { return :sustained }
  none
}

pub fn Voices.need_of_sounding(self, pitch: Pitch) -> Need {
  @need(pitch) else panic("a note that nothing keeps has been ended")
}

pub fn Voices.release_all(edit self) {
  claim @sounds.notes.is_empty()
  claim @ended_only_for(:released, old self)

  @holds.clear()
  @latched.clear()
  @parts.clear()
  @is_sustain_down = false
  @caught = none
  @settle_notes()
}

pub fn Voices.take_events(edit self) -> List<NoteEvent> {
  // This carries the claims about unsent events over to those that have been reported.
  claim every pitch: Pitch {
    ends(@sounds.sent, pitch) == ends(old @sounds.sent, pitch) + (old self).unsent_ends(pitch)
      and ends_for(@sounds.sent, pitch, :yielded)
        == ends_for(old @sounds.sent, pitch, :yielded) + (old self).unsent_ends_for(pitch, :yielded)
  }

  @sounds.take_events()
}

// Catches up with a change in the holds, the pedals or the latch.
fn Voices.settle_notes(edit self) {
  claim if (old self).has_no_stuck_note() { identical(self, Voices { ..old self, parts: @parts }) }
  claim @knows_players_notes() and @parts_hold_same_notes(old self)
  claim @ended_no_held_note(old self) and @ended_with_reason(old self)

  @update_players_notes()
  @end_unneeded()
}

// Releases the notes that nothing keeps, oldest first.
fn Voices.end_unneeded(edit self) {
  claim terminates
  claim every note in @sounds.notes { @need(note.pitch) is not none }
  claim @ended_only_for(:released, old self)
  claim if (old self).has_no_stuck_note() { identical(self, old self) }

  // The others sound on.
  claim @ended_no_held_note(old self)
  claim every pitch: Pitch {
    if (@is_latched(pitch) or @parts.has(pitch)) and (old self).is_sounding(pitch) {
      @is_sounding(pitch)
    }
  }

  claim every pitch: Pitch {
    @need(pitch) is none
      or @unsent_ends_for(pitch, :released) == (old self).unsent_ends_for(pitch, :released)
  }

  claim if (old self).has_no_pedal_or_part_note() { @has_no_pedal_or_part_note() }

  var at = 0
  while at < @sounds.notes.size {
    decreases @sounds.notes.size - at

    if @need(@sounds.notes[at].pitch) is none { @sounds.end(at, :released) } else { at += 1 }
  }
}

// The claims are written in terms of these definitions.

pub spec fn Voices.is_sounding(self, pitch: Int) -> Bool {
  any note in @sounds.notes { note.pitch == pitch }
}

// Whatever sounds is kept, and whatever the latch or a part keeps is sounding.
pub spec fn Voices.is_settled(self) -> Bool {
  @has_no_stuck_note()
    and @sounds_latched_notes()
    and @knows_players_notes()
    and every pitch: Pitch {
      if @parts.has(pitch) { @is_sounding(pitch) }
    }
}

// Something that the player or the program can undo keeps each note.
pub spec fn Voices.has_no_stuck_note(self) -> Bool {
  (if @latch == :off { @latched.is_empty() }) and every note in @sounds.notes {
    (any hold in @holds { hold.pitch == note.pitch })
      or @latched.has(note.pitch)
      or @parts.has(note.pitch)
      or @is_sustain_down
      or (@caught is some(pitches) and pitches.has(note.pitch))
  }
}
