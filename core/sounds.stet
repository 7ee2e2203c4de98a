// The notes that are sounding, and the events that tell a synthesizer about them. Only this module
// can change either, so the two can't drift apart.

import ./pitch { Cents, Pitch, Velocity }
import ./stream { ends, is_playable, starts, stays_playable, voices_in_use }

// Only one note sounds at each pitch, so the pitch says which note an event is about.
pub type NoteEvent =
  // Every note starts in tune.
  | start(pitch: Pitch, velocity: Velocity)
  // The cents are counted from the note's pitch, and not from its last bend.
  | bend(pitch: Pitch, cents: Cents)
  | end(pitch: Pitch, why: Ending)

pub type Ending =
  // Nothing keeps the note any longer.
  | released
  // It gave way at the limit. A synthesizer should fade it quickly, to free its voice.
  | yielded
  // Its pitch is about to start again.
  | restruck

pub data Note { pitch: Pitch, velocity: Velocity, bend: Cents = 0 }

// There are only 128 pitches, so 128 is no limit at all.
pub type NoteLimit = Int where 1 <= it <= 128

pub type Sounds {
  pub readonly limit: NoteLimit,
  // The oldest comes first.
  pub readonly notes: List<Note> = [],
  pub readonly unsent: List<NoteEvent> = [],
  // All that `take_events` has returned.
  pub readonly sent: ProofOnly<List<NoteEvent>> = proof_only([]),
}
  claim is_playable(@sent + @unsent, @limit)
  claim voices_in_use(@sent + @unsent) == @notes.size <= @limit

  // Every note that has started has ended too, unless it's in `notes`.
  claim every pitch: Pitch {
    starts(@sent + @unsent, pitch) - ends(@sent + @unsent, pitch)
      == @notes.count(note => note.pitch == pitch)
  }

  claim every i in 0..@notes.size {
    every j in 0..i { @notes[i].pitch != @notes[j].pitch }
  }

  claim every method except [take_events] { @sent == old @sent }

pub fn Sounds.new(limit: NoteLimit) -> Sounds { Sounds { limit } }

pub fn Sounds.has(self, pitch: Pitch) -> Bool { @notes.any(note => note.pitch == pitch) }

// Returns the position of a pitch's note in `notes`.
pub fn Sounds.find(self, pitch: Pitch) -> Size? { @notes.find_where(note => note.pitch == pitch) }

pub fn Sounds.is_full(self) -> Bool { @notes.size >= @limit }

pub fn Sounds.start(edit self, pitch: Pitch, velocity: Velocity) {
  proved require not @has(pitch) and not @is_full()

  // A program that adds this package proves it again, and these steps keep that quick.
  proof stays_playable(@sent, @unsent, :start(pitch, velocity), @limit)
  @notes.push(Note { pitch, velocity })
  @unsent.push(:start(pitch, velocity))
}

// Bends the note at a position in `notes`. It makes no event if the note is bent so already.
pub fn Sounds.bend(edit self, at: Size, cents: Cents) {
  require at < @notes.size

  if @notes[at].bend == cents { return }

  // As in `start`, this keeps the proof quick.
  proof stays_playable(@sent, @unsent, :bend(@notes[at].pitch, cents), @limit)
  @notes[at].bend = cents
  @unsent.push(:bend(@notes[at].pitch, cents))
}

// Ends the note at a position in `notes`.
pub fn Sounds.end(edit self, at: Size, why: Ending) {
  require at < @notes.size

  // As in `start`, this keeps the proof quick.
  proof stays_playable(@sent, @unsent, :end(@notes[at].pitch, why), @limit)
  note = @notes.remove(at)
  @unsent.push(:end(note.pitch, why))
}

// Returns the events since the last call, in order.
pub fn Sounds.take_events(edit self) -> List<NoteEvent> {
  claim @sent == old @sent + result and @unsent.is_empty()

  @sent = proof_only(@sent + @unsent)
  replace(edit @unsent, [])
}
