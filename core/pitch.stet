// The numbers that describe a note. They're MIDI's, so they can go straight to a synthesizer.

// Counts semitones. Middle C is 60.
pub type Pitch = Int where 0 <= it <= 127

// Returns a name such as "C4" (middle C) or "F#2".
pub fn pitch_name(pitch: Pitch) -> Text {
  letters = ["C", "C#", "D", "D#", "E", "F", "F#", "G", "G#", "A", "A#", "B"]
  "{letters[pitch % 12]}{pitch / 12 - 1}"
}

test pitch_name {
  0   => "C-1"
  60  => "C4"
  70  => "A#4"
  127 => "G9"
}

expect List.filled_by(12, step => pitch_name(48 + step)).join(" ")
  == "C3 C#3 D3 D#3 E3 F3 F#3 G3 G#3 A3 A#3 B3"

// How hard a note is struck. MIDI keeps 0 to mean that a note ends.
pub type Velocity = Int where 1 <= it <= 127

// Hundredths of a semitone. The limit is the distance from the lowest pitch to the highest.
pub type Cents = Int where -12_700 <= it <= 12_700

// How far a note may bend, up or down, in cents.
pub type BendRange = Int where 0 <= it <= 12_700
