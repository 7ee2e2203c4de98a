// The sustain pedal keeps all of the player's notes, and the sostenuto pedal those that it caught.

part of voices

pub fn Voices.set_sustain(edit self, is_down: Bool) {
  @is_sustain_down = is_down
  @settle_notes()
}

pub fn Voices.set_sostenuto(edit self, is_down: Bool) {
  // A pedal reports many positions on its way down, and only the first one catches notes.
  if is_down == @is_sostenuto_down() { return }
  @caught = if is_down { @holds.map(hold => hold.pitch) } else { none }
  @settle_notes()
}

pub fn Voices.is_sostenuto_down(self) -> Bool { @caught is not none }

fn Voices.is_under_pedal(self, pitch: Pitch) -> Bool {
  @is_sustain_down or (@caught is some(pitches) and pitches.has(pitch))
}

// The claims are written in terms of these definitions.

// Whether the sostenuto pedal is down, and this pitch was held as it went down.
pub spec fn Voices.is_caught(self, pitch: Pitch) -> Bool {
  @caught is some(pitches) and pitches.has(pitch)
}

// Whether a pedal or the latch keeps a note of this pitch.
pub spec fn Voices.is_pedalled_or_latched(self, pitch: Pitch) -> Bool {
  @is_sustain_down or @is_caught(pitch) or @is_latched(pitch)
}
