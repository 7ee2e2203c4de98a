// What the developer chooses for a keyboard. No input changes it.

import ./layout { Slack }
import ./sounds { NoteLimit }
import ./touch { Drag }

pub data Options {
  // How many notes may sound at once.
  max_notes: NoteLimit = 16,
  yielding: Yielding = :oldest,
  // Whether the lowest pitch that's sounding is passed over when a note has to give way. It still
  // goes if every other note is needed more.
  spares_bass: Bool = false,
  // Whether a note that yielded while it was held starts again once there's room, as on a
  // synthesizer with one voice. It's off by default, since a large chord would blip as its fingers
  // lifted.
  resumes: Bool = false,
  drag: Drag = :slide(vibrato: 0),
  // How far a finger may stray and still only be wobbling, in key widths. It's measured from the
  // key's edge for a slide, and from where the finger landed for a bend.
  slack: Slack = 0.2,
}

// Which note gives way at the limit, among those that are needed least. A tie goes to the oldest.
pub type Yielding = oldest | newest | lowest | highest | quietest
