// Decides which notes sound, from what's holding them. It knows nothing of where the keys are.

import ./pitch { BendRange, Cents, Pitch, Velocity }
import ./sounds { NoteEvent, NoteLimit, Sounds }

pub type Holder = finger(Int) | letter(Text)

// A finger or a computer key that's down on a key. The pitch is fixed when it lands, so a later
// octave shift can't change which note it lets go of.
pub data Hold { holder: Holder, key: Size, pitch: Pitch, velocity: Velocity, bend: Cents = 0 }

// Which note gives way at the limit, among those that are needed least. A tie goes to the oldest.
pub type Yielding = oldest | newest | lowest | highest | quietest

// What keeps a note sounding. At the limit, a note of a lower rank gives way first.
pub table Need | rank: Int {
  sustained    | 0
  held         | 1
}

pub type Voices {
  pub readonly sounds: Sounds,
  // A hold stays here even if its note yields, so it counts again if the pitch is struck again.
  pub readonly holds: List<Hold> = [],
  pub readonly is_sustain_down: Bool = false,
  // The pitches that were held when the sostenuto pedal went down. It's none while that pedal is
  // up.
  caught: List<Pitch>? = none,
  yielding: Yielding,
  bend_range: BendRange,
}

pub fn Voices.new(limit: NoteLimit, yielding: Yielding, bend_range: BendRange = 0) -> Voices {
  Voices { sounds: Sounds.new(limit), yielding, bend_range }
}

pub fn Voices.has_holder(self, holder: Holder) -> Bool { @holds.any(hold => hold.holder == holder) }

pub fn Voices.is_held(self, pitch: Pitch) -> Bool { @holds.any(hold => hold.pitch == pitch) }

pub fn Voices.is_sostenuto_down(self) -> Bool { @caught is not none }

// Returns the strongest thing that would keep a note of this pitch sounding.
pub fn Voices.need(self, pitch: Pitch) -> Need? {
  if @is_held(pitch) { return :held }
  if @is_sustain_down or (@caught is some(pitches) and pitches.has(pitch)) { return :sustained }
  none
}

// Puts a holder on a key. If it was on another, it leaves that one first, as in a slide.
pub fn Voices.press(edit self, hold: Hold) {
  // A note that's under a finger is shared. One that's only ringing on is struck again.
  if @sounds.find(hold.pitch) is some(at) and not @is_held(hold.pitch) {
    @sounds.end(at, :restruck)
  }

  @holds.retain(other => other.holder != hold.holder)
  @holds.push(hold)
  @end_unneeded()
  if not @sounds.has(hold.pitch) { @start(hold.pitch, hold.velocity) }
  @update_bends()
}

// Takes a holder off its key, if it's on one.
pub fn Voices.release(edit self, holder: Holder) {
  @holds.retain(hold => hold.holder != holder)
  @end_unneeded()
  @update_bends()
}

// Sets how far a holder bends its note, if it's on a key.
pub fn Voices.bend(edit self, holder: Holder, cents: Cents) {
  edit hold = @holds.first_where(each => each.holder == holder) else return
  hold.bend = cents
  @update_bends()
}

pub fn Voices.set_sustain(edit self, is_down: Bool) {
  @is_sustain_down = is_down
  @end_unneeded()
}

pub fn Voices.set_sostenuto(edit self, is_down: Bool) {
  // A pedal reports many positions on its way down, and only the first one catches notes.
  if is_down == @is_sostenuto_down() { return }
  @caught = if is_down { @holds.map(hold => hold.pitch) } else { none }
  @end_unneeded()
}

pub fn Voices.take_events(edit self) -> List<NoteEvent> { @sounds.take_events() }

fn Voices.start(edit self, pitch: Pitch, velocity: Velocity) {
  if @sounds.is_full() { @sounds.end(@least_needed(), :yielded) }
  @sounds.start(pitch, velocity)
}

// Returns the position of the note that gives way next.
fn Voices.least_needed(self) -> Size {
  require not @sounds.notes.is_empty()

  var least = 0
  for at in 1..@sounds.notes.size {
    if @yields_before(at, least) { least = at }
  }

  least
}

// Compares two notes by their positions.
fn Voices.yields_before(self, newer_at: Size, older_at: Size) -> Bool {
  newer = @sounds.notes[newer_at]
  older = @sounds.notes[older_at]
  if @rank(newer.pitch) != @rank(older.pitch) { return @rank(newer.pitch) < @rank(older.pitch) }

  match @yielding {
    :oldest => false
    :newest => true
    :lowest => newer.pitch < older.pitch
    :highest => newer.pitch > older.pitch
    :quietest => newer.velocity < older.velocity
  }
}

fn Voices.rank(self, pitch: Pitch) -> Int {
  (@need(pitch) else panic("a note that nothing keeps has been ended")).rank
}

fn Voices.end_unneeded(edit self) {
  var at = 0
  while at < @sounds.notes.size {
    if @need(@sounds.notes[at].pitch) is none { @sounds.end(at, :released) } else { at += 1 }
  }
}

// The bends of a note's holders add up, so the pitch doesn't flicker between two moving fingers,
// and a note that no finger holds is back in tune.
fn Voices.update_bends(edit self) {
  for at in 0..@sounds.notes.size {
    pitch = @sounds.notes[at].pitch
    total = @holds.sum(hold => if hold.pitch == pitch { hold.bend } else { 0 })
    @sounds.bend(at, total.clamp(-@bend_range, @bend_range))
  }
}
