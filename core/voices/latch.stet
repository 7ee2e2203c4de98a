// The latch keeps notes on after their fingers have lifted.

part of voices

// Whether a note stays on when its finger lifts. A note that a finger only slides off never does.
pub type Latch =
  | off
  // One tap turns a note on, and the next turns it off.
  | toggle
  // A chord stays on until the next one, which begins with a note that's played while none is held.
  // A finger that has slid off the keys holds none.
  | chord

pub fn Voices.set_latch(edit self, latch: Latch) {
  @latch = latch
  if latch == :off { @latched.clear() }
  @settle_notes()
}

// This comes before the holder leaves its pitch.
fn Voices.latch_for_lift(edit self, holder: Holder, pitch: Pitch) {
  is_last = not @holds.any(hold => hold.pitch == pitch and hold.holder != holder)
  match @latch {
    :off => {}
    :toggle if not is_last => {}
    :toggle if @latched.has(pitch) => _ = @latched.swap_remove(pitch)
    :toggle | :chord => if @sounds.has(pitch) { @latched.add(pitch) }
  }
}

// This comes before a holder lands on a key.
fn Voices.unlatch_for_new_chord(edit self) {
  if @latch == :chord and @holds.is_empty() { @latched.clear() }
}

fn Voices.has_hold_or_latch(self, pitch: Pitch) -> Bool { @is_held(pitch) or @latched.has(pitch) }

// The claims are written in terms of these definitions.

pub spec fn Voices.is_latched(self, pitch: Pitch) -> Bool { @latched.has(pitch) }

pub spec fn Voices.is_held_or_latched(self, pitch: Pitch) -> Bool {
  @is_latched(pitch) or any hold in @holds { hold.pitch == pitch }
}

spec fn Voices.sounds_latched_notes(self) -> Bool {
  every pitch: Pitch {
    if @is_latched(pitch) { @is_sounding(pitch) }
  }
}

// A pitch is latched just if it should be, unless it yielded in these events, once the pedals and
// the parts had no note left to give.
pub spec fn Voices.latches(self, pitch: Pitch, should: Bool, events: [NoteEvent]) -> Bool {
  @is_latched(pitch) == should
    or (should and ends_for(events, pitch, :yielded) > 0 and @has_no_pedal_or_part_note())
}

// Whether a pitch should be latched once a holder has lifted.
pub spec fn Voices.is_latched_by_lift(self, holder: Holder, pitch: Pitch) -> Bool {
  is_own = any hold in @holds { hold.pitch == pitch and hold.holder == holder }
  is_shared = any hold in @holds { hold.pitch == pitch and hold.holder != holder }
  if is_own and @latch == :chord { return @is_latched(pitch) or @is_sounding(pitch) }
  if is_own and @latch == :toggle and not is_shared {
    return not @is_latched(pitch) and @is_sounding(pitch)
  }

  @is_latched(pitch)
}
