// Passes the fingers' bends on to their notes.

part of voices

// Sets how far a holder bends its note, if it's on a key.
pub fn Voices.bend(edit self, holder: Holder, cents: Cents) {
  claim @differs_only_in_bends(old self) and @ended_none(old self)
  claim @is_bent_by(holder, cents)
  claim @holds.filter(other => other.holder != holder)
    == (old @holds).filter(other => other.holder != holder)
  claim if has_only_bends(old @sounds.unsent) { has_only_bends(@sounds.unsent) }

  edit hold = @holds.first_where(each => each.holder == holder) else return
  hold.bend = cents
  @update_bends()
}

fn Voices.update_bends(edit self) {
  claim same_pitches(@sounds.notes, old @sounds.notes)
  claim @ended_none(old self)
  claim @bass_rang_on(old self)
  claim if has_only_bends(old @sounds.unsent) { has_only_bends(@sounds.unsent) }

  range = @options.drag.bend_range()
  for at in 0..@sounds.notes.size { @update_bend(at, range) }
}

// The bends of a note's holders add up, so the pitch doesn't flicker between two moving fingers,
// and a note that no finger holds is back in tune.
fn Voices.update_bend(edit self, at: Size, range: BendRange) {
  claim same_pitches(@sounds.notes, old @sounds.notes)
  claim every other: Pitch {
    other == @sounds.notes[at].pitch
      or mentions(@sounds.unsent, other) == mentions(old @sounds.unsent, other)
  }

  claim every other: Pitch {
    every why: Ending {
      @unsent_ends_for(other, why) == (old self).unsent_ends_for(other, why)
    }
  }

  pitch = @sounds.notes[at].pitch
  total = @holds.sum(hold => if hold.pitch == pitch { hold.bend } else { 0 })
  @sounds.bend(at, total.clamp(-range, range))
}

// The claims are written in terms of these definitions.

// Whether this is a holder's bend, if it's on a key.
pub spec fn Voices.is_bent_by(self, holder: Holder, cents: Cents) -> Bool {
  not @has_holder(holder) or any hold in @holds { hold.holder == holder and hold.bend == cents }
}

// The same holders are on the same keys and pitches, and the same pitches sound.
pub spec fn Voices.differs_only_in_bends(self, before: Voices) -> Bool {
  same_pitches(@sounds.notes, before.sounds.notes)
    and @holds.size == before.holds.size
    and every at, hold in @holds { hold == Hold { ..before.holds[at], bend: hold.bend } }
}

spec fn same_pitches(a: [Note], b: [Note]) -> Bool {
  a.size == b.size and every i in 0..a.size { a[i].pitch == b[i].pitch }
}
