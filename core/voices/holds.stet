// What a finger or a computer key does by landing on a key, and by leaving it.

part of voices

pub fn Voices.has_holder(self, holder: Holder) -> Bool { @holds.any(hold => hold.holder == holder) }

pub fn Voices.is_held(self, pitch: Pitch) -> Bool { @holds.any(hold => hold.pitch == pitch) }

// Puts a holder on a key. If it was on another, it leaves that one first, as in a slide.
pub fn Voices.press(edit self, hold: Hold) {
  claim @sounds.has(hold.pitch)
  claim @holds == (old @holds).filter(other => other.holder != hold.holder) + [hold]
  claim @is_full_of_held_notes() or every other in old @holds {
    other.holder == hold.holder or @unsent_ends(other.pitch) == (old self).unsent_ends(other.pitch)
  }

  spec begins_chord = (old @latch) == :chord and (old @holds).is_empty()
  claim every pitch: Pitch {
    @latches(pitch, (old self).is_latched(pitch) and not begins_chord, @sounds.unsent)
  }

  claim @yields_grew(old self)
  claim @restruck_none_of(old @holds, old self)
  claim @ended_with_reason(old self)
  claim @bass_rang_on(old self)

  // One more finger neither frees a voice nor leaves a note to the pedals.
  spec is_one_more = not (old @holds).is_empty() and not (old self).has_holder(hold.holder)
  claim if is_one_more and (old self).has_no_stuck_note() {
    (if (old @sounds).is_full() { @sounds.is_full() })
      and if (old self).has_no_pedal_or_part_note() { @has_no_pedal_or_part_note() }
  }

  @move_holder(hold)
  @sound_pressed_note(hold)
}

// Takes a holder off its key as a player means to, which the latch answers.
pub fn Voices.lift(edit self, holder: Holder) {
  claim @holds == (old @holds).filter(hold => hold.holder != holder)
  claim @ended_no_held_note(old self)
  claim @ended_with_reason(old self)
  claim @bass_rang_on(old self)
  claim if (old self).has_one_pitch_each() {
    every pitch: Pitch {
      @latches(pitch, (old self).is_latched_by_lift(holder, pitch), @sounds.unsent)
    }
  }

  pitch = @holds.first_where(hold => hold.holder == holder)?.pitch else return
  @latch_for_lift(holder, pitch)
  @release(holder)
}

// Takes a holder off its key, if it's on one, and leaves the latch as it was.
pub fn Voices.release(edit self, holder: Holder) {
  claim @holds == (old @holds).filter(hold => hold.holder != holder)
  claim @ended_no_held_note(old self)
  claim @ended_with_reason(old self)
  claim every pitch: Pitch {
    @latches(pitch, (old self).is_latched(pitch), @sounds.unsent)
  }

  claim @yields_grew(old self)
  claim @bass_rang_on(old self)
  claim if (old self).has_no_pedal_or_part_note() and not (old self).has_holder(holder) {
    @has_no_pedal_or_part_note()
  }

  claim every pitch: Pitch {
    @unsent_ends_for(pitch, :restruck) == (old self).unsent_ends_for(pitch, :restruck)
  }

  claim if @holds.is_empty() { @yielded_none(old self) }

  claim if (old self).has_no_stuck_note() and not (old self).has_holder(holder) {
    @sounds.notes.size >= (old @sounds).notes.size
  }

  @holds.retain(hold => hold.holder != holder)
  @settle_notes()
  @resume_and_bend()
}

// The first half of a press, which ends notes and starts none.
fn Voices.move_holder(edit self, hold: Hold) {
  claim @holds == (old @holds).filter(other => other.holder != hold.holder) + [hold]
  claim @is_held(hold.pitch) and @bass_rang_on(old self)
  claim @restruck_none_of(old @holds, old self)
  claim if (old self).has_no_stuck_note() { @has_no_stuck_note() }
  claim every other in old @holds {
    other.holder == hold.holder or @unsent_ends(other.pitch) == (old self).unsent_ends(other.pitch)
  }

  // Nothing yields, only the pressed pitch is struck again, and each release has its reason.
  claim every pitch: Pitch {
    @unsent_ends_for(pitch, :yielded) == (old self).unsent_ends_for(pitch, :yielded)
      and (pitch == hold.pitch
        or @unsent_ends_for(pitch, :restruck) == (old self).unsent_ends_for(pitch, :restruck))
      and (@unsent_ends_for(pitch, :released) == (old self).unsent_ends_for(pitch, :released)
        or @bears_out(pitch, :released, @holds))
  }

  // The latch's and the parts' notes sound on, except that the pressed one may be silent for now.
  claim if (old self).sounds_latched_notes() {
    every pitch: Pitch {
      if @is_latched(pitch) and pitch != hold.pitch { @is_sounding(pitch) }
    }
  }

  claim @parts_hold_same_notes(old self)
  claim if (old self).is_settled() {
    @followed_players_notes(old self) and every pitch: Pitch {
      if @parts.has(pitch) and pitch != hold.pitch { @is_sounding(pitch) }
    }
  }

  @end_to_strike_again(hold.pitch)
  @unlatch_for_new_chord()
  @holds.retain(other => other.holder != hold.holder)
  @holds.push(hold)
  @settle_notes()
}

// The second half of a press, which starts notes, and ends one only to take its voice.
fn Voices.sound_pressed_note(edit self, hold: Hold) {
  proved require @is_held(hold.pitch)
  claim @sounds.has(hold.pitch) and @only_made_room(old self) and @bass_rang_on(old self)
  claim @is_full_of_held_notes() or @ended_no_held_note(old self)
  claim @sounds.notes.size == @sounds.limit or @yielded_none(old self)
  claim if (old self).has_no_stuck_note() { @has_no_stuck_note() }

  if not @sounds.has(hold.pitch) { @start(hold.pitch, hold.velocity) }
  @resume_and_bend()
}

// Every change in the holds ends with this, since it may free a voice or change a note's bend.
fn Voices.resume_and_bend(edit self) {
  claim @only_made_room(old self) and @ended_no_held_note(old self) and @bass_rang_on(old self)
  claim if (old self).is_full_of_held_notes() { @is_full_of_held_notes() }
  claim if (old self).has_no_stuck_note() { @has_no_stuck_note() }
  claim if @holds.is_empty() { @yielded_none(old self) }

  if @options.resumes { @resume() }
  @update_bends()
}

// A note that's under a finger is shared, and one that's toggled on is only touched to turn it off.
// Any other that's still ringing is struck again.
fn Voices.end_to_strike_again(edit self, pitch: Pitch) {
  claim @ended_no_held_note(old self)
  claim @ended_only_for(:restruck, old self)
  claim @restruck_none_of(@holds, old self)
  claim every other: Pitch {
    other == pitch or @is_sounding(other) == (old self).is_sounding(other)
  }

  claim if (old self).has_no_pedal_or_part_note() { @has_no_pedal_or_part_note() }
  claim @sounds.notes.size == (old @sounds).notes.size
    or (@sounds.notes.size == (old @sounds).notes.size - 1 and not @sounds.has(pitch))
  claim if (old self).has_no_stuck_note() { @has_no_stuck_note() }
  claim every other: Pitch {
    other == pitch
      or @unsent_ends_for(other, :restruck) == (old self).unsent_ends_for(other, :restruck)
  }

  if @is_held(pitch) or (@latch == :toggle and @latched.has(pitch)) { return }
  if @sounds.find(pitch) is some(at) { @sounds.end(at, :restruck) }
}

// The claims are written in terms of these definitions.

// No finger or computer key holds two pitches.
pub spec fn Voices.has_one_pitch_each(self) -> Bool {
  every a in @holds {
    every b in @holds { a.holder != b.holder or a.pitch == b.pitch }
  }
}
