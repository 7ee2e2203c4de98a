// What a finger or a computer key does by landing on a key, and by leaving it.

part of voices

pub fn Voices.has_holder(self, holder: Holder) -> Bool { @holds.any(hold => hold.holder == holder) }

pub fn Voices.is_held(self, pitch: Pitch) -> Bool { @holds.any(hold => hold.pitch == pitch) }

// Puts a holder on a key. If it was on another, it leaves that one first, as in a slide.
pub fn Voices.press(edit self, hold: Hold) {
  claim @sounds.has(hold.pitch)
  claim @holds == (old @holds).filter(other => other.holder != hold.holder) + [hold]
  claim @is_full_of_held_notes() or every other in old @holds {
    other.holder == hold.holder or @unsent_ends(other.pitch) == (old self).unsent_ends(other.pitch)
  }

  spec begins_chord = (old @latch) == :chord and (old @holds).is_empty()
  claim every pitch: Pitch {
    @latches(pitch, (old self).is_latched(pitch) and not begins_chord, @sounds.unsent)
  }

  claim @yields_grew(old self)
  claim @restruck_none_of(old @holds, old self)
  claim @ended_with_reason(old self)
  claim @bass_rang_on(old self)

  // One more finger neither frees a voice nor leaves a note to the pedals.
  spec is_one_more = not (old @holds).is_empty() and not (old self).has_holder(hold.holder)
  claim if is_one_more and (old self).has_no_stuck_note() {
    (if (old @sounds).is_full() { @sounds.is_full() })
      and if (old self).has_no_pedal_or_part_note() { @has_no_pedal_or_part_note() }
  }

  @end_to_strike_again(hold.pitch)
  if @latch == :chord and @holds.is_empty() { @latched.clear() }

  @holds.retain(other => other.holder != hold.holder)
  @holds.push(hold)
  @settle_notes()
  prove every other in old @holds {
    other.holder == hold.holder or @unsent_ends(other.pitch) == (old self).unsent_ends(other.pitch)
  }

  spec before = self
  prove @bass_rang_on(old self)
  prove if (old self).sounds_latched_notes() {
    every pitch: Pitch {
      if @is_latched(pitch) and pitch != hold.pitch { @is_sounding(pitch) }
    }
  }

  prove @is_held(hold.pitch)
  prove if (old self).is_settled() {
    every pitch: Pitch {
      if @parts.has(pitch) {
        (pitch == hold.pitch or @is_sounding(pitch))
          and @parts.is_players(pitch)
            == (@is_held(pitch)
              or ((old self).is_players(pitch) and @is_pedalled_or_latched(pitch)))
      }
    }
  }

  prove every pitch: Pitch {
    @unsent_ends_for(pitch, :yielded) == (old self).unsent_ends_for(pitch, :yielded)
      and (pitch == hold.pitch
        or @unsent_ends_for(pitch, :restruck) == (old self).unsent_ends_for(pitch, :restruck))
      and (@unsent_ends_for(pitch, :released) == (old self).unsent_ends_for(pitch, :released)
        or @bears_out(pitch, :released, @holds))
  }

  if not @sounds.has(hold.pitch) { @start(hold.pitch, hold.velocity) }
  prove @is_full_of_held_notes() or @ended_no_held_note(before)
  prove @sounds.has(hold.pitch) and @only_made_room(before)
  prove @bass_rang_on(old self)
  if @options.resumes { @resume() }
  prove @sounds.has(hold.pitch) and @only_made_room(before)
  prove @bass_rang_on(old self)
  @update_bends()
  prove @sounds.has(hold.pitch) and @only_made_room(before)
  prove every pitch: Pitch {
    @unsent_ends_for(pitch, :yielded) == (old self).unsent_ends_for(pitch, :yielded)
      or @sounds.notes.size == @sounds.limit
  }

  prove every pitch: Pitch {
    if @parts.has(pitch) {
      before.parts.has(pitch)
        and @parts.is_players(pitch) == before.parts.is_players(pitch)
        and @is_pedalled_or_latched(pitch) == before.is_pedalled_or_latched(pitch)
        and @is_held(pitch) == before.is_held(pitch)
        and if before.is_sounding(pitch) { @is_sounding(pitch) }
    }
  }
}

// Takes a holder off its key as a player means to, which the latch answers.
pub fn Voices.lift(edit self, holder: Holder) {
  claim @holds == (old @holds).filter(hold => hold.holder != holder)
  claim @ended_no_held_note(old self)
  claim @ended_with_reason(old self)
  claim @bass_rang_on(old self)
  claim if (old self).has_one_pitch_each() {
    every pitch: Pitch {
      @latches(pitch, (old self).is_latched_by_lift(holder, pitch), @sounds.unsent)
    }
  }

  pitch = @holds.first_where(hold => hold.holder == holder)?.pitch else return
  is_last = not @holds.any(hold => hold.pitch == pitch and hold.holder != holder)
  match @latch {
    :off => {}
    :toggle if not is_last => {}
    :toggle if @latched.has(pitch) => _ = @latched.swap_remove(pitch)
    :toggle | :chord => if @sounds.has(pitch) { @latched.add(pitch) }
  }

  @release(holder)
}

// Takes a holder off its key, if it's on one, and leaves the latch as it was.
pub fn Voices.release(edit self, holder: Holder) {
  claim @holds == (old @holds).filter(hold => hold.holder != holder)
  claim @ended_no_held_note(old self)
  claim @ended_with_reason(old self)
  claim every pitch: Pitch {
    @latches(pitch, (old self).is_latched(pitch), @sounds.unsent)
  }

  claim @yields_grew(old self)
  claim @bass_rang_on(old self)
  claim if (old self).has_no_pedal_or_part_note() and not (old self).has_holder(holder) {
    @has_no_pedal_or_part_note()
  }

  claim every pitch: Pitch {
    @unsent_ends_for(pitch, :restruck) == (old self).unsent_ends_for(pitch, :restruck)
  }

  claim if @holds.is_empty() {
    every pitch: Pitch {
      @unsent_ends_for(pitch, :yielded) == (old self).unsent_ends_for(pitch, :yielded)
    }
  }

  claim if (old self).has_no_stuck_note() and not (old self).has_holder(holder) {
    @sounds.notes.size >= (old @sounds).notes.size
  }

  @holds.retain(hold => hold.holder != holder)
  @settle_notes()
  prove @bass_rang_on(old self)
  if @options.resumes { @resume() }
  prove @bass_rang_on(old self)
  @update_bends()
}

// A note that's under a finger is shared, and one that's toggled on is only touched to turn it off.
// Any other that's still ringing is struck again.
fn Voices.end_to_strike_again(edit self, pitch: Pitch) {
  claim @ended_no_held_note(old self)
  claim @ended_only_for(:restruck, old self)
  claim @restruck_none_of(@holds, old self)
  claim every other: Pitch {
    other == pitch or @is_sounding(other) == (old self).is_sounding(other)
  }

  claim if (old self).has_no_pedal_or_part_note() { @has_no_pedal_or_part_note() }
  claim @sounds.notes.size == (old @sounds).notes.size
    or (@sounds.notes.size == (old @sounds).notes.size - 1 and not @sounds.has(pitch))
  claim if (old self).has_no_stuck_note() { @has_no_stuck_note() }
  claim every other: Pitch {
    other == pitch
      or @unsent_ends_for(other, :restruck) == (old self).unsent_ends_for(other, :restruck)
  }

  if @is_held(pitch) or (@latch == :toggle and @latched.has(pitch)) { return }
  if @sounds.find(pitch) is some(at) { @sounds.end(at, :restruck) }
}

// The claims are written in terms of these definitions.

// No finger or computer key holds two pitches.
pub spec fn Voices.has_one_pitch_each(self) -> Bool {
  every a in @holds {
    every b in @holds { a.holder != b.holder or a.pitch == b.pitch }
  }
}
