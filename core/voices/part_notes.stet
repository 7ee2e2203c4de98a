// The notes that the program plays, and which of those are the player's too.

part of voices

// A part joins a note that the player holds or has latched, and strikes any other again. It does
// nothing if it would need the voice of such a note.
pub fn Voices.start_part_note(edit self, part: Int, pitch: Pitch, velocity: Velocity) {
  claim @left_held_and_latched_alone(old self)
  claim if (old self).is_sounding(pitch) or (old self).has_room_for_part() {
    @parts.holds(part, pitch)
  } else {
    identical(self, old self)
  }

  claim @only_struck(pitch, old self)
  claim every each: Pitch {
    every other: Int {
      (other == part and each == pitch)
        or @parts.holds(other, each)
          == ((old @parts).holds(other, each)
            and @unsent_ends_for(each, :yielded) == (old self).unsent_ends_for(each, :yielded))
    }
  }

  if not @has_voice_for_part(pitch) { return }
  @add_part(part, pitch)
  if not @sounds.has(pitch) { @sound_part_note(pitch, velocity) }
}

// A note needs no new voice if it's sounding already.
fn Voices.has_voice_for_part(self, pitch: Pitch) -> Bool {
  claim result == (@is_sounding(pitch) or @has_room_for_part())

  not @sounds.is_full()
    or @sounds.has(pitch)
    or not @has_hold_or_latch(@sounds.notes[@least_needed()].pitch)
}

// The first half of a part's start. It ends the pitch's note if that's to be struck again.
fn Voices.add_part(edit self, part: Int, pitch: Pitch) {
  claim @left_held_and_latched_alone(old self) and @ended_only_for(:restruck, old self)
  claim @only_struck(pitch, old self)
  claim every each: Pitch {
    every other: Int {
      @parts.holds(other, each)
        == ((old @parts).holds(other, each) or (other == part and each == pitch))
    }
  }

  claim @is_sounding(pitch)
    == ((old self).is_sounding(pitch) and (old self).is_held_or_latched(pitch))
  claim every other: Pitch {
    other == pitch or @is_sounding(other) == (old self).is_sounding(other)
  }

  claim if (old self).is_settled() {
    @has_no_stuck_note() and @knows_players_notes() and @followed_players_notes(old self)
  }

  is_players = @is_held(pitch) or @is_players(pitch)
  if @sounds.find(pitch) is some(at) and not @has_hold_or_latch(pitch) {
    @sounds.end(at, :restruck)
  }

  @parts.add(part, pitch, is_players)
}

// The second half, for a note that the part didn't join.
fn Voices.sound_part_note(edit self, pitch: Pitch, velocity: Velocity) {
  proved require not @sounds.has(pitch) and @parts.has(pitch) and @has_room_for_part()
  claim @is_sounding(pitch) and @parts.has(pitch)
  claim @left_held_and_latched_alone(old self) and @keepers_lost_only_yields(old self)
  claim @ended_only_for(:yielded, old self) and (@sounds.is_full() or @yielded_none(old self))
  claim if (old self).has_no_stuck_note() { @has_no_stuck_note() }

  @start(pitch, velocity)

  // A finger whose note was silenced may be bending this pitch.
  @update_bend(@sounds.notes.size - 1, @options.drag.bend_range())
}

// A note that isn't the player's ends with its last part, whatever the pedals do. No note resumes
// in its place, since one only waits while the player holds every voice.
pub fn Voices.stop_part_note(edit self, part: Int, pitch: Pitch) {
  claim if has_only_releases(old @sounds.unsent) { has_only_releases(@sounds.unsent) }
  claim if (old self).is_settled() {
    @left_held_and_latched_alone(old self) and @has_same_players_notes(old self)
  }

  claim every each: Pitch {
    every other: Int {
      @parts.holds(other, each)
        == ((old @parts).holds(other, each) and not (other == part and each == pitch))
    }
  }

  is_players = @is_players(pitch)
  @parts.remove(part, pitch)
  if is_players or @parts.has(pitch) { return }
  if @sounds.find(pitch) is some(at) { @sounds.end(at, :released) }
}

pub fn Voices.stop_part(edit self, part: Int) {
  claim if has_only_releases(old @sounds.unsent) { has_only_releases(@sounds.unsent) }
  claim if (old self).is_settled() {
    @left_held_and_latched_alone(old self) and @has_same_players_notes(old self)
  }

  claim if (old self).is_settled() {
    every pitch: Pitch {
      every other: Int {
        @parts.holds(other, pitch) == ((old @parts).holds(other, pitch) and other != part)
      }
    }
  }

  for at, note in copy @sounds.notes {
    invariant if (old self).is_settled() { @is_settled() }
    invariant if (old self).is_settled() {
      @left_held_and_latched_alone(old self) and @has_same_players_notes(old self)
    }

    invariant every pitch: Pitch {
      every other: Int {
        @parts.holds(other, pitch)
          == ((old @parts).holds(other, pitch)
            and not (other == part
              and any seen in (old @sounds).notes[..at] { seen.pitch == pitch }))
      }
    }

    @stop_part_note(part, note.pitch)
  }
}

// A note is the player's from when the player holds it until no finger, computer key, latch or
// pedal keeps it. Only a part can keep it sounding after that.
pub fn Voices.is_players(self, pitch: Pitch) -> Bool {
  if @parts.has(pitch) { @parts.is_players(pitch) } else { @sounds.has(pitch) }
}

// Once the player has let go of a part's note, a pedal that goes down later can't take it back.
fn Voices.update_players_notes(edit self) {
  claim every pitch: Pitch { @parts.has(pitch) == (old @parts).has(pitch) }
  claim every pitch: Pitch {
    @parts.is_players(pitch) == (old self).should_be_players(pitch)
  }

  pitches = @parts.pitches()
  for at, pitch in pitches {
    invariant every each: Pitch { @parts.has(each) == (old @parts).has(each) }
    invariant every each: Pitch {
      @parts.is_players(each)
        == if pitches[..at].has(each) {
          (old self).should_be_players(each)
        } else {
          (old @parts).is_players(each)
        }
    }

    is_sustained = @is_under_pedal(pitch) and @parts.is_players(pitch)
    @parts.set_players(pitch, @has_hold_or_latch(pitch) or is_sustained)
  }
}

// The claims are written in terms of these definitions.

// A voice is free, or kept only by pedals or parts.
pub spec fn Voices.has_room_for_part(self) -> Bool {
  @sounds.notes.size < @sounds.limit or not @has_no_pedal_or_part_note()
}

// Since an earlier state, the holds and the latch haven't changed, and nothing has happened to a
// note that was sounding then, and held or latched.
spec fn Voices.left_held_and_latched_alone(self, before: Voices) -> Bool {
  @holds == before.holds and identical(@latched, before.latched) and every pitch: Pitch {
    if before.is_sounding(pitch) and before.is_held_or_latched(pitch) {
      mentions(@sounds.unsent, pitch) == mentions(before.sounds.unsent, pitch)
    }
  }
}

spec fn Voices.parts_hold_same_notes(self, before: Voices) -> Bool {
  every pitch: Pitch {
    every part: Int { @parts.holds(part, pitch) == before.parts.holds(part, pitch) }
  }
}

// The parts hold what they held in an earlier state, apart from the notes that have yielded.
pub spec fn Voices.parts_lost_only_yields(self, before: Voices) -> Bool {
  opaque
  every pitch: Pitch {
    every part: Int {
      @parts.holds(part, pitch)
        == (before.parts.holds(part, pitch)
          and @unsent_ends_for(pitch, :yielded) == before.unsent_ends_for(pitch, :yielded))
    }
  }
}

// A part's note is the player's if it's held or latched, and only while the player keeps it
// somehow.
spec fn Voices.knows_players_notes(self) -> Bool {
  every pitch: Pitch {
    if @parts.is_players(pitch) {
      @is_held_or_latched(pitch) or @is_pedalled_or_latched(pitch)
    } else {
      not (@parts.has(pitch) and @is_held_or_latched(pitch))
    }
  }
}

// Whether a part holds a note that should now count as the player's too.
spec fn Voices.should_be_players(self, pitch: Pitch) -> Bool {
  @parts.has(pitch)
    and (@is_held_or_latched(pitch)
      or (@parts.is_players(pitch) and @is_pedalled_or_latched(pitch)))
}

spec fn Voices.has_same_players_notes(self, before: Voices) -> Bool {
  every pitch: Pitch { @is_players(pitch) == before.is_players(pitch) }
}

// A part's note is the player's just if it's held, or it was the player's in an earlier state and
// a pedal or the latch keeps it.
pub spec fn Voices.followed_players_notes(self, before: Voices) -> Bool {
  opaque
  every pitch: Pitch {
    if @parts.has(pitch) {
      @is_players(pitch)
        == (@is_held(pitch) or (before.is_players(pitch) and @is_pedalled_or_latched(pitch)))
    }
  }
}
