// Gives each new note a voice, and chooses the note that gives way when none is free.

part of voices

// Starts a note, in place of the one that's needed least if no voice is free.
fn Voices.start(edit self, pitch: Pitch, velocity: Velocity) {
  proved require not @sounds.has(pitch)
  claim @sounds.has(pitch) and @sounds.notes[@sounds.notes.size - 1].pitch == pitch
  claim @sounds.notes.size == min((old @sounds).notes.size + 1, @sounds.limit)
  claim if (old self).has_no_stuck_note() and (@is_held(pitch) or (old @parts).has(pitch)) {
    @has_no_stuck_note()
  }

  // A note ends only by yielding at the limit. It's of the lowest rank, and isn't a spared bass.
  claim @ended_only_for(:yielded, old self)
  claim @sounds.is_full() or @yielded_none(old self)
  claim every other: Pitch {
    @unsent_ends_for(other, :yielded) == (old self).unsent_ends_for(other, :yielded)
      or every note in (old @sounds).notes { (old self).rank(other) <= (old self).rank(note.pitch) }
  }

  claim every bass: Pitch {
    if (old self).must_spare(bass) { @unsent_ends(bass) == (old self).unsent_ends(bass) }
  }

  // What that means for the other notes' keepers.
  claim @keepers_lost_only_yields(old self) and @parts.has(pitch) == (old @parts).has(pitch)
  claim (old self).is_full_of_held_notes() or @ended_no_held_note(old self)
  claim if (old self).has_room_for_part() { @left_held_and_latched_alone(old self) }
  claim if @is_held(pitch) { @only_made_room(old self) }
  claim if @is_held(pitch) { @bass_rang_on(old self) }
  claim if @is_held(pitch) and (old self).is_full_of_held_notes() { @is_full_of_held_notes() }

  if @sounds.is_full() { @give_way(@least_needed()) }
  @sounds.start(pitch, velocity)
}

// The latch and the parts lose a note that gives way for good, but its holders stay on their keys.
fn Voices.give_way(edit self, at: Size) {
  require at < @sounds.notes.size
  spec loser = (old @sounds).notes[at].pitch
  claim not @is_sounding(loser) and @unsent_ends_for(loser, :yielded) > 0
  claim not @parts.has(loser) and @keepers_lost_only_yields(old self)

  // Nothing happens to any other note.
  claim every other: Pitch {
    other == loser
      or (@is_sounding(other) == (old self).is_sounding(other)
        and @parts.has(other) == (old @parts).has(other)
        and @is_latched(other) == (old self).is_latched(other)
        and @unsent_ends(other) == (old self).unsent_ends(other)
        and @unsent_ends_for(other, :yielded) == (old self).unsent_ends_for(other, :yielded))
  }

  claim @yields_grew(old self)
  claim every note in @sounds.notes { (old self).is_sounding(note.pitch) }
  claim if (old self).has_no_pedal_or_part_note() { @has_no_pedal_or_part_note() }
  claim if not @is_held(loser) { @ended_no_held_note(old self) }
  claim if not (old self).is_held_or_latched(loser) { @left_held_and_latched_alone(old self) }

  _ = @latched.swap_remove(@sounds.notes[at].pitch)
  @parts.lose(@sounds.notes[at].pitch)
  @sounds.end(at, :yielded)
}

// Starts the notes that yielded and are still held, newest first, while there are voices that no
// finger is using.
fn Voices.resume(edit self) {
  claim @ended_no_held_note(old self)
  claim if (old self).is_full_of_held_notes() { @is_full_of_held_notes() }
  claim if (old self).has_no_stuck_note() { @has_no_stuck_note() }
  claim @only_made_room(old self)
  claim if @holds.is_empty() { identical(self, old self) }
  claim @bass_rang_on(old self)

  for at in reverse 0..@holds.size {
    invariant @only_made_room(old self)
    invariant @bass_rang_on(old self)

    Hold { pitch, velocity, .. } = @holds[at]
    if @sounds.has(pitch) { continue }
    if @sounds.is_full() and @is_held(@sounds.notes[@least_needed()].pitch) { return }
    @start(pitch, velocity)
  }
}

// Returns the position of the note that gives way next.
fn Voices.least_needed(self) -> Size {
  require not @sounds.notes.is_empty()
  claim result < @sounds.notes.size
  claim @is_held(@sounds.notes[result].pitch)
    == every note in @sounds.notes { @is_held(note.pitch) }
  claim @is_held_or_latched(@sounds.notes[result].pitch) == @has_no_pedal_or_part_note()
  claim every note in @sounds.notes { @rank(@sounds.notes[result].pitch) <= @rank(note.pitch) }
  claim not @must_spare(@sounds.notes[result].pitch)
  claim every pitch: Pitch {
    if @sounds.is_full() and @is_held(pitch) and not @is_sounding(pitch) {
      not @rings_under_run(@sounds.notes[result].pitch)
    }
  } by {
    run_spares_its_bass(self, result, pitch)
  }

  spared = if @options.spares_bass { @bass() } else { none }
  var least = 0
  for at in 1..@sounds.notes.size {
    invariant every note in @sounds.notes[..at] {
      @rank(@sounds.notes[least].pitch) <= @rank(note.pitch)
    }

    invariant if @is_held_or_latched(@sounds.notes[least].pitch) {
      every note in @sounds.notes[..at] { @is_held_or_latched(note.pitch) }
    }

    invariant if @sounds.notes[least].pitch == spared {
      every i in 0..at {
        i == least or @rank(@sounds.notes[i].pitch) > @rank(@sounds.notes[least].pitch)
      }
    }

    if @yields_before(at, least, spared) { least = at }
  }

  least
}

fn Voices.bass(self) -> Pitch? { @sounds.notes.min_by(note => note.pitch)?.pitch }

// Compares two notes by their positions. A spared pitch goes last of its rank, but no later, or a
// pedal's bass could cost a finger its note.
fn Voices.yields_before(self, newer_at: Size, older_at: Size, spared: Pitch?) -> Bool {
  newer = @sounds.notes[newer_at]
  older = @sounds.notes[older_at]
  newer_rank = @need_of_sounding(newer.pitch).rank
  older_rank = @need_of_sounding(older.pitch).rank
  if newer_rank != older_rank { return newer_rank < older_rank }
  if older.pitch == spared { return true }
  if newer.pitch == spared { return false }

  match @options.yielding {
    :oldest => false
    :newest => true
    :lowest => newer.pitch < older.pitch
    :highest => newer.pitch > older.pitch
    :quietest => newer.velocity < older.velocity
  }
}

// The claims are written in terms of these definitions.

// Where a sounding note stands at the limit, by its strongest keeper.
spec fn Voices.rank(self, pitch: Pitch) -> Int {
  if any hold in @holds { hold.pitch == pitch } { return 3 }
  if @is_latched(pitch) { 2 } else if @parts.has(pitch) { 1 } else { 0 }
}

// No voice is free, or kept only by a pedal, a part or the latch.
pub spec fn Voices.is_full_of_held_notes(self) -> Bool {
  @sounds.notes.size == @sounds.limit and every note in @sounds.notes {
    any hold in @holds { hold.pitch == note.pitch }
  }
}

// No sounding note is kept only by pedals or parts.
pub spec fn Voices.has_no_pedal_or_part_note(self) -> Bool {
  every note in @sounds.notes { @is_held_or_latched(note.pitch) }
}

// Since an earlier state, notes have ended only to give their voices to others.
spec fn Voices.only_made_room(self, before: Voices) -> Bool {
  @ended_only_for(:yielded, before)
    and @sounds.notes.size >= before.sounds.notes.size
    and (if before.has_no_pedal_or_part_note() { @has_no_pedal_or_part_note() })
    and @yields_grew(before)
    and every pitch: Pitch {
      (@sounds.is_full()
          or @unsent_ends_for(pitch, :yielded) == before.unsent_ends_for(pitch, :yielded))
        and @latches(pitch, before.is_latched(pitch), @sounds.unsent)
    }
    and @keepers_lost_only_yields(before)
}

// The parts have lost just the notes that yielded, and what they or the latch still keep sounds on.
spec fn Voices.keepers_lost_only_yields(self, before: Voices) -> Bool {
  every pitch: Pitch {
    @parts.has(pitch)
        == (before.parts.has(pitch)
          and @unsent_ends_for(pitch, :yielded) == before.unsent_ends_for(pitch, :yielded))
      and (every part: Int {
        @parts.holds(part, pitch) == (before.parts.holds(part, pitch) and @parts.has(pitch))
      })
      and (if @parts.has(pitch) { @is_latched(pitch) == before.is_latched(pitch) })
      and @parts.is_players(pitch) == (before.parts.is_players(pitch) and @parts.has(pitch))
      and if (@is_latched(pitch) or @parts.has(pitch)) and before.is_sounding(pitch) {
        @is_sounding(pitch)
      }
  }
}

pub spec fn Voices.is_bass(self, pitch: Pitch) -> Bool {
  @is_sounding(pitch) and every note in @sounds.notes { pitch <= note.pitch }
}

// Whether the option is on, this is the bass, and another note could go without outranking it.
spec fn Voices.must_spare(self, pitch: Pitch) -> Bool {
  @options.spares_bass
    and @is_bass(pitch)
    and any note in @sounds.notes { note.pitch != pitch and @rank(note.pitch) <= @rank(pitch) }
}

// The player holds at most one pitch, and it's above this one.
pub spec fn Voices.runs_above(self, bass: Pitch) -> Bool {
  every a in @holds {
    a.pitch > bass and every b in @holds { a.pitch == b.pitch }
  }
}

// The option is on with two voices or more, and the bass sounds under a run that only the sustain
// pedal keeps.
pub spec fn Voices.rings_under_run(self, bass: Pitch) -> Bool {
  @options.spares_bass
    and @sounds.limit >= 2
    and @is_bass(bass)
    and @runs_above(bass)
    and @is_sustain_down
    and @latch == :off
    and @latched.is_empty()
    and every pitch: Pitch { pitch == bass or not @parts.has(pitch) }
}

// A bass that rang under a run in an earlier state hasn't ended, if the run has stayed above it.
pub spec fn Voices.bass_rang_on(self, before: Voices) -> Bool {
  opaque
  every bass: Pitch {
    if before.rings_under_run(bass) and @runs_above(bass) {
      @rings_under_run(bass) and @unsent_ends(bass) == before.unsent_ends(bass)
    }
  }
}
