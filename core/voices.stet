// Decides which notes sound, from what's holding them. It knows nothing of where the keys are.

import ./options { Options }
import ./parts { Parts }
import ./pitch { BendRange, Cents, Pitch, Velocity }
import ./sounds { Ending, Note, NoteEvent, Sounds }
import ./stream { ends, ends_for, has_only_bends, has_only_releases, mentions }

pub type Holder = finger(Int) | letter(Text)

// A finger or a computer key that's down on a key. The pitch is fixed when it lands, so a later
// octave shift can't change which note it lets go of.
pub data Hold { holder: Holder, key: Size, pitch: Pitch, velocity: Velocity, bend: Cents = 0 }

// Whether a note stays on when its finger lifts. A note that a finger only slides off never does.
pub type Latch =
  | off
  // One tap turns a note on, and the next turns it off.
  | toggle
  // A chord stays on until the next one, which begins with a note that's played while none is held.
  // A finger that has slid off the keys holds none.
  | chord

// What keeps a note sounding. At the limit, a note of a lower rank gives way first. A guided note
// is one that a part holds, and "held" by itself always means by a finger or a computer key.
pub table Need | rank: Int {
  sustained    | 0
  guided       | 1
  latched      | 2
  held         | 3
}

pub type Voices {
  pub readonly options: Options,
  pub readonly sounds: Sounds,
  // A hold stays here even if its note yields, so it counts again if the pitch is struck again.
  pub readonly holds: List<Hold> = [],
  pub readonly is_sustain_down: Bool = false,
  // The pitches that were held when the sostenuto pedal went down. It's none while that pedal is
  // up.
  caught: List<Pitch>? = none,
  pub readonly latch: Latch = :off,
  latched: Set<Pitch> = Set(),
  pub readonly parts: Parts = Parts.new(),
}
  claim @sounds.limit == @options.max_notes
  claim every method except [take_events] { @sounds.sent == old @sounds.sent }
  claim every method { identical(@options, old @options) }
  claim every pub method {
    if (old self).is_settled() { @is_settled() }
  }

  claim every pub method {
    if (old self).has_one_pitch_each() { @has_one_pitch_each() }
  }

  claim every pub method except [
    release_all,
    take_events,
    start_part_note,
    stop_part_note,
    stop_part,
  ] {
    if (old self).is_settled() { @parts_lost_only_yields(old self) }
  }

  claim every pub method {
    if (old self).is_settled() { @followed_players_notes(old self) }
  }

pub fn Voices.new(options: Options) -> Voices {
  claim result.is_settled()

  Voices { options, sounds: Sounds.new(options.max_notes) }
}

pub fn Voices.has_holder(self, holder: Holder) -> Bool { @holds.any(hold => hold.holder == holder) }

pub fn Voices.is_held(self, pitch: Pitch) -> Bool { @holds.any(hold => hold.pitch == pitch) }

pub fn Voices.is_sostenuto_down(self) -> Bool { @caught is not none }

// Returns the strongest thing that would keep a note of this pitch sounding.
pub fn Voices.need(self, pitch: Pitch) -> Need? {
  if @is_held(pitch) { return :held }
  if @latched.has(pitch) { return :latched }
  if @parts.has(pitch) { return :guided }
  if @is_under_pedal(pitch) { return :sustained }
  none
}

pub fn Voices.need_of_sounding(self, pitch: Pitch) -> Need {
  @need(pitch) else panic("a note that nothing keeps has been ended")
}

// Puts a holder on a key. If it was on another, it leaves that one first, as in a slide.
pub fn Voices.press(edit self, hold: Hold) {
  claim @sounds.has(hold.pitch)
  claim @holds == (old @holds).filter(other => other.holder != hold.holder) + [hold]
  claim @is_full_of_held_notes() or every other in old @holds {
    other.holder == hold.holder or @unsent_ends(other.pitch) == (old self).unsent_ends(other.pitch)
  }

  spec begins_chord = (old @latch) == :chord and (old @holds).is_empty()
  claim every pitch: Pitch {
    @latches(pitch, (old self).is_latched(pitch) and not begins_chord, @sounds.unsent)
  }

  claim @yields_grew(old self)
  claim @restruck_none_of(old @holds, old self)
  claim @ended_with_reason(old self)
  claim @bass_rang_on(old self)

  // One more finger neither frees a voice nor leaves a note to the pedals.
  spec is_one_more = not (old @holds).is_empty() and not (old self).has_holder(hold.holder)
  claim if is_one_more and (old self).has_no_stuck_note() {
    (if (old @sounds).is_full() { @sounds.is_full() })
      and if (old self).has_no_pedal_or_part_note() { @has_no_pedal_or_part_note() }
  }

  @end_to_strike_again(hold.pitch)
  if @latch == :chord and @holds.is_empty() { @latched.clear() }

  @holds.retain(other => other.holder != hold.holder)
  @holds.push(hold)
  @settle_notes()
  prove every other in old @holds {
    other.holder == hold.holder or @unsent_ends(other.pitch) == (old self).unsent_ends(other.pitch)
  }

  spec before = self
  prove @bass_rang_on(old self)
  prove if (old self).sounds_latched_notes() {
    every pitch: Pitch {
      if @is_latched(pitch) and pitch != hold.pitch { @is_sounding(pitch) }
    }
  }

  prove @is_held(hold.pitch)
  prove if (old self).is_settled() {
    every pitch: Pitch {
      if @parts.has(pitch) {
        (pitch == hold.pitch or @is_sounding(pitch))
          and @parts.is_players(pitch)
            == (@is_held(pitch)
              or ((old self).is_players(pitch) and @is_pedalled_or_latched(pitch)))
      }
    }
  }

  prove every pitch: Pitch {
    @unsent_ends_for(pitch, :yielded) == (old self).unsent_ends_for(pitch, :yielded)
      and (pitch == hold.pitch
        or @unsent_ends_for(pitch, :restruck) == (old self).unsent_ends_for(pitch, :restruck))
      and (@unsent_ends_for(pitch, :released) == (old self).unsent_ends_for(pitch, :released)
        or @bears_out(pitch, :released, @holds))
  }

  if not @sounds.has(hold.pitch) { @start(hold.pitch, hold.velocity) }
  prove @is_full_of_held_notes() or @ended_no_held_note(before)
  prove @sounds.has(hold.pitch) and @only_made_room(before)
  prove @bass_rang_on(old self)
  if @options.resumes { @resume() }
  prove @sounds.has(hold.pitch) and @only_made_room(before)
  prove @bass_rang_on(old self)
  @update_bends()
  prove @sounds.has(hold.pitch) and @only_made_room(before)
  prove every pitch: Pitch {
    @unsent_ends_for(pitch, :yielded) == (old self).unsent_ends_for(pitch, :yielded)
      or @sounds.notes.size == @sounds.limit
  }

  prove every pitch: Pitch {
    if @parts.has(pitch) {
      before.parts.has(pitch)
        and @parts.is_players(pitch) == before.parts.is_players(pitch)
        and @is_pedalled_or_latched(pitch) == before.is_pedalled_or_latched(pitch)
        and @is_held(pitch) == before.is_held(pitch)
        and if before.is_sounding(pitch) { @is_sounding(pitch) }
    }
  }
}

// Takes a holder off its key as a player means to, which the latch answers.
pub fn Voices.lift(edit self, holder: Holder) {
  claim @holds == (old @holds).filter(hold => hold.holder != holder)
  claim @ended_no_held_note(old self)
  claim @ended_with_reason(old self)
  claim @bass_rang_on(old self)
  claim if (old self).has_one_pitch_each() {
    every pitch: Pitch {
      @latches(pitch, (old self).is_latched_by_lift(holder, pitch), @sounds.unsent)
    }
  }

  pitch = @holds.first_where(hold => hold.holder == holder)?.pitch else return
  is_last = not @holds.any(hold => hold.pitch == pitch and hold.holder != holder)
  match @latch {
    :off => {}
    :toggle if not is_last => {}
    :toggle if @latched.has(pitch) => _ = @latched.swap_remove(pitch)
    :toggle | :chord => if @sounds.has(pitch) { @latched.add(pitch) }
  }

  @release(holder)
}

// Takes a holder off its key, if it's on one, and leaves the latch as it was.
pub fn Voices.release(edit self, holder: Holder) {
  claim @holds == (old @holds).filter(hold => hold.holder != holder)
  claim @ended_no_held_note(old self)
  claim @ended_with_reason(old self)
  claim every pitch: Pitch {
    @latches(pitch, (old self).is_latched(pitch), @sounds.unsent)
  }

  claim @yields_grew(old self)
  claim @bass_rang_on(old self)
  claim if (old self).has_no_pedal_or_part_note() and not (old self).has_holder(holder) {
    @has_no_pedal_or_part_note()
  }

  claim every pitch: Pitch {
    @unsent_ends_for(pitch, :restruck) == (old self).unsent_ends_for(pitch, :restruck)
  }

  claim if @holds.is_empty() {
    every pitch: Pitch {
      @unsent_ends_for(pitch, :yielded) == (old self).unsent_ends_for(pitch, :yielded)
    }
  }

  claim if (old self).has_no_stuck_note() and not (old self).has_holder(holder) {
    @sounds.notes.size >= (old @sounds).notes.size
  }

  @holds.retain(hold => hold.holder != holder)
  @settle_notes()
  prove @bass_rang_on(old self)
  if @options.resumes { @resume() }
  prove @bass_rang_on(old self)
  @update_bends()
}

// Sets how far a holder bends its note, if it's on a key.
pub fn Voices.bend(edit self, holder: Holder, cents: Cents) {
  claim @differs_only_in_bends(old self)
  claim @is_bent_by(holder, cents)
  claim if has_only_bends(old @sounds.unsent) { has_only_bends(@sounds.unsent) }

  edit hold = @holds.first_where(each => each.holder == holder) else return
  hold.bend = cents
  @update_bends()
}

pub fn Voices.set_sustain(edit self, is_down: Bool) {
  @is_sustain_down = is_down
  @settle_notes()
}

pub fn Voices.set_sostenuto(edit self, is_down: Bool) {
  // A pedal reports many positions on its way down, and only the first one catches notes.
  if is_down == @is_sostenuto_down() { return }
  @caught = if is_down { @holds.map(hold => hold.pitch) } else { none }
  @settle_notes()
}

pub fn Voices.set_latch(edit self, latch: Latch) {
  @latch = latch
  if latch == :off { @latched.clear() }
  @settle_notes()
}

// A part joins a note that the player holds or has latched, and strikes any other again. It does
// nothing if it would need the voice of such a note.
pub fn Voices.start_part_note(edit self, part: Int, pitch: Pitch, velocity: Velocity) {
  claim @left_held_and_latched_alone(old self)
  claim if (old self).is_sounding(pitch) or (old self).has_room_for_part() {
    @parts.holds(part, pitch)
  } else {
    identical(self, old self)
  }

  claim @only_struck(pitch, old self)
  claim every each: Pitch {
    every other: Int {
      (other == part and each == pitch)
        or @parts.holds(other, each)
          == ((old @parts).holds(other, each)
            and @unsent_ends_for(each, :yielded) == (old self).unsent_ends_for(each, :yielded))
    }
  }

  is_players = @is_held(pitch) or @is_players(pitch)
  if @sounds.find(pitch) is some(at) {
    if not @has_hold_or_latch(pitch) { @sounds.end(at, :restruck) }
  } else if @sounds.is_full() and @has_hold_or_latch(@sounds.notes[@least_needed()].pitch) {
    return
  }

  @parts.add(part, pitch, is_players)
  prove if (old self).is_settled() { @knows_players_notes() }
  prove @ended_only_for(:restruck, old self)
  prove every each: Pitch {
    every other: Int {
      (other == part and each == pitch)
        or @parts.holds(other, each) == (old @parts).holds(other, each)
    }
  }

  if @sounds.has(pitch) { return }
  prove @has_room_for_part() and @parts.holds(part, pitch)
  prove @left_held_and_latched_alone(old self)
  prove not ((old self).is_sounding(pitch) and (old self).is_held_or_latched(pitch))
  prove every other: Pitch {
    other == pitch or @is_sounding(other) == (old self).is_sounding(other)
  }

  prove if (old self).is_settled() {
    every other: Pitch {
      if other != pitch and (@is_latched(other) or @parts.has(other)) { @is_sounding(other) }
    }
  }

  @start(pitch, velocity)
  prove if (old self).is_settled() { @is_settled() }
  prove @left_held_and_latched_alone(old self)

  // A finger whose note was silenced may be bending this pitch.
  @update_bend(@sounds.notes.size - 1, @options.drag.bend_range())
}

// A note that isn't the player's ends with its last part, whatever the pedals do. No note resumes
// in its place, since one only waits while the player holds every voice.
pub fn Voices.stop_part_note(edit self, part: Int, pitch: Pitch) {
  claim if has_only_releases(old @sounds.unsent) { has_only_releases(@sounds.unsent) }
  claim if (old self).is_settled() {
    @left_held_and_latched_alone(old self) and @has_same_players_notes(old self)
  }

  claim every each: Pitch {
    every other: Int {
      @parts.holds(other, each)
        == ((old @parts).holds(other, each) and not (other == part and each == pitch))
    }
  }

  is_players = @is_players(pitch)
  @parts.remove(part, pitch)
  if is_players or @parts.has(pitch) { return }
  if @sounds.find(pitch) is some(at) { @sounds.end(at, :released) }
}

pub fn Voices.stop_part(edit self, part: Int) {
  claim if has_only_releases(old @sounds.unsent) { has_only_releases(@sounds.unsent) }
  claim if (old self).is_settled() {
    @left_held_and_latched_alone(old self) and @has_same_players_notes(old self)
  }

  claim if (old self).is_settled() {
    every pitch: Pitch {
      every other: Int {
        @parts.holds(other, pitch) == ((old @parts).holds(other, pitch) and other != part)
      }
    }
  }

  for at, note in copy @sounds.notes {
    invariant if has_only_releases(old @sounds.unsent) { has_only_releases(@sounds.unsent) }
    invariant if (old self).is_settled() { @is_settled() }
    invariant if (old self).is_settled() {
      @left_held_and_latched_alone(old self) and @has_same_players_notes(old self)
    }

    invariant every pitch: Pitch {
      every other: Int {
        @parts.holds(other, pitch)
          == ((old @parts).holds(other, pitch)
            and not (other == part
              and any seen in (old @sounds).notes[..at] { seen.pitch == pitch }))
      }
    }

    @stop_part_note(part, note.pitch)
  }
}

pub fn Voices.release_all(edit self) {
  claim @sounds.notes.is_empty()
  claim @ended_only_for(:released, old self)

  @holds.clear()
  @latched.clear()
  @parts.clear()
  @is_sustain_down = false
  @caught = none
  @settle_notes()
}

pub fn Voices.take_events(edit self) -> List<NoteEvent> { @sounds.take_events() }

fn Voices.has_hold_or_latch(self, pitch: Pitch) -> Bool { @is_held(pitch) or @latched.has(pitch) }

fn Voices.is_under_pedal(self, pitch: Pitch) -> Bool {
  @is_sustain_down or (@caught is some(pitches) and pitches.has(pitch))
}

// A note is the player's from when the player holds it until no finger, computer key, latch or
// pedal keeps it. Only a part can keep it sounding after that.
pub fn Voices.is_players(self, pitch: Pitch) -> Bool {
  if @parts.has(pitch) { @parts.is_players(pitch) } else { @sounds.has(pitch) }
}

// A note that's under a finger is shared, and one that's toggled on is only touched to turn it off.
// Any other that's still ringing is struck again.
fn Voices.end_to_strike_again(edit self, pitch: Pitch) {
  claim @ended_no_held_note(old self)
  claim @ended_only_for(:restruck, old self)
  claim @restruck_none_of(@holds, old self)
  claim every other: Pitch {
    other == pitch or @is_sounding(other) == (old self).is_sounding(other)
  }

  claim if (old self).has_no_pedal_or_part_note() { @has_no_pedal_or_part_note() }
  claim @sounds.notes.size == (old @sounds).notes.size
    or (@sounds.notes.size == (old @sounds).notes.size - 1 and not @sounds.has(pitch))
  claim if (old self).has_no_stuck_note() { @has_no_stuck_note() }
  claim every other: Pitch {
    other == pitch
      or @unsent_ends_for(other, :restruck) == (old self).unsent_ends_for(other, :restruck)
  }

  if @is_held(pitch) or (@latch == :toggle and @latched.has(pitch)) { return }
  if @sounds.find(pitch) is some(at) { @sounds.end(at, :restruck) }
}

fn Voices.start(edit self, pitch: Pitch, velocity: Velocity) {
  proved require not @sounds.has(pitch)
  claim if (old self).has_no_stuck_note() and (@is_held(pitch) or (old @parts).has(pitch)) {
    @has_no_stuck_note()
  }

  claim @sounds.has(pitch) and @sounds.notes[@sounds.notes.size - 1].pitch == pitch
  claim if @is_held(pitch) and (old self).is_full_of_held_notes() { @is_full_of_held_notes() }
  claim (old self).is_full_of_held_notes() or @ended_no_held_note(old self)
  claim if @is_held(pitch) { @only_made_room(old self) }
  claim @ended_only_for(:yielded, old self)
  claim @sounds.is_full() or every other: Pitch {
    @unsent_ends_for(other, :yielded) == (old self).unsent_ends_for(other, :yielded)
  }

  claim @keepers_lost_only_yields(old self) and @parts.has(pitch) == (old @parts).has(pitch)
  claim every other: Pitch {
    @unsent_ends_for(other, :yielded) == (old self).unsent_ends_for(other, :yielded)
      or every note in (old @sounds).notes { (old self).rank(other) <= (old self).rank(note.pitch) }
  }

  claim every bass: Pitch {
    if (old self).must_spare(bass) { @unsent_ends(bass) == (old self).unsent_ends(bass) }
  }

  claim if @is_held(pitch) { @bass_rang_on(old self) }

  claim if (old self).has_room_for_part() { identical(@latched, old @latched) }
  claim if (old self).has_room_for_part() { @left_held_and_latched_alone(old self) }
  claim @sounds.notes.size == min((old @sounds).notes.size + 1, @sounds.limit)

  if @sounds.is_full() {
    at = @least_needed()
    spec loser = @sounds.notes[at].pitch

    // The run's one held pitch isn't sounding yet, so only the pedal keeps any note above its bass.
    prove if @is_held(pitch) and @rings_under_run(loser) {
      other = @sounds.notes[if at == 0 { 1 } else { 0 }].pitch
      other != loser and @rank(other) == 0
    }

    prove not (@is_held(pitch) and @rings_under_run(loser))
    _ = @latched.swap_remove(@sounds.notes[at].pitch)
    @parts.lose(@sounds.notes[at].pitch)
    @sounds.end(at, :yielded)
    prove every note in @sounds.notes { note.pitch != loser }
    prove if (old self).has_no_pedal_or_part_note() { @has_no_pedal_or_part_note() }
    prove @unsent_ends_for(loser, :yielded) > 0
    prove every other: Pitch {
      @parts.has(other) == ((old @parts).has(other) and other != loser)
        and @parts.is_players(other) == ((old @parts).is_players(other) and other != loser)
    }
  }

  @sounds.start(pitch, velocity)
  prove @keepers_lost_only_yields(old self)
}

// Starts the notes that yielded and are still held, newest first, while there are voices that no
// finger is using.
fn Voices.resume(edit self) {
  claim @ended_no_held_note(old self)
  claim if (old self).is_full_of_held_notes() { @is_full_of_held_notes() }
  claim if (old self).has_no_stuck_note() { @has_no_stuck_note() }
  claim @only_made_room(old self)
  claim if @holds.is_empty() { identical(self, old self) }
  claim @bass_rang_on(old self)

  for at in reverse 0..@holds.size {
    invariant @only_made_room(old self)
    invariant @bass_rang_on(old self)

    Hold { pitch, velocity, .. } = @holds[at]
    if @sounds.has(pitch) { continue }
    if @sounds.is_full() and @is_held(@sounds.notes[@least_needed()].pitch) { return }
    @start(pitch, velocity)
  }
}

// Returns the position of the note that gives way next.
fn Voices.least_needed(self) -> Size {
  require not @sounds.notes.is_empty()
  claim result < @sounds.notes.size
  claim @is_held(@sounds.notes[result].pitch)
    == every note in @sounds.notes { @is_held(note.pitch) }
  claim @is_held_or_latched(@sounds.notes[result].pitch) == @has_no_pedal_or_part_note()
  claim every note in @sounds.notes { @rank(@sounds.notes[result].pitch) <= @rank(note.pitch) }
  claim not @must_spare(@sounds.notes[result].pitch)

  spared = if @options.spares_bass { @bass() } else { none }
  var least = 0
  for at in 1..@sounds.notes.size {
    invariant every note in @sounds.notes[..at] {
      @rank(@sounds.notes[least].pitch) <= @rank(note.pitch)
    }

    invariant if @is_held_or_latched(@sounds.notes[least].pitch) {
      every note in @sounds.notes[..at] { @is_held_or_latched(note.pitch) }
    }

    invariant if @sounds.notes[least].pitch == spared {
      every i in 0..at {
        i == least or @rank(@sounds.notes[i].pitch) > @rank(@sounds.notes[least].pitch)
      }
    }

    if @yields_before(at, least, spared) { least = at }
  }

  least
}

fn Voices.bass(self) -> Pitch? { @sounds.notes.min_by(note => note.pitch)?.pitch }

// Compares two notes by their positions. A spared pitch goes last of its rank, but no later, or a
// pedal's bass could cost a finger its note.
fn Voices.yields_before(self, newer_at: Size, older_at: Size, spared: Pitch?) -> Bool {
  newer = @sounds.notes[newer_at]
  older = @sounds.notes[older_at]
  newer_rank = @need_of_sounding(newer.pitch).rank
  older_rank = @need_of_sounding(older.pitch).rank
  if newer_rank != older_rank { return newer_rank < older_rank }
  if older.pitch == spared { return true }
  if newer.pitch == spared { return false }

  match @options.yielding {
    :oldest => false
    :newest => true
    :lowest => newer.pitch < older.pitch
    :highest => newer.pitch > older.pitch
    :quietest => newer.velocity < older.velocity
  }
}

// Catches up with a change in the holds, the pedals or the latch.
fn Voices.settle_notes(edit self) {
  claim terminates
  claim @ended_no_held_note(old self)
  claim every note in @sounds.notes { @need(note.pitch) is not none }
  claim @ended_only_for(:released, old self)
  claim every pitch: Pitch {
    if @is_latched(pitch) and (old self).is_sounding(pitch) { @is_sounding(pitch) }
  }

  claim if (old self).has_no_pedal_or_part_note() { @has_no_pedal_or_part_note() }
  claim every pitch: Pitch {
    @need(pitch) is none
      or @unsent_ends_for(pitch, :released) == (old self).unsent_ends_for(pitch, :released)
  }

  claim if (old self).has_no_stuck_note() { identical(self, Voices { ..old self, parts: @parts }) }
  claim @knows_players_notes()
  claim every pitch: Pitch {
    @parts.is_players(pitch) == (old self).should_be_players(pitch)
  }

  claim every pitch: Pitch {
    @parts.has(pitch) == (old @parts).has(pitch)
      and if @parts.has(pitch) and (old self).is_sounding(pitch) { @is_sounding(pitch) }
  }

  @update_players_notes()
  @end_unneeded()
}

fn Voices.end_unneeded(edit self) {
  var at = 0
  while at < @sounds.notes.size {
    decreases @sounds.notes.size - at

    if @need(@sounds.notes[at].pitch) is none { @sounds.end(at, :released) } else { at += 1 }
  }
}

// Once the player has let go of a part's note, a pedal that goes down later can't take it back.
fn Voices.update_players_notes(edit self) {
  claim every pitch: Pitch { @parts.has(pitch) == (old @parts).has(pitch) }
  claim every pitch: Pitch {
    @parts.is_players(pitch) == (old self).should_be_players(pitch)
  }

  pitches = @parts.pitches()
  for at, pitch in pitches {
    invariant every each: Pitch { @parts.has(each) == (old @parts).has(each) }
    invariant every each: Pitch {
      @parts.is_players(each)
        == if pitches[..at].has(each) {
          (old self).should_be_players(each)
        } else {
          (old @parts).is_players(each)
        }
    }

    is_sustained = @is_under_pedal(pitch) and @parts.is_players(pitch)
    @parts.set_players(pitch, @has_hold_or_latch(pitch) or is_sustained)
  }
}

fn Voices.update_bends(edit self) {
  claim same_pitches(@sounds.notes, old @sounds.notes)
  claim every pitch: Pitch { @unsent_ends(pitch) == (old self).unsent_ends(pitch) }
  claim @bass_rang_on(old self)
  claim if has_only_bends(old @sounds.unsent) { has_only_bends(@sounds.unsent) }
  claim every pitch: Pitch {
    every why: Ending {
      @unsent_ends_for(pitch, why) == (old self).unsent_ends_for(pitch, why)
    }
  }

  range = @options.drag.bend_range()
  for at in 0..@sounds.notes.size { @update_bend(at, range) }
}

// The bends of a note's holders add up, so the pitch doesn't flicker between two moving fingers,
// and a note that no finger holds is back in tune.
fn Voices.update_bend(edit self, at: Size, range: BendRange) {
  claim same_pitches(@sounds.notes, old @sounds.notes)
  claim every other: Pitch {
    other == @sounds.notes[at].pitch
      or mentions(@sounds.unsent, other) == mentions(old @sounds.unsent, other)
  }

  claim every other: Pitch {
    every why: Ending {
      @unsent_ends_for(other, why) == (old self).unsent_ends_for(other, why)
    }
  }

  pitch = @sounds.notes[at].pitch
  total = @holds.sum(hold => if hold.pitch == pitch { hold.bend } else { 0 })
  @sounds.bend(at, total.clamp(-range, range))
}

// The claims above are written in terms of these definitions.

pub spec fn Voices.is_sounding(self, pitch: Int) -> Bool {
  any note in @sounds.notes { note.pitch == pitch }
}

pub spec fn Voices.is_latched(self, pitch: Pitch) -> Bool { @latched.has(pitch) }

// Whether the sostenuto pedal is down, and this pitch was held as it went down.
pub spec fn Voices.is_caught(self, pitch: Pitch) -> Bool {
  @caught is some(pitches) and pitches.has(pitch)
}

// Whether a pedal or the latch keeps a note of this pitch.
pub spec fn Voices.is_pedalled_or_latched(self, pitch: Pitch) -> Bool {
  @is_sustain_down or @is_caught(pitch) or @is_latched(pitch)
}

pub spec fn Voices.is_held_or_latched(self, pitch: Pitch) -> Bool {
  @is_latched(pitch) or any hold in @holds { hold.pitch == pitch }
}

// Where a sounding note stands at the limit, by its strongest keeper.
spec fn Voices.rank(self, pitch: Pitch) -> Int {
  if any hold in @holds { hold.pitch == pitch } { return 3 }
  if @is_latched(pitch) { 2 } else if @parts.has(pitch) { 1 } else { 0 }
}

pub spec fn Voices.is_bass(self, pitch: Pitch) -> Bool {
  @is_sounding(pitch) and every note in @sounds.notes { pitch <= note.pitch }
}

// Whether the option is on, this is the bass, and another note could go without outranking it.
spec fn Voices.must_spare(self, pitch: Pitch) -> Bool {
  @options.spares_bass
    and @is_bass(pitch)
    and any note in @sounds.notes { note.pitch != pitch and @rank(note.pitch) <= @rank(pitch) }
}

// The player holds at most one pitch, and it's above this one.
pub spec fn Voices.runs_above(self, bass: Pitch) -> Bool {
  every a in @holds {
    a.pitch > bass and every b in @holds { a.pitch == b.pitch }
  }
}

// The option is on with two voices or more, and the bass sounds under a run that only the sustain
// pedal keeps.
pub spec fn Voices.rings_under_run(self, bass: Pitch) -> Bool {
  @options.spares_bass
    and @sounds.limit >= 2
    and @is_bass(bass)
    and @runs_above(bass)
    and @is_sustain_down
    and @latch == :off
    and @latched.is_empty()
    and every pitch: Pitch { pitch == bass or not @parts.has(pitch) }
}

// A bass that rang under a run in an earlier state hasn't ended, if the run has stayed above it.
pub spec fn Voices.bass_rang_on(self, before: Voices) -> Bool {
  opaque
  every bass: Pitch {
    if before.rings_under_run(bass) and @runs_above(bass) {
      @rings_under_run(bass) and @unsent_ends(bass) == before.unsent_ends(bass)
    }
  }
}

// No sounding note is kept only by pedals or parts.
pub spec fn Voices.has_no_pedal_or_part_note(self) -> Bool {
  every note in @sounds.notes { @is_held_or_latched(note.pitch) }
}

// A voice is free, or kept only by pedals or parts.
pub spec fn Voices.has_room_for_part(self) -> Bool {
  @sounds.notes.size < @sounds.limit or not @has_no_pedal_or_part_note()
}

// A pitch is latched just if it should be, unless it yielded in these events, once the pedals and
// the parts had no note left to give.
pub spec fn Voices.latches(self, pitch: Pitch, should: Bool, events: [NoteEvent]) -> Bool {
  @is_latched(pitch) == should
    or (should and ends_for(events, pitch, :yielded) > 0 and @has_no_pedal_or_part_note())
}

// Whether a pitch should be latched once a holder has lifted.
pub spec fn Voices.is_latched_by_lift(self, holder: Holder, pitch: Pitch) -> Bool {
  is_own = any hold in @holds { hold.pitch == pitch and hold.holder == holder }
  is_shared = any hold in @holds { hold.pitch == pitch and hold.holder != holder }
  if is_own and @latch == :chord { return @is_latched(pitch) or @is_sounding(pitch) }
  if is_own and @latch == :toggle and not is_shared {
    return not @is_latched(pitch) and @is_sounding(pitch)
  }

  @is_latched(pitch)
}

spec fn Voices.sounds_latched_notes(self) -> Bool {
  every pitch: Pitch {
    if @is_latched(pitch) { @is_sounding(pitch) }
  }
}

// Whatever sounds is kept, and whatever the latch or a part keeps is sounding.
pub spec fn Voices.is_settled(self) -> Bool {
  @has_no_stuck_note()
    and @sounds_latched_notes()
    and @knows_players_notes()
    and every pitch: Pitch {
      if @parts.has(pitch) { @is_sounding(pitch) }
    }
}

// A part's note is the player's if it's held or latched, and only while the player keeps it
// somehow.
spec fn Voices.knows_players_notes(self) -> Bool {
  every pitch: Pitch {
    if @parts.is_players(pitch) {
      @is_held_or_latched(pitch) or @is_pedalled_or_latched(pitch)
    } else {
      not (@parts.has(pitch) and @is_held_or_latched(pitch))
    }
  }
}

// Whether a part holds a note that should now count as the player's too.
spec fn Voices.should_be_players(self, pitch: Pitch) -> Bool {
  @parts.has(pitch)
    and (@is_held_or_latched(pitch)
      or (@parts.is_players(pitch) and @is_pedalled_or_latched(pitch)))
}

// No finger or computer key holds two pitches.
pub spec fn Voices.has_one_pitch_each(self) -> Bool {
  every a in @holds {
    every b in @holds { a.holder != b.holder or a.pitch == b.pitch }
  }
}

// Something that the player or the program can undo keeps each note.
pub spec fn Voices.has_no_stuck_note(self) -> Bool {
  (if @latch == :off { @latched.is_empty() }) and every note in @sounds.notes {
    (any hold in @holds { hold.pitch == note.pitch })
      or @latched.has(note.pitch)
      or @parts.has(note.pitch)
      or @is_sustain_down
      or (@caught is some(pitches) and pitches.has(note.pitch))
  }
}

// No voice is free, or kept only by a pedal, a part or the latch.
pub spec fn Voices.is_full_of_held_notes(self) -> Bool {
  @sounds.notes.size == @sounds.limit and every note in @sounds.notes {
    any hold in @holds { hold.pitch == note.pitch }
  }
}

// How often the events that are waiting to be taken end a pitch.
pub spec fn Voices.unsent_ends(self, pitch: Int) -> Int { ends(@sounds.unsent, pitch) }

pub spec fn Voices.unsent_ends_for(self, pitch: Int, why: Ending) -> Int {
  ends_for(@sounds.unsent, pitch, why)
}

// Whether this state bears out the reason that was given for ending a note.
pub spec fn Voices.bears_out(self, pitch: Pitch, why: Ending, holds: [Hold]) -> Bool {
  match why {
    :released => not @is_pedalled_or_latched(pitch) and every hold in holds { hold.pitch != pitch }
    :yielded => @sounds.notes.size == @sounds.limit
    :restruck => @is_held(pitch) and @is_sounding(pitch)
  }
}

pub spec fn Voices.ended_with_reason(self, before: Voices) -> Bool {
  every pitch: Pitch {
    every why: Ending {
      @unsent_ends_for(pitch, why) == before.unsent_ends_for(pitch, why)
        or @bears_out(pitch, why, @holds)
    }
  }
}

spec fn Voices.ended_only_for(self, reason: Ending, before: Voices) -> Bool {
  every pitch: Pitch {
    every why: Ending {
      why == reason or @unsent_ends_for(pitch, why) == before.unsent_ends_for(pitch, why)
    }
  }
}

pub spec fn Voices.restruck_none_of(self, holds: [Hold], before: Voices) -> Bool {
  every hold in holds {
    @unsent_ends_for(hold.pitch, :restruck) == before.unsent_ends_for(hold.pitch, :restruck)
  }
}

// Since an earlier state, notes have ended only to give their voices to others.
spec fn Voices.only_made_room(self, before: Voices) -> Bool {
  @ended_only_for(:yielded, before)
    and @sounds.notes.size >= before.sounds.notes.size
    and (if before.has_no_pedal_or_part_note() { @has_no_pedal_or_part_note() })
    and @yields_grew(before)
    and every pitch: Pitch {
      (@sounds.is_full()
          or @unsent_ends_for(pitch, :yielded) == before.unsent_ends_for(pitch, :yielded))
        and @latches(pitch, before.is_latched(pitch), @sounds.unsent)
    }
    and @keepers_lost_only_yields(before)
}

// The parts have lost just the notes that yielded, and what they or the latch still keep sounds on.
spec fn Voices.keepers_lost_only_yields(self, before: Voices) -> Bool {
  every pitch: Pitch {
    @parts.has(pitch)
        == (before.parts.has(pitch)
          and @unsent_ends_for(pitch, :yielded) == before.unsent_ends_for(pitch, :yielded))
      and (every part: Int {
        @parts.holds(part, pitch) == (before.parts.holds(part, pitch) and @parts.has(pitch))
      })
      and (if @parts.has(pitch) { @is_latched(pitch) == before.is_latched(pitch) })
      and @parts.is_players(pitch) == (before.parts.is_players(pitch) and @parts.has(pitch))
      and if (@is_latched(pitch) or @parts.has(pitch)) and before.is_sounding(pitch) {
        @is_sounding(pitch)
      }
  }
}

// Since an earlier state, the holds and the latch haven't changed, and nothing has happened to a
// note that was sounding then, and held or latched.
spec fn Voices.left_held_and_latched_alone(self, before: Voices) -> Bool {
  @holds == before.holds and identical(@latched, before.latched) and every pitch: Pitch {
    if before.is_sounding(pitch) and before.is_held_or_latched(pitch) {
      mentions(@sounds.unsent, pitch) == mentions(before.sounds.unsent, pitch)
    }
  }
}

spec fn Voices.has_same_players_notes(self, before: Voices) -> Bool {
  every pitch: Pitch { @is_players(pitch) == before.is_players(pitch) }
}

// The parts hold what they held in an earlier state, apart from the notes that have yielded.
pub spec fn Voices.parts_lost_only_yields(self, before: Voices) -> Bool {
  opaque
  every pitch: Pitch {
    every part: Int {
      @parts.holds(part, pitch)
        == (before.parts.holds(part, pitch)
          and @unsent_ends_for(pitch, :yielded) == before.unsent_ends_for(pitch, :yielded))
    }
  }
}

// A part's note is the player's just if it's held, or it was the player's in an earlier state and
// a pedal or the latch keeps it.
pub spec fn Voices.followed_players_notes(self, before: Voices) -> Bool {
  opaque
  every pitch: Pitch {
    if @parts.has(pitch) {
      @is_players(pitch)
        == (@is_held(pitch) or (before.is_players(pitch) and @is_pedalled_or_latched(pitch)))
    }
  }
}

// Since an earlier state, no note was released, no other pitch was struck again, and a note yielded
// only if that left every voice in use.
spec fn Voices.only_struck(self, pitch: Pitch, before: Voices) -> Bool {
  every each: Pitch {
    @unsent_ends_for(each, :released) == before.unsent_ends_for(each, :released)
      and (each == pitch
        or @unsent_ends_for(each, :restruck) == before.unsent_ends_for(each, :restruck))
      and (@sounds.is_full()
        or @unsent_ends_for(each, :yielded) == before.unsent_ends_for(each, :yielded))
  }
}

// A yield that was waiting to be taken still is.
pub spec fn Voices.yields_grew(self, before: Voices) -> Bool {
  every pitch: Pitch {
    @unsent_ends_for(pitch, :yielded) >= before.unsent_ends_for(pitch, :yielded)
  }
}

// No note that's held now has ended since an earlier state.
spec fn Voices.ended_no_held_note(self, before: Voices) -> Bool {
  every hold in @holds {
    @unsent_ends(hold.pitch) == before.unsent_ends(hold.pitch)
      and (if before.sounds.has(hold.pitch) { @sounds.has(hold.pitch) })
  }
}

// Whether this is a holder's bend, if it's on a key.
pub spec fn Voices.is_bent_by(self, holder: Holder, cents: Cents) -> Bool {
  not @has_holder(holder) or any hold in @holds { hold.holder == holder and hold.bend == cents }
}

// The same holders are on the same keys and pitches, and the same pitches sound.
pub spec fn Voices.differs_only_in_bends(self, before: Voices) -> Bool {
  same_pitches(@sounds.notes, before.sounds.notes)
    and @holds.size == before.holds.size
    and every at, hold in @holds { hold == Hold { ..before.holds[at], bend: hold.bend } }
}

spec fn same_pitches(a: [Note], b: [Note]) -> Bool {
  a.size == b.size and every i in 0..a.size { a[i].pitch == b[i].pitch }
}
