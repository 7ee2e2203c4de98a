// The definitions that Keyboard's claims are written in. They count the events that an input has
// reported, where those of Voices count the ones that are still unsent.

part of keyboard

// The state of a keyboard.

// Every note event that this keyboard has returned.
pub spec fn Keyboard.reported(self) -> [NoteEvent] { @voices.sounds.sent }

// This holds between inputs.
pub spec fn Keyboard.is_at_rest(self) -> Bool {
  @voices.sounds.unsent.is_empty()
    and @voices.is_settled()
    and @voices.has_one_pitch_each()
    and @shows_what_sounds()
    and @fingers_hold_their_keys()
}

spec fn Keyboard.fingers_hold_their_keys(self) -> Bool {
  every hold in @voices.holds {
    if hold.holder is :finger(finger) { @key_under(finger) == hold.key }
  }
}

// Nothing is down, and nothing is kept.
spec fn Keyboard.is_untouched(self) -> Bool {
  @touches.is_empty()
    and @letters_down.is_empty()
    and @voices.holds.is_empty()
    and not @is_sostenuto_down()
    and every pitch: Pitch {
      not @voices.is_pedalled_or_latched(pitch) and not @is_in_a_part(pitch)
    }
}

spec fn Keyboard.shows_what_sounds(self) -> Bool {
  @highlights.size == @layout.keys.size
    and every key, highlight in @highlights { highlight == key_look(@voices, key, @pitch_now(key)) }
}

spec fn Keyboard.pitch_now(self, key: Int) -> Pitch? {
  if not (0 <= key < @layout.keys.size) { return none }
  pitch = @layout.keys[key].pitch + 12 * @octave
  if 0 <= pitch <= 127 { Pitch(pitch) } else { none }
}

// Whether a finger or a computer key is down for this pitch.
pub spec fn Keyboard.is_held(self, pitch: Int) -> Bool {
  any hold in @voices.holds { hold.pitch == pitch }
}

pub spec fn Keyboard.is_in_a_part(self, pitch: Pitch) -> Bool { @voices.parts.has(pitch) }

spec fn Keyboard.part_holds(self, part: Int, pitch: Pitch) -> Bool {
  @voices.parts.holds(part, pitch)
}

// Its fingers and computer keys.

pub spec fn Keyboard.is_down(self, finger: Int) -> Bool { @touches.has(finger) }

// The key that a finger is playing. It's none if the finger is off the keys, or isn't down.
spec fn Keyboard.key_under(self, finger: Int) -> Size? { (try @touches.get(finger)).key }

spec fn Keyboard.left_other_fingers(self, before: Keyboard, finger: Int) -> Bool {
  every other: Int {
    other == finger or identical(@touches.get(other), before.touches.get(other))
  }
}

pub spec fn Keyboard.is_letter_down(self, code: Text) -> Bool { @letters_down.has(code) }

spec fn Keyboard.left_other_letters(self, before: Keyboard, code: Text) -> Bool {
  every other: Text {
    other == code or @is_letter_down(other) == before.is_letter_down(other)
  }
}

// Whether a finger keeps its key by moving to a point. One that bends always does.
spec fn Keyboard.is_wobble(self, finger: Int, point: Point) -> Bool {
  @key_under(finger) is some(key)
    and (@options.drag is :bend(_, _) or @layout.is_within_slack(key, point, @options.slack))
}

// How far a finger would bend its note from a point.
spec fn Keyboard.bend_of(self, finger: Int, point: Point) -> Cents? {
  (try @touches.get(finger)).bend_at(point, @layout, @options.drag, @options.slack)
}

// The finger plays the key that's at a point, or nothing if there's none.
spec fn Keyboard.is_on_key_at(self, finger: Int, point: Point) -> Bool {
  place = @layout.key_at(point)
  @key_under(finger) == place
    and if place is some(key) {
      @plays(:finger(finger), key)
    } else {
      not @voices.has_holder(:finger(finger))
    }
}

// The holder holds nothing but this key's pitch in this octave. If that's in range, it does hold
// it, and it's sounding.
spec fn Keyboard.plays(self, holder: Holder, key: Size) -> Bool {
  found = @layout.keys.get(key) else return not @voices.has_holder(holder)
  pitch = found.pitch + 12 * @octave
  (every hold in @voices.holds {
    if hold.holder == holder { hold.key == key and hold.pitch == pitch }
  })
    and if 0 <= pitch <= 127 {
      (any hold in @voices.holds { hold.holder == holder and hold.pitch == pitch })
        and any note in @voices.sounds.notes { note.pitch == pitch }
    }
}

// The holds of every other finger and computer key.
spec fn Keyboard.others(self, holder: Holder) -> [Hold] {
  @voices.holds.filter(hold => hold.holder != holder)
}

// What each kind of input does. A method's other claims are what's special about it.

// A finger lands or moves, or a computer key goes down. The other holds stay, and their notes are
// never struck again, and end only if held notes then fill every voice.
spec fn Keyboard.answered_press(
  self,
  before: Keyboard,
  events: [NoteEvent],
  holder: Holder,
  begins_chord: Bool,
) -> Bool {
  @others(holder) == before.others(holder)
    and if before.is_at_rest() {
      (@voices.is_full_of_held_notes() or ends_none_of(events, @others(holder)))
        and restrikes_none_of(events, @others(holder))
        and @has_reasons(events, @others(holder))
        and @latches_same_notes(before, events, is_cleared: begins_chord)
    }
}

// A finger or a computer key leaves. The other holds stay, and their notes sound on.
spec fn Keyboard.answered_lift(
  self,
  before: Keyboard,
  events: [NoteEvent],
  holder: Holder,
  may_latch: Bool,
) -> Bool {
  @voices.holds == before.others(holder)
    and if before.is_at_rest() {
      ends_none_of(events, @voices.holds)
        and @has_reasons(events, @voices.holds)
        and if may_latch {
          @latches_as_lifted(before, events, holder)
        } else {
          @latches_same_notes(before, events, is_cleared: false)
        }
    }
}

// A pedal, the latch or the octave changes. Every hold stays, and its note sounds on.
spec fn Keyboard.answered_control(
  self,
  before: Keyboard,
  events: [NoteEvent],
  clears_latch: Bool,
) -> Bool {
  @voices.holds == before.voices.holds
    and @latches_same_notes(before, [], is_cleared: clears_latch)
    and if before.is_at_rest() {
      ends_none_of(events, @voices.holds) and @has_reasons(events, @voices.holds)
    }
}

// A part starts or stops. The holds and the latch are as they were, and nothing starts, bends or
// ends a note that was sounding, and held or latched.
spec fn Keyboard.answered_part(self, before: Keyboard, events: [NoteEvent]) -> Bool {
  if before.is_at_rest() {
    @voices.holds == before.voices.holds
      and @latches_same_notes(before, [], is_cleared: false)
      and every pitch: Pitch {
        if before.voices.is_sounding(pitch) and before.voices.is_held_or_latched(pitch) {
          mentions(events, pitch) == 0
        }
      }
  }
}

// A part stops, which only releases notes. Those that are left are just the ones that were the
// player's, and the ones that a part still holds.
spec fn Keyboard.answered_stop(self, before: Keyboard, events: [NoteEvent]) -> Bool {
  if before.is_at_rest() {
    has_only_releases(events) and every pitch: Pitch {
      @voices.is_sounding(pitch) == (before.voices.is_players(pitch) or @is_in_a_part(pitch))
    }
  }
}

// What the events that were reported say.

// These events end none of the notes of these holds.
spec fn ends_none_of(events: [NoteEvent], holds: [Hold]) -> Bool {
  every hold in holds { ends(events, hold.pitch) == 0 }
}

// These events strike none of the notes of these holds again.
spec fn restrikes_none_of(events: [NoteEvent], holds: [Hold]) -> Bool {
  every hold in holds { ends_for(events, hold.pitch, :restruck) == 0 }
}

// These events release no note that a pedal, the latch or one of these holds keeps. A note yields
// only if that leaves every voice in use, and one that's restruck sounds again.
spec fn Keyboard.has_reasons(self, events: [NoteEvent], holds: [Hold]) -> Bool {
  every pitch: Pitch {
    every why: Ending {
      ends_for(events, pitch, why) == 0 or @voices.bears_out(pitch, why, holds)
    }
  }
}

// Whether there's a hold under the :chord latch, where there were none just before.
spec fn Keyboard.begins_chord(self, holds_before: [Hold]) -> Bool {
  @latch() == :chord and holds_before.is_empty() and not @voices.holds.is_empty()
}

// The same notes are latched, apart from any that yielded in these events, or none if it's cleared.
spec fn Keyboard.latches_same_notes(
  self,
  before: Keyboard,
  events: [NoteEvent],
  is_cleared: Bool,
) -> Bool {
  every pitch: Pitch {
    @voices.latches(pitch, before.voices.is_latched(pitch) and not is_cleared, events)
  }
}

// The latch has answered a holder's lift.
spec fn Keyboard.latches_as_lifted(
  self,
  before: Keyboard,
  events: [NoteEvent],
  holder: Holder,
) -> Bool {
  every pitch: Pitch {
    @voices.latches(pitch, before.voices.is_latched_by_lift(holder, pitch), events)
  }
}

// The parts hold what they held, apart from the notes that have since been reported as yielding.
spec fn Keyboard.reported_parts_losses(self, before: Keyboard) -> Bool {
  every pitch: Pitch {
    every part: Int {
      @part_holds(part, pitch)
        == (before.part_holds(part, pitch)
          and ends_for(@reported(), pitch, :yielded)
            == ends_for(before.reported(), pitch, :yielded))
    }
  }
}

// A bass that rang under a run hasn't since been reported as ending, if the run has stayed above
// it.
spec fn Keyboard.reported_no_end_of_bass(self, before: Keyboard) -> Bool {
  every bass: Pitch {
    if before.voices.rings_under_run(bass) and @voices.runs_above(bass) {
      @voices.rings_under_run(bass) and ends(@reported(), bass) == ends(before.reported(), bass)
    }
  }
}
