// The instrument itself. It turns each input into holds on keys, and reports what changed.

part keyboard/terms, proofs/keyboard

import ./geometry { Point }
import ./highlights {
  Highlight, KeyHighlight, changed_highlights, highlights_for, key_look, lists_changes,
}
import ./layout { Layout }
import ./options { Options }
import ./parts { has_means_some_part_holds }
import ./pitch { Cents, Pitch, Velocity }
import ./sounds { Ending, Note, NoteEvent }
import ./stream { ends, ends_for, has_only_bends, has_only_releases, mentions, starts }
import ./touch { Touch }
import ./voices { Hold, Holder, Latch, Voices }

const default_velocity = 100

// Shifted by any more than this, no key would have a pitch.
pub type Octave = Int where -10 <= it <= 10

// What one input did.
pub data Changes {
  // For the synthesizer, which has to play them in this order.
  notes: List<NoteEvent> = [],
  // For the screen. It has just the keys that look different now.
  highlights: List<KeyHighlight> = [],
}

pub type Keyboard {
  pub readonly layout: Layout,
  pub readonly options: Options,
  pub readonly octave: Octave = 0,
  // How each of the layout's keys looks.
  pub readonly highlights: List<Highlight>,
  // Every finger that's down, even off the keys, since it may slide onto one.
  touches: Map<Int, Touch> = Map(),
  // Each of the layout's letters that's down, even on a silent key, so that its repeats are known.
  letters_down: Set<Text> = Set(),
  voices: Voices,
}
  claim identical(@voices.options, @options)

  claim every pub method {
    if (old self).is_at_rest() { @is_at_rest() }
  }

  claim every pub method except [touch_down, touch_move, touch_up, touch_cancel, release_all] {
    identical(@touches, old @touches)
  }

  claim every pub method except [key_down, key_up, release_all] {
    identical(@letters_down, old @letters_down)
  }

  claim every pub method {
    identical(@layout, old @layout) and identical(@options, old @options)
  }

  claim every pub method {
    if (old self).is_at_rest() { @voices.followed_players_notes(old @voices) }
  }

  // The player takes a note from a part only by making it yield.
  claim every pub method except [start_part_note, stop_part_note, stop_part, release_all] {
    if (old self).is_at_rest() { @reported_parts_losses(old self) }
  }

  // A spared bass rings through each input of a pedalled run, and so through a run of any length.
  claim every pub method except [
    set_sustain,
    set_latch,
    start_part_note,
    stop_part_note,
    stop_part,
    release_all,
  ] {
    if (old self).is_at_rest() { @reported_no_end_of_bass(old self) }
  }

  // Each control stays where the player put it.
  claim every pub method except [set_sustain, release_all] {
    @is_sustain_down() == (old self).is_sustain_down()
  }
  claim every pub method except [set_sostenuto, release_all] {
    @is_sostenuto_down() == (old self).is_sostenuto_down()
      and every pitch: Pitch { @voices.is_caught(pitch) == (old @voices).is_caught(pitch) }
  }

  claim every pub method except [set_latch] { @latch() == (old self).latch() }
  claim every pub method except [set_octave] { @octave == old @octave }

pub fn Keyboard.new(take layout: Layout, options: Options = Options {}) -> Keyboard {
  claim result.reported().is_empty() and result.is_at_rest() and result.is_untouched()
  claim result.latch() == :off and result.octave == 0
  claim identical(result.layout, old layout) and identical(result.options, options)

  highlights = List.filled(layout.keys.size, Highlight.off)
  Keyboard { layout, options, highlights, voices: Voices.new(options) }
}

// Returns the notes that are sounding, with the oldest first.
pub fn Keyboard.notes(self) -> [Note] { @voices.sounds.notes }

pub fn Keyboard.is_sustain_down(self) -> Bool { @voices.is_sustain_down }

pub fn Keyboard.is_sostenuto_down(self) -> Bool { @voices.is_sostenuto_down() }

pub fn Keyboard.latch(self) -> Latch { @voices.latch }

// Returns what a key plays in the current octave. It's none if there's no such key, or if the shift
// has taken it beyond the range of pitches, where it's silent.
pub fn Keyboard.pitch_of(self, key: Size) -> Pitch? {
  claim result == @pitch_now(key)

  Pitch.of((try @layout.keys.get(key)).pitch + 12 * @octave)
}

// A finger, a pen or the mouse lands. `finger` is any number that tells it from the others that are
// down, such as a browser's pointerId.
pub fn Keyboard.touch_down(
  edit self,
  finger: Int,
  point: Point,
  velocity: Velocity = default_velocity,
) -> Changes {
  // A lost lift comes first, so this finger's own hold doesn't stop it from beginning a chord.
  claim @answered_press(
    old self,
    result.notes,
    :finger(finger),
    @begins_chord(@others(:finger(finger))),
  )
  claim @is_down(finger) and @is_on_key_at(finger, point)
  claim @left_other_fingers(old self, finger)

  // If this finger is down already, its lift was lost on the way here.
  @voices.release(:finger(finger))
  spec released = @voices
  touch = Touch.new(@layout, point, velocity)
  @touches[finger] = touch
  @hold(:finger(finger), touch.key, velocity)

  // The rules hold of the lift and the landing together, as they do of each.
  proof if (old self).is_at_rest() {
    prove @others(:finger(finger)) == released.holds
    prove @fingers_hold_their_keys()
    end_reasons_survive_landing(old @voices, released, @voices, @others(:finger(finger)))
    parts_see_one_input(old @voices, released, @voices)
    prove every pitch: Pitch {
      every part: Int {
        @part_holds(part, pitch)
          == ((old self).part_holds(part, pitch) and @voices.unsent_ends_for(pitch, :yielded) == 0)
      }
    }
  }

  @take_changes()
}

// A finger moves. It does nothing if the finger isn't down, as when a mouse only hovers.
pub fn Keyboard.touch_move(edit self, finger: Int, point: Point) -> Changes {
  claim @answered_press(old self, result.notes, :finger(finger), @begins_chord(old @voices.holds))
  claim @is_down(finger) == (old self).is_down(finger)
  claim @left_other_fingers(old self, finger)
  claim if not @is_down(finger) { identical(self, old self) and result == Changes {} }

  // A wobble can only bend. Any other move plays the key that it reaches.
  spec is_wobble = (old self).is_wobble(finger, point)
  claim if is_wobble { @key_under(finger) == (old self).key_under(finger) }
  claim if is_wobble { @voices.differs_only_in_bends(old @voices) }
  claim if (old self).is_at_rest() and is_wobble {
    result.highlights.is_empty() and has_only_bends(result.notes)
  }

  // It bends by this keyboard's own layout and options.
  claim if is_wobble and (old self).bend_of(finger, point) is some(cents) {
    @voices.is_bent_by(:finger(finger), cents)
  }

  claim if (old self).is_at_rest() and @is_down(finger) and not is_wobble {
    @is_on_key_at(finger, point)
  }

  edit touch = @touches.get(finger) else return Changes {}
  if touch.move_to(point, @layout, @options.drag, @options.slack) {
    @hold(:finger(finger), touch.key, touch.velocity)
    return @take_changes()
  }

  if touch.bend_at(point, @layout, @options.drag, @options.slack) is some(cents) {
    @voices.bend(:finger(finger), cents)
  }

  // Most inputs are moves within a key, which can't change a highlight.
  Changes { notes: @voices.take_events() }
}

pub fn Keyboard.touch_up(edit self, finger: Int) -> Changes {
  claim @answered_lift(old self, result.notes, :finger(finger), may_latch: true)
  claim not @is_down(finger) and @left_other_fingers(old self, finger)

  _ = @touches.swap_remove(finger)
  @voices.lift(:finger(finger))
  @take_changes()
}

// The system took the touch away, say for a gesture of its own. It's a lift that latches nothing.
pub fn Keyboard.touch_cancel(edit self, finger: Int) -> Changes {
  claim @answered_lift(old self, result.notes, :finger(finger), may_latch: false)
  claim not @is_down(finger) and @left_other_fingers(old self, finger)

  _ = @touches.swap_remove(finger)
  @voices.release(:finger(finger))
  @take_changes()
}

// A computer key goes down. It does nothing if the key is only repeating, or if its code isn't in
// the layout's letters.
pub fn Keyboard.key_down(edit self, code: Str, velocity: Velocity = default_velocity) -> Changes {
  claim @answered_press(old self, result.notes, :letter(code), @begins_chord(old @voices.holds))
  claim @is_letter_down(code) or not @layout.letters.has(code)
  claim @left_other_letters(old self, code)
  claim if not (old self).is_letter_down(code) and @layout.letters.get(code) is some(key) {
    @plays(:letter(code), key)
  }

  claim if (old self).is_letter_down(code) or not @layout.letters.has(code) {
    identical(self, old self) and result == Changes {}
  }

  if @letters_down.has(code) { return Changes {} }
  key = @layout.letters.get(code) else return Changes {}
  @letters_down.add(code)
  @hold(:letter(code), key, velocity)
  @take_changes()
}

pub fn Keyboard.key_up(edit self, code: Str) -> Changes {
  claim @answered_lift(old self, result.notes, :letter(code), may_latch: true)
  claim not @is_letter_down(code) and @left_other_letters(old self, code)

  _ = @letters_down.swap_remove(code)
  @voices.lift(:letter(code))
  @take_changes()
}

// While the sustain pedal is down, every note rings on after it's let go.
pub fn Keyboard.set_sustain(edit self, is_down: Bool) -> Changes {
  claim @answered_control(old self, result.notes, clears_latch: false)
  claim @is_sustain_down() == is_down

  @voices.set_sustain(is_down)
  @take_changes()
}

// The sostenuto pedal sustains just the pitches that were held as it went down.
pub fn Keyboard.set_sostenuto(edit self, is_down: Bool) -> Changes {
  claim @answered_control(old self, result.notes, clears_latch: false)
  claim @is_sostenuto_down() == is_down
  claim every pitch: Pitch {
    @voices.is_caught(pitch)
      == (is_down
        and if (old self).is_sostenuto_down() {
          (old @voices).is_caught(pitch)
        } else {
          @is_held(pitch)
        })
  }

  @voices.set_sostenuto(is_down)
  @take_changes()
}

// Turning the latch off lets go of the notes that it keeps.
pub fn Keyboard.set_latch(edit self, latch: Latch) -> Changes {
  claim @answered_control(old self, result.notes, clears_latch: latch == :off)
  claim @latch() == latch

  @voices.set_latch(latch)
  @take_changes()
}

// Shifts the notes that are played from now on. Those that are sounding keep their pitches.
pub fn Keyboard.set_octave(edit self, octave: Octave) -> Changes {
  claim @answered_control(old self, result.notes, clears_latch: false)
  claim @octave == octave

  @octave = octave
  @take_changes()
}

// The program starts a note of its own, at an exact pitch that needs no key. `part` is any number,
// and has nothing to do with the fingers'. If the note needs a voice, and the player holds or has
// latched them all, nothing changes.
pub fn Keyboard.start_part_note(
  edit self,
  part: Int,
  pitch: Pitch,
  velocity: Velocity = default_velocity,
) -> Changes {
  claim @answered_part(old self, result.notes)
  spec has_voice = (old @voices).is_sounding(pitch) or (old @voices).has_room_for_part()
  claim if has_voice { @part_holds(part, pitch) }
  claim if (old self).is_at_rest() and not has_voice {
    result.notes.is_empty() and identical(@voices.parts, old @voices.parts)
  }

  // It ends a note only to strike it again or to take its voice, and only the latter costs a part
  // its note.
  claim if (old self).is_at_rest() {
    every each: Pitch {
      ends_for(result.notes, each, :released) == 0
        and (each == pitch or ends_for(result.notes, each, :restruck) == 0)
        and (@voices.sounds.is_full() or ends_for(result.notes, each, :yielded) == 0)
        and every other: Int {
          (other == part and each == pitch)
            or @part_holds(other, each)
              == ((old self).part_holds(other, each)
                and ends_for(result.notes, each, :yielded) == 0)
        }
    }
  }

  @voices.start_part_note(part, pitch, velocity)
  @take_changes()
}

// A part lets go of a pitch, however often it has started it.
pub fn Keyboard.stop_part_note(edit self, part: Int, pitch: Pitch) -> Changes {
  claim @answered_part(old self, result.notes) and @answered_stop(old self, result.notes)
  claim every each: Pitch {
    every other: Int {
      @part_holds(other, each)
        == ((old self).part_holds(other, each) and not (other == part and each == pitch))
    }
  }

  @voices.stop_part_note(part, pitch)
  @take_changes()
}

// A part lets go of all its notes. Those that nothing else keeps end, oldest first.
pub fn Keyboard.stop_part(edit self, part: Int) -> Changes {
  claim @answered_part(old self, result.notes) and @answered_stop(old self, result.notes)
  claim if (old self).is_at_rest() {
    every pitch: Pitch {
      every other: Int {
        @part_holds(other, pitch) == ((old self).part_holds(other, pitch) and other != part)
      }
    }
  }

  @voices.stop_part(part)
  @take_changes()
}

// Ends every note, forgets every finger and computer key, stops every part, and lifts both pedals.
// Call it when the window loses the focus, since the lifts will then never arrive, and before
// dropping the keyboard. The octave and the kind of latch stay as they are.
pub fn Keyboard.release_all(edit self) -> Changes {
  claim every pitch: Pitch { starts(@reported(), pitch) == ends(@reported(), pitch) }
  claim @is_untouched()
  claim if (old self).is_at_rest() { @has_reasons(result.notes, []) }

  @touches.clear()
  @letters_down.clear()
  @voices.release_all()
  @take_changes()
}

// Moves a holder onto a key, or just off its last one if there's nothing there to play.
fn Keyboard.hold(edit self, holder: Holder, place: Size?, velocity: Velocity) {
  claim @others(holder) == (old self).others(holder)
  claim if place is some(key) { @plays(holder, key) } else { not @voices.has_holder(holder) }
  claim every each in @voices.holds {
    if each.holder == holder { each.key == place } else { (old @voices.holds).has(each) }
  }

  claim @voices.is_full_of_held_notes() or every other in @others(holder) {
    @voices.unsent_ends(other.pitch) == (old @voices).unsent_ends(other.pitch)
  }

  claim @voices.restruck_none_of(@others(holder), old @voices)
  claim @voices.ended_with_reason(old @voices)
  claim @latches_same_notes(old self, @voices.sounds.unsent, @begins_chord(old @voices.holds))
  claim @voices.yields_grew(old @voices)
  claim @voices.bass_rang_on(old @voices)
  claim if (old @voices).is_settled() {
    @voices.is_settled()
      and @voices.parts_lost_only_yields(old @voices)
      and @voices.followed_players_notes(old @voices)
  }

  // `touch_down` may have made notes yield already, and this keeps the reasons for that true.
  claim if (old @voices).has_no_stuck_note()
      and not (old @voices).holds.is_empty()
      and not (old @voices).has_holder(holder) {
    (if (old @voices).sounds.is_full() { @voices.sounds.is_full() })
      and if (old @voices).has_no_pedal_or_part_note() { @voices.has_no_pedal_or_part_note() }
  }

  if place is some(key) and @pitch_of(key) is some(pitch) {
    @voices.press(Hold { holder, key, pitch, velocity })
  } else {
    @voices.release(holder)
  }
}

fn Keyboard.take_changes(edit self) -> Changes {
  claim result.notes == old @voices.sounds.unsent
  claim @reported() == (old self).reported() + result.notes
  claim @shows_what_sounds()
  claim lists_changes(result.highlights, old @highlights, @highlights)

  pitches = List.filled_by(@layout.keys.size, key => @pitch_of(key))
  before = replace(edit @highlights, highlights_for(pitches, @voices))
  Changes { notes: @voices.take_events(), highlights: changed_highlights(before, @highlights) }
}
