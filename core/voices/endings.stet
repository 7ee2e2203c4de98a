// Definitions for the claims about which notes have ended, and why. They count the unsent events,
// which are those of the input that's under way.

part of voices

// How often the events that are waiting to be taken end a pitch.
pub spec fn Voices.unsent_ends(self, pitch: Int) -> Int { ends(@sounds.unsent, pitch) }

pub spec fn Voices.unsent_ends_for(self, pitch: Int, why: Ending) -> Int {
  ends_for(@sounds.unsent, pitch, why)
}

// Whether this state bears out the reason that was given for ending a note.
pub spec fn Voices.bears_out(self, pitch: Pitch, why: Ending, holds: [Hold]) -> Bool {
  match why {
    :released => not @is_pedalled_or_latched(pitch) and every hold in holds { hold.pitch != pitch }
    :yielded => @sounds.notes.size == @sounds.limit
    :restruck => @is_held(pitch) and @is_sounding(pitch)
  }
}

pub spec fn Voices.ended_with_reason(self, before: Voices) -> Bool {
  every pitch: Pitch {
    every why: Ending {
      @unsent_ends_for(pitch, why) == before.unsent_ends_for(pitch, why)
        or @bears_out(pitch, why, @holds)
    }
  }
}

spec fn Voices.ended_only_for(self, reason: Ending, before: Voices) -> Bool {
  every pitch: Pitch {
    every why: Ending {
      why == reason or @unsent_ends_for(pitch, why) == before.unsent_ends_for(pitch, why)
    }
  }
}

// No note that's held now has ended since an earlier state.
spec fn Voices.ended_no_held_note(self, before: Voices) -> Bool {
  every hold in @holds {
    @unsent_ends(hold.pitch) == before.unsent_ends(hold.pitch)
      and (if before.sounds.has(hold.pitch) { @sounds.has(hold.pitch) })
  }
}

pub spec fn Voices.restruck_none_of(self, holds: [Hold], before: Voices) -> Bool {
  every hold in holds {
    @unsent_ends_for(hold.pitch, :restruck) == before.unsent_ends_for(hold.pitch, :restruck)
  }
}

// Since an earlier state, no note was released, no other pitch was struck again, and a note yielded
// only if that left every voice in use.
spec fn Voices.only_struck(self, pitch: Pitch, before: Voices) -> Bool {
  every each: Pitch {
    @unsent_ends_for(each, :released) == before.unsent_ends_for(each, :released)
      and (each == pitch
        or @unsent_ends_for(each, :restruck) == before.unsent_ends_for(each, :restruck))
      and (@sounds.is_full()
        or @unsent_ends_for(each, :yielded) == before.unsent_ends_for(each, :yielded))
  }
}

pub spec fn Voices.ended_none(self, before: Voices) -> Bool {
  every pitch: Pitch {
    @unsent_ends(pitch) == before.unsent_ends(pitch) and every why: Ending {
      @unsent_ends_for(pitch, why) == before.unsent_ends_for(pitch, why)
    }
  }
}

pub spec fn Voices.yielded_none(self, before: Voices) -> Bool {
  every pitch: Pitch {
    @unsent_ends_for(pitch, :yielded) == before.unsent_ends_for(pitch, :yielded)
  }
}

// A yield that was waiting to be taken still is.
pub spec fn Voices.yields_grew(self, before: Voices) -> Bool {
  every pitch: Pitch {
    @unsent_ends_for(pitch, :yielded) >= before.unsent_ends_for(pitch, :yielded)
  }
}
