// Shows that a lost lift and the landing after it keep the rules of one input.

part of keyboard

// The reasons for what a finger's lost lift ended still stand once that finger has landed.
proof fn end_reasons_survive_landing(
  first: Voices,
  released: Voices,
  landed: Voices,
  holds: [Hold],
) {
  require first.sounds.unsent.is_empty(),
    released.ended_with_reason(first),
    landed.ended_with_reason(released)
  require holds == released.holds,
    every hold in holds {
      any each in landed.holds { each.pitch == hold.pitch }
    }

  require every pitch: Pitch { released.unsent_ends_for(pitch, :restruck) == 0 }
  require every pitch: Pitch {
    if landed.is_pedalled_or_latched(pitch) { released.is_pedalled_or_latched(pitch) }
  }

  require every pitch: Pitch {
    released.unsent_ends_for(pitch, :yielded) == 0
      or landed.sounds.notes.size == landed.sounds.limit
  }

  claim every pitch: Pitch {
    every why: Ending {
      ends_for(landed.sounds.unsent, pitch, why) == 0 or landed.bears_out(pitch, why, holds)
    }
  }
}

// To the parts, a finger's lost lift and its landing are like one input.
proof fn parts_see_one_input(first: Voices, released: Voices, landed: Voices) {
  require released.parts_lost_only_yields(first), landed.parts_lost_only_yields(released)
  require released.yields_grew(first), landed.yields_grew(released)
  require released.followed_players_notes(first), landed.followed_players_notes(released)
  require every hold in released.holds {
    any each in landed.holds { each.pitch == hold.pitch }
  }

  require every pitch: Pitch {
    if landed.is_pedalled_or_latched(pitch) { released.is_pedalled_or_latched(pitch) }
  }

  claim landed.parts_lost_only_yields(first) and landed.followed_players_notes(first)

  prove every pitch: Pitch {
    if landed.parts.has(pitch) { released.parts.has(pitch) }
  } by {
    has_means_some_part_holds(landed.parts, pitch)
  }
}
