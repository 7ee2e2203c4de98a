// Shows that a pedalled run always has another note to give before its bass.

part of voices

// The run's one held pitch isn't sounding yet, so only the pedal keeps any note above its bass.
proof fn run_spares_its_bass(voices: Voices, at: Size, pressed: Pitch) {
  require at < voices.sounds.notes.size

  spec bass = voices.sounds.notes[at].pitch
  spec is_in_run = voices.sounds.is_full()
    and voices.is_held(pressed)
    and not voices.is_sounding(pressed)
    and voices.rings_under_run(bass)
  claim if is_in_run { voices.must_spare(bass) }

  prove if is_in_run {
    other = voices.sounds.notes[if at == 0 { 1 } else { 0 }].pitch
    other != bass and voices.rank(other) == 0
  }
}
