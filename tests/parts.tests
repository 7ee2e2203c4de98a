import touchkeys { Changes, NoteEvent, Options, Pitch }
import ./helpers { on_c, on_d, on_e, on_g, piano, tap }

test "a part plays exact pitches, with or without a key, and only it can stop them" {
  var keyboard = piano()
  _ = keyboard.set_octave(1)
  expect keyboard.start_part_note(1, 72, 80).notes == [:start(72, 80)]
  expect keyboard.highlights[0] == :guided
  expect keyboard.start_part_note(1, 36) == Changes { notes: [:start(36, 100)] }
  expect keyboard.set_octave(0).notes == []
  expect keyboard.highlights[0] == :off and keyboard.highlights[12] == :guided
  expect keyboard.touch_up(1) == Changes {}
  expect keyboard.stop_part_note(2, 72) == Changes {}
  expect keyboard.stop_part(1).notes == [:end(72, :released), :end(36, :released)]
}

test "a part's stop releases its notes, however many are sounding" {
  var keyboard = piano(each(Options {}, Options { max_notes: 6 }))
  pitches: List<Pitch> = [60, 62, 64, 65, 67, 69]
  for pitch in pitches {
    expect keyboard.start_part_note(1, pitch).notes == [:start(pitch, 100)]
  }

  expect keyboard.stop_part_note(1, 64).notes == [:end(64, :released)]
  expect keyboard.stop_part(1).notes
    == pitches.filter(pitch => pitch != 64).map(pitch => NoteEvent.end(pitch, :released))
}

test "the sustain pedal keeps a part's note only while it's the player's too" {
  var keyboard = piano()
  _ = keyboard.set_sustain(true)
  expect keyboard.start_part_note(1, 60).notes == [:start(60, 100)]
  expect keyboard.stop_part_note(1, 60).notes == [:end(60, :released)]

  expect tap(edit keyboard, on_e) == [:start(64, 100)]
  expect keyboard.highlights[4] == :sustained
  expect keyboard.start_part_note(1, 64, 50).notes == [:end(64, :restruck), :start(64, 50)]
  expect keyboard.highlights[4] == :guided
  expect keyboard.stop_part_note(1, 64).notes == []
  expect keyboard.highlights[4] == :sustained

  expect keyboard.start_part_note(1, 64).notes == [:end(64, :restruck), :start(64, 100)]
  expect keyboard.highlights[4] == :guided
  expect keyboard.set_sustain(false) == Changes {}
  expect keyboard.set_sustain(true) == Changes {}
  expect keyboard.stop_part_note(1, 64).notes == [:end(64, :released)]
}

test "a part neither latches a note nor begins a chord" {
  var keyboard = piano()
  _ = keyboard.set_latch(:chord)
  expect keyboard.start_part_note(1, 48).notes == [:start(48, 100)]
  expect tap(edit keyboard, on_c) == [:start(60, 100)]
  expect keyboard.highlights[0] == :latched
  expect keyboard.start_part_note(1, 67).notes == [:start(67, 100)]
  expect keyboard.stop_part_note(1, 67).notes == [:end(67, :released)]
  expect keyboard.start_part_note(1, 60) == Changes {}
  expect keyboard.highlights[0] == :latched
  expect keyboard.touch_down(1, on_d).notes == [:start(62, 100)]
  expect keyboard.highlights[0] == :guided
  expect keyboard.stop_part(1).notes == [:end(48, :released), :end(60, :released)]
}

test "a part's note gives way after the pedal's and before a finger's, for good" {
  var keyboard = piano(Options { max_notes: 3 })
  _ = keyboard.set_sustain(true)
  expect keyboard.touch_down(1, on_c).notes == [:start(60, 100)]
  expect keyboard.start_part_note(1, 64).notes == [:start(64, 100)]
  expect tap(edit keyboard, on_g, finger: 2) == [:start(67, 100)]
  expect keyboard.start_part_note(1, 69).notes == [:end(67, :yielded), :start(69, 100)]
  expect keyboard.start_part_note(2, 71).notes == [:end(64, :yielded), :start(71, 100)]
  expect keyboard.touch_down(2, on_d).notes == [:end(69, :yielded), :start(62, 100)]
  expect keyboard.stop_part(1) == Changes {}
  expect keyboard.release_all().notes
    == [:end(60, :released), :end(71, :released), :end(62, :released)]
  expect keyboard.stop_part_note(2, 71) == Changes {}
}

test "a part takes no voice from a held or latched note, and doesn't wait for one" {
  var keyboard = piano(Options { max_notes: 2, resumes: true })
  _ = keyboard.set_latch(:toggle)
  expect tap(edit keyboard, on_c, finger: 1) == [:start(60, 100)]
  expect keyboard.touch_down(1, on_d).notes == [:start(62, 100)]
  expect keyboard.start_part_note(1, 67) == Changes {}
  expect keyboard.set_latch(:off).notes == [:end(60, :released)]
  expect keyboard.touch_down(2, on_g).notes == [:start(67, 100)]
  expect keyboard.highlights[7] == :pressed
  expect keyboard.touch_up(2).notes == [:end(67, :released)]
}

test "parts and a finger share a note, which lasts until none of them keeps it" {
  var keyboard = piano()
  expect keyboard.start_part_note(1, 64, 60).notes == [:start(64, 60)]
  expect keyboard.highlights[4] == :guided
  expect keyboard.touch_down(1, on_e, 110).notes == [:end(64, :restruck), :start(64, 110)]
  expect keyboard.highlights[4] == :matched
  expect keyboard.start_part_note(2, 64) == Changes {}
  expect keyboard.stop_part_note(1, 64) == Changes {}
  expect keyboard.stop_part_note(2, 64).notes == [] and keyboard.highlights[4] == :pressed
  expect keyboard.start_part_note(1, 64).notes == [] and keyboard.highlights[4] == :matched
  expect keyboard.touch_up(1).notes == [] and keyboard.highlights[4] == :guided
  expect keyboard.start_part_note(1, 64, 70).notes == [:end(64, :restruck), :start(64, 70)]
  expect keyboard.stop_part_note(1, 64).notes == [:end(64, :released)]
  expect keyboard.highlights[4] == :off
}

test "a waiting note takes its voice back from a part" {
  var keyboard = piano(Options { max_notes: 1, resumes: true })
  expect keyboard.touch_down(1, on_c).notes == [:start(60, 100)]
  expect keyboard.touch_down(2, on_e).notes == [:end(60, :yielded), :start(64, 100)]
  expect keyboard.start_part_note(1, 64).notes == [] and keyboard.highlights[4] == :matched
  expect keyboard.touch_up(2).notes == [:end(64, :yielded), :start(60, 100)]
  expect keyboard.highlights[4] == :off and keyboard.highlights[0] == :pressed
  expect keyboard.touch_up(1).notes == [:end(60, :released)]
}

test "a part that starts a silenced key's pitch gives the note back to the player" {
  var keyboard = piano(Options { max_notes: 1 })
  expect keyboard.touch_down(1, on_c).notes == [:start(60, 100)]
  expect keyboard.touch_down(2, on_e).notes == [:end(60, :yielded), :start(64, 100)]
  expect keyboard.start_part_note(1, 60) == Changes {}
  expect keyboard.touch_up(2).notes == [:end(64, :released)]
  expect keyboard.highlights[0] == :silenced
  expect keyboard.start_part_note(1, 60, 40).notes == [:start(60, 40)]
  expect keyboard.highlights[0] == :matched
  expect keyboard.stop_part_note(1, 60).notes == [] and keyboard.highlights[0] == :pressed
  expect keyboard.touch_up(1).notes == [:end(60, :released)]
}

test "a note that a part gives back takes its finger's bend, until it's left to the part" {
  var keyboard = piano(Options { max_notes: 1, drag: :bend(cents_per_key: 100, max_cents: 200) })
  _ = keyboard.touch_down(1, on_c)
  _ = keyboard.touch_move(1, on_d)
  _ = tap(edit keyboard, on_e)
  expect keyboard.start_part_note(1, 60).notes == [:start(60, 100), :bend(60, 100)]
  expect keyboard.start_part_note(2, 60) == Changes {}
  expect keyboard.touch_up(1).notes == [:bend(60, 0)]
}

test "a key that's down for two pitches is matched if a part holds either" {
  var keyboard = piano()
  _ = keyboard.touch_down(1, on_c)
  _ = keyboard.set_octave(1)
  _ = keyboard.key_down("KeyA")
  _ = keyboard.set_octave(2)
  expect keyboard.start_part_note(1, 84).highlights == []
  _ = keyboard.start_part_note(1, each(60, 72))
  expect keyboard.highlights[0] == :matched
}

test "a tap toggles a part's note on by striking it, and off without" {
  var keyboard = piano()
  _ = keyboard.set_latch(:toggle)
  _ = keyboard.start_part_note(1, 60)
  expect tap(edit keyboard, on_c) == [:end(60, :restruck), :start(60, 100)]
  expect keyboard.highlights[0] == :latched
  expect tap(edit keyboard, on_c) == [] and keyboard.highlights[0] == :guided
  expect keyboard.stop_part(1).notes == [:end(60, :released)]
}

test "the sostenuto pedal doesn't keep a part's note on a pitch whose caught note gave way" {
  var keyboard = piano(Options { max_notes: 1 })
  _ = keyboard.touch_down(1, on_c)
  _ = keyboard.set_sostenuto(true)
  _ = keyboard.touch_up(1)
  expect keyboard.start_part_note(1, 64).notes == [:end(60, :yielded), :start(64, 100)]
  expect keyboard.start_part_note(1, 60).notes == [:end(64, :yielded), :start(60, 100)]
  expect keyboard.stop_part(1).notes == [:end(60, :released)]
}

test "any two numbers name two parts, and a note that's struck again ends as the newest" {
  (first, second) = each((0, -1), (Int.min_value(), Int.max_value()))
  var keyboard = piano()
  _ = keyboard.start_part_note(first, 0)
  _ = keyboard.start_part_note(first, 127)
  expect keyboard.start_part_note(second, 0).notes == [:end(0, :restruck), :start(0, 100)]
  expect keyboard.stop_part(second) == Changes {}
  expect keyboard.stop_part(first).notes == [:end(127, :released), :end(0, :released)]
}

test "a note that's struck again ends before an older one that's released, but after a lost lift" {
  var keyboard = piano()
  _ = keyboard.touch_down(1, on_c)
  _ = keyboard.start_part_note(1, 62)
  _ = keyboard.start_part_note(1, 64)
  expect keyboard.touch_move(1, on_d).notes
    == [:end(62, :restruck), :end(60, :released), :start(62, 100)]

  _ = keyboard.stop_part_note(1, 62)
  expect keyboard.touch_down(1, on_e).notes
    == [:end(62, :released), :end(64, :restruck), :start(64, 100)]
}
