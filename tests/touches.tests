import touchkeys { Changes, Keyboard, Layout, Options, Pitch, Yielding }
import ./helpers { front, on_c, on_d, on_e, on_g, on_high_c, piano }

test "a finger starts the note under it, and ends it by lifting" {
  var keyboard = piano()
  expect keyboard.touch_down(7, on_d, velocity: 64).notes == [:start(62, 64)]
  expect keyboard.notes().map(note => note.pitch) == [62]
  expect keyboard.touch_up(7).notes == [:end(62, :released)]
}

test "a finger that misses the keys, or never landed, plays nothing" {
  var keyboard = piano()
  expect keyboard.touch_down(1, front(8.5)).notes == []
  expect keyboard.touch_up(each(1, 2)).notes == []
}

test "any two numbers name two fingers" {
  (one, other) = each((-1, 1), (0, 1 << 32), (Int.min_value(), Int.max_value()))
  var keyboard = piano()
  _ = keyboard.touch_down(one, on_c)
  _ = keyboard.touch_down(other, on_high_c)
  expect keyboard.touch_move(one, on_d).notes == [:end(60, :released), :start(62, 100)]
  expect keyboard.touch_up(other).notes == [:end(72, :released)]
  expect keyboard.touch_up(one).notes == [:end(62, :released)]
}

test "a key that the layout doesn't have has no pitch" {
  expect piano().pitch_of(12) == 72 and piano().pitch_of(13) is none
}

test "a finger whose lift was lost leaves no note behind" {
  var keyboard = piano()
  _ = keyboard.touch_down(1, on_c)
  expect keyboard.touch_down(1, on_c).notes == [:end(60, :released), :start(60, 100)]
  expect keyboard.touch_down(1, front(-1.0)).notes == [:end(60, :released)]
}

test "a note ends at the pitch that it started at, after an octave shift" {
  var keyboard = piano()
  _ = keyboard.touch_down(1, on_c)
  expect keyboard.set_octave(1).notes == []
  expect keyboard.touch_down(2, on_c).notes == [:start(72, 100)]
  expect keyboard.touch_up(1).notes == [:end(60, :released)]
  expect keyboard.touch_up(2).notes == [:end(72, :released)]
}

test "fingers on different keys share a note if a shift gives them one pitch" {
  var keyboard = piano()
  _ = keyboard.touch_down(1, on_c)
  _ = keyboard.set_octave(-1)
  expect keyboard.touch_down(2, on_high_c).notes == []
  expect keyboard.touch_up(1).notes == []
  expect keyboard.touch_up(2).notes == [:end(60, :released)]
}

test "two pads of one pitch share a note" {
  var keyboard = Keyboard.new(Layout.grid(2, 8, 48))
  expect keyboard.touch_down(1, keyboard.layout.keys[5].center()).notes == [:start(53, 100)]
  expect keyboard.touch_down(2, keyboard.layout.keys[8].center()).notes == []
  expect keyboard.touch_up(1).notes == []
  expect keyboard.touch_up(2).notes == [:end(53, :released)]
}

test "a key that's shifted beyond the range of pitches is silent" {
  var keyboard = piano()
  _ = keyboard.set_octave(5)
  expect keyboard.pitch_of(7) == 127 and keyboard.pitch_of(8) is none
  expect keyboard.touch_down(1, on_high_c).notes == []
  expect keyboard.touch_up(1).notes == []
}

test "every pitch can sound at once, on the largest piano and the largest grid" {
  layout = if each(false, true) {
    Layout.grid(128, 128, 0, row_step: 0)
  } else {
    Layout.piano(0, 127)
  }

  var keyboard = Keyboard.new(layout, Options { max_notes: 128 })
  for pitch in 0..128 {
    expect keyboard.touch_down(pitch, layout.keys[pitch].center()).notes
      == [:start(Pitch(pitch), 100)]
  }

  changes = keyboard.release_all()
  expect changes.notes.size == 128 and changes.highlights.size == layout.keys.size
}

test "a note under two fingers gives way when every voice is held" {
  var keyboard = piano(Options { max_notes: 1 })
  _ = keyboard.touch_down(1, on_c)
  _ = keyboard.touch_down(2, on_c)
  expect keyboard.touch_down(3, on_d).notes == [:end(60, :yielded), :start(62, 100)]
}

test "a waiting note resumes between a lost lift and that finger's next landing" {
  var keyboard = piano(Options { max_notes: 1, resumes: true })
  _ = keyboard.touch_down(1, on_c)
  _ = keyboard.touch_down(2, on_d)
  expect keyboard.touch_down(2, on_high_c).notes
    == [:end(62, :released), :start(60, 100), :end(60, :yielded), :start(72, 100)]
}

test "a note that a second finger joins keeps its age and its velocity" {
  var keyboard = piano(Options { max_notes: 2, yielding: each(Yielding.oldest, Yielding.quietest) })
  expect keyboard.touch_down(1, on_c, velocity: 30).notes == [:start(60, 30)]
  expect keyboard.touch_down(2, on_e, velocity: 60).notes == [:start(64, 60)]
  expect keyboard.touch_down(3, on_c, velocity: 127) == Changes {}
  expect keyboard.touch_down(4, on_g).notes == [:end(60, :yielded), :start(67, 100)]
}
