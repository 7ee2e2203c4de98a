import touchkeys { Changes, Latch, Options, Point, Yielding }
import ./helpers { on_c, on_d, on_e, on_g, piano, tap }

test "one tap turns a note on, and the next turns it off" {
  var keyboard = piano()
  _ = keyboard.set_latch(:toggle)
  expect keyboard.latch() == :toggle
  expect tap(edit keyboard, on_c) == [:start(60, 100)]
  expect tap(edit keyboard, on_e) == [:start(64, 100)]
  expect tap(edit keyboard, on_c) == [:end(60, :released)]
  expect keyboard.set_latch(:off).notes == [:end(64, :released)]
}

test "two fingers on one note toggle it once" {
  var keyboard = piano()
  _ = keyboard.set_latch(:toggle)
  _ = keyboard.key_down("KeyA")
  expect tap(edit keyboard, on_c) == []
  expect keyboard.key_up("KeyA").notes == []
  expect tap(edit keyboard, on_c) == [:end(60, :released)]
}

test "a chord stays on until the next one begins" {
  var keyboard = piano()
  _ = keyboard.set_latch(:chord)
  _ = keyboard.touch_down(1, on_c)
  expect tap(edit keyboard, on_e) == [:start(64, 100)]
  expect tap(edit keyboard, on_g) == [:start(67, 100)]
  expect keyboard.touch_up(1).notes == []
  expect tap(edit keyboard, on_e)
    == [:end(64, :restruck), :end(60, :released), :end(67, :released), :start(64, 100)]
}

test "a slide latches only the note that it ends on, and leaves latched notes on" {
  var keyboard = piano()
  _ = keyboard.set_latch(:toggle)
  _ = tap(edit keyboard, on_d)
  _ = keyboard.touch_down(1, on_c)
  expect keyboard.touch_move(1, on_d).notes == [:end(60, :released)]
  expect keyboard.touch_move(1, on_e).notes == [:start(64, 100)]
  _ = keyboard.touch_up(1)
  expect keyboard.notes().map(note => note.pitch) == [62, 64]
}

test "a canceled touch latches nothing" {
  var keyboard = piano()
  _ = keyboard.set_latch(each(Latch.all))
  _ = keyboard.touch_down(1, on_c)
  expect keyboard.touch_cancel(1).notes == [:end(60, :released)]
  expect keyboard.touch_move(1, on_d).notes == []
}

test "the pedal keeps a note that the latch lets go of, and the latch outlasts the pedal" {
  var keyboard = piano()
  _ = keyboard.set_latch(:toggle)
  _ = keyboard.set_sustain(true)
  _ = tap(edit keyboard, on_c)
  _ = tap(edit keyboard, on_e)
  expect tap(edit keyboard, on_c) == []
  expect keyboard.set_sustain(false).notes == [:end(60, :released)]
}

test "a latched note gives way after the pedal's notes, and before a finger's" {
  var keyboard = piano(Options { max_notes: 3, yielding: each(Yielding.all) })
  _ = keyboard.set_sustain(true)
  _ = keyboard.touch_down(1, on_c)
  _ = tap(edit keyboard, on_e)
  _ = keyboard.set_latch(:toggle)
  _ = tap(edit keyboard, on_d)
  expect keyboard.key_down("KeyH").notes == [:end(64, :yielded), :start(69, 100)]
  expect keyboard.key_down("KeyJ").notes == [:end(62, :yielded), :start(71, 100)]
}

test "one tap turns on a note that yielded, whether it was latched or held then" {
  var keyboard = piano(Options { max_notes: 1 })
  _ = keyboard.set_latch(:toggle)
  _ = tap(edit keyboard, on_c)
  _ = keyboard.touch_down(1, on_d)
  _ = tap(edit keyboard, on_e)
  _ = keyboard.touch_up(1)
  (point, pitch) = each((on_c, 60), (on_d, 62))
  expect tap(edit keyboard, point) == [:end(64, :yielded), :start(pitch, 100)]
}

test "a note of a latched chord is reported as yielding, whether it's latched or still held" {
  var keyboard = piano(Options { max_notes: 2 })
  _ = keyboard.set_latch(:chord)
  _ = keyboard.touch_down(1, on_c)
  _ = tap(edit keyboard, on_d)
  expect keyboard.touch_down(2, on_e).notes == [:end(62, :yielded), :start(64, 100)]
  expect keyboard.touch_down(3, on_g).notes == [:end(60, :yielded), :start(67, 100)]
}

test "a finger that slides off the keys and back begins a new chord" {
  var keyboard = piano()
  _ = keyboard.set_latch(:chord)
  _ = keyboard.touch_down(1, on_e)
  _ = tap(edit keyboard, on_c)
  expect keyboard.touch_move(1, Point { ..on_e, y: 2.0 }).notes == [:end(64, :released)]
  expect keyboard.touch_move(1, on_e).notes == [:end(60, :released), :start(64, 100)]
}

test "a kept note that the octave shift leaves without a key sounds on, and lights nothing" {
  var keyboard = piano()
  _ = if each(true, false) { keyboard.set_latch(:toggle) } else { keyboard.set_sustain(true) }
  _ = tap(edit keyboard, on_c)
  expect keyboard.set_octave(1).notes == []
  expect keyboard.highlights.all(look => look == :off)
  expect keyboard.notes().map(note => note.pitch) == [60]
}

test "changing between the two kinds of latch keeps the latched notes" {
  var keyboard = piano()
  _ = keyboard.set_latch(:toggle)
  expect tap(edit keyboard, on_c) == [:start(60, 100)]
  expect tap(edit keyboard, on_e) == [:start(64, 100)]
  expect keyboard.set_latch(:chord) == Changes {}
  expect keyboard.set_latch(:toggle) == Changes {}
  expect keyboard.touch_down(1, on_c).notes == []
  expect keyboard.touch_up(1).notes == [:end(60, :released)]
  _ = keyboard.set_latch(:chord)
  expect keyboard.touch_down(1, on_g).notes == [:end(64, :released), :start(67, 100)]
}

test "turning the latch on catches a chord that's already held" {
  var keyboard = piano()
  expect keyboard.touch_down(1, on_c).notes == [:start(60, 100)]
  expect keyboard.key_down("KeyD").notes == [:start(64, 100)]
  _ = keyboard.set_latch(:chord)
  expect keyboard.touch_up(1).notes == []
  expect keyboard.key_up("KeyD").notes == []
  expect keyboard.highlights[0] == :latched and keyboard.highlights[4] == :latched
  expect keyboard.set_latch(:off).notes == [:end(60, :released), :end(64, :released)]
}
