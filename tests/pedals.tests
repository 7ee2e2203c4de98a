import touchkeys { Options, Yielding }
import ./helpers { on_c, on_d, on_e, on_g, on_high_c, piano, tap }

test "the sustain pedal keeps notes until it lifts, and then leaves those that are held" {
  var keyboard = piano()
  _ = keyboard.touch_down(1, on_c)
  expect keyboard.set_sustain(true).notes == [] and keyboard.is_sustain_down()
  expect keyboard.touch_move(1, on_d).notes == [:start(62, 100)]
  expect keyboard.touch_up(1).notes == []
  _ = keyboard.touch_down(2, on_g)
  expect keyboard.set_sustain(false).notes == [:end(60, :released), :end(62, :released)]
  expect keyboard.touch_up(2).notes == [:end(67, :released)]
}

test "a sustained note is struck again, without taking another's voice" {
  var keyboard = piano(Options { max_notes: 2 })
  _ = keyboard.set_sustain(true)
  _ = keyboard.touch_down(1, on_c)
  _ = keyboard.touch_move(1, on_d)
  _ = keyboard.touch_up(1)
  expect keyboard.touch_down(1, on_d, velocity: 30).notes == [:end(62, :restruck), :start(62, 30)]
}

test "the sostenuto pedal keeps only what was held as it went down" {
  var keyboard = piano()
  _ = keyboard.touch_down(1, on_c)
  _ = keyboard.set_sostenuto(true)
  expect keyboard.touch_up(1).notes == [] and keyboard.is_sostenuto_down()
  _ = keyboard.touch_down(1, on_e)
  _ = keyboard.set_sostenuto(true)
  expect keyboard.touch_up(1).notes == [:end(64, :released)]

  expect keyboard.touch_down(1, on_c).notes == [:end(60, :restruck), :start(60, 100)]
  expect keyboard.touch_up(1).notes == []
  expect keyboard.set_sostenuto(false).notes == [:end(60, :released)]
}

test "a note kept by both pedals lasts until both lift" {
  var keyboard = piano()
  _ = keyboard.touch_down(1, on_c)
  _ = keyboard.set_sostenuto(true)
  _ = keyboard.set_sustain(true)
  _ = keyboard.touch_up(1)
  expect keyboard.set_sostenuto(false).notes == []
  expect keyboard.set_sustain(false).notes == [:end(60, :released)]
}

test "a note kept only by the pedal gives way first, whichever choice the developer made" {
  var keyboard = piano(Options { max_notes: 3, yielding: each(Yielding.all) })
  _ = keyboard.set_sustain(true)
  _ = keyboard.touch_down(1, on_c, velocity: 10)
  _ = keyboard.touch_down(2, on_e)
  _ = keyboard.touch_down(3, on_g)
  _ = keyboard.touch_up(2)
  expect keyboard.touch_down(4, on_d).notes == [:end(64, :yielded), :start(62, 100)]
  expect keyboard.set_sustain(false).notes == []
}

test "a bent note goes back in tune when it's left to the pedal" {
  var keyboard = piano(Options { drag: :bend(cents_per_key: 100, max_cents: 200) })
  _ = keyboard.set_sustain(true)
  _ = keyboard.touch_down(1, on_c)
  expect keyboard.touch_move(1, on_d).notes == [:bend(60, 100)]
  expect keyboard.touch_up(1).notes == [:bend(60, 0)]
}

test "releasing all ends each note once, whatever kept it, and late input does nothing" {
  var keyboard = piano()
  _ = keyboard.set_latch(:toggle)
  _ = keyboard.key_down("KeyA")
  _ = keyboard.key_up("KeyA")
  _ = keyboard.touch_down(1, on_d)
  _ = keyboard.set_sostenuto(true)
  _ = keyboard.set_sustain(true)
  _ = keyboard.touch_move(1, on_e)
  _ = keyboard.key_down("KeyG")
  ended = keyboard.release_all().notes
  expect ended
    == [:end(60, :released), :end(62, :released), :end(64, :released), :end(67, :released)]
  expect not keyboard.is_sustain_down() and not keyboard.is_sostenuto_down()
  expect keyboard.latch() == :toggle

  expect keyboard.touch_move(1, on_g).notes == []
  expect keyboard.touch_up(1).notes == []
  expect keyboard.key_up("KeyG").notes == []
}

test "the sostenuto pedal keeps a pitch, and not a key, when the octave shifts" {
  var keyboard = piano()
  _ = keyboard.touch_down(1, on_c)
  _ = keyboard.set_sostenuto(true)
  expect keyboard.touch_up(1).notes == []
  expect keyboard.set_octave(-1).notes == []
  expect keyboard.highlights[0] == :off and keyboard.highlights[12] == :sustained
  expect tap(edit keyboard, on_c) == [:start(48, 100), :end(48, :released)]
  expect tap(edit keyboard, on_high_c) == [:end(60, :restruck), :start(60, 100)]
  expect keyboard.set_sostenuto(false).notes == [:end(60, :released)]
}
