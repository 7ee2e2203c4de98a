import touchkeys { Changes, Highlight, Keyboard, Layout, Options }
import ./helpers { front, on_c, on_d, piano }

fn lit(changes: Changes) -> List<(Size, Highlight)> {
  changes.highlights.map(change => (change.key, change.highlight))
}

test "the highlight follows a finger, and only changes are reported" {
  var keyboard = piano()
  expect lit(keyboard.touch_down(1, on_c)) == [(0, :pressed)]
  expect lit(keyboard.touch_move(1, front(1.1))) == []
  expect lit(keyboard.touch_move(1, on_d)) == [(0, :off), (2, :pressed)]
  expect lit(keyboard.key_down("KeyS")) == []
  expect lit(keyboard.touch_up(1)) == []
  expect keyboard.highlights[2] == :pressed
  expect lit(keyboard.key_up("KeyS")) == [(2, :off)]
}

test "a key shows what keeps its note" {
  var keyboard = piano()
  _ = keyboard.set_sustain(true)
  _ = keyboard.set_latch(:chord)
  _ = keyboard.touch_down(1, on_c)
  expect lit(keyboard.touch_up(1)) == [(0, :latched)]
  expect lit(keyboard.set_latch(:off)) == [(0, :sustained)]
  expect lit(keyboard.set_sustain(false)) == [(0, :off)]
}

test "a key shows that its note gave way" {
  var keyboard = piano(Options { max_notes: 1 })
  _ = keyboard.touch_down(1, on_c)
  expect lit(keyboard.touch_down(2, on_d)) == [(0, :silenced), (2, :pressed)]
  expect lit(keyboard.touch_up(1)) == [(0, :off)]
}

test "every pad of a held pitch lights up" {
  var keyboard = Keyboard.new(Layout.grid(2, 8, 48))
  expect lit(keyboard.key_down("KeyA")) == [(5, :held_elsewhere), (8, :pressed)]
}

test "after an octave shift, a held key stays lit and a latched note moves to its new key" {
  var keyboard = piano()
  _ = keyboard.set_latch(:toggle)
  _ = keyboard.touch_down(1, on_c)
  expect lit(keyboard.set_octave(-1)) == [(12, :held_elsewhere)]
  expect lit(keyboard.touch_up(1)) == [(0, :off), (12, :latched)]
  expect lit(keyboard.set_octave(0)) == [(0, :latched), (12, :off)]
}
