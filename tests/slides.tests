import touchkeys { Keyboard, Layout, Options, Point }
import ./helpers { front, on_c, on_d, on_e, on_g, piano }

test "a wobble across the edge keeps the note, and a slide changes it" {
  var keyboard = piano()
  _ = keyboard.touch_down(1, front(0.95), velocity: 70)
  for x in [1.05, 0.9, 1.19, 0.99] { expect keyboard.touch_move(1, front(x)).notes == [] }
  expect keyboard.touch_move(1, front(1.21)).notes == [:end(60, :released), :start(62, 70)]

  // Now D has the slack, so the finger has to go well back into C.
  expect keyboard.touch_move(1, front(0.81)).notes == []
  expect keyboard.touch_move(1, front(0.79)).notes == [:end(62, :released), :start(60, 70)]
}

test "with no slack, the note changes at the edge" {
  var keyboard = piano(Options { slack: 0.0 })
  _ = keyboard.touch_down(1, on_c)
  expect keyboard.touch_move(1, front(0.999)).notes == []
  expect keyboard.touch_move(1, front(1.0)).notes == [:end(60, :released), :start(62, 100)]
}

test "a slack of several keys is kept in full" {
  var keyboard = piano(Options { slack: 2.5 })
  expect keyboard.touch_down(1, on_c).notes == [:start(60, 100)]
  expect keyboard.touch_move(1, front(0.5 + 2.75)).notes == []
  expect keyboard.touch_move(1, front(0.5 + 3.25)).notes == [:end(60, :released), :start(65, 100)]
}

test "a finger slides up a white key onto the black key that covers it" {
  var keyboard = piano()
  _ = keyboard.touch_down(1, front(0.9))
  expect keyboard.touch_move(1, Point { x: 0.9 / 8.0, y: 0.56 }).notes == []
  slid = keyboard.touch_move(1, Point { x: 0.9 / 8.0, y: 0.54 })
  expect slid.notes == [:end(60, :released), :start(61, 100)]
}

test "a slow slide along the back plays every semitone once" {
  var keyboard = piano(), played = List<Int>()
  _ = keyboard.touch_down(1, Point { x: -0.1, y: 0.3 })
  for step in 0..=440 {
    for event in keyboard.touch_move(1, Point { x: F64(step) / 400.0, y: 0.3 }).notes {
      if event is :start(pitch, _) { played.push(pitch) }
    }
  }

  expect played == List.filled_by(13, semitones => 60 + semitones)
  expect keyboard.notes().is_empty()
}

test "a fast slide skips the keys in between, and keeps the finger's velocity" {
  var keyboard = piano()
  expect keyboard.touch_down(1, on_c, velocity: 70).notes == [:start(60, 70)]
  slid = keyboard.touch_move(1, on_g)
  expect slid.notes == [:end(60, :released), :start(67, 70)]
  expect slid.highlights.map(change => (change.key, change.highlight)) == [(0, :off), (7, :pressed)]
}

test "a finger slides off the keys and back on" {
  var keyboard = piano()
  _ = keyboard.touch_down(1, on_c)
  away = each(-0.3, F64.infinity(), 0.0 / 0.0)
  expect keyboard.touch_move(1, front(away)).notes == [:end(60, :released)]
  expect keyboard.touch_move(1, on_g).notes == [:start(67, 100)]
}

test "a finger that has lifted can't slide" {
  var keyboard = piano()
  _ = keyboard.touch_down(1, on_c)
  _ = keyboard.touch_up(1)
  expect keyboard.touch_move(1, on_d).notes == []
}

test "sliding across another finger's note leaves it alone" {
  var keyboard = piano()
  _ = keyboard.touch_down(1, on_d)
  _ = keyboard.touch_down(2, on_c)
  expect keyboard.touch_move(2, on_d).notes == [:end(60, :released)]
  expect keyboard.touch_move(2, on_e).notes == [:start(64, 100)]
}

test "after an octave shift, a wobble keeps the old note and a slide plays in the new octave" {
  var keyboard = piano()
  _ = keyboard.touch_down(1, on_c)
  _ = keyboard.set_octave(1)
  expect keyboard.touch_move(1, front(0.6)).notes == []
  expect keyboard.touch_move(1, on_d).notes == [:end(60, :released), :start(74, 100)]
}

test "a wobble doesn't take a voice back for a note that yielded" {
  var keyboard = piano(Options { max_notes: 1 })
  _ = keyboard.touch_down(1, on_c)
  _ = keyboard.touch_down(2, on_g)
  expect keyboard.touch_move(1, front(0.6)).notes == []
}

type Percent = Int where 0 <= it < 100
type Stray = Int where -19 <= it <= 19

test "wherever a finger lands, a wobble within the slack changes nothing" (
  is_grid: Bool,
  landing: (Percent, Percent),
  strays: List<(Stray, Stray)>,
) {
  // Each has ten keys across, and a wobble's depth is counted in quarters of its height.
  var keyboard = Keyboard.new(if is_grid { Layout.grid(4, 10, 40) } else { Layout.piano(60, 76) })
  x = F64(landing.0) / 100.0
  y = F64(landing.1) / 100.0
  expect keyboard.touch_down(1, Point { x, y }).notes.size == 1
  for (across, down) in strays {
    moved = Point { x: x + F64(across) / 1000.0, y: y + F64(down) / 400.0 }
    expect keyboard.touch_move(1, moved).notes == []
  }
}
