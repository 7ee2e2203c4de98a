import touchkeys { Changes, Keyboard, Layout, NoteEvent, Options, Pitch, Point, Slack }
import ./helpers { front, on_c, on_d, on_e, on_g, piano }

const bending = Options { drag: :bend(cents_per_key: 200, max_cents: 700) }
const with_vibrato = Options { drag: :slide(vibrato: 50) }

test "a drag bends the note by how far it has gone, as far as the limit" {
  (x, cents) = each((0.8, 40), (0.9, 80), (1.5, 200), (0.2, -40), (-1.5, -400), (7.5, 700))
  var keyboard = piano(bending)
  _ = keyboard.touch_down(1, on_c)
  expect keyboard.touch_move(1, front(x)).notes == [:bend(60, cents)]
  expect keyboard.touch_move(1, on_c).notes == [:bend(60, 0)]
  expect keyboard.touch_up(1).notes == [:end(60, :released)]
}

test "a wobble, or a move up or down, leaves a bending finger's note in tune" {
  var keyboard = piano(bending)
  _ = keyboard.touch_down(1, on_c)
  for point in [front(0.69), front(0.31), Point { ..on_c, y: -3.0 }] {
    expect keyboard.touch_move(1, point).notes == []
  }
}

test "a bend never jumps or turns back" {
  var keyboard = piano(bending), last = 0
  _ = keyboard.touch_down(1, on_c)
  for hundredths in 50..800 {
    _ = keyboard.touch_move(1, front(F64(hundredths) / 100.0))
    bend = keyboard.notes()[0].bend
    expect last <= bend <= last + 4
    last = bend
  }

  expect last == 700
}

test "on a grid, a bend can follow the pads" {
  options = Options { drag: :bend(cents_per_key: 100, max_cents: 2400) }
  var keyboard = Keyboard.new(Layout.grid(3, 12, 48), options)
  _ = keyboard.touch_down(1, keyboard.layout.keys[0].center())
  expect keyboard.touch_move(1, keyboard.layout.keys[7].center()).notes == [:bend(48, 700)]
}

// Where a drag begins: in the middle of a white key of the helpers' piano, or of the first pad of a
// grid with 12 columns.
table Landing | column: F64 | columns: F64 | pitch: Pitch {
  c4          | 0.5         | 8.0          | 60
  g4          | 4.5         | 8.0          | 67
  first_pad   | 0.5         | 12.0         | 48
}

// A finger lands, drags and lifts. This returns what's reported at each of its stops, which are
// counted in keys to the right of where it landed.
fn drag(take keyboard: Keyboard, from: Landing, stops: [F64]) -> List<List<NoteEvent>> {
  landing = Point { x: from.column / from.columns, y: 0.8 }
  expect keyboard.touch_down(1, landing).notes == [:start(from.pitch, 100)]
  reported = stops.map(moved => {
    keyboard.touch_move(1, Point { ..landing, x: (from.column + moved) / from.columns }).notes
  })

  expect keyboard.touch_up(1).notes == [:end(from.pitch, :released)]
  reported
}

fn bending_piano(slack: Slack) -> Keyboard { piano(Options { ..bending, slack }) }

test "with a wide slack, a drag of one key still bends by a whole key" {
  expect drag(bending_piano(slack: 0.75), :c4, [0.7, 0.875, 1.0, 1.25, 2.0, 0.0])
    == [[], [:bend(60, 100)], [:bend(60, 200)], [:bend(60, 250)], [:bend(60, 400)], [:bend(60, 0)]]
}

test "a drag to the left catches up in the same way" {
  expect drag(bending_piano(slack: 0.6), :g4, [-1.0, -0.8, -0.5, -4.0])
    == [[:bend(67, -200)], [:bend(67, -100)], [:bend(67, 0)], [:bend(67, -700)]]
}

test "with a slack of a key or more, a drag catches up at the next whole key" {
  (slack, cents) = each((1.25, 133), (1.0, 200))
  expect drag(bending_piano(slack), :c4, [1.0, 1.5, 2.0, 3.0])
    == [[], [:bend(60, cents)], [:bend(60, 400)], [:bend(60, 600)]]
}

test "with a slack of up to half a key, a drag catches up at twice the slack" {
  expect drag(piano(bending), :c4, [0.3, 1.0]) == [[:bend(60, 40)], [:bend(60, 200)]]
  expect drag(bending_piano(slack: 0.5), :c4, [0.75, 1.0]) == [[:bend(60, 100)], [:bend(60, 200)]]
}

test "on a grid, a drag catches up at the first whole pad beyond the slack" {
  options = Options { drag: :bend(cents_per_key: 100, max_cents: 2400), slack: 2.5 }
  expect drag(Keyboard.new(Layout.grid(3, 12, 48), options), :first_pad, [2.0, 2.75, 3.0, 7.0])
    == [[], [:bend(48, 150)], [:bend(48, 300)], [:bend(48, 700)]]
}

test "a drag to the next pad is beyond a slack that's only just under one" {
  // Ten steps of 0.1 add up to this.
  var keyboard =
    Keyboard.new(Layout.grid(1, 9, 48), Options { ..bending, slack: 0.9999999999999999 })
  key = each(0..8)
  _ = keyboard.touch_down(1, keyboard.layout.keys[key].center())
  expect keyboard.touch_move(1, keyboard.layout.keys[key + 1].center()).notes
    == [:bend(48 + key, 200)]
}

test "a bending finger that lands off the keys is in tune where it reaches one" {
  var keyboard = piano(bending)
  _ = keyboard.touch_down(1, front(-2.0))
  expect keyboard.touch_move(1, on_c).notes == [:start(60, 100)]
  expect keyboard.touch_move(1, on_d).notes == [:bend(60, 200)]
}

test "each finger bends only its own note" {
  var keyboard = piano(bending)
  _ = keyboard.touch_down(1, on_c)
  _ = keyboard.touch_down(2, on_g)
  expect keyboard.touch_move(2, front(3.5)).notes == [:bend(67, -200)]
}

test "the bends of two fingers on one note add up, within the limit" {
  var keyboard = piano(bending)
  _ = keyboard.touch_down(1, on_c)
  _ = keyboard.touch_down(2, on_c)
  expect keyboard.touch_move(1, on_d).notes == [:bend(60, 200)]
  expect keyboard.touch_move(2, front(3.5)).notes == [:bend(60, 700)]
  expect keyboard.touch_up(2).notes == [:bend(60, 200)]
}

test "a note that has yielded isn't bent" {
  var keyboard = piano(Options { ..bending, max_notes: 1 })
  _ = keyboard.touch_down(1, on_c)
  _ = keyboard.touch_down(2, on_g)
  expect keyboard.touch_move(1, on_d).notes == []
}

test "an infinite drag bends to the limit, and one that isn't a number changes nothing" {
  var keyboard = piano(bending)
  _ = keyboard.touch_down(1, on_c)
  expect keyboard.touch_move(1, front(-F64.infinity())).notes == [:bend(60, -700)]
  expect keyboard.touch_move(1, front(0.0 / 0.0)).notes == []
}

test "a wobble gives vibrato, and a slide ends in tune" {
  var keyboard = piano(with_vibrato)
  _ = keyboard.touch_down(1, on_c)
  expect keyboard.touch_move(1, front(0.4)).notes == [:bend(60, -10)]
  expect keyboard.touch_move(1, front(1.1)).notes == [:bend(60, 50)]
  expect keyboard.touch_move(1, front(1.3)).notes == [:end(60, :released), :start(62, 100)]
  expect keyboard.touch_move(1, on_d).notes == []
}

test "a finger that slides onto the keys has no vibrato, even back on the key that it left" {
  var keyboard = piano(with_vibrato)
  lands_on_a_key = each(false, true)
  _ = keyboard.touch_down(1, if lands_on_a_key { on_c } else { front(-0.5) })
  if lands_on_a_key { _ = keyboard.touch_move(1, front(-0.5)) }
  expect keyboard.touch_move(1, on_c).notes == [:start(60, 100)]
  expect keyboard.touch_move(1, front(0.8)).notes == []
}

test "a point whose height isn't a number leaves a bend as it was" {
  var keyboard = piano(bending)
  _ = keyboard.touch_down(1, on_c)
  _ = keyboard.touch_move(1, on_d)
  expect keyboard.touch_move(1, Point { ..on_g, y: 0.0 / 0.0 }).notes == []
}

test "a bent note goes back in tune when it's latched" {
  var keyboard = piano(bending)
  _ = keyboard.set_latch(:chord)
  _ = keyboard.touch_down(1, on_c)
  expect keyboard.touch_move(1, on_e).notes == [:bend(60, 400)]
  expect keyboard.touch_up(1).notes == [:bend(60, 0)]
  expect keyboard.highlights[0] == :latched
}

test "a note that resumes takes the bend that its finger made while it waited" {
  var keyboard = piano(Options { ..bending, max_notes: 1, resumes: true })
  _ = keyboard.touch_down(1, on_c)
  expect keyboard.touch_down(2, on_g).notes == [:end(60, :yielded), :start(67, 100)]
  expect keyboard.touch_move(1, on_d) == Changes {}
  expect keyboard.touch_up(2).notes == [:end(67, :released), :start(60, 100), :bend(60, 200)]
}
