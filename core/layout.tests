fn Layout.pitch_at(self, x: F64, y: F64) -> Int? { @keys[try @key_at(Point { x, y })].pitch }

test "a black key is on top of its white neighbors, and only at the back" {
  octave = Layout.piano(60, 71)
  expect octave.pitch_at(0.9 / 7.0, 0.3) == 61 and octave.pitch_at(1.1 / 7.0, 0.3) == 61
  expect octave.pitch_at(0.9 / 7.0, 0.8) == 60 and octave.pitch_at(1.1 / 7.0, 0.8) == 62
  expect octave.pitch_at(2.9 / 7.0, 0.3) == 64 and octave.pitch_at(3.1 / 7.0, 0.3) == 65
}

test "a full piano has 52 white keys and 36 black ones" {
  keys = Layout.piano(21, 108).keys
  expect keys.size == 88 and keys.count(key => key.is_black()) == 36
  expect keys[0].bounds.left == 0.0 and keys[87].bounds.right == 1.0
}

test "a piano may end on a black key, which has nothing in front of it" {
  piano = Layout.piano(61, 63)
  expect piano.pitch_at(0.0, 0.3) == 61 and piano.pitch_at(0.99, 0.3) == 63
  expect piano.pitch_at(0.0, 0.8) is none and piano.pitch_at(0.5, 0.8) == 62
}

test "a piano can't run backward" { expect Layout.piano(61, 60) fails :reversed_range(61, 60) }

test "no key is outside the keyboard, or at a point that isn't a number" {
  piano = Layout.piano(60, 72)
  outside = each(-0.001, 1.0, F64.infinity(), 0.0 / 0.0)
  expect piano.pitch_at(outside, 0.5) is none and piano.pitch_at(0.5, outside) is none
}

// The key that a person sees at a point, if black keys are drawn over white ones.
fn drawn_at(layout: Layout, point: Point) -> Size? {
  layout.keys.find_where(key => key.is_black() and key.bounds.has(point))
    else layout.keys.find_where(key => key.bounds.has(point))
}

test "a finger finds the piano key that's drawn under it" (a: Pitch, b: Pitch) {
  piano = Layout.piano(min(a, b), max(a, b))
  for index, key in piano.keys {
    expect piano.key_at(key.center()) == index
    for x in [key.bounds.left, key.center().x, key.bounds.right] {
      for y in [0.0, 0.59, 0.6, 0.99] {
        expect piano.key_at(Point { x, y }) == drawn_at(piano, Point { x, y })
      }
    }
  }
}

test "a grid rises by semitones to the right, and by fourths upward" {
  grid = Layout.grid(2, 4, 48)
  expect grid.keys.map(key => key.pitch) == [48, 49, 50, 51, 53, 54, 55, 56]
  expect grid.pitch_at(0.1, 0.9) == 48 and grid.pitch_at(0.9, 0.1) == 56
}

test "a grid's steps can be chosen, and may go down" {
  grid = Layout.grid(2, 3, 60, row_step: -7, column_step: 2)
  expect grid.keys.map(key => key.pitch) == [60, 62, 64, 53, 55, 57]
}

test "a grid is refused if a pad would have no pitch" {
  expect Layout.grid(1, 8, 120) succeeds
  expect Layout.grid(1, 9, 120) fails :pitch_out_of_range(128)
  expect Layout.grid(2, 1, 4, row_step: -5) fails :pitch_out_of_range(-1)
}

test "pads leave no gaps, and each has its own top left corner" {
  grid = Layout.grid(each(1, 3, 7), each(1, 6, 13), 36)
  for index, key in grid.keys {
    Rect { left, top, right, bottom } = key.bounds
    expect grid.key_at(Point { x: left, y: top }) == index
    expect (grid.key_at(Point { x: right, y: top }) is none) == (right == 1.0)
    expect (grid.key_at(Point { x: left, y: bottom }) is none) == (bottom == 1.0)
  }
}

test "a pad's size is a fraction of the keyboard's" {
  bounds = Layout.grid(2, 4, 48).keys[5].bounds
  expect bounds.width() == 0.25 and bounds.height() == 0.5
}

test "a key's center is in the middle of a pad, a black key or a white key's front" {
  expect Layout.grid(2, 4, 48).keys[5].center() == Point { x: 0.375, y: 0.25 }
  expect Layout.piano(61, 61).keys[0].center() == Point { x: 0.5, y: 0.3 }
  expect Layout.piano(64, 65).keys[1].center() == Point { x: 0.75, y: 0.8 }
}

test "a layout's errors say what's wrong" {
  expect "{LayoutError.reversed_range(61, 60)}" == "the lowest pitch, 61, is above the highest, 60"
  expect "{LayoutError.pitch_out_of_range(-1)}"
    == "a pad would have the pitch -1, which isn't from 0 to 127"
  expect "{LayoutError.no_such_key("KeyA", 9)}"
    == "KeyA would play key 9, which the layout doesn't have"
}
