// Where the keys are, and which one is under a point.

part proofs/layout

import ./geometry { Point, Rect, fraction }
import ./letters { grid_letters, piano_letters }
import ./pitch { Pitch }

pub type Key {
  // What the key plays before any octave shift.
  pub readonly pitch: Pitch,
  // What to draw. On a piano, draw the white keys first, since the black ones cover part of them.
  pub readonly bounds: Rect,
  // What's left in view, and can be touched. These never overlap another key's.
  areas: List<Rect>,
}

// Whether a piano has a black key for this pitch. A grid can color its pads by it.
pub fn Key.is_black(self) -> Bool { piano_key(@pitch).is_black }

// Returns a point that's well inside the key, where a label can go or a lesson can touch it.
pub fn Key.center(self) -> Point { @areas[0].center() }

// A key is named by its position in `keys`.
pub type Layout {
  pub readonly keys: List<Key>,
  // The key that each computer key plays, by a code such as "KeyA".
  pub readonly letters: Map<Text, Size>,
  // The width of a white key or a pad, which a finger's moves are measured in.
  key_width: F64,
  // What counts as the same distance up or down.
  key_depth: F64,
}
  claim is_touched_as_drawn(@keys)
  claim 0.0 < @key_width <= 10.0 and 0.0 < @key_depth <= 1.0

// How far a finger may stray and still only be wobbling, in widths of a white key or a pad.
pub type Slack = F64 where it >= 0.0

pub type LayoutError =
  | reversed_range(lowest: Pitch, highest: Pitch)
  | pitch_out_of_range(Int)
  | no_such_key(code: Text, key: Size)

LayoutError is Shown {
  fn text(self) -> Text {
    match self {
      :reversed_range(lowest, highest) =>
        "the lowest pitch, {lowest}, is above the highest, {highest}"
      :pitch_out_of_range(pitch) => "a pad would have the pitch {pitch}, which isn't from 0 to 127"
      :no_such_key(code, key) => "{code} would play key {key}, which the layout doesn't have"
    }
  }
}

// Replaces the usual computer keys with the developer's own, whose codes can be any text.
pub fn Layout.set_letters(edit self, take letters: Map<Text, Size>) fails LayoutError {
  for code, key in letters {
    if key >= @keys.size { fail :no_such_key(code, key) }
  }

  @letters = letters
}

// Returns the position of the key that's under a point, if there is one.
pub fn Layout.key_at(self, point: Point) -> Size? {
  claim every key in 0..@keys.size { (result == key) == is_drawn_at(@keys, key, point) }
  claim if result is some(key) { key < @keys.size }

  @keys.find_where(key => key.areas.any(area => area.has(point)))
}

// Whether a point is on the visible part of a key, or within the slack of it.
internal fn Layout.is_near(self, key: Size, point: Point, slack: Slack) -> Bool {
  claim result == @is_within_slack(key, point, slack)

  @keys[key].areas.any(area => area.grown(slack * @key_width, slack * @key_depth).has(point))
}

// A whole number of keys comes out exactly. Rounding in the points could otherwise leave it a hair
// short, and so within a slack that it's really beyond.
internal fn Layout.in_key_widths(self, across: F64) -> F64 {
  keys = across / @key_width
  if (keys - keys.round()).abs() <= rounding_error { keys.round() } else { keys }
}

// In key widths. Across the widest grid, rounding comes to less than a tenth of this.
const rounding_error = 1e-12

// A piano is measured in tenths of a white key's width.
const white_width = 10
const black_width = 6
const octave_width = 7 * white_width

// Where each key of an octave begins. As on a real piano, the black keys of a group are spread
// apart, which leaves room to play the white keys between them.
const left_edges = [0, 6, 10, 18, 20, 30, 36, 40, 47, 50, 58, 60]

// How far down the keyboard the black keys reach.
const black_length = 0.6

// A white key on a screen is about four times as long as it's wide.
const piano_key_depth = 0.25

data PianoKey { is_black: Bool, left: Int, right: Int }

// Places a key on a piano that has every pitch.
fn piano_key(pitch: Pitch) -> PianoKey {
  is_black = pitch % 12 is 1 | 3 | 6 | 8 | 10
  left = pitch / 12 * octave_width + left_edges[pitch % 12]
  PianoKey { is_black, left, right: left + if is_black { black_width } else { white_width } }
}

// A piano with a key for each pitch from lowest to highest, in that order.
pub fn Layout.piano(lowest: Pitch, highest: Pitch) -> Layout fails LayoutError {
  claim fails == (lowest > highest)
  claim if succeeds { result.keys.size == highest - lowest + 1 }
  claim if succeeds {
    every at, key in result.keys { key.pitch == lowest + at }
  }

  if lowest > highest { fail :reversed_range(lowest, highest) }

  var keys = List<Key>()
  for pitch in lowest..highest + 1 {
    invariant keys.size == pitch - lowest
    invariant every at, key in keys { is_piano_key(key, lowest + at, lowest, highest) }

    keys.push(key_of_piano(pitch, lowest, highest))
  }

  proof piano_is_touched_as_drawn(keys, lowest, highest)
  width = piano_key(highest).right - piano_key(lowest).left
  letters = piano_letters(lowest, highest)
  Layout { keys, letters, key_width: fraction(white_width, width), key_depth: piano_key_depth }
}

fn key_of_piano(pitch: Pitch, lowest: Pitch, highest: Pitch) -> Key {
  require lowest <= pitch <= highest
  claim is_piano_key(result, pitch, lowest, highest)

  key = piano_key(pitch)
  left = across_piano(key.left, lowest, highest)
  right = across_piano(key.right, lowest, highest)
  if key.is_black {
    bounds = Rect { left, right, top: 0.0, bottom: black_length }
    return Key { pitch, bounds, areas: [bounds] }
  }

  // The neck is the narrow part that runs up between the black keys.
  neck = Rect {
    left: if pitch > lowest {
      across_piano(piano_key(pitch - 1).right, lowest, highest)
    } else {
      left
    },
    right: if pitch < highest {
      across_piano(piano_key(pitch + 1).left, lowest, highest)
    } else {
      right
    },
    top: 0.0,
    bottom: black_length,
  }

  front = Rect { left, right, top: black_length, bottom: 1.0 }
  Key { pitch, bounds: Rect { ..front, top: 0.0 }, areas: [front, neck] }
}

// Turns a place on the piano that has every pitch into a fraction of a shorter piano's width.
fn across_piano(place: Size, lowest: Pitch, highest: Pitch) -> F64 {
  origin = piano_key(lowest).left
  fraction(place - origin, piano_key(highest).right - origin)
}

// With more rows or columns than there are pitches, a grid could only repeat one note along them.
pub type GridSize = Int where 1 <= it <= 128

// Semitones from one pad to the next.
pub type Interval = Int where -127 <= it <= 127

// A grid of equal pads. The first key is the bottom left one, and they go along each row in turn.
// By default a step to the right is a semitone and a step up is a fourth, as on a bass guitar.
pub fn Layout.grid(
  rows: GridSize,
  columns: GridSize,
  first: Pitch,
  row_step: Interval = 5,
  column_step: Interval = 1,
) -> Layout fails LayoutError {
  var keys = List<Key>()
  for row in 0..rows {
    invariant every key in keys { key.bounds.top >= fraction(rows - row, rows) }

    for column in 0..columns {
      // The pads so far don't overlap, and are all below or to the left of this one.
      invariant are_separate_pads(keys)
      invariant every key in keys {
        key.bounds.top >= fraction(rows - row, rows)
          or (key.bounds.top >= fraction(rows - row - 1, rows)
            and key.bounds.right <= fraction(column, columns))
      }

      number = first + row * row_step + column * column_step
      pitch = Pitch.of(number) else fail :pitch_out_of_range(number)
      bounds = Rect {
        left: fraction(column, columns),
        right: fraction(column + 1, columns),
        top: fraction(rows - row - 1, rows),
        bottom: fraction(rows - row, rows),
      }

      keys.push(Key { pitch, bounds, areas: [bounds] })
    }
  }

  letters = grid_letters(rows, columns)
  Layout { keys, letters, key_width: fraction(1, columns), key_depth: fraction(1, rows) }
}

// The claims above are written in terms of these definitions.

// Whether a person sees this key at a point, if the black keys are drawn last.
pub spec fn is_drawn_at(keys: [Key], key: Int, point: Point) -> Bool {
  0 <= key < keys.size
    and keys[key].bounds.has(point)
    and (keys[key].is_black()
      or not any other in keys { other.is_black() and other.bounds.has(point) })
}

// Whether a point is within the slack of some part of a key that can be touched.
pub spec fn Layout.is_within_slack(self, key: Size, point: Point, slack: Slack) -> Bool {
  across = slack * @key_width
  down = slack * @key_depth
  key < @keys.size and any area in @keys[key].areas {
    area.left - across <= point.x < area.right + across
      and area.top - down <= point.y < area.bottom + down
  }
}

// Wherever on a key a finger lands, it may stay there, or stray by less than the slack.
pub proof fn straying_is_within_slack(
  layout: Layout,
  key: Size,
  landing: Point,
  point: Point,
  slack: Slack,
) {
  require is_drawn_at(layout.keys, key, landing)

  spec across = slack * layout.key_width
  spec down = slack * layout.key_depth

  claim layout.is_within_slack(key, landing, slack)
  claim if landing.x - across < point.x < landing.x + across
      and landing.y - down < point.y < landing.y + down {
    layout.is_within_slack(key, point, slack)
  }

  prove is_touched_as_drawn_at(layout.keys, landing)
  prove layout.keys[key].is_touched_at(landing)
  prove across >= 0.0 and down >= 0.0
}

spec fn Key.is_touched_at(self, point: Point) -> Bool {
  any area in @areas { area.has(point) }
}

// A key can be touched just where it's seen, and no point is on two keys.
spec fn is_touched_as_drawn(keys: [Key]) -> Bool {
  opaque

  every point: Point { is_touched_as_drawn_at(keys, point) }
}

spec fn is_touched_as_drawn_at(keys: [Key], point: Point) -> Bool {
  every key in 0..keys.size {
    keys[key].is_touched_at(point) == is_drawn_at(keys, key, point) and every earlier in 0..key {
      not (keys[earlier].is_touched_at(point) and keys[key].is_touched_at(point))
    }
  }
}
