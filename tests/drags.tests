// Drags a bending finger over pianos and grids of any width, with any slack.

import touchkeys { BendRange, Cents, GridSize, Keyboard, Layout, Options, Point, Slack }

type Shape = piano(white_keys: WhiteKeys) | grid(columns: GridSize)
type WhiteKeys = Int where 1 <= it <= 75
type Hundredths = Int where 0 <= it <= 450

data Setup {
  shape: Shape,
  landing: u8,
  is_leftward: Bool,
  cents_per_key: Cents,
  max_cents: BendRange,
}

data Finger { keyboard: Keyboard, landing: Point, keys_across: Int, direction: Int }

fn white_key_pitch(key: Int) -> Int { key / 7 * 12 + [0, 2, 4, 5, 7, 9, 11][key % 7] }

// Puts a finger in the middle of a white key or a pad.
fn Setup.land(self, slack: Slack) -> Finger {
  (layout, keys_across) = match @shape {
    :piano(count) => (Layout.piano(0, white_key_pitch(count - 1)), Int(count))
    :grid(count) => (Layout.grid(1, count, 0), Int(count))
  }

  landing = Point { x: (F64(Int(@landing) % keys_across) + 0.5) / F64(keys_across), y: 0.8 }
  var keyboard = Keyboard.new(layout, Options { drag: :bend(@cents_per_key, @max_cents), slack })
  expect keyboard.touch_down(1, landing).notes.size == 1
  Finger { keyboard, landing, keys_across, direction: if @is_leftward { -1 } else { 1 } }
}

// Returns the note's bend once the finger is this many keys from where it landed. It's positive if
// the pitch has gone the same way as the finger.
fn Finger.drag(edit self, keys: F64) -> Int {
  x = @landing.x + F64(@direction) * keys / F64(@keys_across)
  _ = @keyboard.touch_move(1, Point { ..@landing, x })
  @direction * @keyboard.notes()[0].bend
}

fn expect_whole_keys_in_tune(setup: Setup, slack: Slack) {
  var finger = setup.land(slack)
  for keys in 0..=128 {
    whole = if F64(keys) > slack { keys * setup.cents_per_key } else { 0 }
    expect finger.drag(F64(keys)) == whole.clamp(-setup.max_cents, setup.max_cents)
  }
}

test "whatever the slack, a drag by whole keys is in tune" (setup: Setup, slack: Slack) {
  expect_whole_keys_in_tune(setup, slack)
}

test "a drag by whole keys is in tune, however near the slack is to one of them" (setup: Setup) {
  whole = each(1.0, 2.0, 7.0)
  gap = each(0.4, 1e-6, 1e-13, 0.0)
  expect_whole_keys_in_tune(setup, (whole - gap).nextafter(each(0.0, whole - gap, 9.0)))
}

test "a steady drag rises from the slack in a straight line, and then follows the finger" (
  setup: Setup,
  slack: Hundredths,
) {
  caught_up = min(2 * slack, (slack + 1).round_up(100))
  var finger = setup.land(F64(slack) / 100.0), last = 0
  for moved in 0..=600 {
    // The exact bend is `cents / parts`, and the nearest whole cent is within half of one.
    (counted, parts) = if moved <= slack {
      (0, 1)
    } else if moved < caught_up {
      (caught_up * (moved - slack), 100 * (caught_up - slack))
    } else {
      (moved, 100)
    }

    cents = (counted * setup.cents_per_key).clamp(-setup.max_cents * parts, setup.max_cents * parts)
    bend = finger.drag(F64(moved) / 100.0)
    expect 2 * (bend * parts - cents).abs() <= parts
    expect bend.abs() >= last.abs()
    last = bend
  }
}
