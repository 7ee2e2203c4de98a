// Drags a bending finger over pianos and grids of any width, with any slack.

import touchkeys { BendRange, Cents, GridSize, Keyboard, Layout, Options, Point, Slack }

// The keys that a finger drags along.
type Row = piano(white_keys: WhiteKeys) | grid(columns: GridSize)
type WhiteKeys = Int where 1 <= it <= 75
type Hundredths = Int where 0 <= it <= 450

data Trial { row: Row, landing: u8, is_leftward: Bool, cents_per_key: Cents, max_cents: BendRange }

// A keyboard with one finger down on it.
data Dragger { keyboard: Keyboard, landing: Point, keys_across: Int, direction: Int }

fn white_key_pitch(key: Int) -> Int { key / 7 * 12 + [0, 2, 4, 5, 7, 9, 11][key % 7] }

// Puts a finger in the middle of a white key or a pad.
fn Trial.land(self, slack: Slack) -> Dragger {
  (layout, keys_across) = match @row {
    :piano(count) => (Layout.piano(0, white_key_pitch(count - 1)), Int(count))
    :grid(count) => (Layout.grid(1, count, 0), Int(count))
  }

  landing = Point { x: (F64(Int(@landing) % keys_across) + 0.5) / F64(keys_across), y: 0.8 }
  var keyboard = Keyboard.new(layout, Options { drag: :bend(@cents_per_key, @max_cents), slack })
  expect keyboard.touch_down(1, landing).notes.size == 1
  Dragger { keyboard, landing, keys_across, direction: if @is_leftward { -1 } else { 1 } }
}

// Returns the note's bend once the finger is this many keys from where it landed. It's positive if
// the pitch has gone the same way as the finger.
fn Dragger.drag(edit self, keys: F64) -> Int {
  x = @landing.x + F64(@direction) * keys / F64(@keys_across)
  _ = @keyboard.touch_move(1, Point { ..@landing, x })
  @direction * @keyboard.notes()[0].bend
}

fn expect_whole_keys_in_tune(trial: Trial, slack: Slack) {
  var dragger = trial.land(slack)
  for keys in 0..=128 {
    whole = if F64(keys) > slack { keys * trial.cents_per_key } else { 0 }
    expect dragger.drag(F64(keys)) == whole.clamp(-trial.max_cents, trial.max_cents)
  }
}

test "whatever the slack, a drag by whole keys is in tune" (trial: Trial, slack: Slack) {
  expect_whole_keys_in_tune(trial, slack)
}

test "a drag by whole keys is in tune, however near the slack is to one of them" (trial: Trial) {
  whole = each(1.0, 2.0, 7.0)
  gap = each(0.4, 1e-6, 1e-13, 0.0)
  expect_whole_keys_in_tune(trial, (whole - gap).nextafter(each(0.0, whole - gap, 9.0)))
}

test "a steady drag rises from the slack in a straight line, and then follows the finger" (
  trial: Trial,
  slack: Hundredths,
) {
  caught_up = min(2 * slack, (slack + 1).round_up(100))
  var dragger = trial.land(F64(slack) / 100.0), last = 0
  for moved in 0..=600 {
    // The exact bend is `cents / parts`, and the nearest whole cent is within half of one.
    (counted, parts) = if moved <= slack {
      (0, 1)
    } else if moved < caught_up {
      (caught_up * (moved - slack), 100 * (caught_up - slack))
    } else {
      (moved, 100)
    }

    cents = (counted * trial.cents_per_key).clamp(-trial.max_cents * parts, trial.max_cents * parts)
    bend = dragger.drag(F64(moved) / 100.0)
    expect 2 * (bend * parts - cents).abs() <= parts
    expect bend.abs() >= last.abs()
    last = bend
  }
}
