// Shows that a piano's keys and a grid's pads can be touched just where they're drawn.

part of layout

proof fn fractions_keep_order(a: Int, b: Int, whole: Int) {
  require 0 <= a <= b <= 1000, 1 <= whole <= 1000
  claim fraction(a, whole) <= fraction(b, whole)
}

// Each pad is all in view, and is above or to the right of those before it.
spec fn are_separate_pads(keys: [Key]) -> Bool {
  (every key in keys { key.areas.size == 1 and identical(key.areas[0], key.bounds) })
    and every later in 0..keys.size {
      every earlier in 0..later {
        keys[later].bounds.bottom <= keys[earlier].bounds.top
          or keys[earlier].bounds.right <= keys[later].bounds.left
      }
    }
}

// A piano has two rows: the back, where every key has a part, and the front, which is all white.
spec fn back_left(pitch: Pitch, lowest: Pitch) -> Int {
  if piano_key(pitch).is_black or pitch <= lowest {
    piano_key(pitch).left
  } else {
    piano_key(pitch - 1).right
  }
}

spec fn back_right(pitch: Pitch, highest: Pitch) -> Int {
  if piano_key(pitch).is_black or pitch >= highest {
    piano_key(pitch).right
  } else {
    piano_key(pitch + 1).left
  }
}

// A black key is its part of the back row. A white key has a part of each row.
spec fn is_piano_key(key: Key, pitch: Int, lowest: Pitch, highest: Pitch) -> Bool {
  opaque

  if not (lowest <= pitch <= highest) { return false }
  back = Rect {
    left: across_piano(back_left(pitch, lowest), lowest, highest),
    right: across_piano(back_right(pitch, highest), lowest, highest),
    top: 0.0,
    bottom: black_length,
  }

  front = Rect {
    left: across_piano(piano_key(pitch).left, lowest, highest),
    right: across_piano(piano_key(pitch).right, lowest, highest),
    top: black_length,
    bottom: 1.0,
  }

  key.pitch == pitch
    and if key.is_black() {
      identical(key.bounds, back) and key.areas.size == 1 and identical(key.areas[0], back)
    } else {
      identical(key.bounds, Rect { ..front, top: 0.0 })
        and key.areas.size == 2
        and identical(key.areas[0], front)
        and identical(key.areas[1], back)
    }
}

proof fn places_keep_order(a: Int, b: Int, lowest: Pitch, highest: Pitch) {
  require lowest <= highest, piano_key(lowest).left <= a <= b <= 1000
  claim across_piano(a, lowest, highest) <= across_piano(b, lowest, highest)

  origin = piano_key(lowest).left
  fractions_keep_order(a - origin, b - origin, piano_key(highest).right - origin)
}

proof fn keys_are_in_order(low: Pitch, high: Pitch, lowest: Pitch, highest: Pitch) {
  require lowest <= low <= high <= highest
  claim 0
    <= piano_key(lowest).left
    <= piano_key(low).left
    <= back_left(low, lowest)
    < back_right(low, highest)
    <= piano_key(low).right
    <= 1000
  claim piano_key(low).left < piano_key(high).right <= 1000
  claim if low < high { back_right(low, highest) <= back_left(high, lowest) <= 1000 }
  claim if low < high and not piano_key(low).is_black and not piano_key(high).is_black {
    piano_key(low).right <= piano_key(high).left
  }
}

proof fn keys_are_apart(
  keys: [Key],
  low: Int,
  high: Int,
  lowest: Pitch,
  highest: Pitch,
  point: Point,
) {
  require 0 <= low < high < keys.size
  require is_piano_key(keys[low], lowest + low, lowest, highest),
    is_piano_key(keys[high], lowest + high, lowest, highest)
  claim not (keys[low].is_touched_at(point) and keys[high].is_touched_at(point))

  places_keep_order(
    back_right(lowest + low, highest),
    back_left(lowest + high, lowest),
    lowest,
    highest,
  )
  if not keys[low].is_black() and not keys[high].is_black() {
    places_keep_order(piano_key(lowest + low).right, piano_key(lowest + high).left, lowest, highest)
  }
}

proof fn key_is_touched_within_bounds(
  key: Key,
  pitch: Pitch,
  lowest: Pitch,
  highest: Pitch,
  point: Point,
) {
  require is_piano_key(key, pitch, lowest, highest)
  claim if key.is_touched_at(point) { key.bounds.has(point) }
  claim if key.is_black() and key.bounds.has(point) { key.is_touched_at(point) }

  places_keep_order(piano_key(pitch).left, back_left(pitch, lowest), lowest, highest)
  places_keep_order(back_right(pitch, highest), piano_key(pitch).right, lowest, highest)
}

// What can't be touched of a white key is under one of its black neighbors.
proof fn rest_is_covered(keys: [Key], at: Int, lowest: Pitch, highest: Pitch, point: Point) {
  require 0 <= at < keys.size, keys.size == highest - lowest + 1
  require every each, key in keys { is_piano_key(key, lowest + each, lowest, highest) }
  require keys[at].bounds.has(point), not keys[at].is_touched_at(point)
  claim any other in keys { other.is_black() and other.bounds.has(point) }

  pitch = lowest + at
  keys_are_in_order(pitch, pitch, lowest, highest)
  places_keep_order(piano_key(pitch).left, back_left(pitch, lowest), lowest, highest)
  places_keep_order(back_right(pitch, highest), piano_key(pitch).right, lowest, highest)
  if point.x < across_piano(back_left(pitch, lowest), lowest, highest) {
    places_keep_order(piano_key(pitch - 1).left, piano_key(pitch).left, lowest, highest)

    // The point is left of the neck, so the key below covers it.
    prove keys[at - 1].is_black() and keys[at - 1].bounds.has(point)
  } else {
    prove pitch < highest and is_piano_key(keys[at + 1], pitch + 1, lowest, highest)
    places_keep_order(piano_key(pitch).right, piano_key(pitch + 1).right, lowest, highest)

    // It's right of the neck, so the key above does.
    prove keys[at + 1].is_black() and keys[at + 1].bounds.has(point)
  }
}

proof fn piano_is_touched_as_drawn(keys: [Key], lowest: Pitch, highest: Pitch) {
  require keys.size == highest - lowest + 1
  require every at, key in keys { is_piano_key(key, lowest + at, lowest, highest) }
  claim is_touched_as_drawn(keys)

  prove every point: Point { is_touched_as_drawn_at(keys, point) } by {
    prove every high in 0..keys.size {
      every low in 0..high {
        not (keys[low].is_touched_at(point) and keys[high].is_touched_at(point))
      }
    } by {
      keys_are_apart(keys, low, high, lowest, highest, point)
    }

    prove every at in 0..keys.size {
      (if keys[at].is_touched_at(point) { keys[at].bounds.has(point) })
        and (if keys[at].is_black() and keys[at].bounds.has(point) {
          keys[at].is_touched_at(point)
        })
    } by {
      key_is_touched_within_bounds(keys[at], lowest + at, lowest, highest, point)
    }

    prove every at in 0..keys.size {
      if keys[at].bounds.has(point) and not keys[at].is_touched_at(point) {
        any other in keys { other.is_black() and other.bounds.has(point) }
      }
    } by {
      rest_is_covered(keys, at, lowest, highest, point)
    }
  }
}
