// Follows one finger, tells a wobble from a slide, and works out how far it bends its note.

part proofs/touch

import ./geometry { Point }
import ./layout { Layout, Slack, straying_is_within_slack }
import ./pitch { BendRange, Cents, Velocity }

// What a finger does by moving.
pub type Drag =
  // It plays each key that it slides onto. Until its first slide, a sideways wobble bends the note,
  // and half a key's width bends it by the whole `vibrato`.
  | slide(vibrato: BendRange)
  // It keeps its first note wherever it goes, and bends it by how far it has moved sideways. A
  // wobble leaves the note in tune.
  | bend(cents_per_key: Cents, max_cents: BendRange)

// Returns the furthest that a note can bend, up or down.
pub fn Drag.bend_range(self) -> BendRange {
  match self {
    :slide(vibrato) => vibrato
    :bend(_, max_cents) => max_cents
  }
}

pub type Touch {
  // The key that the finger is playing. It's none while the finger is off the keys.
  pub readonly key: Size?,
  pub readonly velocity: Velocity,
  // Where the finger's note is in tune. A slide has no such place: it comes in at a key's edge, so
  // a bend measured from there would leave the last note of every slide out of tune.
  anchor_x: F64?,
}

pub fn Touch.new(layout: Layout, point: Point, velocity: Velocity) -> Touch {
  Touch { key: layout.key_at(point), velocity, anchor_x: point.x }
}

// Returns true if the finger has changed keys, which includes coming onto them and going off them.
pub fn Touch.move_to(edit self, point: Point, layout: Layout, drag: Drag, slack: Slack) -> Bool {
  spec is_wobble =
    old @key is some(key) and (drag is :bend(_, _) or layout.is_within_slack(key, point, slack))
  claim @key == if is_wobble { old @key } else { layout.key_at(point) }
  claim result == (not is_wobble and (old @key is not none or @key is not none))

  if @key is some(key) and (drag is :bend(_, _) or layout.is_near(key, point, slack)) {
    return false
  }

  @anchor_x = if drag is :bend(_, _) { point.x } else { none }
  next = layout.key_at(point)
  proof if next is some(key) { straying_is_within_slack(layout, key, point, point, slack) }
  replace(edit @key, next) != next
}

// Returns the finger's bend at a point, or none if being there doesn't set one.
pub fn Touch.bend_at(self, point: Point, layout: Layout, drag: Drag, slack: Slack) -> Cents? {
  claim if point.x.is_nan() or point.y.is_nan() { result is none }

  // A drag leaves the note in tune within the slack, and is in tune again at each key beyond it.
  claim if drag is :bend(cents_per_key, max_cents)
      and @anchor_x is some(x)
      and not point.y.is_nan() {
    is_in_tune(result, layout.in_key_widths(point.x - x), slack, cents_per_key, max_cents)
  }

  moved = layout.in_key_widths(point.x - (try @anchor_x))
  cents = match drag {
    :slide(vibrato) => 2.0 * moved * F64(vibrato)
    :bend(cents_per_key, _) => without_wobble(moved, slack) * F64(cents_per_key)
  }

  proof if drag is :bend(per_key, max_cents) { bends_in_tune(moved, slack, per_key, max_cents) }
  if cents.is_nan() or point.y.is_nan() { return none }
  range = drag.bend_range()
  cents.round().to_int_clamped(-range, range)
}

// A distance within the slack counts as nothing. The result then rises in a straight line, so that
// the pitch never jumps. It catches up by the next whole key, so that whole keys are in tune.
fn without_wobble(moved: F64, slack: Slack) -> F64 {
  if moved.abs() <= slack { return 0.0 }
  caught_up = min(2.0 * slack, slack.floor() + 1.0)
  if moved.abs() >= caught_up { return moved }
  (moved - slack.copysign(moved)) * (caught_up / (caught_up - slack))
}

// Whether a bend is right for a drag, if that's within the slack or by a whole number of keys.
// Floats only count keys exactly so far, and a million is well off any screen.
spec fn is_in_tune(
  bend: Cents?,
  moved: F64,
  slack: Slack,
  cents_per_key: Cents,
  max_cents: BendRange,
) -> Bool {
  if moved.abs() <= slack { return bend == 0 }
  every keys in 1..=1_000_000 {
    if moved.abs() == F64(keys) {
      whole = if moved > 0.0 { keys * cents_per_key } else { -keys * cents_per_key }
      bend is some(cents) and cents == whole.clamp(-max_cents, max_cents)
    }
  }
}
