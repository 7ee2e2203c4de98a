// Follows one finger, and tells a wobble from a slide.

import ./geometry { Point }
import ./layout { Layout, Slack }
import ./pitch { Velocity }

pub type Touch {
  // The key that the finger is playing. It's none while the finger is off the keys.
  pub readonly key: Size?,
  pub readonly velocity: Velocity,
}

pub fn Touch.new(layout: Layout, point: Point, velocity: Velocity) -> Touch {
  Touch { key: layout.key_at(point), velocity }
}

// Returns true if the finger slid to another key, or off them all. Any other move is a wobble.
pub fn Touch.move_to(edit self, point: Point, layout: Layout, slack: Slack) -> Bool {
  if @key is some(key) and layout.is_near(key, point, slack) { return false }
  next = layout.key_at(point)
  replace(edit @key, next) != next
}
