import touchkeys { Keyboard, Layout, NoteEvent, Options, Point, Velocity }

// Eight white keys, from middle C to the C above.
pub fn piano(options: Options = Options {}) -> Keyboard {
  Keyboard.new(Layout.piano(60, 72), options)
}

// A point on the front of that piano, counted in white keys from its left edge.
pub fn front(white_keys: F64) -> Point { Point { x: white_keys / 8.0, y: 0.8 } }

pub const on_c = front(0.5)
pub const on_d = front(1.5)
pub const on_e = front(2.5)
pub const on_g = front(4.5)
pub const on_a = front(5.5)
pub const on_b = front(6.5)
pub const on_high_c = front(7.5)

pub fn tap(
  edit keyboard: Keyboard,
  point: Point,
  finger: Int = 9,
  velocity: Velocity = 100,
) -> List<NoteEvent> {
  landing = keyboard.touch_down(finger, point, velocity).notes
  landing + keyboard.touch_up(finger).notes
}
