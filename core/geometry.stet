// Places on the keyboard, as fractions of its width and height. (0, 0) is the top left corner and
// (1, 1) is the bottom right, so nothing here changes when the keyboard is resized.

pub data Point { x: F64, y: F64 }

pub data Rect { left: F64, top: F64, right: F64, bottom: F64 }

pub fn Rect.width(self) -> F64 { @right - @left }

pub fn Rect.height(self) -> F64 { @bottom - @top }

pub fn Rect.center(self) -> Point {
  Point { x: (@left + @right) / 2.0, y: (@top + @bottom) / 2.0 }
}

// The right and bottom edges are left out, so a point on a shared edge is in just one rectangle.
pub fn Rect.has(self, point: Point) -> Bool {
  @left <= point.x < @right and @top <= point.y < @bottom
}

// Returns the rectangle with a margin added on each side.
internal fn Rect.grown(self, across: F64, down: F64) -> Rect {
  Rect { left: @left - across, top: @top - down, right: @right + across, bottom: @bottom + down }
}

// Edges are worked out in whole units and divided last, so neighbors get the very same number.
internal fn fraction(part: Int, whole: Int) -> F64 { F64(part) / F64(whole) }
