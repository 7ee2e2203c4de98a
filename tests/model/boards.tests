// Small keyboards for the model, drawn cell by cell. A cell is a tenth of a key's width, and the
// model finds a key by looking at the picture, so it shares no geometry with the package.

import touchkeys { Layout, Point }

pub type Shape =
  // Its pads are octaves apart, so fingers often meet on one pitch.
  | pads
  // It spans an octave, so a shift gives two keys one pitch. Nothing is in front of its end keys.
  | black_ended_piano
  // Its end keys are wider at the back, since their black neighbors are missing.
  | white_ended_piano

// The top left corner of a cell, which may be outside the picture.
pub data Spot { x: Int, y: Int }

pub data Board {
  // A shift up takes the last of these out of range.
  pitches: List<Int>,
  // Six computer keys, and the keys that they play.
  letters: List<(Text, Int)>,
  // The key that's seen in each cell, a row at a time from the top.
  picture: List<List<Int?>>,
}

pub const cells_per_key = 10

pub fn Shape.layout(self) -> Layout {
  match self {
    :pads => Layout.grid(2, 3, 84, row_step: 12, column_step: 12)
    :black_ended_piano => Layout.piano(106, 118)
    :white_ended_piano => Layout.piano(110, 117)
  }
}

pub fn Shape.board(self) -> Board {
  match self {
    :pads => Board {
      pitches: [84, 96, 108, 96, 108, 120],
      letters: [("KeyZ", 0), ("KeyX", 1), ("KeyC", 2), ("KeyA", 3), ("KeyS", 4), ("KeyD", 5)],
      picture: List.filled_by(20, y => List.filled_by(30, x => some(x / 10 + 3 * (1 - y / 10)))),
    }
    :black_ended_piano => Board {
      pitches: List.filled_by(13, key => 106 + key),
      letters: [("KeyA", 2), ("KeyW", 3), ("KeyS", 4), ("KeyY", 10), ("KeyH", 11), ("KeyU", 12)],
      picture: draw_piano(106, 118),
    }
    :white_ended_piano => Board {
      pitches: List.filled_by(8, key => 110 + key),
      letters: [("KeyS", 0), ("KeyE", 1), ("KeyD", 2), ("KeyF", 3), ("KeyY", 6), ("KeyH", 7)],
      picture: draw_piano(110, 117),
    }
  }
}

// One octave, with a small letter for the black key above each white one.
const octave_back = "CCCCCCccccccDDDDDDddddddEEEEEEFFFFFFffffffGGGGGggggggAAAAAaaaaaaBBBBBB"
const octave_front = "CCCCCCCCCCDDDDDDDDDDEEEEEEEEEEFFFFFFFFFFGGGGGGGGGGAAAAAAAAAABBBBBBBBBB"

fn draw_piano(lowest: Int, highest: Int) -> List<List<Int?>> {
  var back = List<Int?>(), front = List<Int?>()
  for column in lowest / 12 * 70..(highest / 12 + 1) * 70 {
    in_front = key_in(octave_front, column, lowest, highest)
    behind = key_in(octave_back, column, lowest, highest) else in_front
    if behind is none { continue }
    back.push(behind)
    front.push(in_front)
  }

  List.filled(24, back) + List.filled(16, front)
}

fn key_in(octave: Str, column: Int, lowest: Int, highest: Int) -> Int? {
  pitch = column / 70 * 12 + (try "CcDdEFfGgAaB".find(octave[column % 70]))
  if lowest <= pitch <= highest { pitch - lowest } else { none }
}

pub fn Board.width(self) -> Int { @picture[0].size }

pub fn Board.height(self) -> Int { @picture.size }

pub fn Board.point(self, spot: Spot) -> Point {
  Point { x: F64(spot.x) / F64(@width()), y: F64(spot.y) / F64(@height()) }
}

pub fn Board.key_at(self, spot: Spot) -> Int? { try (try @picture.get(spot.y)).get(spot.x) }

// Whether a spot is within some cells of any that show a key.
pub fn Board.is_near(self, key: Int, spot: Spot, cells: F64) -> Bool {
  columns = within(spot.x, cells, @width())
  within(spot.y, cells, @height()).any(y => columns.any(x => @picture[y][x] == key))
}

fn within(at: Int, cells: F64, size: Int) -> List<Int> {
  List
    .filled_by(size, cell => Int(cell))
    .filter(cell => F64(cell) - cells <= F64(at) < F64(cell + 1) + cells)
}

test "the package finds the key that the picture shows, in every cell and all around them" {
  shape = each(Shape.all)
  layout = shape.layout()
  board = shape.board()
  expect layout.keys.map(key => Int(key.pitch)) == board.pitches
  for y in -1..=board.height() {
    for x in -1..=board.width() {
      expect layout.key_at(board.point(Spot { x, y })) == board.key_at(Spot { x, y })
    }
  }
}
