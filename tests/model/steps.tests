// What a session is made of: a keyboard's setup, and the steps that are played on it.

import touchkeys { Drag, Latch, Velocity, Yielding }
import ./boards { Board, Shape, Spot }

pub type Letter = Int where 0 <= it < 6
pub type Finger = Int where 0 <= it < 4
pub type Part = Int where -1 <= it <= 1
pub type Shift = Int where -1 <= it <= 1
pub type Limit = Int where 1 <= it <= 4

// A slack ends halfway through a cell, so rounding can't decide which side of it a spot is on.
pub table Leeway | cells: F64 {
  exact          | 0.0
  tight          | 0.5
  usual          | 2.5
  wide           | 7.5
  over_a_key     | 12.5
}

// These numbers make bends that need rounding, but never from exactly half a cent.
pub table Style | drag: Drag {
  plain         | :slide(0)
  vibrato       | :slide(33)
  bending       | :bend(104, 150)
  upside_down   | :bend(-68, 200)
}

pub data Setup {
  shape: Shape,
  limit: Limit,
  yielding: Yielding,
  spares_bass: Bool,
  resumes: Bool,
  style: Style,
  leeway: Leeway,
}

pub type Twentieths = Int where -2 <= it <= 21
pub type Cells = Int where -15 <= it <= 15

// Where a finger goes: to some part of the board, or a little way from where it last was.
pub type Aim = anywhere(Twentieths, Twentieths) | nearby(Cells, Cells)

// A part plays the pitch of a computer key in some octave, so it often meets the player.
pub data Tone { letter: Letter, shift: Shift }

pub fn Tone.pitch(self, board: Board) -> Int {
  min(board.pitches[board.letters[@letter].1] + 12 * @shift, 127)
}

pub type Step =
  | down(Finger, Aim, Velocity)
  | move(Finger, Aim)
  | up(Finger)
  | cancel(Finger)
  | key_down(Letter, Velocity)
  | key_up(Letter)
  | sustain(Bool)
  | sostenuto(Bool)
  | latch(Latch)
  | octave(Shift)
  | release_all
  | start_part_note(Part, Tone, Velocity)
  | stop_part_note(Part, Tone)
  | stop_part(Part)

// Where each finger is, whether or not it's down.
pub type Hand = [Spot; 4]

pub fn reach(edit hand: Hand, step: Step, board: Board) {
  (:down(finger, aim, _) | :move(finger, aim)) = step else return
  hand[finger] = match aim {
    :anywhere(x, y) => Spot { x: x * board.width() / 20, y: y * board.height() / 20 }
    :nearby(x, y) => Spot { x: hand[finger].x + x, y: hand[finger].y + y }
  }
}
