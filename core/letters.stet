// The usual ways to play on a computer's keyboard. Its keys are named by their positions, as in a
// browser's KeyboardEvent.code, so the shapes are the same whatever is printed on them.

import ./pitch { Pitch }

// Semitones up from a C. The home row has the white keys, and the row above it has the black ones.
const piano_codes = [
  "KeyA", "KeyW", "KeyS", "KeyE", "KeyD", "KeyF", "KeyT", "KeyG", "KeyY",
  "KeyH", "KeyU", "KeyJ", "KeyK", "KeyO", "KeyL", "KeyP", "Semicolon", "Quote",
]

// From the bottom row up.
const grid_rows = [
  "KeyZ KeyX KeyC KeyV KeyB KeyN KeyM Comma Period Slash",
  "KeyA KeyS KeyD KeyF KeyG KeyH KeyJ KeyK KeyL Semicolon",
  "KeyQ KeyW KeyE KeyR KeyT KeyY KeyU KeyI KeyO KeyP",
  "Digit1 Digit2 Digit3 Digit4 Digit5 Digit6 Digit7 Digit8 Digit9 Digit0",
]

// Begins at the C that gives the most keys a letter. Of several such, it takes the one that's
// nearest to middle C.
pub fn piano_letters(lowest: Pitch, highest: Pitch) -> Map<Text, Size> {
  var best = letters_from(60, lowest, highest)
  for c in [48, 72, 36, 84, 24, 96, 12, 108, 0, 120] {
    letters = letters_from(c, lowest, highest)
    if letters.size > best.size { best = letters }
  }

  best
}

fn letters_from(c: Pitch, lowest: Pitch, highest: Pitch) -> Map<Text, Size> {
  var letters = Map<Text, Size>()
  for semitones, code in piano_codes {
    if lowest <= c + semitones <= highest { letters[code] = c + semitones - lowest }
  }

  letters
}

// Covers the bottom left corner of a grid.
pub fn grid_letters(rows: Size, columns: Size) -> Map<Text, Size> {
  var letters = Map<Text, Size>()
  for row, codes in grid_rows.first_items(rows) {
    for column, code in codes.words().list().first_items(columns) {
      letters[code] = row * columns + column
    }
  }

  letters
}
