import touchkeys { Keyboard, Layout, Options }
import ./helpers { on_c, piano }

fn pitch_for(layout: Layout, code: Str) -> Int? { layout.keys[try layout.letters.get(code)].pitch }

test "the home row plays the white keys, and the row above plays the black ones" {
  layout = Layout.piano(60, 84)
  white = "KeyA KeyS KeyD KeyF KeyG KeyH KeyJ KeyK KeyL Semicolon Quote".words()
  expect white.filter_map(code => pitch_for(layout, code))
    == [60, 62, 64, 65, 67, 69, 71, 72, 74, 76, 77]
  black = "KeyW KeyE KeyT KeyY KeyU KeyO KeyP".words()
  expect black.filter_map(code => pitch_for(layout, code)) == [61, 63, 66, 68, 70, 73, 75]
}

test "the letters begin at the C that covers the most keys, near middle C" {
  expect pitch_for(Layout.piano(21, 108), "KeyA") == 60
  expect pitch_for(Layout.piano(48, 72), "KeyA") == 48
  expect pitch_for(Layout.piano(84, 127), "KeyA") == 84

  no_c = Layout.piano(62, 71)
  expect pitch_for(no_c, "KeyA") is none and pitch_for(no_c, "KeyS") == 62
}

test "on every piano, no other C would give more keys a letter, or as many nearer middle C" {
  codes = "AWSEDFTGYHUJKOLP".char_list().map(letter => "Key{letter}") + ["Semicolon", "Quote"]
  lowest = each(0..128)
  for highest in lowest..128 {
    reach = List
      .filled_by(11, octave => 12 * octave)
      .map(c => (c, min(c + 17, highest) - max(c, lowest) + 1))
    (c, count) = reach.sorted_by(((start, size)) => (-size, (start - 60).abs()))[0]
    layout = Layout.piano(lowest, highest)
    expect layout.letters.size == count
    for pitch in max(c, lowest)..max(c, lowest) + count {
      expect pitch_for(layout, codes[pitch - c]) == pitch
    }
  }
}

test "the rows of the computer's keyboard play a grid's bottom rows" {
  large = Layout.grid(5, 12, 40)
  expect ["KeyZ", "Slash", "KeyA", "KeyW", "Digit0"].filter_map(code => pitch_for(large, code))
    == [40, 49, 45, 51, 64]
  expect Layout.grid(2, 2, 40).letters.keys() == ["KeyZ", "KeyX", "KeyA", "KeyS"]
}

test "every letter of a grid plays the pad in its own place" {
  from_the_top = [
    "Digit1 Digit2 Digit3 Digit4 Digit5 Digit6 Digit7 Digit8 Digit9 Digit0",
    "KeyQ   KeyW   KeyE   KeyR   KeyT   KeyY   KeyU   KeyI   KeyO   KeyP",
    "KeyA   KeyS   KeyD   KeyF   KeyG   KeyH   KeyJ   KeyK   KeyL   Semicolon",
    "KeyZ   KeyX   KeyC   KeyV   KeyB   KeyN   KeyM   Comma  Period Slash",
  ]

  rows = each(1, 3, 4, 5)
  columns = each(1, 9, 10, 11)
  grid = Layout.grid(rows, columns, 0, row_step: 20)
  expect grid.letters.size == min(rows, 4) * min(columns, 10)
  for row, codes in from_the_top.reversed() {
    for column, code in codes.words().list() {
      has_pad = row < rows and column < columns
      expect pitch_for(grid, code) == if has_pad { 20 * row + column } else { none }
    }
  }
}

test "a developer can choose the letters, but only for keys that exist" {
  var layout = Layout.piano(60, 72)
  layout.set_letters(Map.of_pairs([("top", Size(12))]))
  expect layout.set_letters(Map.of_pairs([("over", Size(13))])) fails :no_such_key("over", 13)

  var keyboard = Keyboard.new(layout)
  expect keyboard.key_down("KeyA").notes == []
  expect keyboard.key_down("top").notes == [:start(72, 100)]
}

test "a repeating key plays once, and ends its own note after an octave shift" {
  var keyboard = piano()
  expect keyboard.key_down("KeyA", velocity: 50).notes == [:start(60, 50)]
  expect keyboard.key_down("KeyA").notes == []
  _ = keyboard.set_octave(-2)
  expect keyboard.key_down("KeyA").notes == []
  expect keyboard.key_up("KeyA").notes == [:end(60, :released)]
  expect keyboard.key_down("KeyA").notes == [:start(36, 100)]
}

test "a key that went down beyond the range of pitches stays silent until it's pressed again" {
  var keyboard = piano()
  _ = keyboard.set_octave(5)
  expect keyboard.key_down("KeyK").notes == []
  _ = keyboard.set_octave(4)
  expect keyboard.key_down("KeyK").notes == []
  expect keyboard.key_up("KeyK").notes == []
  expect keyboard.key_down("KeyK").notes == [:start(120, 100)]
}

test "a repeating key doesn't take a voice back for a note that yielded" {
  var keyboard = piano(Options { max_notes: 1 })
  _ = keyboard.key_down("KeyA")
  _ = keyboard.key_down("KeyS")
  expect keyboard.key_down("KeyA").notes == []
}

test "a finger and a computer key share a note" {
  var keyboard = piano()
  _ = keyboard.touch_down(1, on_c)
  expect keyboard.key_down("KeyA").notes == []
  expect keyboard.touch_up(1).notes == []
  expect keyboard.key_up("KeyA").notes == [:end(60, :released)]
}

test "after releasing all, a key that never came up plays again, in the same octave" {
  var keyboard = piano()
  _ = keyboard.set_octave(1)
  expect keyboard.key_down("KeyA").notes == [:start(72, 100)]
  expect keyboard.release_all().notes == [:end(72, :released)]
  expect keyboard.key_down("KeyA").notes == [:start(72, 100)]
  expect keyboard.key_up("KeyA").notes == [:end(72, :released)]
}
