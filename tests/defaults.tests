// The defaults that README.md gives.

import touchkeys { Keyboard, Layout, Options }

test "the default options are the README's" {
  expect Options {} == Options {
    max_notes: 16,
    yielding: :oldest,
    spares_bass: false,
    resumes: false,
    drag: :slide(vibrato: 0),
    slack: 0.2,
  }
}

test "a keyboard with no options plays 16 notes, and then the oldest yields for good" {
  var keyboard = Keyboard.new(Layout.piano(48, 72))
  _ = keyboard.key_down("KeyG")
  for finger, key in [0, 1, 2, 3, 4, 5, 6, 8, 9, 10, 11, 12, 13, 14, 15] {
    expect keyboard.touch_down(finger, keyboard.layout.keys[key].center()).notes.size == 1
  }

  expect keyboard.key_down("Quote").notes == [:end(55, :yielded), :start(65, 100)]
  expect keyboard.key_up("Quote").notes == [:end(65, :released)]
}
