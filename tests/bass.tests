import touchkeys { Changes, Keyboard, Layout, Options, Yielding }
import ./helpers { on_a, on_b, on_c, on_d, on_e, on_g, piano, tap }

const sparing = Options { max_notes: 3, spares_bass: true }

fn pedalled(options: Options = sparing) -> Keyboard {
  var keyboard = piano(options)
  expect keyboard.set_sustain(true).notes == []
  keyboard
}

fn tap_c_major(edit keyboard: Keyboard) {
  expect tap(edit keyboard, on_c) == [:start(60, 100)]
  expect tap(edit keyboard, on_e) == [:start(64, 100)]
  expect tap(edit keyboard, on_g) == [:start(67, 100)]
}

test "the bass is passed over, and rings until the pedal lifts" {
  var keyboard = pedalled()
  tap_c_major(edit keyboard)
  expect tap(edit keyboard, on_a) == [:end(64, :yielded), :start(69, 100)]
  expect tap(edit keyboard, on_b) == [:end(67, :yielded), :start(71, 100)]
  expect keyboard.highlights[0] == :sustained
  expect keyboard.set_sustain(false).notes
    == [:end(60, :released), :end(69, :released), :end(71, :released)]
}

test "by default the bass gives way like any other note" {
  var keyboard = pedalled(Options { max_notes: 3 })
  tap_c_major(edit keyboard)
  expect tap(edit keyboard, on_a) == [:end(60, :yielded), :start(69, 100)]
  expect tap(edit keyboard, on_b) == [:end(64, :yielded), :start(71, 100)]
  expect keyboard.set_sustain(false).notes
    == [:end(67, :released), :end(69, :released), :end(71, :released)]
}

test "a held bass is spared, and the note that went instead resumes" {
  var keyboard = piano(Options { ..sparing, resumes: true })
  expect keyboard.touch_down(1, on_c).notes == [:start(60, 100)]
  expect keyboard.touch_down(2, on_e).notes == [:start(64, 100)]
  expect keyboard.touch_down(3, on_g).notes == [:start(67, 100)]
  expect keyboard.touch_down(4, on_a).notes == [:end(64, :yielded), :start(69, 100)]
  expect keyboard.highlights[4] == :silenced
  expect keyboard.touch_up(1).notes == [:end(60, :released), :start(64, 100)]
}

test "each choice of yielding passes over the bass" {
  (yielding, loser) = each(
    (Yielding.oldest, 67),
    (Yielding.newest, 64),
    (Yielding.lowest, 64),
    (Yielding.highest, 69),
    (Yielding.quietest, 67),
  )

  var keyboard = pedalled(Options { ..sparing, max_notes: 4, yielding })
  expect tap(edit keyboard, on_g, velocity: 50) == [:start(67, 50)]
  expect tap(edit keyboard, on_a, velocity: 90) == [:start(69, 90)]
  expect tap(edit keyboard, on_e, velocity: 70) == [:start(64, 70)]
  expect tap(edit keyboard, on_c, velocity: 20) == [:start(60, 20)]
  expect tap(edit keyboard, on_b) == [:end(loser, :yielded), :start(71, 100)]
}

test "a lower note is the bass only once it has started" {
  var keyboard = pedalled()
  expect tap(edit keyboard, on_e) == [:start(64, 100)]
  expect tap(edit keyboard, on_g) == [:start(67, 100)]
  expect tap(edit keyboard, on_a) == [:start(69, 100)]
  expect tap(edit keyboard, on_c) == [:end(67, :yielded), :start(60, 100)]
  expect tap(edit keyboard, on_b) == [:end(64, :yielded), :start(71, 100)]
}

test "a part's bass is spared by another part and by a finger" {
  var keyboard = piano(sparing)
  expect keyboard.start_part_note(1, 36).notes == [:start(36, 100)]
  expect keyboard.start_part_note(1, 64).notes == [:start(64, 100)]
  expect keyboard.start_part_note(1, 67).notes == [:start(67, 100)]
  expect keyboard.start_part_note(2, 69).notes == [:end(64, :yielded), :start(69, 100)]
  expect keyboard.touch_down(1, on_d).notes == [:end(67, :yielded), :start(62, 100)]
  expect keyboard.stop_part(1).notes == [:end(36, :released)]
}

test "a latched bass is spared until it's toggled off, and then the next lowest is" {
  var keyboard = piano(sparing)
  _ = keyboard.set_latch(:toggle)
  tap_c_major(edit keyboard)
  expect tap(edit keyboard, on_a) == [:end(64, :yielded), :start(69, 100)]
  expect tap(edit keyboard, on_c) == [:end(60, :released)]
  expect tap(edit keyboard, on_b) == [:start(71, 100)]
  expect tap(edit keyboard, on_d) == [:end(69, :yielded), :start(62, 100)]
  for key in [2, 7, 11] { expect keyboard.highlights[key] == :latched }
}

test "the pedal's lowest note isn't spared above a held bass" {
  var keyboard = pedalled()
  expect keyboard.touch_down(1, on_c).notes == [:start(60, 100)]
  expect tap(edit keyboard, on_e) == [:start(64, 100)]
  expect tap(edit keyboard, on_g) == [:start(67, 100)]
  expect tap(edit keyboard, on_a) == [:end(64, :yielded), :start(69, 100)]
}

test "with one voice, the bass gives way" {
  var keyboard = piano(Options { ..sparing, max_notes: 1 })
  expect keyboard.touch_down(1, on_c).notes == [:start(60, 100)]
  expect keyboard.touch_down(2, on_e).notes == [:end(60, :yielded), :start(64, 100)]
}

test "a computer key spares the bass" {
  var keyboard = pedalled()
  tap_c_major(edit keyboard)
  expect keyboard.key_down("KeyH").notes == [:end(64, :yielded), :start(69, 100)]
}

test "a note that's bent below the bass isn't the bass" {
  var keyboard = piano(Options { ..sparing, max_notes: 2, drag: :bend(600, 600) })
  _ = keyboard.touch_down(1, on_c)
  _ = keyboard.touch_down(2, on_d)
  expect keyboard.touch_move(2, on_c).notes == [:bend(62, -600)]
  expect keyboard.touch_down(3, on_g).notes == [:end(62, :yielded), :start(67, 100)]
}

test "the bass is struck again like any other note" {
  var keyboard = pedalled()
  tap_c_major(edit keyboard)
  expect tap(edit keyboard, on_c) == [:end(60, :restruck), :start(60, 100)]
  expect keyboard.start_part_note(1, 60).notes == [:end(60, :restruck), :start(60, 100)]
}

test "C2 rings through a long pedalled run, of as many fingers as leave the pedal another note" {
  (max_notes, fingers) = each((2, 1), (3, 2), (16, 1), (16, 15))
  options = Options {
    ..sparing,
    max_notes,
    yielding: each(Yielding.all),
    resumes: each(false, true),
  }

  var keyboard = Keyboard.new(Layout.piano(36, 96), options)
  _ = keyboard.set_sustain(true)
  keys = keyboard.layout.keys
  expect tap(edit keyboard, keys[0].center(), velocity: 1) == [:start(36, 1)]

  run = keys.filter(key => key.pitch >= 48 and not key.is_black())
  for step in 0..300 {
    _ = keyboard.touch_up(step - fingers)
    _ = keyboard.touch_down(step, run[step % run.size].center())
    expect keyboard.highlights[0] == :sustained
  }

  expect keyboard.notes().size == max_notes
}

// In the rest, sparing the bass would break one of the rules that must always hold.

test "a pedal's bass still gives way before a part's note, a latched one or a held one" {
  var keyboard = pedalled(Options { ..sparing, max_notes: 2 })
  _ = tap(edit keyboard, on_c)
  match each(0..3) {
    0 => _ = keyboard.start_part_note(1, 64)
    1 => {
      _ = keyboard.set_latch(:toggle)
      _ = tap(edit keyboard, on_e)
    }
    else => _ = keyboard.touch_down(1, on_e)
  }

  expect keyboard.touch_down(2, on_g).notes == [:end(60, :yielded), :start(67, 100)]
}

test "under a legato run, the bass needs one more voice for a part's note" {
  var keyboard = pedalled(Options { ..sparing, max_notes: each(3, 4) })
  expect tap(edit keyboard, on_c) == [:start(60, 100)]
  expect keyboard.start_part_note(1, 72).notes == [:start(72, 100)]
  expect keyboard.touch_down(1, on_e).notes == [:start(64, 100)]
  if keyboard.options.max_notes == 3 {
    expect keyboard.touch_down(2, on_g).notes == [:end(60, :yielded), :start(67, 100)]
    return
  }

  expect keyboard.touch_down(2, on_g).notes == [:start(67, 100)]
  expect keyboard.touch_up(1).notes == []
  expect keyboard.touch_down(1, on_a).notes == [:end(64, :yielded), :start(69, 100)]
  expect keyboard.highlights[0] == :sustained
}

test "a part takes the bass's voice if the player holds the others, and never a held one" {
  var keyboard = piano(Options { ..sparing, max_notes: 2 })
  _ = keyboard.start_part_note(1, 36)
  _ = keyboard.touch_down(1, on_e)
  expect keyboard.start_part_note(2, 67).notes == [:end(36, :yielded), :start(67, 100)]
  expect keyboard.touch_down(2, on_c).notes == [:end(67, :yielded), :start(60, 100)]
  expect keyboard.start_part_note(2, 67) == Changes {}
}

test "a waiting note resumes in place of a bass that's left to the pedal" {
  var keyboard = pedalled(Options { ..sparing, max_notes: 2, resumes: true })
  _ = keyboard.touch_down(1, on_c)
  _ = keyboard.touch_down(2, on_e)
  expect keyboard.touch_down(3, on_g).notes == [:end(64, :yielded), :start(67, 100)]
  expect keyboard.touch_up(1).notes == [:end(60, :yielded), :start(64, 100)]
}
