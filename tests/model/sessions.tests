// Plays random sessions on the package and on the slow model, and compares them after every step.

import random
import touchkeys { Changes, Ending, Highlight, Keyboard, Options }
import ./boards { Board, Spot, cells_per_key }
import ./generators { random_part_step, random_step }
import ./listener { Heard, Listener }
import ./model { Model }
import ./steps { Hand, Setup, Step, reach }

test "a short session sounds and looks as the model says" (setup: Setup, steps: List<Step>) {
  compare(setup, steps)
}

test "a long session sounds and looks as the model says" (setup: Setup, seed: Int) {
  var rng = random.new(seed)
  compare(setup, List.filled_by(300, _ => random_step(edit rng)))
}

test "a long lesson sounds and looks as the model says" (setup: Setup, seed: Int) {
  var rng = random.new(seed)
  steps = List.filled_by(400, _ => {
    if rng.below(3) == 0 { random_part_step(edit rng) } else { random_step(edit rng) }
  })

  compare(setup, steps)
}

fn compare(setup: Setup, steps: [Step]) {
  options = Options {
    max_notes: setup.limit,
    yielding: setup.yielding,
    spares_bass: setup.spares_bass,
    resumes: setup.resumes,
    drag: setup.style.drag,
    slack: setup.leeway.cells / F64(cells_per_key),
  }

  board = setup.shape.board()
  silence = Listener { keys: board.pitches.map(_ => Highlight.off) }
  var keyboard = Keyboard.new(setup.shape.layout(), options)
  var model = Model { setup, board }, listener = copy silence, hand = [Spot { x: 15, y: 10 }; 4]
  for step in steps {
    reach(edit hand, step, board)
    changes = play(edit keyboard, step, hand, board)
    listener.hear(changes, setup.limit)
    model.play(step, hand)
    expect started(changes) == model.started
    expect ended(changes) == model.ended
    expect listener.notes == model.heard()
    for key, highlight in listener.keys { expect highlight == model.look(key) }

    // A program that asks the keyboard learns the same as one that listens.
    expect keyboard.notes()
        .map(note => Heard { pitch: note.pitch, velocity: note.velocity, bend: note.bend })
      == listener.notes
    expect keyboard.highlights == listener.keys
    expect keyboard.is_sustain_down() == model.sustain
    expect keyboard.is_sostenuto_down() == model.sostenuto
    expect keyboard.latch() == model.latch and keyboard.octave == model.shift
  }

  // Lifting everything, one input at a time, has to leave silence.
  endings: List<Step> = List.filled_by(4, finger => Step.up(finger))
    + List.filled_by(6, letter => Step.key_up(letter))
    + List.filled_by(3, part => Step.stop_part(part - 1))
    + [Step.sustain(false), Step.sostenuto(false), Step.latch(:off)]
  for step in endings {
    listener.hear(play(edit keyboard, step, hand, board), setup.limit)
  }

  expect listener == silence
}

fn play(edit keyboard: Keyboard, step: Step, hand: Hand, board: Board) -> Changes {
  match step {
    :down(finger, _, velocity) => keyboard.touch_down(finger, board.point(hand[finger]), velocity)
    :move(finger, _) => keyboard.touch_move(finger, board.point(hand[finger]))
    :up(finger) => keyboard.touch_up(finger)
    :cancel(finger) => keyboard.touch_cancel(finger)
    :key_down(letter, velocity) => keyboard.key_down(board.letters[letter].0, velocity)
    :key_up(letter) => keyboard.key_up(board.letters[letter].0)
    :sustain(is_down) => keyboard.set_sustain(is_down)
    :sostenuto(is_down) => keyboard.set_sostenuto(is_down)
    :latch(latch) => keyboard.set_latch(latch)
    :octave(shift) => keyboard.set_octave(shift)
    :release_all => keyboard.release_all()
    :start_part_note(part, tone, velocity) =>
      keyboard.start_part_note(part, tone.pitch(board), velocity)
    :stop_part_note(part, tone) => keyboard.stop_part_note(part, tone.pitch(board))
    :stop_part(part) => keyboard.stop_part(part)
  }
}

fn started(changes: Changes) -> List<Int> {
  changes.notes.filter_map(event => if event is :start(pitch, _) { Int(pitch) } else { none })
}

fn ended(changes: Changes) -> List<(Int, Ending)> {
  changes.notes.filter_map(event => if event is :end(pitch, why) {
    (Int(pitch), why)
  } else {
    none
  })
}
