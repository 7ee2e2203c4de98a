import ./options { Yielding }

fn Voices.down(edit self, finger: Int, pitch: Pitch, velocity: Velocity = 100) -> List<NoteEvent> {
  @press(Hold { holder: :finger(finger), key: pitch, pitch, velocity })
  @take_events()
}

fn Voices.up(edit self, finger: Int) -> List<NoteEvent> {
  @release(:finger(finger))
  @take_events()
}

test "a note held by two fingers lasts until both lift" {
  var voices = Voices.new(Options { max_notes: 4 })
  expect voices.down(1, 60) == [:start(60, 100)]
  expect voices.down(2, 60) == []
  first = each(1, 2)
  expect voices.up(first) == []
  expect voices.up(first) == []
  expect voices.up(3 - first) == [:end(60, :released)]
}

test "a finger that changes keys frees its own voice, and takes nobody else's" {
  var voices = Voices.new(Options { max_notes: 2 })
  _ = voices.down(1, 48)
  _ = voices.down(2, 60)
  expect voices.down(2, 62) == [:end(60, :released), :start(62, 100)]
}

test "the developer chooses which note yields" {
  (yielding, loser) = each(
    (Yielding.oldest, 62),
    (Yielding.lowest, 55),
    (Yielding.highest, 72),
    (Yielding.quietest, 64),
    (Yielding.newest, 65),
  )

  var voices = Voices.new(Options { max_notes: 5, yielding })
  _ = voices.down(1, 62)
  _ = voices.down(2, 55)
  _ = voices.down(3, 72)
  _ = voices.down(4, 64, velocity: 30)
  _ = voices.down(5, 65, velocity: 30)
  expect voices.down(6, 40) == [:end(loser, :yielded), :start(40, 100)]
}

test "a note that yielded doesn't end again when its finger lifts" {
  var voices = Voices.new(Options { max_notes: 1 })
  _ = voices.down(1, 60)
  _ = voices.down(2, 62)
  expect voices.up(1) == []
  expect voices.up(2) == [:end(62, :released)]
}

test "a finger whose note yielded still holds that pitch if it's struck again" {
  var voices = Voices.new(Options { max_notes: 1 })
  _ = voices.down(1, 60)
  _ = voices.down(2, 62)
  expect voices.down(3, 60) == [:end(62, :yielded), :start(60, 100)]
  expect voices.up(3) == []
  expect voices.up(1) == [:end(60, :released)]
}

test "held notes that yielded resume, newest first" {
  var voices = Voices.new(Options { max_notes: 1, resumes: true })
  _ = voices.down(1, 60, velocity: 40)
  _ = voices.down(2, 62)
  _ = voices.down(3, 64)
  expect voices.up(3) == [:end(64, :released), :start(62, 100)]
  expect voices.up(2) == [:end(62, :released), :start(60, 40)]
  expect voices.up(1) == [:end(60, :released)]
}

test "a held note resumes in place of one that only the pedal keeps" {
  var voices = Voices.new(Options { max_notes: 1, resumes: true })
  voices.set_sustain(true)
  _ = voices.down(1, 60)
  _ = voices.down(2, 62)
  expect voices.up(2) == [:end(62, :yielded), :start(60, 100)]
}

test "a slide doesn't let a waiting note in between its keys" {
  var voices = Voices.new(Options { max_notes: 1, resumes: true })
  _ = voices.down(1, 48)
  _ = voices.down(2, 60)
  expect voices.down(2, 62) == [:end(60, :released), :start(62, 100)]
}
