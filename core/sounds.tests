test "each change is reported once, in order" {
  var sounds = Sounds.new(2)
  sounds.start(60, 100)
  sounds.start(64, 80)
  expect sounds.is_full()
  sounds.bend(1, 25)
  sounds.bend(1, 25)
  sounds.end(0, :released)
  expect sounds.take_events()
    == [:start(60, 100), :start(64, 80), :bend(64, 25), :end(60, :released)]
  expect sounds.take_events().is_empty()
  expect sounds.notes == [Note { pitch: 64, velocity: 80, bend: 25 }]
}
