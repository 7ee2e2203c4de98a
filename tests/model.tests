// Plays random sessions on the package and on a slow model that shares no code with it. A listener
// knows only what the package has reported, as a synthesizer and a screen would.

import random
import touchkeys {
  Changes, Ending, Highlight, Keyboard, Latch, Layout, Options, Point, Velocity, Yielding,
}

// The grid is small, and its pads are octaves apart, so fingers often meet on one pitch. A shift up
// takes the last pad out of range.
const pad_pitches = [84, 96, 108, 96, 108, 120]
const pad_codes = ["KeyZ", "KeyX", "KeyC", "KeyA", "KeyS", "KeyD"]
const off_the_keys = 6

type Pad = Int where 0 <= it < 6
type Place = Int where 0 <= it <= off_the_keys
type Finger = Int where 0 <= it < 4
type Shift = Int where -1 <= it <= 1
type Limit = Int where 1 <= it <= 4

data Setup { limit: Limit, yielding: Yielding, resumes: Bool, bends: Bool }

type Step =
  | down(Finger, Place, Velocity)
  | move(Finger, Place)
  | up(Finger)
  | cancel(Finger)
  | key_down(Pad)
  | key_up(Pad)
  | sustain(Bool)
  | sostenuto(Bool)
  | latch(Latch)
  | octave(Shift)
  | release_all

fn point_of(place: Place) -> Point {
  Point { x: (F64(place % 3) + 0.5) / 3.0, y: [0.75, 0.25, -1.0][place / 3] }
}

fn play(edit keyboard: Keyboard, step: Step) -> Changes {
  match step {
    :down(finger, place, velocity) => keyboard.touch_down(finger, point_of(place), velocity)
    :move(finger, place) => keyboard.touch_move(finger, point_of(place))
    :up(finger) => keyboard.touch_up(finger)
    :cancel(finger) => keyboard.touch_cancel(finger)
    :key_down(pad) => keyboard.key_down(pad_codes[pad])
    :key_up(pad) => keyboard.key_up(pad_codes[pad])
    :sustain(is_down) => keyboard.set_sustain(is_down)
    :sostenuto(is_down) => keyboard.set_sostenuto(is_down)
    :latch(latch) => keyboard.set_latch(latch)
    :octave(shift) => keyboard.set_octave(shift)
    :release_all => keyboard.release_all()
  }
}

data Heard { pitch: Int, velocity: Int, bend: Int = 0 }
data Listener { notes: List<Heard> = [], pads: [Highlight; 6] = [Highlight.off; 6] }

fn Listener.hear(edit self, changes: Changes, limit: Int) {
  for event in changes.notes {
    match event {
      :start(pitch, velocity) => {
        expect not @notes.any(note => note.pitch == pitch) and @notes.size < limit
        @notes.push(Heard { pitch, velocity })
      }
      :bend(pitch, cents) => {
        expect @notes.any(note => note.pitch == pitch and note.bend != cents)
        for edit note in @notes {
          if note.pitch == pitch { note.bend = cents }
        }
      }
      :end(pitch, _) => {
        expect @notes.any(note => note.pitch == pitch)
        @notes.retain(note => note.pitch != pitch)
      }
    }
  }

  for change in changes.highlights {
    expect @pads[change.key] != change.highlight
    @pads[change.key] = change.highlight
  }
}

// A finger, or a computer key, whose number is 10 more than its pad's. Its pitch is -1 if it has
// none.
data Press { who: Int, place: Place, pitch: Int, velocity: Int, bend: Int = 0 }
data Voice { pitch: Int, velocity: Int, is_latched: Bool = false }

data Model {
  setup: Setup,
  presses: List<Press> = [],
  voices: List<Voice> = [],
  sustain: Bool = false,
  sostenuto: Bool = false,
  caught: List<Int> = [],
  latch: Latch = :off,
  shift: Int = 0,
  // The notes that the latest step started and ended.
  started: List<Int> = [],
  ended: List<(Int, Ending)> = [],
}

fn Model.pitch_at(self, place: Place) -> Int {
  if place == off_the_keys { return -1 }
  pitch = pad_pitches[place] + 12 * @shift
  if pitch <= 127 { pitch } else { -1 }
}

fn Model.fingers_on(self, pitch: Int) -> Int { @presses.count(press => press.pitch == pitch) }

fn Model.sounds(self, pitch: Int) -> Bool { @voices.any(voice => voice.pitch == pitch) }

fn Model.importance(self, voice: Voice) -> Int {
  if @fingers_on(voice.pitch) > 0 { return 3 }
  if voice.is_latched { return 2 }
  if @sustain or (@sostenuto and @caught.has(voice.pitch)) { 1 } else { 0 }
}

fn Model.end(edit self, pitch: Int, why: Ending) {
  @voices.retain(voice => voice.pitch != pitch)
  @ended.push((pitch, why))
}

fn Model.drop_unkept(edit self) {
  for voice in @voices.filter(each => @importance(each) == 0) { @end(voice.pitch, :released) }
}

fn Model.sound(edit self, voice: Voice) {
  if @voices.size == @setup.limit {
    queue = match @setup.yielding {
      :oldest => copy @voices
      :newest => @voices.reversed()
      :lowest => @voices.sorted_by(each => each.pitch)
      :highest => @voices.sorted_by(each => -each.pitch)
      :quietest => @voices.sorted_by(each => each.velocity)
    }

    @end(queue.sorted_by(each => @importance(each))[0].pitch, :yielded)
  }

  @voices.push(voice)
  @started.push(voice.pitch)
}

fn Model.settle(edit self) {
  @drop_unkept()
  if not @setup.resumes { return }
  for press in @presses.reversed() {
    has_room = @voices.count(voice => @importance(voice) == 3) < @setup.limit
    if press.pitch >= 0 and not @sounds(press.pitch) and has_room {
      @sound(Voice { pitch: press.pitch, velocity: press.velocity })
    }
  }
}

fn Model.land(edit self, who: Int, place: Place, velocity: Int) {
  pitch = @pitch_at(place)
  is_shared = @fingers_on(pitch) > 0
  if pitch >= 0 and @latch == :chord and @presses.all(press => press.pitch < 0) {
    for edit voice in @voices { voice.is_latched = false }
  }

  @presses.retain(press => press.who != who)
  if pitch >= 0 or who < 10 { @presses.push(Press { who, place, pitch, velocity }) }
  @drop_unkept()
  if pitch < 0 { return }

  is_latched = @voices.any(voice => voice.pitch == pitch and voice.is_latched)
  if @sounds(pitch) and (is_shared or (is_latched and @latch == :toggle)) { return }
  if @sounds(pitch) { @end(pitch, :restruck) }
  @sound(Voice { pitch, velocity, is_latched })
}

fn Model.leave(edit self, who: Int, latches: Bool) {
  pitch = @presses.first_where(press => press.who == who)?.pitch else return
  @presses.retain(press => press.who != who)
  toggles = @latch == :toggle and @fingers_on(pitch) == 0
  for edit voice in @voices {
    if voice.pitch != pitch or not latches { continue }
    if toggles { voice.is_latched = not voice.is_latched }
    if @latch == :chord { voice.is_latched = true }
  }
}

fn Model.play(edit self, step: Step) {
  @started = []
  @ended = []
  match step {
    :down(finger, place, velocity) => {
      @leave(finger, latches: false)
      @settle()
      @land(finger, place, velocity)
    }
    :move(finger, place) => if @presses.find_where(press => press.who == finger) is some(at) {
      from = @presses[at].place
      if @setup.bends and from != off_the_keys {
        @presses[at].bend = ((place % 3 - from % 3) * 100).clamp(-150, 150)
      } else if place != from {
        @land(finger, place, @presses[at].velocity)
      }
    }
    :up(finger) => @leave(finger, latches: true)
    :cancel(finger) => @leave(finger, latches: false)
    :key_down(pad) => if @presses.all(press => press.who != 10 + pad) { @land(10 + pad, pad, 100) }
    :key_up(pad) => @leave(10 + pad, latches: true)
    :sustain(is_down) => @sustain = is_down
    :sostenuto(is_down) => {
      if not @sostenuto { @caught = @presses.map(press => press.pitch) }
      @sostenuto = is_down
    }
    :latch(latch) => {
      @latch = latch
      for edit voice in @voices {
        if latch == :off { voice.is_latched = false }
      }
    }
    :octave(shift) => @shift = shift
    :release_all => {
      @presses = []
      @sustain = false
      @sostenuto = false
      for edit voice in @voices { voice.is_latched = false }
    }
  }

  @settle()
}

fn Model.heard(self) -> List<Heard> {
  @voices.map(voice => {
    bend = @presses.filter(press => press.pitch == voice.pitch).sum(press => press.bend)
    Heard { pitch: voice.pitch, velocity: voice.velocity, bend: bend.clamp(-150, 150) }
  })
}

fn Model.look(self, pad: Pad) -> Highlight {
  here = @presses.filter(press => press.place == pad and press.pitch >= 0)
  if here.any(press => @sounds(press.pitch)) { return :pressed }
  if not here.is_empty() { return :silenced }
  voice = @voices.first_where(each => each.pitch == @pitch_at(pad)) else return :off
  [Highlight.off, :sustained, :latched, :held_elsewhere][@importance(voice)]
}

fn started(changes: Changes) -> List<Int> {
  changes.notes.filter_map(event => if event is :start(pitch, _) { Int(pitch) } else { none })
}

fn ended(changes: Changes) -> List<(Int, Ending)> {
  changes.notes.filter_map(event => if event is :end(pitch, why) {
    (Int(pitch), why)
  } else {
    none
  })
}

fn compare(setup: Setup, steps: [Step]) {
  options = Options {
    max_notes: setup.limit,
    yielding: setup.yielding,
    resumes: setup.resumes,
    drag: if setup.bends { :bend(100, 150) } else { :slide(0) },
  }

  var keyboard = Keyboard.new(Layout.grid(2, 3, 84, row_step: 12, column_step: 12), options)
  var model = Model { setup }, listener = Listener {}
  for step in steps {
    changes = play(edit keyboard, step)
    listener.hear(changes, setup.limit)
    model.play(step)
    expect started(changes) == model.started
    expect ended(changes).sorted_by(end => end.0) == model.ended.sorted_by(end => end.0)
    expect listener.notes == model.heard()
    for pad in 0..6 { expect listener.pads[pad] == model.look(pad) }

    // A program that asks the keyboard learns the same as one that listens.
    expect keyboard.notes()
        .map(note => Heard { pitch: note.pitch, velocity: note.velocity, bend: note.bend })
      == listener.notes
    expect keyboard.highlights == listener.pads[..]
    expect keyboard.is_sustain_down() == model.sustain
    expect keyboard.is_sostenuto_down() == model.sostenuto
    expect keyboard.latch() == model.latch and keyboard.octave == model.shift
  }

  // Lifting everything, one input at a time, has to leave silence.
  endings: List<Step> = List.filled_by(4, finger => Step.up(finger))
    + List.filled_by(6, pad => Step.key_up(pad))
    + [Step.sustain(false), Step.sostenuto(false), Step.latch(:off)]
  for step in endings { listener.hear(play(edit keyboard, step), setup.limit) }
  expect listener == Listener {}
}

test "a short session sounds and looks as the model says" (setup: Setup, steps: List<Step>) {
  compare(setup, steps)
}

// Generated lists are short, and release everything too often to fill the voices.
fn random_step(edit rng: random.Rng) -> Step {
  finger = Finger(rng.below(4))
  place = Place(rng.below(7))
  match rng.below(100) {
    0..=19 => :down(finger, place, Velocity(98 + rng.below(4)))
    20..=37 => :move(finger, place)
    38..=57 => :up(finger)
    58..=60 => :cancel(finger)
    61..=66 => :key_down(place % 6)
    67..=82 => :key_up(place % 6)
    83..=86 => :sustain(finger < 2)
    87..=90 => :sostenuto(finger < 2)
    91..=93 => :latch(Latch.all[place % 3])
    94..=98 => :octave(place % 3 - 1)
    else => :release_all
  }
}

test "a long session sounds and looks as the model says" (setup: Setup, seed: Int) {
  var rng = random.new(seed)
  compare(setup, List.filled_by(300, _ => random_step(edit rng)))
}
