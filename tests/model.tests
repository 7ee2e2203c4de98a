// Plays random sessions on the package and on a slow model that shares no code with it. A listener
// knows only what the package has reported, as a synthesizer and a screen would.

import random
import touchkeys { Changes, Drag, Ending, Highlight, Keyboard, Latch, Options, Velocity, Yielding }
import ./boards { Board, Shape, Spot, cells_per_key }

type Letter = Int where 0 <= it < 6
type Finger = Int where 0 <= it < 4
type Part = Int where -1 <= it <= 1
type Shift = Int where -1 <= it <= 1
type Limit = Int where 1 <= it <= 4

// A slack ends halfway through a cell, so rounding can't decide which side of it a spot is on.
table Leeway | cells: F64 {
  exact      | 0.0
  tight      | 0.5
  usual      | 2.5
  wide       | 7.5
  over_a_key | 12.5
}

// These numbers make bends that need rounding, but never from exactly half a cent.
table Style   | drag: Drag {
  plain       | :slide(0)
  vibrato     | :slide(33)
  bending     | :bend(104, 150)
  upside_down | :bend(-68, 200)
}

data Setup {
  shape: Shape,
  limit: Limit,
  yielding: Yielding,
  spares_bass: Bool,
  resumes: Bool,
  style: Style,
  leeway: Leeway,
}

type Twentieths = Int where -2 <= it <= 21
type Cells = Int where -15 <= it <= 15

// Where a finger goes: to some part of the board, or a little way from where it last was.
type Aim = anywhere(Twentieths, Twentieths) | nearby(Cells, Cells)

// A part plays the pitch of a computer key in some octave, so it often meets the player.
data Tone { letter: Letter, shift: Shift }

fn Tone.pitch(self, board: Board) -> Int {
  min(board.pitches[board.letters[@letter].1] + 12 * @shift, 127)
}

type Step =
  | down(Finger, Aim, Velocity)
  | move(Finger, Aim)
  | up(Finger)
  | cancel(Finger)
  | key_down(Letter, Velocity)
  | key_up(Letter)
  | sustain(Bool)
  | sostenuto(Bool)
  | latch(Latch)
  | octave(Shift)
  | release_all
  | start_part_note(Part, Tone, Velocity)
  | stop_part_note(Part, Tone)
  | stop_part(Part)

// Where each finger is, whether or not it's down.
type Hand = [Spot; 4]

fn reach(edit hand: Hand, step: Step, board: Board) {
  (:down(finger, aim, _) | :move(finger, aim)) = step else return
  hand[finger] = match aim {
    :anywhere(x, y) => Spot { x: x * board.width() / 20, y: y * board.height() / 20 }
    :nearby(x, y) => Spot { x: hand[finger].x + x, y: hand[finger].y + y }
  }
}

fn play(edit keyboard: Keyboard, step: Step, hand: Hand, board: Board) -> Changes {
  match step {
    :down(finger, _, velocity) => keyboard.touch_down(finger, board.point(hand[finger]), velocity)
    :move(finger, _) => keyboard.touch_move(finger, board.point(hand[finger]))
    :up(finger) => keyboard.touch_up(finger)
    :cancel(finger) => keyboard.touch_cancel(finger)
    :key_down(letter, velocity) => keyboard.key_down(board.letters[letter].0, velocity)
    :key_up(letter) => keyboard.key_up(board.letters[letter].0)
    :sustain(is_down) => keyboard.set_sustain(is_down)
    :sostenuto(is_down) => keyboard.set_sostenuto(is_down)
    :latch(latch) => keyboard.set_latch(latch)
    :octave(shift) => keyboard.set_octave(shift)
    :release_all => keyboard.release_all()
    :start_part_note(part, tone, velocity) =>
      keyboard.start_part_note(part, tone.pitch(board), velocity)
    :stop_part_note(part, tone) => keyboard.stop_part_note(part, tone.pitch(board))
    :stop_part(part) => keyboard.stop_part(part)
  }
}

data Heard { pitch: Int, velocity: Int, bend: Int = 0 }
data Listener { notes: List<Heard> = [], keys: List<Highlight> }

fn Listener.hear(edit self, changes: Changes, limit: Int) {
  for event in changes.notes {
    match event {
      :start(pitch, velocity) => {
        expect not @notes.any(note => note.pitch == pitch) and @notes.size < limit
        @notes.push(Heard { pitch, velocity })
      }
      :bend(pitch, cents) => {
        expect @notes.any(note => note.pitch == pitch and note.bend != cents)
        for edit note in @notes {
          if note.pitch == pitch { note.bend = cents }
        }
      }
      :end(pitch, _) => {
        expect @notes.any(note => note.pitch == pitch)
        @notes.retain(note => note.pitch != pitch)
      }
    }
  }

  for change in changes.highlights {
    expect @keys[change.key] != change.highlight
    @keys[change.key] = change.highlight
  }
}

// A finger, or a computer key, whose number is 10 more than its letter's. Its pitch is -1 if it has
// none.
data Press {
  who: Int,
  key: Int?,
  pitch: Int,
  velocity: Int,
  // The column where its note is in tune, if moving can bend it.
  in_tune_at: Int?,
  bend: Int = 0,
}

data Voice {
  pitch: Int,
  velocity: Int,
  is_latched: Bool = false,
  is_players: Bool = false,
  parts: List<Int> = [],
}

data Model {
  setup: Setup,
  board: Board,
  presses: List<Press> = [],
  voices: List<Voice> = [],
  sustain: Bool = false,
  sostenuto: Bool = false,
  caught: List<Int> = [],
  latch: Latch = :off,
  shift: Int = 0,
  // The notes that the latest step started and ended.
  started: List<Int> = [],
  ended: List<(Int, Ending)> = [],
}

fn Model.pitch_at(self, key: Int?) -> Int {
  pitch = @board.pitches[key else return -1] + 12 * @shift
  if pitch <= 127 { pitch } else { -1 }
}

fn Model.fingers_on(self, pitch: Int) -> Int { @presses.count(press => press.pitch == pitch) }

fn Model.sounds(self, pitch: Int) -> Bool { @voices.any(voice => voice.pitch == pitch) }

fn Model.importance(self, voice: Voice) -> Int {
  if @fingers_on(voice.pitch) > 0 { return 4 }
  if voice.is_latched { return 3 }
  if not voice.parts.is_empty() { return 2 }
  if not voice.is_players { return 0 }
  if @sustain or (@sostenuto and @caught.has(voice.pitch)) { 1 } else { 0 }
}

fn Model.end(edit self, pitch: Int, why: Ending) {
  @voices.retain(voice => voice.pitch != pitch)
  @ended.push((pitch, why))
}

// A note is the player's just if it would sound without its parts.
fn Model.mark_players_notes(edit self) {
  @voices = @voices.map(voice => {
    Voice { ..voice, is_players: @importance(Voice { ..voice, parts: [] }) > 0 }
  })
}

fn Model.drop_unkept(edit self) {
  for voice in @voices.filter(each => @importance(each) == 0) { @end(voice.pitch, :released) }
}

fn Model.sound(edit self, voice: Voice) {
  if @voices.size == @setup.limit {
    queue = match @setup.yielding {
      :oldest => copy @voices
      :newest => @voices.reversed()
      :lowest => @voices.sorted_by(each => each.pitch)
      :highest => @voices.sorted_by(each => -each.pitch)
      :quietest => @voices.sorted_by(each => each.velocity)
    }

    line = queue.sorted_by(each => @importance(each))
    is_bass_first = @voices.all(each => each.pitch >= line[0].pitch)
    is_next_fair = line.get(1) is some(next) and @importance(next) == @importance(line[0])
    loser = if @setup.spares_bass and is_bass_first and is_next_fair { line[1] } else { line[0] }
    @end(loser.pitch, :yielded)
  }

  @voices.push(voice)
  @started.push(voice.pitch)
}

fn Model.settle(edit self) {
  @drop_unkept()
  if not @setup.resumes { return }
  for press in @presses.reversed() {
    has_room = @voices.count(voice => @importance(voice) == 4) < @setup.limit
    if press.pitch >= 0 and not @sounds(press.pitch) and has_room {
      @sound(Voice { pitch: press.pitch, velocity: press.velocity })
    }
  }
}

fn Model.land(edit self, who: Int, key: Int?, velocity: Int, in_tune_at: Int? = none) {
  pitch = @pitch_at(key)
  is_shared = @fingers_on(pitch) > 0
  if pitch >= 0 and @latch == :chord and @presses.all(press => press.pitch < 0) {
    for edit voice in @voices { voice.is_latched = false }
  }

  @presses.retain(press => press.who != who)
  @presses.push(Press { who, key, pitch, velocity, in_tune_at })
  first_end = @ended.size
  @drop_unkept()
  if pitch < 0 { return }

  is_latched = @voices.any(voice => voice.pitch == pitch and voice.is_latched)
  if @sounds(pitch) and (is_shared or (is_latched and @latch == :toggle)) { return }
  @strike(pitch, velocity)

  // A note that's struck again ends before those that are released.
  @ended[first_end..].sort_by(end => end.1 != :restruck)
}

fn Model.strike(edit self, pitch: Int, velocity: Int) {
  voice = @voices.first_where(each => each.pitch == pitch) else Voice { pitch, velocity }
  if @sounds(pitch) { @end(pitch, :restruck) }
  @sound(Voice { ..voice, velocity })
}

fn Model.play_part(edit self, part: Int, pitch: Int, velocity: Int) {
  protected = @voices.filter(voice => @importance(voice) > 2)
  if protected.size < @setup.limit and protected.all(voice => voice.pitch != pitch) {
    @strike(pitch, velocity)
  }

  for edit voice in @voices {
    if voice.pitch == pitch { voice.parts.push(part) }
  }
}

fn Model.leave(edit self, who: Int, latches: Bool) {
  pitch = @presses.first_where(press => press.who == who)?.pitch else return
  @presses.retain(press => press.who != who)
  toggles = @latch == :toggle and @fingers_on(pitch) == 0
  for edit voice in @voices {
    if voice.pitch != pitch or not latches { continue }
    if toggles { voice.is_latched = not voice.is_latched }
    if @latch == :chord { voice.is_latched = true }
  }
}

fn Model.move(edit self, who: Int, spot: Spot) {
  at = @presses.find_where(press => press.who == who) else return
  Press { key, velocity, in_tune_at, .. } = @presses[at]
  bends = @setup.style.drag is :bend(_, _)
  stays = key is some(own) and (bends or @board.is_near(own, spot, @setup.leeway.cells))
  if not stays {
    @land(who, @board.key_at(spot), velocity, if bends { spot.x } else { none })
  } else if in_tune_at is some(x) {
    @presses[at].bend = @bend_for(F64(spot.x - x))
  }
}

fn Model.bend_for(self, cells: F64) -> Int {
  cents = match @setup.style.drag {
    :slide(vibrato) => cells / F64(cells_per_key / 2) * F64(vibrato)
    :bend(cents_per_key, _) => {
      leeway = @setup.leeway.cells
      var caught_up = 0.0
      while caught_up <= leeway { caught_up += F64(cells_per_key) }
      if 2.0 * leeway < caught_up { caught_up = 2.0 * leeway }
      counted = if leeway < cells.abs() < caught_up {
        caught_up * (cells.abs() - leeway) / (caught_up - leeway)
      } else if cells.abs() <= leeway {
        0.0
      } else {
        cells.abs()
      }

      counted.copysign(cells) / F64(cells_per_key) * F64(cents_per_key)
    }
  }

  @within_range(cents.round().to_int() else panic("a spot is never far away"))
}

fn Model.within_range(self, cents: Int) -> Int {
  match @setup.style.drag {
    :slide(range) | :bend(_, range) => cents.clamp(-range, range)
  }
}

fn Model.play(edit self, step: Step, hand: Hand) {
  @started = []
  @ended = []
  match step {
    :down(finger, _, velocity) => {
      @leave(finger, latches: false)
      @settle()
      @land(finger, @board.key_at(hand[finger]), velocity, hand[finger].x)
    }
    :move(finger, _) => @move(finger, hand[finger])
    :up(finger) => @leave(finger, latches: true)
    :cancel(finger) => @leave(finger, latches: false)
    :key_down(letter, velocity) => if @presses.all(press => press.who != 10 + letter) {
      @land(10 + letter, @board.letters[letter].1, velocity)
    }
    :key_up(letter) => @leave(10 + letter, latches: true)
    :sustain(is_down) => @sustain = is_down
    :sostenuto(is_down) => {
      if not @sostenuto { @caught = @presses.map(press => press.pitch) }
      @sostenuto = is_down
    }
    :latch(latch) => {
      @latch = latch
      for edit voice in @voices {
        if latch == :off { voice.is_latched = false }
      }
    }
    :octave(shift) => @shift = shift
    :release_all => {
      @presses = []
      @sustain = false
      @sostenuto = false
      @voices = @voices.map(voice => Voice { ..voice, is_latched: false, parts: [] })
    }
    :start_part_note(part, tone, velocity) => @play_part(part, tone.pitch(@board), velocity)
    :stop_part_note(part, tone) => for edit voice in @voices {
      if voice.pitch == tone.pitch(@board) { voice.parts.retain(each => each != part) }
    }
    :stop_part(part) => for edit voice in @voices { voice.parts.retain(each => each != part) }
  }

  @settle()
  @mark_players_notes()
}

fn Model.heard(self) -> List<Heard> {
  @voices.map(voice => {
    bend = @presses.filter(press => press.pitch == voice.pitch).sum(press => press.bend)
    Heard { pitch: voice.pitch, velocity: voice.velocity, bend: @within_range(bend) }
  })
}

fn Model.look(self, key: Int) -> Highlight {
  here = @presses.filter(press => press.key == key and press.pitch >= 0)
  heard = @voices.filter(each => here.any(press => press.pitch == each.pitch))
  if heard.any(each => not each.parts.is_empty()) { return :matched }
  if not heard.is_empty() { return :pressed }
  if not here.is_empty() { return :silenced }
  voice = @voices.first_where(each => each.pitch == @pitch_at(key)) else return :off
  [Highlight.off, :sustained, :guided, :latched, :held_elsewhere][@importance(voice)]
}

fn started(changes: Changes) -> List<Int> {
  changes.notes.filter_map(event => if event is :start(pitch, _) { Int(pitch) } else { none })
}

fn ended(changes: Changes) -> List<(Int, Ending)> {
  changes.notes.filter_map(event => if event is :end(pitch, why) {
    (Int(pitch), why)
  } else {
    none
  })
}

fn compare(setup: Setup, steps: [Step]) {
  options = Options {
    max_notes: setup.limit,
    yielding: setup.yielding,
    spares_bass: setup.spares_bass,
    resumes: setup.resumes,
    drag: setup.style.drag,
    slack: setup.leeway.cells / F64(cells_per_key),
  }

  board = setup.shape.board()
  silence = Listener { keys: board.pitches.map(_ => Highlight.off) }
  var keyboard = Keyboard.new(setup.shape.layout(), options)
  var model = Model { setup, board }, listener = copy silence, hand = [Spot { x: 15, y: 10 }; 4]
  for step in steps {
    reach(edit hand, step, board)
    changes = play(edit keyboard, step, hand, board)
    listener.hear(changes, setup.limit)
    model.play(step, hand)
    expect started(changes) == model.started
    expect ended(changes) == model.ended
    expect listener.notes == model.heard()
    for key, highlight in listener.keys { expect highlight == model.look(key) }

    // A program that asks the keyboard learns the same as one that listens.
    expect keyboard.notes()
        .map(note => Heard { pitch: note.pitch, velocity: note.velocity, bend: note.bend })
      == listener.notes
    expect keyboard.highlights == listener.keys
    expect keyboard.is_sustain_down() == model.sustain
    expect keyboard.is_sostenuto_down() == model.sostenuto
    expect keyboard.latch() == model.latch and keyboard.octave == model.shift
  }

  // Lifting everything, one input at a time, has to leave silence.
  endings: List<Step> = List.filled_by(4, finger => Step.up(finger))
    + List.filled_by(6, letter => Step.key_up(letter))
    + List.filled_by(3, part => Step.stop_part(part - 1))
    + [Step.sustain(false), Step.sostenuto(false), Step.latch(:off)]
  for step in endings {
    listener.hear(play(edit keyboard, step, hand, board), setup.limit)
  }

  expect listener == silence
}

test "a short session sounds and looks as the model says" (setup: Setup, steps: List<Step>) {
  compare(setup, steps)
}

fn random_aim(edit rng: random.Rng) -> Aim {
  match rng.below(4) {
    0 | 1 => :anywhere(rng.below(24) - 2, rng.below(24) - 2)
    2 => :nearby(rng.below(7) - 3, rng.below(7) - 3)
    else => :nearby(rng.below(31) - 15, rng.below(31) - 15)
  }
}

// Generated lists are short, and release everything too often to fill the voices.
fn random_step(edit rng: random.Rng) -> Step {
  finger = Finger(rng.below(4))
  letter = Letter(rng.below(6))
  velocity = Velocity(98 + rng.below(4))
  match rng.below(120) {
    0..=19 => :down(finger, random_aim(edit rng), velocity)
    20..=57 => :move(finger, random_aim(edit rng))
    58..=77 => :up(finger)
    78..=80 => :cancel(finger)
    81..=86 => :key_down(letter, velocity)
    87..=102 => :key_up(letter)
    103..=106 => :sustain(finger < 2)
    107..=110 => :sostenuto(finger < 2)
    111..=113 => :latch(Latch.all[letter % 3])
    114..=118 => :octave(letter % 3 - 1)
    else => :release_all
  }
}

test "a long session sounds and looks as the model says" (setup: Setup, seed: Int) {
  var rng = random.new(seed)
  compare(setup, List.filled_by(300, _ => random_step(edit rng)))
}

fn random_part_step(edit rng: random.Rng) -> Step {
  part = Part(rng.below(3) - 1)
  tone = Tone { letter: rng.below(6), shift: if rng.below(2) == 0 { 0 } else { rng.below(3) - 1 } }
  match rng.below(6) {
    0..=2 => :start_part_note(part, tone, 98 + rng.below(4))
    3 | 4 => :stop_part_note(part, tone)
    else => :stop_part(part)
  }
}

test "a long lesson sounds and looks as the model says" (setup: Setup, seed: Int) {
  var rng = random.new(seed)
  steps = List.filled_by(400, _ => {
    if rng.below(3) == 0 { random_part_step(edit rng) } else { random_step(edit rng) }
  })

  compare(setup, steps)
}
