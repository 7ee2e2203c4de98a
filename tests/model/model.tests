// A slow model of a keyboard, written from README.md and NOTES.md. It must share no code with the
// package, from which it only takes the names of the inputs' and answers' cases.

import touchkeys { Ending, Highlight, Latch }
import ./boards { Board, Spot, cells_per_key }
import ./listener { Heard }
import ./steps { Finger, Hand, Letter, Setup, Step }

pub type Who = finger(Finger) | letter(Letter)

// A finger or a computer key that's down.
pub data Press {
  who: Who,
  key: Int?,
  // It has none while it's off the keys, or on one that's out of range.
  pitch: Int?,
  velocity: Int,
  // The column where its note is in tune, if moving can bend it.
  in_tune_at: Int?,
  bend: Int = 0,
}

pub data Voice {
  pitch: Int,
  velocity: Int,
  is_latched: Bool = false,
  is_players: Bool = false,
  parts: List<Int> = [],
}

// What can keep a note, in the order that they give way, and how it makes a key that's up look.
table Keeper | look: Highlight {
  pedal      | :sustained
  part       | :guided
  latch      | :latched
  press      | :held_elsewhere
}

pub data Model {
  setup: Setup,
  board: Board,
  presses: List<Press> = [],
  voices: List<Voice> = [],
  sustain: Bool = false,
  sostenuto: Bool = false,
  caught: List<Int> = [],
  latch: Latch = :off,
  shift: Int = 0,
  // The notes that the latest step started and ended.
  started: List<Int> = [],
  ended: List<(Int, Ending)> = [],
}

fn Model.pitch_at(self, key: Int?) -> Int? {
  pitch = @board.pitches[try key] + 12 * @shift
  if pitch <= 127 { pitch } else { none }
}

fn Model.is_pressed(self, pitch: Int) -> Bool { @presses.any(press => press.pitch == pitch) }

fn Model.sounds(self, pitch: Int) -> Bool { @voices.any(voice => voice.pitch == pitch) }

// Returns a note's strongest keeper, or none if it should end.
fn Model.find_keeper(self, voice: Voice) -> Keeper? {
  if @is_pressed(voice.pitch) { return :press }
  if voice.is_latched { return :latch }
  if not voice.parts.is_empty() { return :part }
  is_pedalled = @sustain or (@sostenuto and @caught.has(voice.pitch))
  if voice.is_players and is_pedalled { :pedal } else { none }
}

fn Model.keeper(self, voice: Voice) -> Keeper {
  @find_keeper(voice) else panic("the notes that nothing keeps have been dropped")
}

fn Model.end(edit self, pitch: Int, why: Ending) {
  @voices.retain(voice => voice.pitch != pitch)
  @ended.push((pitch, why))
}

// A note is the player's just if it would sound without its parts.
fn Model.mark_players_notes(edit self) {
  @voices = @voices.map(voice => {
    Voice { ..voice, is_players: @find_keeper(Voice { ..voice, parts: [] }) is not none }
  })
}

fn Model.drop_unkept(edit self) {
  for voice in @voices.filter(each => @find_keeper(each) is none) { @end(voice.pitch, :released) }
}

fn Model.sound(edit self, voice: Voice) {
  if @voices.size == @setup.limit {
    queue = match @setup.yielding {
      :oldest => copy @voices
      :newest => @voices.reversed()
      :lowest => @voices.sorted_by(each => each.pitch)
      :highest => @voices.sorted_by(each => -each.pitch)
      :quietest => @voices.sorted_by(each => each.velocity)
    }

    line = Keeper.all.flat_map(keeper => queue.filter(each => @keeper(each) == keeper))
    is_bass_first = @voices.all(each => each.pitch >= line[0].pitch)
    is_next_fair = line.get(1) is some(next) and @keeper(next) == @keeper(line[0])
    loser = if @setup.spares_bass and is_bass_first and is_next_fair { line[1] } else { line[0] }
    @end(loser.pitch, :yielded)
  }

  @voices.push(voice)
  @started.push(voice.pitch)
}

fn Model.settle(edit self) {
  @drop_unkept()
  if not @setup.resumes { return }
  for press in @presses.reversed() {
    pitch = press.pitch else continue
    has_room = @voices.count(voice => @keeper(voice) == :press) < @setup.limit
    if has_room and not @sounds(pitch) { @sound(Voice { pitch, velocity: press.velocity }) }
  }
}

fn Model.land(edit self, who: Who, key: Int?, velocity: Int, in_tune_at: Int? = none) {
  found = @pitch_at(key)
  is_shared = found is some(own) and @is_pressed(own)
  if found is not none and @latch == :chord and @presses.all(press => press.pitch is none) {
    for edit voice in @voices { voice.is_latched = false }
  }

  @presses.retain(press => press.who != who)
  @presses.push(Press { who, key, pitch: found, velocity, in_tune_at })
  first_end = @ended.size
  @drop_unkept()
  pitch = found else return

  is_latched = @voices.any(voice => voice.pitch == pitch and voice.is_latched)
  if @sounds(pitch) and (is_shared or (is_latched and @latch == :toggle)) { return }
  @strike(pitch, velocity)

  // A note that's struck again ends before those that are released.
  @ended[first_end..].sort_by(end => end.1 != :restruck)
}

fn Model.strike(edit self, pitch: Int, velocity: Int) {
  voice = @voices.first_where(each => each.pitch == pitch) else Voice { pitch, velocity }
  if @sounds(pitch) { @end(pitch, :restruck) }
  @sound(Voice { ..voice, velocity })
}

fn Model.play_part(edit self, part: Int, pitch: Int, velocity: Int) {
  protected = @voices.filter(voice => @keeper(voice) is :press | :latch)
  if protected.size < @setup.limit and protected.all(voice => voice.pitch != pitch) {
    @strike(pitch, velocity)
  }

  for edit voice in @voices {
    if voice.pitch == pitch { voice.parts.push(part) }
  }
}

fn Model.leave(edit self, who: Who, latches: Bool) {
  at = @presses.find_where(press => press.who == who) else return
  pitch = @presses.remove(at).pitch else return
  toggles = @latch == :toggle and not @is_pressed(pitch)
  for edit voice in @voices {
    if voice.pitch != pitch or not latches { continue }
    if toggles { voice.is_latched = not voice.is_latched }
    if @latch == :chord { voice.is_latched = true }
  }
}

fn Model.move(edit self, who: Who, spot: Spot) {
  at = @presses.find_where(press => press.who == who) else return
  Press { key, velocity, in_tune_at, .. } = @presses[at]
  bends = @setup.style.drag is :bend(_, _)
  stays = key is some(own) and (bends or @board.is_near(own, spot, @setup.leeway.cells))
  if not stays {
    @land(who, @board.key_at(spot), velocity, if bends { spot.x } else { none })
  } else if in_tune_at is some(x) {
    @presses[at].bend = @bend_for(F64(spot.x - x))
  }
}

fn Model.bend_for(self, cells: F64) -> Int {
  cents = match @setup.style.drag {
    :slide(vibrato) => cells / F64(cells_per_key / 2) * F64(vibrato)
    :bend(cents_per_key, _) => {
      leeway = @setup.leeway.cells
      var caught_up = 0.0
      while caught_up <= leeway { caught_up += F64(cells_per_key) }
      if 2.0 * leeway < caught_up { caught_up = 2.0 * leeway }
      counted = if leeway < cells.abs() < caught_up {
        caught_up * (cells.abs() - leeway) / (caught_up - leeway)
      } else if cells.abs() <= leeway {
        0.0
      } else {
        cells.abs()
      }

      counted.copysign(cells) / F64(cells_per_key) * F64(cents_per_key)
    }
  }

  @within_range(cents.round().to_int() else panic("a spot is never far away"))
}

fn Model.within_range(self, cents: Int) -> Int {
  match @setup.style.drag {
    :slide(range) | :bend(_, range) => cents.clamp(-range, range)
  }
}

pub fn Model.play(edit self, step: Step, hand: Hand) {
  @started = []
  @ended = []
  match step {
    :down(finger, _, velocity) => {
      @leave(:finger(finger), latches: false)
      @settle()
      @land(:finger(finger), @board.key_at(hand[finger]), velocity, hand[finger].x)
    }
    :move(finger, _) => @move(:finger(finger), hand[finger])
    :up(finger) => @leave(:finger(finger), latches: true)
    :cancel(finger) => @leave(:finger(finger), latches: false)
    :key_down(letter, velocity) => if @presses.all(press => press.who != :letter(letter)) {
      @land(:letter(letter), @board.letters[letter].1, velocity)
    }
    :key_up(letter) => @leave(:letter(letter), latches: true)
    :sustain(is_down) => @sustain = is_down
    :sostenuto(is_down) => {
      if not @sostenuto { @caught = @presses.filter_map(press => press.pitch) }
      @sostenuto = is_down
    }
    :latch(latch) => {
      @latch = latch
      for edit voice in @voices {
        if latch == :off { voice.is_latched = false }
      }
    }
    :octave(shift) => @shift = shift
    :release_all => {
      @presses = []
      @sustain = false
      @sostenuto = false
      @voices = @voices.map(voice => Voice { ..voice, is_latched: false, parts: [] })
    }
    :start_part_note(part, tone, velocity) => @play_part(part, tone.pitch(@board), velocity)
    :stop_part_note(part, tone) => for edit voice in @voices {
      if voice.pitch == tone.pitch(@board) { voice.parts.retain(each => each != part) }
    }
    :stop_part(part) => for edit voice in @voices { voice.parts.retain(each => each != part) }
  }

  @settle()
  @mark_players_notes()
}

pub fn Model.heard(self) -> List<Heard> {
  @voices.map(voice => {
    bend = @presses.filter(press => press.pitch == voice.pitch).sum(press => press.bend)
    Heard { pitch: voice.pitch, velocity: voice.velocity, bend: @within_range(bend) }
  })
}

pub fn Model.look(self, key: Int) -> Highlight {
  here = @presses.filter(press => press.key == key and press.pitch is not none)
  heard = @voices.filter(each => here.any(press => press.pitch == each.pitch))
  if heard.any(each => not each.parts.is_empty()) { return :matched }
  if not heard.is_empty() { return :pressed }
  if not here.is_empty() { return :silenced }
  voice = @voices.first_where(each => each.pitch == @pitch_at(key)) else return :off
  @keeper(voice).look
}
