// Plays a short performance on a piano with three voices, and then a lesson. After each input it
// prints what a synthesizer would be told, and draws the keys.

import touchkeys { Changes, Highlight, Keyboard, Layout, NoteEvent, Options, Point, pitch_name }

const screen_width = 80
const screen_height = 5

// A real program would start, bend or stop a sound here.
fn describe(event: NoteEvent) -> Text {
  match event {
    :start(pitch, velocity) => "start {pitch_name(pitch)} at velocity {velocity}"
    :bend(pitch, cents) => "bend {pitch_name(pitch)} by {cents} cents"
    :end(pitch, why) => "end {pitch_name(pitch)} ({why.name})"
  }
}

table shade(highlight: Highlight, is_black: Bool) -> Str {
  :off            | true  => "#"
  :off            | false => " "
  :pressed        | _     => "o"
  :silenced       | _     => "x"
  :held_elsewhere | _     => "."
  :latched        | _     => "="
  :sustained      | _     => "~"
  :guided         | _     => "?"
  :matched        | _     => "*"
}

// Draws each character as the key that's under it, with a line at a white key's left edge.
fn draw(keyboard: Keyboard) {
  for row in 0..screen_height {
    var line = "  "
    for column in 0..screen_width {
      x = (F64(column) + 0.5) / F64(screen_width)
      y = (F64(row) + 0.5) / F64(screen_height)
      index = keyboard.layout.key_at(Point { x, y }) else panic("this piano has no gaps")
      key = keyboard.layout.keys[index]
      is_edge = not key.is_black() and (x - key.bounds.left) * F64(screen_width) < 1.0
      line.add(if is_edge { "|" } else { shade(keyboard.highlights[index], key.is_black()) })
    }

    Console.print("{line}|")
  }
}

fn show(title: Str, changes: Changes, keyboard: Keyboard) {
  Console.print(title)
  for event in changes.notes { Console.print("  -> {describe(event)}") }
  if not changes.highlights.is_empty() { draw(keyboard) }
  Console.print("")
}

// A real program would divide a pointer's position by the size of the keyboard on its screen.
fn at_pixel(x: F64, y: F64) -> Point { Point { x: x / 800.0, y: y / 200.0 } }

fn perform() {
  options = Options { max_notes: 3, drag: :slide(vibrato: 30) }
  var piano = Keyboard.new(Layout.piano(60, 72), options)

  Console.print("o pressed   ~ sustained   = latched   . held on another key\n")
  show("A finger lands on C.", piano.touch_down(1, at_pixel(85.0, 170.0)), piano)
  show("It wobbles just over the edge.", piano.touch_move(1, at_pixel(110.0, 172.0)), piano)
  show("It slides on to D.", piano.touch_move(1, at_pixel(150.0, 172.0)), piano)
  show("The sustain pedal goes down.", piano.set_sustain(true), piano)
  show("The computer's F key goes down.", piano.key_down("KeyF"), piano)
  show("It comes up, and the pedal keeps the note.", piano.key_up("KeyF"), piano)
  show("A second finger lands on A.", piano.touch_down(2, at_pixel(550.0, 170.0)), piano)
  show("A third needs the pedal's voice.", piano.touch_down(3, at_pixel(750.0, 170.0)), piano)
  show("The pedal comes up.", piano.set_sustain(false), piano)
  show("The latch goes on.", piano.set_latch(:chord), piano)
  show("The second finger lifts.", piano.touch_up(2), piano)
  show("The octave shifts up.", piano.set_octave(1), piano)
  show("The window loses the focus.", piano.release_all(), piano)
}

// The lesson plays E and then D over a bass note, and the pupil follows.
fn teach() {
  tune = 1
  bass = 2
  var piano = Keyboard.new(Layout.piano(60, 72))

  Console.print("? guided by the lesson   * matched by the pupil\n")
  show("A lesson starts a bass note, below the keys.", piano.start_part_note(bass, 48, 60), piano)
  show("Its tune begins on E.", piano.start_part_note(tune, 64, 80), piano)
  show("The pupil finds it.", piano.touch_down(1, at_pixel(250.0, 170.0)), piano)
  show("The tune leaves E, which the pupil still holds.", piano.stop_part_note(tune, 64), piano)
  show("It goes on to D.", piano.start_part_note(tune, 62, 80), piano)
  show("The pupil slides after it.", piano.touch_move(1, at_pixel(150.0, 170.0)), piano)
  show("The pupil lifts early.", piano.touch_up(1), piano)
  show("The tune stops.", piano.stop_part(tune), piano)
  show("So does the bass.", piano.stop_part(bass), piano)
}

fn main() {
  perform()
  teach()
}
