# touchkeys
A Stet package that turns fingers, computer keys and pedals into notes on an on-screen piano or grid. You give it each input, and it returns the notes to start, bend and end, and the keys to highlight. Your program can play along too, as a lesson does. The sound and the drawing are yours.

Add it with `stet add DIR music/touchkeys`, where DIR is this folder.

```stet
import music/touchkeys { Changes, Keyboard, Layout, Octave, Options, Point, pitch_name }

fn play(changes: Changes) {
  for event in changes.notes {
    match event {
      :start(pitch, velocity) => Console.print("start {pitch_name(pitch)} at {velocity}")
      :bend(pitch, cents) => Console.print("bend {pitch_name(pitch)} by {cents} cents")
      :end(pitch, _) => Console.print("end {pitch_name(pitch)}")
    }
  }

  for change in changes.highlights { Console.print("key {change.key} is {change.highlight}") }
}

fn main() {
  var piano = Keyboard.new(Layout.piano(60, 72), Options { max_notes: 8 })
  play(piano.touch_down(1, Point { x: 0.06, y: 0.8 }))  // Finger 1 starts C4,
  play(piano.touch_move(1, Point { x: 0.19, y: 0.8 }))  // and slides to D4.
  if Octave.of(piano.octave + 1) is some(higher) { play(piano.set_octave(higher)) }
  play(piano.key_down("KeyA"))  // This starts C5.
  play(piano.touch_up(1))  // D4 ends, though its key now plays D5.
  play(piano.release_all())  // Do this whenever the window loses the focus.
}
```

Pitches and velocities are MIDI's, so middle C is 60. Points are fractions of the keyboard's width and height, from its top left corner: divide a pointer's position by the keyboard's size, and resizing needs nothing more.

`stet run demo/main.stet` plays a longer performance and a short lesson, and draws the keys as it goes.

## Layouts
- `Layout.piano(lowest, highest)` has a key for each pitch. The computer's A S D F… play its white keys from a C, and W E T Y U… its black ones.
- `Layout.grid(rows, columns, first, row_step: 5, column_step: 1)` has pads that rise from the bottom left, by those numbers of semitones. The computer's four rows play its bottom left corner.
- `layout.set_letters(map)` chooses other computer keys. The usual codes are those of a browser's `KeyboardEvent.code`.

To draw one, go through `keyboard.layout.keys` and fill each key's `bounds`, with those that say `is_black()` last. For the key at position `i`, `keyboard.highlights[i]` is `:off`, `:pressed`, `:sustained`, `:latched`, `:held_elsewhere`, `:silenced` (it's down, but its note gave way), or with [parts](#parts) `:guided` or `:matched`. `keyboard.pitch_of(i)` is what it plays now, or none if the octave shift has taken it outside MIDI's range, where it's silent.

## Inputs
Each of these returns `Changes`. Play all of its notes, in order.

| Call | When |
|-|-|
| `touch_down(finger, point, velocity: 100)`, `touch_move(finger, point)`, `touch_up(finger)` | A finger, a pen or the mouse lands, moves or lifts. `finger` is any Int that tells it from the others. |
| `touch_cancel(finger)` | The system takes a touch away. It latches nothing. |
| `key_down(code, velocity: 100)`, `key_up(code)` | A computer key goes down or up. Repeats and other codes are ignored. |
| `set_sustain(is_down)` | The pedal that keeps every note moves. |
| `set_sostenuto(is_down)` | The pedal that keeps just the notes held as it went down moves. |
| `set_latch(latch)` | With `:toggle`, one tap turns a note on and the next turns it off. With `:chord`, a chord stays until the next begins, with a note that's played while none is held. `:off` lets them go. |
| `set_octave(octave)` | New notes shift by -10 to 10 octaves. Those that are sounding keep their pitches. |
| `start_part_note(part, pitch, velocity: 100)`, `stop_part_note(part, pitch)`, `stop_part(part)` | Your program starts or stops a note of its own, or stops a whole [part](#parts). |
| `release_all()` | The window loses the focus, or you're about to replace the keyboard. Every note ends, every part stops, and the pedals lift. |

## Parts
To demonstrate a tune or accompany *the player*, which means the fingers and computer keys, play *parts*. Any Int names one, and has nothing to do with the fingers' numbers. This lesson uses `play` from above:

```stet
fn lesson() {
  tune = 1
  bass = 2
  var piano = Keyboard.new(Layout.piano(60, 72))
  play(piano.start_part_note(bass, 48, velocity: 60))  // C3 starts, though it has no key.
  play(piano.start_part_note(tune, 64))  // E4 starts, and its key is :guided.
  play(piano.touch_down(1, Point { x: 0.31, y: 0.8 }))  // The pupil strikes it, and it's :matched.
  play(piano.stop_part_note(tune, 64))  // It sounds on under the finger, :pressed.
  play(piano.start_part_note(tune, 62))  // D4 is :guided next.
  play(piano.touch_up(1))  // E4 ends.
  play(piano.stop_part(tune))  // D4 ends,
  play(piano.stop_part(bass))  // and so does C3.
}
```

- **Holding.** A part holds any number of exact pitches, which the octave shift doesn't move. A note is still a pitch, and lasts until nothing keeps it. One stop undoes any number of that part's starts, and `stop_part` ends its notes oldest first.
- **Sharing.** A part joins, unheard, a sounding note that the player holds or has latched. It strikes any other sounding note again, even its own. The player strikes a part's note again, unless the player already holds it or it's toggled on. Only fingers bend.
- **The pedals and the latch** keep only the player's notes. A note is the player's from when the player holds it until no finger, computer key, latch or pedal keeps it. Any other ends as soon as its last part stops it.
- **The limit** counts all notes together. A part's new note takes a voice only from a pedal or a part. If the player holds or has latched every voice, nothing changes, and the note doesn't start later. Every part loses a note that gives way, for good. If a part starts a silenced key's pitch, the player holds that note again.
- **Highlights.** A key that would look pressed is `:matched` if a part also holds a note that it's down for. A key that's up is `:guided` if a part holds the note that it would play now, and the player neither holds nor has latched it.

## Options
| Option | Default | Meaning |
|-|-|-|
| `max_notes` | `16` | How many notes may sound at once, from 1 to 128. The player's new note always sounds. Notes kept only by a pedal give way to it first, then parts' notes, then latched ones, and then held ones. A note ranks by its strongest keeper. |
| `yielding` | `:oldest` | Which of those goes: `:oldest`, `:newest`, `:lowest`, `:highest` or `:quietest`. |
| `spares_bass` | `false` | Whether `yielding` passes over the bass, so that the next note goes instead and a pedalled run keeps its root. The bass is the one lowest pitch that's sounding, the player's or a part's, not counting bends or the note that's about to start. It still gives way if every other note ranks above it, as when only the pedal keeps it and fingers hold the rest, or if the limit is 1. So a legato run needs three voices to leave it ringing, and each other note that a part or the latch keeps needs one more voice. It's released and struck again as usual, and the option never decides whether a new note gets a voice. |
| `resumes` | `false` | Whether a note that gave way starts again when there's room, if the player still holds it. It may take a voice from a pedal, a part or the latch. It suits a synthesizer with one voice. |
| `drag` | `:slide(vibrato: 0)` | With `:slide`, a finger plays each key that it slides onto, and a wobble bends the note by up to `vibrato` cents. With `:bend(cents_per_key: 200, max_cents: 200)`, it keeps its first note and [bends](#bends) it by moving sideways. |
| `slack` | `0.2` | How far a finger may stray and still be wobbling, in key widths: beyond its key's edge for `:slide`, or from where it landed for `:bend`. Up and down, it's counted in a pad's height, or a quarter of a piano's. |

## Bends
With `:bend`, a drag to either side, on a piano or a grid, goes by its distance in key widths from where the finger landed:
- Within the slack, the note stays in tune.
- Beyond it, the bend rises from nothing in a straight line, until it has caught up with the distance times `cents_per_key`. It catches up at twice the slack, or at the first whole number of keys that's more than the slack, whichever is nearer.
- From there on, it's the distance times `cents_per_key`.

The bend is rounded to a whole cent, and goes no further than `max_cents`. So with a slack of 0.75 and 200 cents a key, a drag of 0.875 keys bends by 100, and one of a whole key by 200. The closer a slack comes to the next whole key, the steeper that rise is.

Each note bends by itself, so to send bends over MIDI, give each note its own channel. A note may end while it's bent, and every note starts in tune, so reset the channel's bend at each `:start`.

## What's proved
These hold for every layout, set of options and series of inputs. Most of the claims are on the methods in core/keyboard.stet, and those about whole sessions are in proved.stet. Here "held" by itself means by a finger or a computer key. A note's *rank* comes from its strongest keeper: from lowest to highest, a pedal, a part, the latch, and a finger or a computer key.

**Settings**
- A keyboard has just the layout and the options that `Keyboard.new` was given, and no input changes them. The rules below go by those.

**Notes**
- In a session that ends with `release_all`, every note that starts ends exactly once, whatever the octave does. A note bends or ends only while it's sounding, and never more than `max_notes` sound.
- A note sounds only while a finger, a computer key, a pedal, the latch or a part keeps it. A finger or a computer key that lifts no longer holds anything.
- A held note isn't ended by another finger's lift, a pedal, the latch or an octave shift. So a note held by two fingers lasts until both lift, unless it gives way at the limit.
- A note is `:yielded` only if every voice is in use afterward. A `:restruck` note sounds again, held by the player or by the part that struck it.
- A note that another finger or computer key holds is never `:restruck`, even at the limit.
- A press or a slide ends another finger's or computer key's note only if held notes then fill every voice.
- The note that gives way is always of the lowest rank that's sounding.

**The bass,** with `spares_bass`
- The lowest pitch that's sounding gives way only if every other sounding note has a higher rank.
- The option never changes whether a new note gets a voice, and every other rule here still holds.
- A bass that the player has left to the sustain pedal rings through a run above it, however long. That's proved for two voices or more, when the player holds one note at a time, the latch is off, and no part plays above the bass.

**Fingers and computer keys**
- The key that's found at a point is the one that's seen there, if you draw each key's `bounds` with the black keys last.
- A finger that lands on a key makes that key's pitch sound, if it's in range. So does a computer key that's in the layout's `letters`, and its repeats do nothing until `key_up` or `release_all`.
- A finger that stays within the slack of its key can only bend: no note starts or ends, and no highlight changes. That's so wherever on the key it landed, if it strays by less than the slack. With `:bend`, it's so of every move once the finger has a key.
- After any other move, the finger plays the key that's under it, or nothing if there's none. Moving a finger that isn't down does nothing.
- With `:bend`, whatever the slack, a finger's bend is nothing within it. At a whole number of keys beyond it, up to a million, the bend is just that many times `cents_per_key`, as far as `max_cents`. Measuring the distance, and passing that bend on to the note, are only tested.

**Pedals and the latch**
- None of the player's notes is `:released` while a pedal or the latch keeps it. The sustain pedal keeps them all, and the sostenuto pedal keeps just the pitches that were held as it went down. Neither keeps a note that only parts have played.
- Only a lift latches a note, and only if the note is sounding. With `:chord`, every such lift does. With `:toggle`, the last finger or computer key to lift from a note latches it, or unlatches it if it was latched.
- A latched note sounds until it's toggled off, a new chord begins, the latch goes off, it gives way, or you call `release_all`.

**Parts**
- Nothing that a part does ends, strikes again or bends a sounding note that's held or latched. Nor does it change which keys are down or which notes are latched.
- A part's new note sounds, and the part holds it, unless it needs a voice and every one is held or latched. Then no note changes.
- A part's note sounds until that part stops it, it gives way, or you call `release_all`. Then the part no longer holds it, unless it starts it again. Striking a note again takes it from no part.
- After `stop_part_note` or `stop_part`, just the player's notes and those that a part still holds sound on. The others end as `:released`, however many are sounding, and no note starts or bends.
- A part's note is also the player's while it's held. It stays so for as long as a pedal or the latch then keeps it without a break.

**Highlights**
- After every input, each key's highlight is the one for what's holding it and what's sounding. `Changes` names just the keys that look different, each with its new look. A note that no finger or computer key holds lights nothing while it has no key.

The proofs are about calls that return. Passing a number outside its range panics, so keep velocities from 1 to 127: MIDI's 0 isn't allowed. That nothing else panics is only tested.

## What's only tested
- Where the keys are drawn, which are black, a grid's pitches, and the size of the key width that the slack is counted in.
- Which key each computer key plays, the default options, and the pitch names.
- How far a note bends between whole keys, that a steady drag's bend never jumps or turns back, how fingers' bends add up, vibrato, and velocities.
- That the bass rings through a run whose fingers overlap, and that leaving `spares_bass` off changes nothing.
- Which note `yielding` picks within a rank or in the bass's place, `resumes`, when a note that the player doesn't hold is struck again, and the order in which notes end.
- That an input starts no extra note, which a pedal would then keep.
- That parts make no difference to a session that plays none.

Each has examples. Random sessions are also compared with a slow model, after every input, on which notes start and end, why and in what order, on their velocities and bends, and on the highlights (tests/model/). The model finds keys in its own pictures of a small grid and two small pianos. Its fingers go anywhere on the keys, onto their edges and off them, with five slacks, vibrato and bends, while the pedals, the latch and the octave change, with limits of 1 to 4 notes, with the bass spared or not, and both with and without three parts playing along. Drags are also tried on pianos and grids of any width, with any slack (tests/drags.tests).
