# touchkeys
Touchkeys is a Stet package for programs that have an on-screen piano or grid of pads, such as music lessons and synthesizers. You give it each input from a finger, a computer key or a pedal, and it returns the notes to start, bend and end, and the keys to highlight. Your program can play along too, as a lesson does. The sound and the drawing are yours.

## A first program
Create a project with `stet new player tool empty`. Inside it, run `stet add DIR music/touchkeys`, where DIR is this folder, and put this in src/main.stet:

```stet
import music/touchkeys { Changes, Keyboard, Layout, Octave, Options, Point, pitch_name }

fn play(changes: Changes) {
  for event in changes.notes {
    match event {
      :start(pitch, velocity) => Console.print("start {pitch_name(pitch)} at {velocity}")
      :bend(pitch, cents) => Console.print("bend {pitch_name(pitch)} by {cents} cents")
      :end(pitch, _) => Console.print("end {pitch_name(pitch)}")
    }
  }

  for change in changes.highlights { Console.print("key {change.key} is {change.highlight}") }
}

fn main() {
  var piano = Keyboard.new(Layout.piano(60, 72), Options { max_notes: 8 })
  play(piano.touch_down(1, Point { x: 0.06, y: 0.8 }))  // Finger 1 starts C4,
  play(piano.touch_move(1, Point { x: 0.19, y: 0.8 }))  // and slides to D4.
  if Octave.of(piano.octave + 1) is some(higher) { play(piano.set_octave(higher)) }
  play(piano.key_down("KeyA"))  // This starts C5.
  play(piano.touch_up(1))  // D4 ends, though its key now plays D5.
  play(piano.release_all())  // Do this whenever the window loses the focus.
}
```

`stet run src/main.stet` prints:

```text
start C4 at 100
key 0 is pressed
end C4
start D4 at 100
key 0 is off
key 2 is pressed
start C5 at 100
key 0 is pressed
end D4
key 2 is off
end C5
key 0 is off
```

Pitches are MIDI's, so middle C is 60, and keys are numbered from 0. Points are fractions of the keyboard's width and height, from its top left corner: divide a pointer's position by the keyboard's size, and resizing needs nothing more.

In this folder, `stet run demo/main.stet` plays a longer performance and a short lesson, and draws the keys as it goes.

## Layouts
- `Layout.piano(lowest, highest)` has a key for each pitch. The computer's A S D F… play its white keys from a C, and W E T Y U… its black ones.
- `Layout.grid(rows, columns, first, row_step: 5, column_step: 1)` has pads that rise from the bottom left, by those numbers of semitones. The computer's four rows play its bottom left corner.
- `layout.set_letters(map)` chooses other computer keys. The usual codes are those of a browser's `KeyboardEvent.code`.

To draw one, go through `keyboard.layout.keys` and fill each key's `bounds`, with those that say `is_black()` last. For the key at position `i`, `keyboard.highlights[i]` is `:off`, `:pressed`, `:sustained`, `:latched`, `:held_elsewhere`, `:silenced` (it's down, but its note gave way), or with [parts](#parts) `:guided` or `:matched`. `keyboard.pitch_of(i)` is what it plays now, or none if the octave shift has taken it outside MIDI's range, where it's silent.

## Inputs
Each of these returns `Changes`. Play all of its notes, in order.

A velocity is from 1 to 127. Passing 0 panics, as any number outside its range does, so where MIDI ends a note with a velocity of 0, call the matching lift or stop instead.

| Call | When |
|-|-|
| `touch_down(finger, point, velocity: 100)`, `touch_move(finger, point)`, `touch_up(finger)` | A finger, a pen or the mouse lands, moves or lifts. `finger` is any Int that tells it from the others. |
| `touch_cancel(finger)` | The system takes a touch away. It latches nothing. |
| `key_down(code, velocity: 100)`, `key_up(code)` | A computer key goes down or up. Repeats and other codes are ignored. |
| `set_sustain(is_down)` | The pedal that keeps every note moves. |
| `set_sostenuto(is_down)` | The pedal that keeps just the notes held as it went down moves. |
| `set_latch(latch)` | With `:toggle`, one tap turns a note on and the next turns it off. With `:chord`, a chord stays until the next begins, with a note that's played while none is held. `:off` lets them go. |
| `set_octave(octave)` | New notes shift by -10 to 10 octaves. Those that are sounding keep their pitches. |
| `start_part_note(part, pitch, velocity: 100)`, `stop_part_note(part, pitch)`, `stop_part(part)` | Your program starts or stops a note of its own, or stops a whole [part](#parts). |
| `release_all()` | The window loses the focus, or you're about to replace the keyboard. Every note ends, every part stops, and the pedals lift. |

## Parts
To demonstrate a tune or accompany *the player*, which means the fingers and computer keys, play *parts*. Any Int names one, and has nothing to do with the fingers' numbers. This lesson uses `play` from above:

```stet
fn lesson() {
  tune = 1
  bass = 2
  var piano = Keyboard.new(Layout.piano(60, 72))
  play(piano.start_part_note(bass, 48, velocity: 60))  // C3 starts, though it has no key.
  play(piano.start_part_note(tune, 64))  // E4 starts, and its key is :guided.
  play(piano.touch_down(1, Point { x: 0.31, y: 0.8 }))  // The pupil strikes it, and it's :matched.
  play(piano.stop_part_note(tune, 64))  // It sounds on under the finger, :pressed.
  play(piano.start_part_note(tune, 62))  // D4 is :guided next.
  play(piano.touch_up(1))  // E4 ends.
  play(piano.stop_part(tune))  // D4 ends,
  play(piano.stop_part(bass))  // and so does C3.
}
```

- **Holding.** A part holds any number of exact pitches, which the octave shift doesn't move. A note is still a pitch, and lasts until nothing keeps it. One stop undoes any number of that part's starts, and `stop_part` ends its notes oldest first.
- **Sharing.** A part joins, unheard, a sounding note that the player holds or has latched. It strikes any other sounding note again, even its own. The player strikes a part's note again, unless the player already holds it or it's toggled on. Only fingers bend.
- **The pedals and the latch** keep only the player's notes. A note is the player's from when the player holds it until no finger, computer key, latch or pedal keeps it. Any other ends as soon as its last part stops it.
- **The limit** counts all notes together. A part's new note takes a voice only from a pedal or a part. If the player holds or has latched every voice, nothing changes, and the note doesn't start later. Every part loses a note that gives way, for good. If a part starts a silenced key's pitch, the player holds that note again.
- **Highlights.** A key that would look pressed is `:matched` if a part also holds a note that it's down for. A key that's up is `:guided` if a part holds the note that it would play now, and the player neither holds nor has latched it.

## Options
| Option | Default | Meaning |
|-|-|-|
| `max_notes` | `16` | How many notes may sound at once, from 1 to 128. The player's new note always sounds. Notes kept only by a pedal give way to it first, then parts' notes, then latched ones, and then held ones. A note ranks by its strongest keeper. |
| `yielding` | `:oldest` | Which of those goes: `:oldest`, `:newest`, `:lowest`, `:highest` or `:quietest`. |
| `spares_bass` | `false` | Whether `yielding` passes over [the bass](#the-bass), so that a pedalled run keeps its root. |
| `resumes` | `false` | Whether a note that gave way starts again when there's room, if the player still holds it. It may take a voice from a pedal, a part or the latch. It suits a synthesizer with one voice. |
| `drag` | `:slide(vibrato: 0)` | With `:slide`, a finger plays each key that it slides onto, and a wobble bends the note by up to `vibrato` cents. With `:bend(cents_per_key: 200, max_cents: 200)`, it keeps its first note and [bends](#bends) it by moving sideways. |
| `slack` | `0.2` | How far a finger may stray and still be wobbling, in key widths: beyond its key's edge for `:slide`, or from where it landed for `:bend`. Up and down, it's counted in a pad's height, or a quarter of a piano's. |

## The bass
The bass is the one lowest pitch that's sounding, whether it's the player's or a part's. Bends don't count, and nor does the note that's about to start. With `spares_bass`, the note that `yielding` would pick next gives way in its place.

The bass still gives way if the limit is 1, or if every other note ranks above it, as when only the pedal keeps it and fingers hold the rest. So a legato run needs three voices to leave it ringing, and each other note that a part or the latch keeps needs one more.

The bass is released and struck again as usual, and the option never decides whether a new note gets a voice.

## Bends
With `:bend`, a drag to either side, on a piano or a grid, goes by its distance in key widths from where the finger landed:
- Within the slack, the note stays in tune.
- Beyond it, the bend rises from nothing in a straight line, until it has caught up with the distance times `cents_per_key`. It catches up at twice the slack, or at the first whole number of keys that's more than the slack, whichever is nearer.
- From there on, it's the distance times `cents_per_key`.

The bend is rounded to a whole cent, and goes no further than `max_cents`. So with a slack of 0.75 and 200 cents a key, a drag of 0.875 keys bends by 100, and one of a whole key by 200. The closer a slack comes to the next whole key, the steeper that rise is.

Each note bends by itself, so to send bends over MIDI, give each note its own channel. A note may end while it's bent, and every note starts in tune, so reset the channel's bend at each `:start`.

## What's proved and what's tested
**In short,** it's proved that no note gets stuck or ends twice, that the limit is kept and a note of the lowest rank gives way, and that a finger plays the key that's under it. It's also proved that parts leave held and latched notes alone, and that the highlights show what's sounding. Where the keys are drawn, velocities, most of bending, the choice of note within a rank and the order of events are only tested.

The proofs hold for every layout, set of options and series of inputs, but only for calls that return. That nothing panics, other than a number outside its range, is only tested. Below, "held" means by a finger or a computer key. A note's *rank* comes from its strongest keeper, and rises from a pedal through a part and the latch to being held.

### Settings
A keyboard is proved to keep the layout and the options that it was given, and the other rules go by those.

The default options and the pitch names are only tested.

### Notes
In a session that ends with `release_all`, every note that starts ends exactly once, whatever the octave does. A note bends or ends only while it's sounding. It sounds only while a finger, a computer key, a pedal, the latch or a part keeps it, and a finger or a computer key that lifts holds nothing.

Another finger's lift, a pedal, the latch or an octave shift never ends a held note, and another press never strikes it again. So a note held by two fingers lasts until both lift, unless it gives way at the limit. A `:restruck` note sounds again, held by the player or the part that struck it.

Velocities, the order in which notes end, and when a note that isn't held is struck again are only tested. So is that an input starts no extra note, which a pedal would then keep.

### The limit
No more than `max_notes` ever sound. A note is `:yielded` only if every voice is in use afterward, and it's always of the lowest rank that's sounding. A press or a slide ends another finger's or computer key's note only if held notes then fill every voice.

With `spares_bass`, the bass gives way only if every other note outranks it, and whether a new note gets a voice is unchanged. A bass that's left to the sustain pedal rings through a run of any length above it. That's proved for two voices or more, when the player holds one note at a time, the latch is off and no part plays above the bass.

Which note `yielding` picks within a rank or in the bass's place is only tested. So are `resumes`, the bass under a run whose fingers overlap, and that leaving `spares_bass` off changes nothing.

### Fingers and computer keys
The key that's found at a point is the one that's seen there, if you draw the black keys last. Landing on it makes its pitch sound, if that's in range. So does a computer key in the layout's `letters`, whose repeats then do nothing until `key_up` or `release_all`.

A finger that stays within the slack of its key can only bend: no note starts or ends, and no highlight changes. That covers straying by less than the slack from anywhere on the key, and with `:bend`, every move once the finger has a key. After any other move, it plays the key that's under it, if there is one. Moving a finger that isn't down does nothing.

Where the keys are drawn, which are black, a grid's pitches, which key each computer key plays, and the key width that the slack is counted in are only tested.

### How far a drag bends
With `:bend` and any slack, a finger's bend is nothing within the slack. At a whole number of keys beyond it, up to a million, it's just that many times `cents_per_key`, as far as `max_cents`.

Measuring the distance and passing the bend on to the note are only tested. So are the bend between whole keys, that it never jumps or turns back, how fingers' bends add up, and vibrato.

### Pedals and the latch
None of the player's notes is `:released` while a pedal or the latch keeps it. The sustain pedal keeps them all, and the sostenuto pedal keeps just the pitches that were held as it went down. Neither keeps a note that only parts have played.

Only a lift latches a note, and only if it's sounding. With `:chord`, every such lift does, and with `:toggle`, the last lift from a note latches or unlatches it. A latched note sounds until it's toggled off, a new chord begins, the latch goes off, it gives way, or you call `release_all`.

### What parts do
Nothing that a part does ends, strikes again or bends a sounding note that's held or latched, or changes which keys are down or which notes are latched. A part's new note sounds, unless it needs a voice and every one is held or latched, and then no note changes.

The part holds its note, even if that's struck again, until it stops it, the note gives way, or you call `release_all`. After a stop, just the player's notes and those that a part still holds sound on. The others end as `:released`, and nothing starts or bends. A part's note is also the player's while it's held, and for as long as a pedal or the latch then keeps it without a break.

That parts make no difference to a session that plays none is only tested.

### Highlights
After every input, each key's highlight is the one for what's holding it and what's sounding. `Changes` names just the keys that look different, each with its new look. A note that isn't held lights nothing while it has no key.

## Checking the package
`stet prove --thorough` proves the claims. Most are on the methods in core/keyboard.stet, in terms that core/keyboard/terms.stet defines. Those about whole sessions are in proved.stet, and the choice of the note that gives way is in core/voices/limit.stet.

`stet test --thorough` runs the tests, which have examples of everything that's only tested. They also compare random sessions with a slow model (tests/model/). After every input, the two must agree on which notes start and end, why and in what order, and on the velocities, bends and highlights.

The model has its own pictures of a small grid and two small pianos. Its fingers go anywhere on and off the keys, with five slacks, vibrato and bends, while the pedals, the latch and the octave change. It tries limits of 1 to 4 notes, with the bass spared or not, and with or without three parts playing along. Drags are also tried on pianos and grids of any width, with any slack (tests/drags.tests).
