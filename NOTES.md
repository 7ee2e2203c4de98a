# Notes
"The player" means fingers and computer keys. A "part" is played by the program.

## Open questions
None.

## Rules that must always hold
1. Every note that starts ends exactly once, even if the octave shifts while it's held.
2. No note is stuck: it sounds only while a finger, a computer key, a pedal, the latch or a part keeps it. One that isn't the player's ends as soon as its last part stops it.
3. A note held by two fingers lasts until both lift, unless it gives way at the limit. It can do so only when the player holds every sounding note and plays another.
4. No more notes sound at once than the developer allowed, counting the player's and the parts' together.
5. At the limit, notes kept only by a pedal give way first, then parts' notes, then latched ones, and then those that the player holds.
6. `spares_bass` only chooses which note gives way, and never whether a new or a resuming note gets a voice. Rule 5's ranks come first, so the bass goes just if every other sounding note outranks it. With at least two voices, it therefore rings through a pedalled run above it, however long, while the run leaves the pedal another note to give.
7. Nothing that a part does ends, strikes again or bends a note that's already sounding, and that the player holds or has latched.
8. A finger plays the key that's drawn under it, and a wobble never changes the note.
9. A bending drag doesn't bend within the slack. At a whole number of keys beyond any slack, it bends by just that many times the cents per key, as far as the bend range. As a finger moves steadily away, its bend never jumps or turns back.
10. The highlights show what's sounding.

## Other rules
### Fingers and computer keys
- Fingers and computer keys on one pitch share one note, even on different pads of a grid.
- A slide plays only the keys that its reported points are on, each at the velocity that the finger landed with.
- A finger that lands off the keys, or slides off them, plays when it slides onto one.
- A finger or a computer key that's down on a key beyond MIDI's range stays silent when the octave shifts back, and that key looks as if it were up.
- A second `touch_down` for a finger that's already down is a cancel and then a landing. With `resumes`, a waiting note sounds between the two, so one `Changes` can start it and make it yield.
- A point that isn't a number is on no key, and leaves a bend as it was.

### Bends
- The bends of fingers on one note add up, as far as the bend range. A note that no finger holds goes back in tune. A silenced note that resumes, or that a part starts, takes its fingers' bends at once.
- A drag that's within a trillionth of a key of a whole number of keys counts as that number, so rounding can't hide it in a slack that's only just smaller.
- A finger has no vibrato once it has slid, so a slide ends in tune.

### Striking again and ending
- Playing a note that only a pedal keeps ends it and starts it again. A note that's struck again counts as the newest, and is taken from nobody. One that's joined keeps its age and its velocity.
- When notes end together, whatever a second `touch_down` cancels ends first, then a note that's struck again, and then those that are released, oldest first.
- A note that gives way is no longer latched, and no longer the player's.
- Stopping a note that a part doesn't hold does nothing.

### The latch
- The latch acts when a finger lifts, so turning it on catches a chord that's already held. With two fingers on a note, only the last to leave can toggle it.
- Changing between `:toggle` and `:chord` keeps the latched notes.
- Parts have no say in when a chord begins. A finger that slides off the keys and back begins one if the player holds nothing else, so the latch lets go though the finger never lifted.
- A latched or sustained note that the octave shift leaves without a key sounds on with nothing lit, and can't be toggled off until the octave shifts back. `keyboard.notes()` still lists it.
