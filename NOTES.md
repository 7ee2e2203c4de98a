# Notes
"The player" means fingers and computer keys. A "part" is played by the program.

## Open questions
None.

## Rules that must always hold
1. Every note that starts ends exactly once, even if the octave shifts while it's held.
2. No note is stuck: it sounds only while a finger, a computer key, a pedal, the latch or a part keeps it.
3. A note held by two fingers lasts until both lift, unless it gives way at the limit. It can do so only when the player holds every sounding note and plays another.
4. No more notes sound at once than the developer allowed, counting the player's and the parts' together.
5. At the limit, notes kept only by a pedal give way first, then parts' notes, then latched ones, and then those that the player holds.
6. A finger plays the key that's drawn under it, and a wobble never changes the note.
7. The highlights show what's sounding.
8. Nothing that a part does ends, strikes again or bends a note that's already sounding, and that the player holds or has latched.
9. A note that isn't the player's ends as soon as its last part stops it.
10. Parts make no difference to a session that plays none.
11. With `spares_bass`, rule 5's ranks come first: when a note has to give way, it's the bass just if every other sounding note outranks it. So with at least two voices it rings through a pedalled run above it, however long, while the run leaves the pedal another note to give.
12. `spares_bass` only chooses which note gives way, and never whether a new note gets a voice.
13. Whatever the slack, a bending drag by a whole number of keys that's more than the slack bends by just that many times the cents per key, as far as the bend range.
14. A bending drag within the slack doesn't bend, and as a finger moves steadily away, its bend never jumps or turns back.

## Other rules
- A note is a pitch. Fingers, computer keys and parts on one pitch share one note, even on different pads of a grid.
- A fast slide plays only the keys that its reported points are on, and not those in between.
- A finger that lands off the keys, or slides off them, plays when it slides onto one.
- A finger or a computer key that's down on a key beyond MIDI's range stays silent when the octave shifts back, and that key looks as if it were up.
- A second `touch_down` for a finger that's already down ends the first touch.
- The bends of fingers on one note add up, as far as the bend range. A note that no finger holds goes back in tune.
- A drag that's within a trillionth of a key of a whole number of keys counts as that number, so rounding can't hide it in a slack that's only just smaller.
- A finger has no vibrato once it has slid, so a slide ends in tune.
- A point that isn't a number is on no key, and leaves a bend as it was.
- Playing a note that only a pedal keeps ends it and starts it again. A note that's struck again counts as the newest, and one that's joined keeps its age and its velocity.
- When notes end together, one that's struck again ends first, and then those that are released, oldest first. A second `touch_down` is a cancel and then a landing, and whatever the cancel ends comes before them all.
- The latch acts when a finger lifts, so turning it on catches a chord that's already held. With two fingers on a note, only the last to leave can toggle it.
- A latched note that yields is no longer latched. Changing between `:toggle` and `:chord` keeps the latched notes.
- A finger that slides off the keys and back begins a new chord if the player holds nothing else, so with `:chord` the latch lets go though the finger never lifted.
- A latched or sustained note that the octave shift leaves without a key sounds on with nothing lit, and can't be toggled off until the octave shifts back. `keyboard.notes()` still lists it.
- With `resumes`, a waiting note sounds between a lost lift and that finger's next `touch_down`, as after `touch_cancel`. So one `Changes` can start it and make it yield.
- The bass is the one lowest pitch that's sounding as a note has to give way, the player's or a part's. Bends don't count, nor does the note that's about to start. When it's spared, the note that `yielding` would pick next goes instead. It's released and struck again like any other.
- With `resumes`, a waiting note takes a spared bass's voice if the player has just let the bass go. A note only waits while every voice is held, so no other is on offer.

### Parts
- A part is named by any Int, and holds any number of exact pitches, which need no key and ignore the octave shift.
- One stop undoes any number of that part's starts, and stopping what it doesn't hold does nothing. `release_all` stops every part.
- A part joins, unheard, a sounding note that the player holds or has latched. It strikes any other sounding note again, even its own.
- The player strikes a part's note again, unless the player already holds it or it's toggled on. Striking again takes a note from nobody.
- The pedals and the latch keep only the player's notes. A note is the player's from when the player holds it until no finger, computer key, latch or pedal keeps it, or it gives way.
- Parts never latch or unlatch a note, and have no say in when a chord begins.
- A note ranks by its strongest keeper. A part's new note takes a voice only from a pedal or a part. Otherwise nothing changes, and the part doesn't hold it.
- Every part loses a note that gives way, for good. With `resumes`, the player's waiting notes take voices from parts too.
- If a part starts a pitch whose key is down but silenced, the player holds that note again, and it takes that finger's bend at once.
- A key that would look pressed is `:matched` if a part holds a note that it's down for. A key that's up is `:guided` if a part is the strongest keeper of the note that it would play now.
