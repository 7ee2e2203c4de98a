# Notes

## Open questions
SPEC.md is a short brief, so these were decided here.
- **Does a note held by two fingers outlast the limit?** No. If every sounding note is under a finger and another is played, one of them yields, since a new note always sounds.
- **Where do latched notes stand at the limit?** Between the two that SPEC.md names: they yield after notes kept only by a pedal, and before notes under a finger.
- **What is "a note"?** A pitch. Fingers and computer keys on one pitch share one note, even on different pads of a grid.
- **Does a finger that slides off the keys and back begin a new chord?** Yes, if nothing else is held, so with `:chord` the latched notes end though it never lifted. Waiting for every finger to lift would instead let a palm beside the keys keep one chord growing.
- **Should a latched or sustained note show when the octave shift leaves it without a key?** It doesn't. It sounds on with nothing lit, and can't be toggled off until the octave shifts back. `keyboard.notes()` still lists it.
- **With `resumes`, should a waiting note sound between a lost lift and that finger's next `touch_down`?** It does, as after `touch_cancel`, so one `Changes` can start it and make it yield at once, which may click.

## Rules that must always hold
1. Every note that starts ends exactly once, even if the octave shifts while it's held.
2. No note is stuck: it sounds only while a finger, a computer key, a pedal or the latch keeps it.
3. A note held by two fingers lasts until both lift.
4. No more notes sound at once than the developer allowed.
5. At the limit, notes kept only by the pedal give way before notes under a finger.
6. A finger plays the key that's drawn under it, and a wobble never changes the note.
7. The highlights show what's sounding.

## Other rules
- A fast slide plays only the keys that its reported points are on, and not those in between.
- A finger that lands off the keys, or slides off them, plays when it slides onto one.
- A finger or a computer key that's down on a key beyond MIDI's range stays silent when the octave shifts back.
- A second `touch_down` for a finger that's already down ends the first touch.
- The bends of fingers on one note add up, as far as the bend range. A note that no finger holds goes back in tune.
- A finger has no vibrato once it has slid, so a slide ends in tune.
- A point that isn't a number is on no key, and leaves a bend as it was.
- Playing a note that only a pedal keeps ends it and starts it again, and it then counts as the newest.
- The latch acts when a finger lifts, so turning it on catches a chord that's already held. With two fingers on a note, only the last to leave can toggle it.
- A latched note that yields is no longer latched. Changing between `:toggle` and `:chord` keeps the latched notes.
