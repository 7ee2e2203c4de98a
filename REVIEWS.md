# Reviews

## 2027-01-09, at 2967151
**No bug found.**

### What was tried
All of it ran from programs that add the package, as a user's would.
- 3,000 random sessions of 600 inputs, against a new model of README.md's and NOTES.md's rules. Every start, end and highlight matched, in order, and every bend was in range. They went beyond the project's own model in limits (up to 128), fingers (25), octaves (-10 to 10), both ends of MIDI's range, grids with steps of zero or less, and points that are infinite or not numbers. Their slack was 0, and velocities often tied.
- All 8,256 pianos: the keys span the width, each key's center is on that key, and the letters begin at a C.
- A few slacks and bends by hand, the demo, and README.md's two examples, which also pass `stet release`.
- Four million inputs took 3 s, and memory stayed under 15 MB. A 128 by 128 grid, 128 voices and 5,000 fingers that never lift each took well under a millisecond an input.

### For the owner to decide
README.md or NOTES.md names each of these, so none counts as a bug, but each could hurt a user. All were seen on a piano from C4 to C5, with the options at their defaults unless given.

1. **A spared bass can still be lost in a pedalled run,** though the ticket says that two voices are enough. This is the open question in NOTES.md. In each case, `spares_bass` is on and the sustain pedal is down.
   - With a limit of 2, tap C4, hold E4 and press G4: C4 yields.
   - With a limit of 3, do the same while a part holds C5: C4 yields. So the three voices that README.md gives for a legato run are too few once there's an accompaniment.
   - With a limit of 2 and `resumes`, hold C4, E4 and G4, and lift C4: it yields to E4.
2. **A velocity of 0 panics,** in `touch_down` and in `start_part_note`. MIDI files often end a note that way, and a pen can report no pressure. The `Velocity` type rules it out, but README.md's guide says only that velocities are MIDI's.
3. **Slipping off the edge loses a latched chord.** With `:chord`, hold C4, E4 and G4, and lift the first two. Move the last finger to y = 1.06 and back: C4 and E4 end, and only G4 starts again.
4. **A latched note can drone with nothing lit.** With `:toggle`, tap E4 and shift up an octave. E4 sounds on, every key is `:off`, and no tap can end it until the octave shifts back.
5. **A part's repeated note is cut short if the two overlap.** Part 1 starts E4, starts it again, and then stops the first: E4 ends at once, so the second note is barely heard.
6. **A lost lift can click.** With a limit of 1 and `resumes`, finger 1 holds C4 and finger 2 holds E4. A second `touch_down` of finger 2, on G4, starts C4 and ends it in the same `Changes`.

One more, which nothing names: a slack above 0.5 shrinks short bends. With `:bend(200, 700)` and a slack of 0.75, a move of one key bends by 100 cents. A comment in core/touch.stet says that a whole key bends by just `cents_per_key`.

### What the claims leave out
Each of these slips was made in a scratch copy, and all 262 claims were still proved.
- `stop_part_note` and `stop_part` report their ends as `:yielded`, or as `:restruck`.
- `Keyboard.new` ignores the `drag` and `slack` that it's given.

## 2027-01-09, at 1aa045f
**No bug found.** This review looked where the one above didn't: at slack, exact bends, and callers other than a native program.

### What was tried
All of it ran from programs that add the package.
- 2,000 random sessions of 500 inputs, against a new model that works in exact fractions. Every start, end, highlight and bend matched, to the cent and in order. They had slacks from 0.05 to 4, vibrato and bends up to 12,700 cents either way, random pianos and grids, custom letters (accents, an emoji, several on one key), fingers and parts at both ends of Int, and a keyboard that was copied and later put back.
- The same sessions, built as JavaScript and as Wasm, gave the same answers.
- 500 of them had `spares_bass` off throughout, and gave the same answers as the package before that option (bbf6fba).
- A web page that keeps a `Keyboard` in a var builds, and plays and lights the right notes from computer keys. Touch in a browser wasn't tried, since there was no Chromium.
- In a caller, `stet prove deps` proves all 262 claims without the saved proofs, and `stet prove` passes under `must only panic explicitly`.
- Infinite slack and the keyboard's very edges, by hand. Starting and stopping 100,000 parts took 0.04 s. Landing and lifting 4,000 fingers, with `resumes` and `spares_bass`, took 1 s.

### For the owner to decide
README.md or NOTES.md names each of these, so none counts as a bug, and the list above still stands. All were seen on a piano from C4 to C5, with the options at their defaults unless given.

1. **A spared bass can be lost even if the run's notes never overlap.** This adds to item 1 above, and to the open question in NOTES.md. In both cases, `spares_bass` is on, the sustain pedal is down, and C4 has been tapped.
   - With a limit of 2, a part starts C5. Tap E4: C4 yields.
   - With a limit of 4, turn on `:toggle`, and tap D4, E4, F4 and G4: C4 yields to G4.
2. **The player can silence an accompaniment for longer than they play.**
   - With a limit of 3 and `:chord`, play C4, E4 and G4, and lift them. A part starts C5: nothing sounds or lights, though no finger is down, so a lesson can't show its next note.
   - With a limit of 2, a part holds C2. Hold C4 and E4, and lift both: C2 yields, and doesn't come back.
3. **A bent note jumps back when it's latched.** With `:bend(200, 700)` and `:chord`, drag from C4 to E4 and lift. The note drops by 400 cents at once, and the latch keeps C4, not the pitch that the player heard.
4. **Two fingers on one note bend it twice as far.** With `:bend(200, 700)`, drag both from C4 to D4: it bends by 400 cents, to E4.
5. **A quiet part replaces the player's pedalled note.** With the sustain pedal down, tap C4 at 100. A part starts C4 at 1 and stops it: the pedal now keeps a note of velocity 1.
