// Turns fingers, computer keys and pedals into notes on an on-screen instrument.
//
// Make a Keyboard from a Layout, and call one of its methods for each input. Each returns the
// Changes to play and to draw. The package reads no clock and makes no sound itself.

pub module

import ./core/geometry
import ./core/highlights
import ./core/keyboard
import ./core/layout
import ./core/options
import ./core/pitch
import ./core/sounds
import ./core/touch
import ./core/voices

// The instrument, and how it's set up.
pub type Keyboard = keyboard.Keyboard
pub type Options = options.Options
pub type Octave = keyboard.Octave
pub type NoteLimit = sounds.NoteLimit
pub type Drag = touch.Drag
pub type BendRange = pitch.BendRange
pub type Slack = layout.Slack
pub type Latch = voices.Latch
pub type Yielding = options.Yielding

// Where its keys are.
pub type Layout = layout.Layout
pub type LayoutError = layout.LayoutError
pub type GridSize = layout.GridSize
pub type Interval = layout.Interval
pub type Key = layout.Key
pub type Point = geometry.Point
pub type Rect = geometry.Rect

// What it reports.
pub type Changes = keyboard.Changes
pub type NoteEvent = sounds.NoteEvent
pub type Ending = sounds.Ending
pub type KeyHighlight = highlights.KeyHighlight
pub type Highlight = highlights.Highlight
pub type Note = sounds.Note
pub type Pitch = pitch.Pitch
pub type Velocity = pitch.Velocity
pub type Cents = pitch.Cents

// Returns a name such as "C4" (middle C) or "F#2".
pub fn pitch_name(number: Pitch) -> Text { pitch.pitch_name(number) }
