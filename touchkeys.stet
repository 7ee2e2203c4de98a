// Turns fingers, computer keys and pedals into notes on an on-screen instrument.

pub module

import ./core/geometry
import ./core/layout
import ./core/pitch

pub type Interval = layout.Interval

pub type GridSize = layout.GridSize

pub type Pitch = pitch.Pitch
pub type Point = geometry.Point
pub type Rect = geometry.Rect
pub type Key = layout.Key
pub type Layout = layout.Layout
pub type LayoutError = layout.LayoutError
