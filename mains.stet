// Sends commands over power wiring as orderings of tones, which survive both a constant whine and
// sudden clicks.

pub module

import ./grid

pub type ToneCount = grid.ToneCount
pub type Grid = grid.Grid
pub type GridError = grid.GridError
pub type Jamming = grid.Jamming
