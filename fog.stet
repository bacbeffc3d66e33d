// Fog of war for strategy games: what each team sees, has explored and last remembers.

pub module

import ./core/cells

pub type Cell = cells.Cell
pub type CellSet = cells.CellSet
