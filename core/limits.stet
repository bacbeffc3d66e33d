// The largest game that a load should accept.

// The most cells on the map, the most teams, the most units and the longest range. The last two
// hold for the units as they stood at the last tick, and separately for the units as they are now.
pub data Limits { cells: Int, teams: Int, units: Int, range: Int }

// The limit that a save is over. If there are several, it's the first of them here.
pub type OverLimit = too_many_cells | too_many_teams | too_many_units | range_too_long

pub OverLimit is Shown {
  fn text(self) -> Text {
    match self {
      :too_many_cells => "the save is over the limit on cells"
      :too_many_teams => "the save is over the limit on teams"
      :too_many_units => "the save is over the limit on units"
      :range_too_long => "the save is over the limit on range"
    }
  }
}
