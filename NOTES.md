# Notes

## Open questions about the spec
- **How do heights hide things?** The spec doesn't say. Here a cell blocks a unit's sight if its
  top is above the unit's eye, and blocks nothing otherwise, as on the cliffs of most strategy games.
- **Is an enemy unit part of "what the team last saw there"?** Here it is, along with the tile.
- **How far may a unit see?** The spec gives no limit. The masks' memory grows with about the cube
  of the range, so a range stops at 255 cells.

## Rules that must always hold
1. A cell stays visible while any of my units can see it, and no longer.
2. Nobody sees through a wall, over higher ground or beyond their range.
3. A hidden cell shows what my team last saw there, however it has changed since.
4. Adding a unit and then removing it restores every watcher count.
5. Each tick tells me exactly which cells were newly seen and hidden, and which enemies came into view.
6. What I've explored stays explored.
