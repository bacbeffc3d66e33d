# Notes

## Open questions about the spec
- **How do heights hide things?** The spec doesn't say. Here a cell blocks a unit's sight if its
  top is above the unit's eye, and blocks nothing otherwise, as on the cliffs of most strategy games.
- **Is an enemy unit part of "what the team last saw there"?** Here it is, along with the tile.
- **How far may a unit see?** The spec gives no limit. The masks' memory grows with about the cube
  of the range, so a range stops at 255 cells.

## Rules that must always hold
1. A cell stays visible while any of my units can see it, and no longer.
2. Nobody sees through a wall, over higher ground or beyond their range.
3. A hidden cell shows what my team last saw there, however it has changed since.
4. Adding a unit and then removing it restores every watcher count.
5. Each tick tells me exactly which cells were newly seen and hidden, and which enemies came into view.
6. What I've explored stays explored.

## Other rules
- An enemy is remembered on a cell until the team sees that cell again, even if it has been removed or
  seen elsewhere since. One that the team saw walk away isn't remembered.
- A team doesn't remember its own units.
- Every other team is an enemy. Allies who share their sight should be one team.
- A unit always sees its own cell, even inside a wall, and a wall under it doesn't raise its eye.
- Units don't block sight, and any number can share a cell. One on a visible blocker is seen.
- A unit that moves several times between ticks only looks from where it ends up.
- `lost` doesn't say whether an enemy was hidden, was removed or joined the team. An enemy that changes
  to another enemy team while in view isn't spotted again.
- A cell off the map is never visible or explored, and has no watchers.
- A unit's id is never reused, and only means something to the Fog that gave it, or a copy of that Fog.
- The cells in a report, and every list of enemies, are in no promised order, but it's the same on
  every run.
