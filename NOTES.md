# Notes

## Open questions about the spec
- **How do heights hide things?** The spec doesn't say. Here a cell blocks a unit's sight if its
  top is above the unit's eye, and blocks nothing otherwise, as on the cliffs of most strategy games.
- **Is an enemy unit part of "what the team last saw there"?** Here it is, along with the tile.
- **How far may a unit see?** The spec gives no limit. The masks' memory grows with about the cube
  of the range, so a range stops at 255 cells.
- **Should seeing an enemy elsewhere erase the memory of it?** Here it doesn't, since a hidden cell
  shows what was last seen there. So an enemy that follows a scout at the edge of its sight is
  remembered on every cell of its path, though it never left the view. The alternative is to remember
  each enemy only at its latest cell, and only while it's out of view.
- **Should a line that only grazes a blocker's corner be blocked?** Here it is. So a unit beside one
  tree can't see an enemy that's diagonally next to it on that side, and one beside a diagonal wall
  sees at most two cells of it. The alternative is to block a corner only where two blockers meet.
- **Should a Fog refuse an id that another gave?** Here it can't tell, so the id may move or remove
  some other unit. That goes for an id kept from before a rollback to an earlier copy, too. The
  alternative is for the game to give each Fog a number of its own, and a new one at each rollback.

## Rules that must always hold
1. A cell stays visible while any of my units can see it, and no longer.
2. Nobody sees through a wall, over higher ground or beyond their range.
3. A hidden cell shows what my team last saw there, however it has changed since.
4. Adding a unit and then removing it restores every watcher count.
5. Each tick tells me exactly which cells were newly seen and hidden, and which enemies came into view.
6. What I've explored stays explored.

## Other rules
- An enemy is remembered on a cell until the team sees that cell again, even if it has been removed or
  seen elsewhere since. One that leaves a cell which stays visible isn't remembered there.
- A team doesn't remember its own units, except where it saw one as an enemy before it changed sides.
- Every other team is an enemy. Allies who share their sight should be one team.
- A unit always sees its own cell, even inside a wall, and a wall under it doesn't raise its eye.
- Units don't block sight, and any number can share a cell. One on a visible blocker is seen.
- A unit that moves several times between ticks only looks from where it ends up.
- `lost` doesn't say whether an enemy was hidden, was removed or joined the team. An enemy that changes
  to another enemy team while in view isn't spotted again.
- A cell off the map is never visible or explored, and has no watchers.
- A unit's id only means something to the Fog that gave it, and to the copies that are made afterward.
- The cells in a report, and every list of enemies, are in no promised order, but it's the same on
  every run.
