# Notes

## Rules that must always hold
1. A cell stays visible while any of my units can see it, and no longer.
2. Nobody sees through a wall, over higher ground, beyond their range, between two blockers that meet at
   a corner, or out of a closed ring of blockers. Seeing past one blocker to a cell that's diagonally
   next to the unit doesn't count as that.
3. Nothing that my team doesn't see changes what it remembers, so a hidden cell shows what we last saw
   there. That holds for the tile without exception, and for an enemy until we see that enemy again. A
   map only adds unexplored cells, each with the tile that it had at the tick when the map showed it.
4. Adding a unit and then removing it restores every watcher count.
5. Each tick tells me exactly which cells were newly seen and hidden, and which enemies came into view.
6. What I've explored stays explored.
7. My team knows each enemy in one place at most: in view, or remembered once where we last saw it.
8. Once my team has the map, no cell on it is unexplored for us. A map never makes a cell visible, or
   gives away an enemy.
9. Two fogs that have had the same calls give the same answers and save as the same bytes, then and
   later, on any number of cores, even if one was saved and loaded on the way.
10. Loading either refuses the bytes, or gives a game that keeps every rule. It never panics or hangs.
11. No id is given out twice, whatever is saved and loaded in between.
12. A save that any version wrote loads in every later one.
13. With limits, a real save loads exactly when it's within them all, and gives the same fog as without.

## Other rules
- An enemy that joins my team and leaves it again between two ticks is still remembered, since no tick
  found it on my team.
- Every other team is an enemy. Allies who share their sight should be one team.
- A unit always sees its own cell, even inside a wall, and a wall under it doesn't raise its eye.
- Units don't block sight, and any number can share a cell. One on a visible blocker is seen.
- A unit that moves several times between ticks only looks from where it ends up.
- `lost` doesn't say whether an enemy was hidden, was removed or joined the team. An enemy that changes
  to another enemy team while in view isn't spotted again.
- A cell off the map is never visible or explored, and has no watchers.
- The cells in a report, and every list of enemies, are in no promised order, but it's the same on
  every run, and in a fog that was loaded.
- Made-up bytes are refused if what they tell a team doesn't fit their units and tiles, as when it
  remembers an enemy on a cell that it sees.
- A save that's over several limits is refused for the first of cells, teams, units and range. A
  made-up one that's both impossible and over a limit may get either problem.
- A range counts in full against the limit, even if it reaches past the map.
