# Reviews

## 2027-01-07, after "Give a team the map"
No bug was found.

### What was tried
All of it was from a separate program that added the package, as README.md says to.
- Both of README.md's examples build and run.
- 6,000 random games (144,000 ticks) agreed with a Python model that was written for this review, on
  every cell, count, report and enemy. They had maps from 1 x 1 to 300 x 2 and 33 x 17, heights and ranges
  up to their limits, changes of team, and maps given at any moment.
- Each game had a twin that was saved and loaded at random, often with changes waiting. The two had the
  same bytes after every call, and the same ids and lists.
- 3 million saves had a byte or two changed and their checksums mended. None made a panic. The 205,000
  that loaded were played on, and saved and loaded again.
- 8192 x 8192, 1 x 1,000,000 and 1,000,000 x 1 cells, and 20,000 teams, each with ranges of 255 in the
  corners, maps and saves. The slowest took 6 s in all.

### For the owner to decide
None of these goes against README.md or NOTES.md, but each could hurt a user.
1. **A stranger's save can stall the first tick after it loads.** A save is only padded for the units
   that a tick has seen. On 256 x 256 cells, a third of them walls, add 40,000 units with a range of 255
   near the middle, and save with no tick. That's 1.5 MB, which is less than the 2 MB allowed for the
   long battle. It loads in 0.05 s, and the next tick takes 35 s. A game that chose its size limit by
   README.md's 1 s for each MB wouldn't expect that.
2. **A map doesn't bring remembered cells up to date.** This is the open question in NOTES.md. A team
   sees cell 0 and leaves, cells 0 and 5 get the content 6, and the team is given the map. Cell 5 shows
   6, and cell 0 still shows 0. So a team that has scouted can get an older picture than one that hasn't.
   The ticket's words ask for 6, and SPEC.md's for 0.
3. **With maps, a tile that changes unseen is saved once for each team.** With 8 teams on 256 x 256 cells,
   change every cell's content once, as for a new season. The save is 0.4 MB without maps, and 4 MB with
   them. On 1024 x 1024 it's 6 MB and 78 MB.
4. **A slanting wall is mostly hidden from beside it.** With walls from (0, 0) to (11, 11), a unit at
   (1, 0) with a range of 15 sees only the first 3 of the 12, so it would miss an enemy on any other.
5. **Asking about a team that doesn't exist panics,** and a stranger's save sets the number of teams.
   After loading a save of one team, `report(1)` panics. A game has to check `team_count()` first.
6. **An id from before a rollback can act on another team's unit.** Save, add a unit to team 0, load,
   and add one to team 1. Removing the first id then removes team 1's unit. The owner has already
   accepted this, and README.md warns of it.
