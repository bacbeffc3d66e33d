# Reviews

## 2027-01-07, after "Give a team the map"
No bug was found.

### What was tried
All of it was from a separate program that added the package, as README.md says to.
- Both of README.md's examples build and run.
- 6,000 random games (144,000 ticks) agreed with a Python model that was written for this review, on
  every cell, count, report and enemy. They had maps from 1 x 1 to 300 x 2 and 33 x 17, heights and ranges
  up to their limits, changes of team, and maps given at any moment.
- Each game had a twin that was saved and loaded at random, often with changes waiting. The two had the
  same bytes after every call, and the same ids and lists.
- 3 million saves had a byte or two changed and their checksums mended. None made a panic. The 205,000
  that loaded were played on, and saved and loaded again.
- 8192 x 8192, 1 x 1,000,000 and 1,000,000 x 1 cells, and 20,000 teams, each with ranges of 255 in the
  corners, maps and saves. The slowest took 6 s in all.

### For the owner to decide
None of these goes against README.md or NOTES.md, but each could hurt a user.
1. **A stranger's save can stall the first tick after it loads.** A save is only padded for the units
   that a tick has seen. On 256 x 256 cells, a third of them walls, add 40,000 units with a range of 255
   near the middle, and save with no tick. That's 1.5 MB, which is less than the 2 MB allowed for the
   long battle. It loads in 0.05 s, and the next tick takes 35 s. A game that chose its size limit by
   README.md's 1 s for each MB wouldn't expect that.
2. **A map doesn't bring remembered cells up to date.** This is the open question in NOTES.md. A team
   sees cell 0 and leaves, cells 0 and 5 get the content 6, and the team is given the map. Cell 5 shows
   6, and cell 0 still shows 0. So a team that has scouted can get an older picture than one that hasn't.
   The ticket's words ask for 6, and SPEC.md's for 0.
3. **With maps, a tile that changes unseen is saved once for each team.** With 8 teams on 256 x 256 cells,
   change every cell's content once, as for a new season. The save is 0.4 MB without maps, and 4 MB with
   them. On 1024 x 1024 it's 6 MB and 78 MB.
4. **A slanting wall is mostly hidden from beside it.** With walls from (0, 0) to (11, 11), a unit at
   (1, 0) with a range of 15 sees only the first 3 of the 12, so it would miss an enemy on any other.
5. **Asking about a team that doesn't exist panics,** and a stranger's save sets the number of teams.
   After loading a save of one team, `report(1)` panics. A game has to check `team_count()` first.
6. **An id from before a rollback can act on another team's unit.** Save, add a unit to team 0, load,
   and add one to team 1. Removing the first id then removes team 1's unit. The owner has already
   accepted this, and README.md warns of it.

## 2027-01-07, a second review of the same code
No bug was found. It looked where the first didn't, and that review's six points still stand.

### What was tried
- 40 random games on maps of 200 to 530 cells a side, with ranges on both sides of each size of mask.
  Their lists, counts and saves were the same on one core and four, in Wasm, with loads and ids that
  went through JSON, and with rollbacks to a copy. Four were also run in JavaScript and under valgrind,
  and agreed.
- 64 copies of one fog were played at once, on threads and in isolated tasks. Each saved as it did when
  played alone, and the original didn't change.
- 2 million ticks, each with a unit replaced and a tile changed. Memory, the time of a tick and the
  size of a save all leveled off.
- 24 saves that were built to make loading slow or large. All loaded, and the worst are below.
- `stet release` passes, and the demo runs. README.md's times for a tick hold, and the long battle is as
  fast as it was before maps, with the same digest.

### For the owner to decide
1. **A stranger's save can cost over twice what README.md's worst did,** which is 1 s or 100 MB for each
   MB. A game that chose its size limit by those figures could run out of memory.
   - Give the map to 1,000 teams on 128 x 130 cells, tick and save. Set every wall in the save's `now` to
     1, and mend the checksum. That's 3.9 MB, and loading it takes 880 MB. With 1,200 teams on
     256 x 257, 16 MB takes 3.4 GB.
   - On 128 x 128 cells, put 3,000 units with a range of 255 in the middle, and a wall wherever the
     distances from them across and down differ modulo 3. After a tick the save is 1 MB, and takes 2 to
     3 s to load.
2. **Each load computes its own masks, however small the save.** A save of 64 x 64 cells and one unit
   with a range of 128 is 23 KB. Loading it 50 times and keeping the fogs, as a server or a replay viewer
   might, takes 0.1 s and 30 MB each time, or 1.5 GB in all. With a range of 12 a load takes 0.2 ms.
   README.md says that loading builds the masks, but also that its cost is in proportion to the save's
   size.
3. **A room's corners can't be seen from its floor,** though README.md says that a straight wall is seen
   whole. Put walls of 2 around the square from (1, 1) to (7, 7), and walk a scout with a range of 15 over
   all 25 cells inside. The four corners stay unexplored. An enemy tower on (1, 1), with an eye height of
   2, sees the scout and is never spotted. NOTES.md's rule 9 and a test both ask for this, but README.md
   doesn't warn of it.
4. **A unit's height helps it see, and never gets it seen.** On flat ground, put a scout at 2, a wall of 1
   at 3, and an enemy aircraft with an eye height of 100 at 4, both with a range of 15. The aircraft sees
   the scout, and the scout doesn't see it. That follows from README.md's rules, but a game with aircraft
   or towers may not expect it.
