# Reviews

## 2027-01-08, at b1c937d
I called the built package from throwaway programs, in about five million drawn games among rubble, aisles, rooms and corners. They mixed goals, jobs, `ask_off`, changing walls and changing allowances. I looked for workers who never arrive, start or step off, and for ticks that use up a huge allowance. By hand, I tried the largest options, job lengths and points, a map of one cell, 300 workers who want one place, and a crowd of 40,000. Nothing panicked, and a worker that was left alone always got there if a plain search could. I found two bugs.

Points are (x, y), ticks count from 1, and options are the defaults unless given.

### Bug 1: asking a worker off can freeze it and a walker for good
**Input.** The map is 12 by 12, with no walls. Add workers in this order: (0, 0), (1, 0), (0, 1), (1, 1), (0, 2), (1, 2), (0, 3), (2, 1). Send the one at (1, 0) to (0, 0), and ask once at (0, 2).

**Right answer.** The asked worker leaves and the walker arrives, by rules 22 and 7 in NOTES.md. There are 136 empty cells, and only one neighbor has to take one step. With just the `send`, the walker arrives in tick 1. With just the `ask_off`, the worker leaves in tick 1.

**What it did.** Nobody moved in 100,000 ticks. The walker was reported as stuck in tick 100. Asking before every tick, as README.md's loop does, changes nothing, so that loop never ends. It froze in 99 of 200 drawn orders of adding those workers.

It's the same with just the first five workers, and walls on the other three points. With (2, 1) left as empty floor, the asked worker leaves, but only in tick 110. Drawn games also froze with jobs in place of goals.

### Bug 2: one worker by a closed room of 2 by 2 uses every search, and a kilobyte for each
**Input.** The map is 6 by 3, with walls at (2, 0), (3, 0), (0, 2) and (1, 2). A is in the doorway at (2, 1), with a job of 50 ticks on that cell. B is at (3, 1). After tick 1, send B to (0, 0), and ask at (3, 1).

**Right answer.** B steps onto free floor for about one search, as README.md's table of options says. Without the `ask_off`, tick 2 takes 2 searches.

**What it did.** B stepped off, but tick 2 used all 512 searches. With `searches_per_tick` at 1,000,000 it used all those, in 3 s and 1 GB, and at 4,000,000 it took 13 s and 3.9 GB. It's one wasted tick by default, but at that rate a game that sets a huge number to mean "no limit" would run out of memory. About 1 in 1,000 short drawn games with walls, jobs and `ask_off` had such a tick.

It happens without jobs or `ask_off` too. The map is 1024 by 1024, with walls at (5, 2), (6, 2), (7, 3), (7, 4), (5, 5), (6, 5) and (4, 4). Send a worker from (0, 0) to (6, 4). After tick 1, wall (4, 3), and for k from 0 to 2, send a new worker from (20 + k, 20) to (1000 + k, 1000). Ticks 9 to 12 each use all 512 searches, for four workers.

### Gaps for the owner to decide
README.md or NOTES.md names each of these.
- **Should a wall be able to go up on a cell that's in demand?** The map is 9 by 9. Workers at (0, 0) and (1, 0) each get a job of 10 ticks on (4, 4) whenever they have none. After tick 20 and each later one, try a wall there, and ask if it's refused. It was still refused after 100,000 ticks, since each steps on in the tick that the other steps off. With one worker or three, it's up by tick 30. Two walkers on endless trips can do the same.
- **Should the builder end up inside?** An idle worker stands in the last gap of a house of 5 by 5 with no door. README.md's loop walled it in from 6 of the 12 gaps that aren't corners. An idle worker is never reported as stuck.
- **Should a small allowance leave a request unmet for good?** Take a file of idle workers on a map one cell high, with free floor beyond it, and ask at its closed end. With 4 searches a tick, a file of 128 makes way and one of 129 doesn't. With 16, the middle of a crowd of 40 by 40 stays, and by default so does the middle of one of 200 by 200. That one request kept using all the searches, and took a tick from 3 ms to 44 ms. No event tells the game, and only removing the worker cancels it.
- **Should asking end a job that has no end?** This is open in NOTES.md. The worker stayed for 10,000 ticks with no event, so README.md's loop would never end.

I haven't listed the limits that the owner has already accepted, such as those in TICKET.md.

## 2027-01-08, at 88f5fa4
I looked where the review above didn't, from throwaway callers, in about three million drawn games. They covered mazes, long corridors and halls two cells wide, shared goals behind jobs while walls come down, endless rounds of short jobs, turns at one place, and colonies of up to 400 workers. I compared stuck reports and a lone walker's times with a plain search. I found three more bugs, and saw each again from a new project that got the package by `stet add`.

The package never panicked. 400 games were the same move for move without AVX-512, and when the crowd was copied and rolled back. Memory stayed level over 500,000 ticks, no tick took over 12 ms with up to 1,200 workers queuing at jobs, and the far corner of a map of 65,472 by 40,000 worked.

### Bug 3: a walker waits for good at a job, next to a new door that leads round it
**Input.** The map is 64 by 64, column 5 is wall except for (5, 0), and `cells_per_tick` is 1,000. Add A at (5, 0), B at (0, 0) and C at (0, 1). Give A a job with no end on (5, 0). After tick 1, send B to (10, 0). After tick 11, remove the wall at (5, 5), and send C to (10, 0) too.

**Right answer.** Both go through the new door, by rule 19. If those last two calls come after tick 30, both have arrived by tick 55.

**What it did.** B arrived in tick 50. C was reported as stuck in tick 111, and was standing at (0, 4) after 100,000 ticks, with none of the allowance in use. Sending it there again changed nothing. It only set off when I built an unrelated wall at (30, 30). If A's job is of 1,000 ticks, C waits it out, and arrives in tick 1,015.

It happens with the default options too, on a map of 1024 by 1024, if the wall that's removed is (5, 1023), and the last two calls come after tick 5. About 1 in 24,000 drawn games among rooms with a small `cells_per_tick` ended like this, and none of 2,100 colonies with the default did.

### Bug 4: two jobs of one tick keep a walker shuffling for good on open floor
**Input.** The map is 9 by 9, with no walls. Add A at (1, 0), B at (0, 1) and C at (4, 4). Give A a job of 1 tick beside (0, 0) before every tick, and give B the same before every tick but the first. After tick 50, send C to (0, 0).

**Right answer.** One of the jobs starts late, and C arrives, by rule 18. It arrives in tick 63 if B also begins before the first tick, and in tick 62 if the jobs are of 2 ticks.

**What it did.** C was reported as stuck in tick 155. After 100,000 ticks and 99,999 finished jobs, it was still stepping to and fro between (3, 0) and (3, 1). It's the same if C has a job of 3 ticks on (0, 0). Drawn games showed it at the corners of rooms too.

### Bug 5: a worker is reported as stuck after 100 steps straight toward its goal
**Input.** The map is 165 by 5. Columns 5 and up are wall, except for row 2. Add A at (150, 2), B at (152, 2) and C at (138, 2). Send B to (135, 2), and then C to (146, 2). After tick 1, send A to (143, 2). After tick 9, send B to (13, 2).

**Right answer.** B isn't reported, by rule 5. README.md says that while the walls stay as they are, stuck reports agree with the workers' true distances. NOTES.md does allow a report while a worker's distances aren't measured yet, but nothing was short here: those 100 ticks used 735 of their 20,000,000 cells.

**What it did.** B stepped nearer in each of ticks 10 to 109, and was reported as stuck in tick 109, at (43, 2). It walked on, and arrived in tick 139. README.md's first example stops whoever is reported, and so would have cancelled the trip.

In drawn games of up to four workers in such a dead end, with no wall changed, reports also came early, or didn't come when they were due.
