# Notes

## Rules that must always hold
1. No two workers ever stand on one cell.
2. No two workers ever swap places in one tick.
3. A worker never jumps, and never enters a wall or leaves the map.
4. A worker that gets no new plan has a safe place to wait, for as long as it takes.
5. A stuck worker is reported after the chosen number of ticks, and one that's getting nearer isn't. With fixed walls and cells to spare, it's reported just when it has gone that long without headway, by true walking distance. Among jobs, true distance is by the way round that the worker is steering by. In any game, a worker that has just stepped nearer to its goal than it has ever been on this trip, by its measured distances, isn't stuck.
6. A tick never plans more than its allowance, and only uses the searches that its workers need, however many are allowed.
7. Given room to pass, a worker gets to its goal or its job. It also leaves a cell that it's asked off, once it isn't working, and loses none of its orders. Idle workers step aside, and long waiters go first. This holds in doorways, at dead ends, at any number of corridors and where there's more than one way round, even if others have endless trips or one job after another. Only a job with no end and no way round it, or too small an allowance, may prevent that for good. There's one limit: a full nook, or several workers who have to be driven down a long dead end and keep being sent back, may keep a worker out, and it's then reported as stuck.
8. Crowds that meet at a corridor between rooms go through in turns, and don't drive each other back out. Where waiting could last for good, rule 7 comes first.
9. A stream from one end of a corridor never shuts out the other end.
10. A worker whose corridor flows the other way waits in the room, and makes way there while there's floor to do so.
11. A worker that goes into a corridor goes through, unless its goal or the map changes, a job blocks it, or it's driven out as described below.
12. Nobody is kept waiting for a worker that isn't coming.
13. However often the walls change, every worker gets the distances that it needs to set off.
14. Nobody is turned out of a dead end that no one else wants.
15. A worker never leaves its cell while it's working, and isn't stuck. A job of N ticks that starts in tick T and is left alone finishes in tick T + N, whatever the allowance and the walls.
16. Where a job is in a walker's way and there's another, the walker waits at most 40 ticks, allowance permitting, and then goes round, however far.
17. Those who want the same place get it in turn.

## Other rules
- Every step costs the same.
- Any worker without a goal can be moved, unless it's working, and it doesn't go back.
- A worker walks around others if that costs at most 2 ticks, and otherwise tries to move them.
- A worker's wait is counted from the first time it's held up on its trip, which includes going 8 ticks without headway. It loses its place after 12 tries that end in giving way, or fail with no earlier waiter in the way, so one that can never arrive doesn't block the rest.
- A worker that's cornered in a dead end goes before a longer waiter, unless its trip is on hold, as below. If it's idle, it walks out by itself, and no event is sent. It goes to the mouth, or if that hasn't helped, up to three junctions farther. One with no known way to its goal does the same. The walk is finished even if it's no longer needed, unless the worker's goal is changed.
- A worker that has given way in the dead end that its goal is in, and is blocked there again, has it cleared. Until it arrives, every later trip to that dead end is on hold: workers in the way walk out to where there's room to pass, and others stop within 8 steps of it. They keep their goals, and their stuck counts run on. A new goal in the dead end doesn't end a hold, and one elsewhere does. Of those who have been kept out or held, the earliest trip goes first.
- A clearing also ends when its worker is stopped, removed, sent elsewhere or found to have no way. It's given up after 4 ticks for each cell of the dead end plus 124, and then that worker can't have another for as long again.
- A dead end has turns as any corridor of 5 cells or more does, if it opens onto a room. Those who are waiting for a turn step aside for anyone.
- While the other end is waiting, a turn to enter lasts 31 ticks at most, from when its first worker steps in. It ends sooner if all its workers are through. Nobody waits at a corridor that no one else wants.
- A worker only goes into such a corridor if that's a shortest way to its goal from there. So it may take a neighboring corridor, but never one that leads away, however long the wait. With 1 or 2 searches a tick, too few to move anyone, an idle worker in the corridor stops it.
- A passage of 4 cells or fewer is a doorway. Doorways and junctions have no turns, and a worker may try a way round through one and come back.
- A worker keeps to the corridors on its booked route, unless it's delayed or moved on the way there, or one of them closes. If it does change its way, or is stopped or removed, those who were waiting for it notice within 8 ticks.
- Turns give way to rank, so that someone may be driven out, where waiting could last for good: a corridor hasn't cleared in twice its length plus 62 ticks, the queue for another corridor has filled the room and held a worker in this one for 24 ticks, or a worker in the corridor has to let one out of the full room ahead.
- A worker's wait for a corridor goes on until it steps into one, or has been out of every queue for 31 ticks with no way in booked. So its time in other queues counts towards that limit: in full at a corridor that ends at a junction or a dead end, and by half at one between rooms.
- Idle workers aren't held to turns, so one may step aside into a corridor. If it's sent against the flow while it's there, rank decides who gives way.
- A goal that can't be reached is accepted, since a wall may come down. Its worker steps aside like an idle one, and is reported as stuck.
- Sending a worker to the goal that it already has changes nothing. Any other goal starts its wait and its stuck count again.
- The ground that a worker has to make up goes by distances as they're measured, so a shorter way may have to wait for the allowance before it counts.
- A tick that has cells to spare has measured every new goal as far as each of its workers, even one that's on hold.
- Steps that a worker takes where its distances aren't measured yet count towards headway, or against it, once they are. So if the allowance is short, it can be reported as stuck whichever way it's walking. Steps that it takes while there's no way to its goal don't count.
- A new wall or worker stops everyone who was going to cross that cell, until their routes are next refreshed.
- After a wall changes, workers steer by the old distances until the allowance has covered new ones. Such renewals and new trips get about half of `cells_per_tick` each, while both are waiting.
- One goal is measured at a time, on the floor as it was when that began, and to the end, even if its worker has since been stopped or sent elsewhere.
- Following 256 cells of a corridor to its end counts as one search. A corridor that a whole tick's allowance can't follow has no turns.

## Other rules for jobs
- A job is the same only if its target, whether it's on or beside, and its whole length are. Until it starts, all its ticks are left.
- A tick reports arrivals and stuck workers first, and then starts and finishes.
- A job that starts stops everyone who was going to cross its cell, and they're routed again in the next tick. In a tick with no searches, a job only starts if its worker was booked to stay there.
- A worker starts on the first side that it steps on and may use, unless it's walking out of a dead end for someone, or is on hold for a clearing. If all are being worked at, it sets off for the nearest.
- A wall on the target of a job that's yet to start on it leaves the worker with no way, and it keeps the job.
- A walker looks for jobs every 5 to 8 ticks. It sees 31 steps along its way, and on to the end of a corridor that it's about to enter or is standing in. It waits for a job that will end within 8 ticks of its getting there, and otherwise tries to go round at once.
- A try at a way round waits for distances that take in every wall that had changed when it began.
- A walker that has gone round turns back if the job ends, that's then shorter, and it's over 31 steps from its goal.
- With no way round every job, a walker takes one that will be free at least 31 ticks sooner than its own, however long it is. It tries again every 16 ticks or so, while jobs or walls are changing.
- A worker waits within 8 steps of the job, or of the last room before it, or wherever it's brought to a stop on the way there. It's then moved like an idle one. Its stuck count runs on, and so does that of a worker whose job starts late.
- A worker that's waiting with an endless job on its way goes on waiting, as nearer jobs come and go.
- A worker that a job holds up has right of way until it's 31 steps past, or goes round. It has it all the way to its goal once jobs have changed its course three times, or it has changed course after having no way, or for another side within 31 steps. After 31 ticks without headway, new distances round jobs count as a change of course.
- Right of way only holds up jobs that were given after the worker's own goal or job. It doesn't hold up one that can be passed on the cells next to it, or that will end before the jobs already in the way do.
- A worker that has gone 31 ticks without headway, and that jobs have shut in with others and too little room to pass, holds up later jobs there and at the ways out until it makes headway or has to wait for a job.
- A worker that jobs have stopped three times as they started, with its way no shorter than it had been, holds up later jobs on the cells that it's booked to cross. That lasts until its way is shorter than ever, and up to 8 ticks more.
- A worker whose job starts late loses its rank.
- Right of way lapses if its worker goes 124 ticks with no headway and no job to wait for, plus 4 for each step that it's driven back. It comes back after as long again, and the 124 doubles each time. So with no room to pass, the work goes on, in spells.
- Turns at a place go by when the jobs or goals were given, among those who have come in sight of it. At a target with several sides, a waiter takes whichever comes free, and may miss a round if it loses that one to an earlier waiter.
- Each 256 steps of a way that a worker looks along count as one search, after the first 256. Right of way only covers the part that the allowance has let it follow.

## Other rules for stepping off
- Others make way for a worker that's asked off as they would for a walker that was first held up when it was asked.
- It takes free floor next to it even from an earlier waiter who was about to step there. Anyone who was going to cross the cells that are stepped onto is stopped, and routed again in the next tick.
- The fewest workers move that can, by one cell each. Of equal ways, the last step goes to a cell that's empty already, then to the one that others need last, then toward that worker's goal, and then into the open.
- Workers who are going round a full ring count as standing still, so they're only stopped if the way off leads through them.
- A worker that's going somewhere only steps against a corridor's signals, into one that leads away, or back out of one, if there's no other floor to make way on.
- It doesn't start a job on the cell that it's asked off before it has left, and may then come straight back. If it has no room, the job does start, since it may be to dig itself out. Finding that out takes a search.
- If jobs that end hem it in, jobs on its way out that were given after the request start late, and so does its own, unless they'll end before the jobs already in the way do.
- A worker with no room looks again every 8 ticks, or at once if a cell next to it is empty.
