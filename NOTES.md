# Notes

## Open questions
- SPEC.md doesn't say how workers move. Here a worker takes one step north, south, east or west in a tick, or waits, and every step costs the same.
- SPEC.md doesn't say what the allowance is counted in. Here it's work and not time, so that the same calls always give the same moves.
- SPEC.md doesn't say what "stuck" means. Here it's getting no nearer to the goal than the worker has already been, so shuffling to and fro counts as stuck.

## Rules that must always hold
1. No two workers ever stand on one cell.
2. No two workers ever swap places in one tick.
3. A worker never jumps, and never enters a wall or leaves the map.
4. A worker that gets no new plan has a safe place to wait, for as long as it takes.
5. A stuck worker is reported after the chosen number of ticks, and one that's getting nearer isn't.
6. A tick never plans more than its allowance.
7. Workers that meet in a doorway or a corridor get past each other: idle ones step aside, and the longest waiter goes first.
