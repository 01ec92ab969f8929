# crowds

This Stet package moves the workers of a colony game over a grid, hundreds at a time, without collisions. You give each worker a goal or a job, and call `tick` once for each step of your game. Workers pass each other in doorways, take turns at corridors and back out of dead ends. Idle workers step aside, and the one that has waited longest has the highest rank and goes first. Each tick plans within an allowance that's counted in work and not time, so the same calls always give the same moves.

## Sending workers to their goals
In your project's folder, run `stet add PATH/TO/crowds game/crowds`. Put this example in src/main.stet, and run it with `stet run`. The later examples run in the same way.

```stet
import game/crowds { Crowd, Options, Point }

fn main() {
  // Two rooms, with a doorway at 3, 1.
  var crowd = Crowd(7, 3, Options { stuck_after: 50 })
  crowd.add_wall(Point(3, 0))
  crowd.add_wall(Point(3, 2))

  ann = crowd.add(Point(0, 1))
  bo = crowd.add(Point(6, 1))
  crowd.send(ann, Point(6, 1))
  crowd.send(bo, Point(0, 1))

  for _ in 0..20 {
    for event in crowd.tick() {
      match event {
        :arrived(worker) => Console.print("{worker.id} is at {crowd.position(worker)}")
        :stuck(worker) => crowd.stop(worker)
        :started(_) | :finished(_) => {}
      }
    }
  }
}
```

The two workers pass each other at the doorway, and it prints:

```text
0 is at Point { x: 6, y: 1 }
1 is at Point { x: 0, y: 1 }
```

To see a larger scene drawn as text, run `stet run demo/main.stet` in this package's folder.

| Call | What it does |
|-|-|
| `tick()` | It plans, moves each worker by at most one cell (never diagonally), and returns who arrived, became stuck, or started or finished a job. |
| `add(point)`, `remove(worker)` | These add an idle worker, or remove one. |
| `send(worker, goal)`, `stop(worker)` | These give a worker a goal, or make it idle. One that arrives is idle again. |
| `assign(worker, job)` | It gives a worker a job, in place of any goal or other job. One that finishes is idle again. |
| `add_wall(point)`, `remove_wall(point)` | These change the map, at any time. |
| `ask_off(point)` | It asks whoever is standing there to step off. That worker keeps its goal or job. |
| `position`, `goal`, `job`, `route`, `is_stuck` | These tell you about a worker. One with a job has no goal. A route covers the next 31 ticks. |
| `workers()`, `worker_at(point)`, `is_floor(point)` | These tell you about the map. |

A call fails with a `Refusal`, and changes nothing, if its worker is unknown or it can't use its point.

## Jobs
A worker with a job walks to its place, and stays there until the job is done.

```stet
import game/crowds { Crowd, Job, Point }

fn main() {
  var crowd = Crowd(9, 5)
  rock = Point(6, 2)
  crowd.add_wall(rock)

  miner = crowd.add(Point(0, 2))
  crowd.assign(miner, Job { target: :beside(rock), ticks: 40 })

  for tick in 1..=50 {
    for event in crowd.tick() {
      match event {
        :started(worker) => Console.print("tick {tick}: digging from {crowd.position(worker)}")
        :finished(_) => crowd.remove_wall(rock)
        :stuck(worker) => crowd.stop(worker)
        :arrived(_) => {}
      }
    }
  }
}
```

```text
tick 5: digging from Point { x: 5, y: 2 }
```

A job is done `:on` a cell or `:beside` it, at the side that's nearest by walking, of those where nobody is working. With `ticks: none` it has no end. This miner starts in tick 5 and finishes in tick 45, and nothing moves it in between. `send`, `stop`, `remove` or a different job ends a job at once, with no event. Changes to the walls don't, and nor does giving the same job again. `crowd.job(miner)` returns the job, whether it has started, and the ticks that are left.

Others walk round a job, however far, after waiting 40 ticks at most if the allowance keeps up. With no other way they wait, step aside for others, and are reported as stuck as usual. So if a queue for a place may last longer than `stuck_after`, don't stop everyone who's reported. A new job that would keep them waiting starts late, and those who want the same place get it in turn.

## Building where a worker stands
A wall is refused while a worker is standing on its cell, so ask the worker off and try again.

```stet
import game/crowds { Crowd, Point }

fn main() {
  var crowd = Crowd(5, 5)
  gap = Point(2, 2)
  idler = crowd.add(gap)

  while crowd.is_floor(gap) {
    crowd.add_wall(gap) catch :occupied(_) { crowd.ask_off(gap) }
    _ = crowd.tick()
  }

  Console.print("the wall is up, and the worker is at {crowd.position(idler)}")
}
```

```text
the wall is up, and the worker is at Point { x: 1, y: 2 }
```

This loop may never end in a busy game, as [Limits](#limits) explains.

`ask_off` moves nobody by itself. With free floor next to it, the worker has left within 3 ticks if the allowance keeps up, and one that's about to walk off just does so. If it's hemmed in, others make way as they would for a walker. It keeps its goal or job, its rank and its stuck count, and there's no event. An idle worker doesn't go back. At a wall or an empty cell, nothing happens.

A worker that can't step off yet does so when it can. One that's working finishes first, and one with a goal or a job also keeps to the turns at a corridor. The request lasts until that worker has left or is removed, whatever orders it's given meanwhile, and asking again changes nothing. The cell isn't closed to others, so ask whenever the wall is refused, as above.

## Options
You can change `crowd.options` between ticks, and `crowd.last_work` says how much of the allowance a tick used.

| Option | Default | Meaning |
|-|-|-|
| `stuck_after` | 100 | A worker is reported after this many ticks without headway, which means getting nearer to its goal than it has been. Time in a queue counts. Only its own steps gain or lose ground, so a walk round a new wall counts as getting nearer. It never has more to make up than its way is longer than the shortest that it has been. |
| `searches_per_tick` | 512 | Each walking worker takes one search every 8 ticks, or a few at a busy corridor. Moving others aside takes about two for each worker involved, all in one tick. Emptying a dead end takes one more for every 128 cells of its depth. Stepping off a cell takes one for each worker that moves, over several ticks if need be, and one more in each of those ticks for every 32 workers who are nearer than the free floor. |
| `cells_per_tick` | 200,000 | A new goal's distances are measured outward until they pass its worker, who waits till then. To set hundreds off at once on a large map, raise this for that tick. Each try at a way round jobs costs as much as a new goal. |

## Limits
**A worker may not get through.**
- The planner doesn't try every combination of moves. Where several workers have hardly any room, as in a sliding puzzle, a full nook or a nearly full room, it can miss a way through. It can also fail, rarely, where several workers have to be driven down a long dead end and keep being sent back. A worker that's kept out is reported as stuck.
- A job with no end blocks for good anyone who has no way round it.
- A worker that's led to and fro by two doors that open in turn isn't reported, since it's always walking the right way.

**A wall may not go up.**
- The example's loop for building a wall may never end while workers keep being sent to that cell, since one can step on in the tick that another steps off.
- Nor does it end if the worker there has a job with no end, until you `stop` that worker.
- A worker that's asked off doesn't know that a wall is coming. From the last gap of a house with no door, it may step inside.

**The allowance may be too small.**
- A request to step off that's too deep in a crowd for the allowance stays unmet, with no event, and can keep using every search on every tick. By default, that happens in the middle of a packed crowd of 200 by 200. Only removing the worker cancels the request.
- With fewer than about 16 searches a tick, a file of workers may never be moved aside.
- A large crush needs a larger allowance. On open floor, 300 workers who share a goal have all been on it after about 1,200 ticks. With 1,000 workers that takes 24,000 ticks, or 3,700 at 4,096 searches a tick. Free walkers and those in a crush take equal turns at the searches, so by default that crush slows a worker elsewhere to about a third of its pace.

**Some costs are outside the allowance.**
- A tick does a little bookkeeping for each worker. With jobs, that includes checking the ways of those who have been held up, and listing the jobs for each try at a way round.
- Cells are counted as a plain breadth-first search would measure them, though most distances are found in a faster way. If a wall changes or a goal is dropped while those are only partly paid for, that call runs the plain search after all, which takes at most one tick's cells.
- A side of the map can be up to 65,472 cells, if you have the memory. [Speed](#speed) says how much it takes.

## How it works
For the present and each of the next 31 ticks, three bitboards hold the reserved cells and the two kinds of crossing (core/reservations.stet). A search spreads a worker's reachable cells through them by shifts, in tiles of 32 by 16 cells, and traces a route back from the end that's nearest to the goal (core/reach.stet). A route's last cell stays reserved for good, which is the worker's safe place to wait.

Each goal has a field of distances to it, which the atlas keeps (core/atlas.stet). A new one is flooded by shifts too (core/flood.stet), and after a wall changes only the distances that differ are mended (core/mending.stet). Fields share the blocks that they have in common (core/patterns.stet).

A worker that's held up books a route through idle workers and later waiters, who are routed around it. If any of them would be left with no safe route, the whole change is undone (core/pushing.stet).

A corridor of 5 cells or more that opens onto a room has signals (core/signals.stet). Workers queue outside while it flows the other way, and then go through together. Every route to a goal is judged at each corridor that it enters (core/queuing.stet). Where there's more than one way round, a worker waits rather than go up a corridor that leads away from its goal, and keeps to those that it has booked, since others may be waiting for it. Where waiting could last for good, as when queues fill a small room, the longest waiter goes first instead, and may drive others out. NOTES.md has the exact rules.

A worker that's cornered in a dead end goes first. If another is kept out for a second time, the dead end is cleared for it: those on later trips come out and wait until it has arrived, and then carry on (core/clearing.stet).

Searches and signals treat a job's cell as a wall, but fields take no notice of it. A walker looks along its field every few ticks (core/detours.stet). If a job is in its way, it tries for a field that keeps off jobs (core/scouting.stet), and waits if there's none (core/waiting.stet). A worker that jobs hold up gets right of way. Then workers who were given their orders later don't start jobs that would cut its way, or leave it no room to pass. Nor do they start on the route of a worker whom jobs keep stopping (core/deferring.stet).

A worker that's asked off a cell looks outward for the nearest free floor, past those who are standing still (core/way_off.stet). That file moves up by one, and anyone who was going to cross it is stopped short and routed again in the next tick (core/asking.stet).

## Speed
These are from bench/main.stet, on one core of a Xeon with AVX-512. Each run is 4,000 ticks, and a worker gets a new goal as it arrives. About a sixth of the workers are idle.

| Map | Workers | Searches a tick | Median tick | 99th percentile |
|-|-:|-:|-:|-:|
| Rooms, 256 by 256 | 600 | 74 | 0.3 ms | 0.7 ms |
| The same, with a wall changed every tick | 600 | 70 | 0.45 ms | 0.75 ms |
| Rooms, 128 by 128 | 1,200 | 508 | 1.0 ms | 1.2 ms |
| Warehouse aisles, 133 by 61 | 350 | 144 | 0.25 ms | 0.4 ms |
| Two packed rooms with one door | 170 | 239 | 0.3 ms | 0.5 ms |

In these, a worker gets a job of 40 ticks in place of each goal. Half are on a cell and half beside one.

| Map | Workers | Jobs finished | Searches a tick | Median tick | 99th percentile |
|-|-:|-:|-:|-:|-:|
| Rooms, 256 by 256 | 600 | 8,881 | 59 | 0.3 ms | 0.7 ms |
| The same, with a wall changed every tick | 600 | 8,797 | 57 | 0.55 ms | 0.9 ms |
| Rooms, 128 by 128 | 1,200 | 25,153 | 362 | 1.5 ms | 2.6 ms |
| Warehouse aisles, 133 by 61 | 350 | 7,656 | 116 | 0.4 ms | 0.8 ms |

bench/colony.stet plays two whole games among rooms and corridors, with a wall changed every 10 ticks. 20,000 ticks with 600 workers on 256 by 256 take 8 s, and 5,000 ticks with 1,200 workers on 128 by 128 take 3 s. Its memory peaks at 7 MB. Without AVX-512 they take about a third longer.

The map takes about 3.6 bytes a cell, and 12 more in each tile that a route has ever crossed. Each different goal in use, or way round jobs, takes a tenth of a byte a cell, and up to 1.5 more for blocks that it shares with no other. In a long maze it also keeps the cells at every 128th step, and measuring it takes a little longer.

## What's proved and what's only tested
### Checked as it runs
The search isn't proved to find safe routes. So each route is checked as it's booked: it starts where its worker stands, takes one step at a time, keeps to the floor, and shares no cell or crossing with another. Each tick also checks that no worker leaves its cell while it's working, and a few smaller checks guard the planner's own steps. A bug in planning would be a panic, and not an unsafe move.

### Proved, given those checks
The proofs cover calls that return.
- **Moves are safe.** After a tick, no two workers share a cell or have swapped places, and nobody has jumped, entered a wall or left the map. Every worker has a route, and the routes stay apart and on the floor for good. With no searches allowed, workers follow them and then wait.
- **Calls change only what they should.** Only a tick moves anyone, only `add_wall` and `remove_wall` change the map, and `remove` takes out just its own worker. The calls that change a crowd are refused just when they should be, and a refusal changes no worker or wall.
- **Jobs keep time.** A job that has started counts down by one in each tick, whatever the allowance, and its start and finish are each reported in just that tick. No tick drops a job that has yet to start. Walls and calls about other workers change nobody's job, `send` and `stop` end one, and giving the same job again changes nothing.
- **Requests to step off aren't lost.** `ask_off` makes one just if someone is standing there, and it ends just when that worker leaves the cell or is removed. Neither asking nor planning the step off changes anyone's goal, job, rank or stuck count.
- **Searching and measuring are bounded.** A tick runs no more searches for a route than `last_work` says, and that's within the allowance. Measuring one cell at a time keeps within `cells_per_tick`, and flooding and mending have limits in proportion to it. These proofs leave out the bookkeeping of measuring, the costs that Limits lists as outside the allowance, and other work that's charged as searches, such as looking for jobs ahead.

### Proved of one part at a time
That the planner gives these parts the right facts, and acts on their answers, is only tested.
- **The stuck counter** reports after `stuck_after` ticks without headway, never early or late, and not again until there's headway. Given the right distances, it counts the ground that a worker really gains, even by steps that are measured late. Once it knows a worker's distance, a step to nearer than ever leaves that worker not stuck.
- **A corridor's signals** let nobody in against the flow, and end a turn after 31 ticks if the far end is waiting. There are two exceptions: a worker that has waited twice the corridor's length plus 62 ticks may force a turn, which others can join, and a turn may run over if a change to the walls has left both ends with one. They hold nobody at a corridor that no one else wants, once the allowance has covered finding its far end.
- **Ranks** favor the longer waiter, never go in a circle, and are lost after 12 failed tries at getting through.
- **The boards and fields** hold what they should. The reservations are just what the routes say, one step of a search or a flood reaches just the right cells, and a stored block of distances reads back as it was written, exactly or else modulo 128.

### Only tested
No proof says that a worker gets anywhere.
- **Getting through.** Workers keep their goals and arrive, through doorways, corridors, rings of rooms and dead ends. Crowds take turns at corridors, and endless streams and trips keep nobody out. Most of these tests draw their maps and crews, with corridors and dead ends of up to 40 cells or so, and a few run traffic for thousands of ticks.
- **Jobs and stepping off.** A job starts, and only on its place, and its worker isn't then stuck. Walkers go round jobs, jobs that end keep nobody out, and those who want one place get it in turn. A worker that's asked off leaves if it has room, and within 3 ticks if there's free floor next to it, apart from jobs, corridors and the allowance.
- **Stuck reports.** With fixed walls and cells to spare, they agree with the workers' true distances to the tick. As a door opens and shuts, they agree with the distances as measured.
- **Whole searches and fields.** They agree with plain searches that go a cell at a time. Every worker gets its distances while the walls keep changing, and no field, queue or clearing outlives its users.
- **The allowance.** `last_work.cells` isn't too low, and small games take at most 16 searches a worker in a tick, however many are allowed.
- **No panics or endless calls.** Random play changes the workers, walls, goals, jobs and allowance on every tick, asks workers off their cells, and never fails a check.

## Running the tests
In this package's folder, `stet test` runs the quick tests, and `stet prove` proves the claims. A change has to pass `stet prove --thorough` and then `stet test --thorough --scripts`, which take several minutes.

| Where | What it holds |
|-|-|
| tests/ | These test the public calls, with examples and drawn games. The files whose names end in helpers.tests hold what they share. |
| tests/plain | This is the package as it was before it was tuned, without jobs or `ask_off`. tests/same_game.tests expects the same events, routes and work from both. That shows that tuning changed nothing, and not that a rule holds. It shares no code with the package, so a change to one of its rules has to be made in both. |
| test/ | These programs run long traffic, and the largest maps, dead ends, ways round and requests. They only run with `--scripts`. |
| core/ | A module's own tests are beside it, in a .tests file of the same name. |
