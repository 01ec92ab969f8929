# crowds

A Stet package that routes hundreds of workers over a grid without collisions. They pass each other in doorways, take turns at corridors and back out of dead ends. Idle workers step aside, and the one that has waited longest goes first. A worker with a job walks there and stays until it's done, and the others go round it.

Add it to your project with `stet add PATH/TO/crowds game/crowds`, and then:

```stet
import game/crowds { Crowd, Options, Point }

fn main() {
  // Two rooms, with a doorway at 3, 1.
  var crowd = Crowd(7, 3, Options { stuck_after: 50 })
  crowd.add_wall(Point(3, 0))
  crowd.add_wall(Point(3, 2))

  ann = crowd.add(Point(0, 1))
  bo = crowd.add(Point(6, 1))
  crowd.send(ann, Point(6, 1))
  crowd.send(bo, Point(0, 1))

  for _ in 0..20 {
    for event in crowd.tick() {
      match event {
        :arrived(worker) => Console.print("{worker.id} is at {crowd.position(worker)}")
        :stuck(worker) => crowd.stop(worker)
        :started(_) | :finished(_) => {}
      }
    }
  }
}
```

To watch a larger scene, build the demo with `stet build demo/main.stet -o tmp/demo`, and run `tmp/demo`.

| Call | What it does |
|-|-|
| `tick()` | Plans, moves each worker by at most one cell (never diagonally), and returns who arrived, became stuck, or started or finished a job |
| `add(point)`, `remove(worker)` | Adds an idle worker, or removes one |
| `send(worker, goal)`, `stop(worker)` | Gives a worker a goal, or makes it idle. One that arrives is idle again |
| `assign(worker, job)` | Gives a worker a job, in place of any goal or other job. One that finishes is idle again |
| `add_wall(point)`, `remove_wall(point)` | Changes the map, at any time |
| `ask_off(point)` | Asks whoever is standing there to step off. It keeps its goal or job |
| `position`, `goal`, `job`, `route`, `is_stuck` | Ask about a worker. One with a job has no goal. A route covers the next 31 ticks |
| `workers()`, `worker_at(point)`, `is_floor(point)` | Ask about the map |

A call fails with a `Refusal`, and changes nothing, if its worker is unknown or it can't use its point.

## Jobs
```stet
import game/crowds { Crowd, Job, Point }

fn main() {
  var crowd = Crowd(9, 5)
  rock = Point(6, 2)
  crowd.add_wall(rock)

  miner = crowd.add(Point(0, 2))
  crowd.assign(miner, Job { target: :beside(rock), ticks: 40 })

  for tick in 1..=50 {
    for event in crowd.tick() {
      match event {
        :started(worker) => Console.print("tick {tick}: digging from {crowd.position(worker)}")
        :finished(_) => crowd.remove_wall(rock)
        :stuck(worker) => crowd.stop(worker)
        :arrived(_) => {}
      }
    }
  }
}
```

A job is done `:on` a cell or `:beside` it, at the side that's nearest by walking, of those where nobody is working. With `ticks: none` it has no end. This miner starts in tick 5 and finishes in tick 45, and nothing moves it in between. `send`, `stop`, `remove` or a different job ends a job at once, with no event. Changes to the walls don't, and nor does giving the same job again. `crowd.job(miner)` returns the job, whether it has started, and the ticks that are left.

Others walk round a job, however far, after waiting 40 ticks at most if the allowance keeps up. With no other way they wait, step aside for others, and are reported as stuck as usual. So if a queue for a place may last longer than `stuck_after`, don't stop everyone who's reported. A new job that would keep them waiting starts late, and those who want the same place get it in turn. Only a job with no end can block someone for good, given room to pass.

## Building where a worker stands
```stet
import game/crowds { Crowd, Point }

fn main() {
  var crowd = Crowd(5, 5)
  gap = Point(2, 2)
  idler = crowd.add(gap)

  while crowd.is_floor(gap) {
    crowd.add_wall(gap) catch :occupied(_) { crowd.ask_off(gap) }
    _ = crowd.tick()
  }

  Console.print("the wall is up, and the worker is at {crowd.position(idler)}")
}
```

`ask_off` moves nobody by itself. With free floor next to it, the worker has left within 3 ticks if the allowance keeps up, and one that's about to walk off just does so. If it's hemmed in, others make way as they would for a walker. It keeps its goal or job, its rank and its stuck count, and there's no event. An idle worker doesn't go back. At a wall or an empty cell, nothing happens.

A worker that can't step off yet does so when it can. One that's working finishes first, so `stop` it if its job has no end. One with a goal or a job also keeps to the turns at a corridor. The request lasts until that worker has left or is removed, whatever orders it's given meanwhile. The cell isn't closed, so ask again whenever the wall is refused, as above, and workers who keep being sent there can keep the wall from going up. Nor does the worker know that a wall is coming: from the last gap of a house with no door, it may step inside. A request that's too deep in a crowd for the allowance stays unmet, with no event.

## Options
You can change `crowd.options` between ticks, and `crowd.last_work` says how much of the allowance a tick used.

| Option | Default | Meaning |
|-|-|-|
| `stuck_after` | 100 | A worker is reported after this many ticks without getting nearer to its goal than it has been. Time in a queue counts. Only its own steps gain or lose ground, so a walk round a new wall counts as getting nearer. It never has more to make up than its way is longer than the shortest that it has been |
| `searches_per_tick` | 512 | Each walking worker takes one search every 8 ticks, or a few at a busy corridor. Moving others aside takes about two for each worker involved, all in one tick, so below 16 or so a file of workers may never be moved. Emptying a dead end takes one more for every 128 cells of its depth. Stepping off a cell takes one for each worker that moves, over several ticks if need be, and one more in each of those ticks for every 32 workers who are nearer than the free floor |
| `cells_per_tick` | 200,000 | A new goal's distances are measured outward until they pass its worker, who waits till then. To set hundreds off at once on a large map, raise this for that tick. Each try at a way round jobs costs as much as a new goal |

Outside the allowance, a tick does a little bookkeeping for each worker. With jobs, that includes checking the ways of those who have been held up, and listing the jobs for each try at a way round. Cells are counted as a plain breadth-first search would measure them, though most fields are found in a faster way. If a wall changes or a goal is dropped while such a field is only partly paid for, that call runs the plain search after all, which takes at most one tick's cells.

## How it works
For the present and each of the next 31 ticks, three bitboards hold the reserved cells and the two kinds of crossing (core/reservations.stet). A search spreads a worker's reachable cells through them by shifts, in tiles of 32 by 16 cells, and traces a route back from the end that's nearest to the goal (core/reach.stet). A route's last cell stays reserved for good, which is the worker's safe place to wait.

Each goal has a field of distances to it. A new one is flooded by shifts too (core/flood.stet), and after a wall changes only the distances that differ are mended (core/mending.stet). Fields share the blocks that they have in common (core/patterns.stet).

A worker that's held up books a route through idle workers and later waiters, who are routed around it. If any of them would be left with no safe route, the whole change is undone (core/pushing.stet).

A corridor of 5 cells or more that opens onto a room has signals (core/signals.stet). Workers queue outside while it flows the other way, and then go through together. Every route to a goal is judged at each corridor that it enters (core/queuing.stet). Where there's more than one way round, a worker waits rather than go up a corridor that leads away from its goal, and keeps to those that it has booked, since others may be waiting for it. Where waiting could last for good, as when queues fill a small room, the longest waiter goes first instead, and may drive others out. NOTES.md has the exact rules.

A worker that's cornered in a dead end goes first. If another is kept out for a second time, the dead end is cleared for it: those on later trips come out and wait until it has arrived, and then carry on (core/clearing.stet).

Searches and signals treat a job's cell as a wall, but fields take no notice of it. A walker looks along its field every few ticks, and if a job is in its way, it gets a field that keeps off jobs (core/detours.stet). If there's no such way, or jobs keep turning it back, it gets right of way. Then workers who were given their orders later don't start jobs that would cut its way, or leave it no room to pass. Nor do they start on the route of a worker whom jobs keep stopping (core/right_of_way.stet).

A worker that's asked off a cell looks outward for the nearest free floor, past those who are standing still (core/way_off.stet). That file moves up by one, and anyone who was going to cross it is stopped short and routed again in the next tick (core/asking.stet).

The planner doesn't try every combination of moves. Where several workers have hardly any room, as in a sliding puzzle or a nearly full room, it can miss a way through, and then they're reported as stuck. That can also happen, rarely, to one who has to drive several others a long way down a dead end, if they keep being sent back in.

A worker that's led to and fro by two doors that open in turn isn't reported, since it's always walking the right way.

A large crush needs a larger allowance. On open floor, 300 workers who share a goal have all been on it after about 1,200 ticks. With 1,000 workers that takes 24,000 ticks, or 3,700 at 4,096 searches a tick. Free walkers and those in a crush take equal turns at the searches, so by default that crush slows a worker elsewhere to about a third of its pace.

## Speed
These are from bench/main.stet, on one core of a Xeon with AVX-512. Each run is 4,000 ticks, and a worker gets a new goal as it arrives. About a sixth of the workers are idle.

| Map | Workers | Searches a tick | Median tick | 99th percentile |
|-|-:|-:|-:|-:|
| Rooms, 256 by 256 | 600 | 74 | 0.3 ms | 0.7 ms |
| The same, with a wall changed every tick | 600 | 70 | 0.45 ms | 0.75 ms |
| Rooms, 128 by 128 | 1,200 | 508 | 1.0 ms | 1.2 ms |
| Warehouse aisles, 133 by 61 | 350 | 144 | 0.25 ms | 0.4 ms |
| Two packed rooms with one door | 170 | 239 | 0.3 ms | 0.5 ms |

In these, a worker gets a job of 40 ticks in place of each goal. Half are on a cell and half beside one.

| Map | Workers | Jobs finished | Searches a tick | Median tick | 99th percentile |
|-|-:|-:|-:|-:|-:|
| Rooms, 256 by 256 | 600 | 8,881 | 59 | 0.3 ms | 0.7 ms |
| The same, with a wall changed every tick | 600 | 8,797 | 57 | 0.55 ms | 0.9 ms |
| Rooms, 128 by 128 | 1,200 | 25,153 | 362 | 1.5 ms | 2.6 ms |
| Warehouse aisles, 133 by 61 | 350 | 7,656 | 116 | 0.4 ms | 0.8 ms |

bench/colony.stet plays two whole games among rooms and corridors, with a wall changed every 10 ticks. 20,000 ticks with 600 workers on 256 by 256 take 8 s, and 5,000 ticks with 1,200 workers on 128 by 128 take 3 s. Its memory peaks at 7 MB. Without AVX-512 they take about a third longer.

The map takes about 3.6 bytes a cell, and 12 more in each tile that a route has ever crossed. Each different goal in use, or way round jobs, takes a tenth of a byte a cell, and up to 1.5 more for blocks that it shares with no other. In a long maze it also keeps the cells at every 128th step, and measuring it takes a little longer. A side can be up to 65,472 cells, if you have the memory.

## What's proved, checked and tested
**Checked on every booking.** The search isn't proved to find safe routes. So each route is checked as it's booked: it starts where its worker stands, takes one step at a time, keeps to the floor, and shares no cell or crossing with another. A bug in planning would be a panic, and not an unsafe move. There are also checks that a search only bars floor, that a corridor is only followed from floor, and that a new worker, or one that starts a job or steps off for a request, keeps its cell while others are stopped for it.

**Checked on every tick.** No worker leaves its cell while it's working. A plan that moved one would be a panic.

**Proved, given those checks.** The proofs cover calls that return. That no call panics or runs forever is only tested.
- After a tick, no two workers share a cell or have swapped places, and nobody has jumped, entered a wall or left the map.
- Between calls, every worker has a route, and the routes stay apart and on the floor for good. With no searches allowed, workers follow them and then wait.
- Only a tick moves anyone, and only `add_wall` and `remove_wall` change the map. `remove` takes out just the worker that it's given.
- `add_wall`, `remove_wall`, `add`, `remove`, `send`, `stop`, `assign` and `ask_off` are refused just when they should be, and a refusal changes no worker or wall.
- A job that has started counts down by one in each tick, whatever the allowance, and ends on time. Its start and its finish are each reported in just that tick. That a job starts at all, and only on its place, and that its worker isn't then stuck, is only tested.
- No tick drops a job that has yet to start. Walls and calls about other workers change nobody's job, `send` and `stop` end one, and giving the same job again changes nothing.
- `ask_off` makes a request just if someone is standing there, and asking again changes nothing. The request ends just when that worker leaves the cell or is removed, and no order or wall cancels it. Neither asking nor planning the step off changes anyone's goal, job, rank or stuck count.
- A tick runs no more searches for a route than `last_work` says, and that's within the allowance. Other work that's charged as searches, such as looking for floor to step off to or for jobs ahead, isn't proved to be paid for.
- Measuring distances one cell at a time keeps within `cells_per_tick`, and flooding and mending them have limits in proportion to it. This leaves out their bookkeeping, and the plain search that's run after all when a wall changes or a goal is dropped or reached. That `last_work.cells` isn't too low is only tested.

No proof says that a worker gets anywhere. It's only tested that `send` and `stop` set its goal, that it keeps that goal from tick to tick, that it arrives and is reported, and that it steps off when it's asked.

**Proved of one part at a time.** That the planner gives these parts the right facts, and acts on their answers, is only tested.
- The stuck counter reports after `stuck_after` ticks without headway, never early or late, and not again until there's headway. Given the right distances, it counts the ground that a worker really gains, even by steps that are measured late. That nothing else restarts the count is only tested.
- Once that counter knows a worker's distance, a step to nearer than ever leaves the worker not stuck. The worker never has more to make up than its way is longer than the shortest that it has been. A new distance is never headway by itself.
- A corridor's signals let nobody in against the flow, and end a turn after 31 ticks if the far end is waiting. There are two exceptions. A worker that has waited twice the corridor's length plus 62 ticks may force a turn, which others can join. And a turn may run over if a change to the walls has left both ends with one.
- The signals hold nobody at a corridor that no one else wants, once the allowance has covered finding its far end.
- The longer waiter has the higher rank, ranks never go in a circle, and a rank is lost after 12 failed tries at getting through.
- The reservation boards hold just what the routes say, after any change to a route and after each tick.
- One step of a search or a flood reaches just the cells that it should, and the area that a search works in grows to hold them. Whole searches and floods are only tested.
- A stored block of distances reads back as it was written, exactly or else modulo 128. One that fields share isn't changed while it's counted as in use.

**Only tested**
- Random play, which changes the workers, walls, goals, jobs and allowance on every tick, and asks workers off their cells, never fails a check.
- Small games with changing walls, jobs and requests take at most 16 searches a worker in a tick, however many are allowed.
- Fields that are surveyed, flooded or mended have the distances that a plain search of the floor gives, as it was when measuring began. The search for routes agrees with one that goes a cell at a time.
- While the walls stay as they are and there are cells to spare, stuck reports agree with the workers' true distances to the tick, even for one that's driven far back, is on hold or shares its goal. As a door opens and shuts, they agree with the distances as measured, even if it saves 40,000 steps.
- While the walls keep changing, every user of a shared field is served, and new trips and renewals share the allowance.
- Queues hold just the workers who are waiting, no field outlives its users, and no dead end stays cleared for a worker who has gone.
- Whole games without jobs or `ask_off` have the same events, routes and work as on the untuned package, which is kept in tests/plain. That shows that tuning changed nothing, and not that a rule holds. A change to a rule has to be made there too, unless it's about those.
- Workers get through doorways, corridors and dead ends, and traffic keeps flowing for thousands of ticks. That includes full back rooms, dead ends with an alcove, and up to 11 miners who share a shaft.
- Neither endless streams along up to five corridors nor a run of short trips in a room keep another worker waiting for good.
- Miners and haulers with endless trips don't keep each other out of a dead end. These tests draw up to 7 workers and depths up to 40, with bends, alcoves, forks and back rooms, and try one miner at a depth of 600. Others draw idle workers in a dead end whose last worker keeps being sent to where it stands.
- Crowds at a corridor between rooms take turns of at most 31 ticks, don't meet inside or back out, and don't shut each other out. These tests draw the rooms, the crowds and corridors of 5 to 40 cells.
- Where corridors join rooms in a ring or a grid, everyone arrives, nobody turns back in a corridor, and nobody waits in a room that no one else comes to. These tests draw the rooms, corridors of 5 to 12 cells, and up to 10 workers.
- A worker goes to the nearest side that's free. A lone walker among jobs with no end arrives, and never goes over 40 ticks without headway, just if a plain search finds a way round them. Walkers who share a goal all take a new door round a job, whenever it's opened.
- Jobs that end keep nobody from a goal or a job for good, and those who want one place get it in turn. These tests draw up to 6 workers with endless rounds of jobs and trips, at corridors and dead ends of up to 45 cells, with alcoves, forks and back rooms, and jobs of 1 or 2 ticks on every side of a place, or in front of one with no end. They also try one miner in the deepest dead end, and one walker on the longest way round, that a map's side allows.
- In random play, a worker that's asked off is never still there after 3 ticks with free floor next to it, apart from jobs, corridors and the allowance. In those games, none that has room stays for good. In a packed corner, the worker who's asked and those who have orders are all done in 40 ticks. Crowds that are asked at a corridor keep their turns, crews still get to their jobs, and ten builders finish a house. These tests also try the longest file that a map's side allows, and ask 10,000 workers at once.
