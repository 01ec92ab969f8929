// What a search can't see, because a corridor may be far longer than the horizon.
part of planner

// Following a corridor this far is charged as one search, which takes about as long.
const steps_per_search = 256

// Anything shorter is a doorway, where routes sort themselves out in the boards.
const shortest_signaled = 5

// A worker that's only waiting for its next refresh gets going again sooner than this.
const backed_up_after = 3 * refresh_period

// Whether a step leads from the open into a passage. A junction of corridors has no signals, since
// a queue there would block the others.
inline fn Planner.is_way_in(self, mouth: Cell, entrance: Cell) -> Bool {
  (outside, inside) = (@atlas.terrain.at(mouth), @atlas.terrain.at(entrance))
  inside.exit_count() == 2
    and inside.is_free()
    and outside.exit_count() > 2
    and outside.is_free()
    and outside.is_in_open()
}

// Returns the ticks at which a route takes a way in. It leaves out the corners of rooms, which have
// two exits but lead at most three steps.
inline fn ways_in(scenery: Scenery) -> Ticks {
  scenery.passages & ((scenery.junctions & scenery.in_open) <<% 1)
}

// Returns the corridor behind a way in that a walker takes at a tick, if its signals apply.
fn Planner.signaled_corridor(
  edit self,
  walker: Size,
  mouth: Cell,
  entrance: Cell,
  cells: Route,
  tick: Int,
) -> Corridor? {
  is_cut_off = @end_of_corridor(mouth, entrance) is none
  length = @trail.size - 2
  if length < shortest_signaled { return none }

  // One that's too long for any tick to follow is left to rank.
  if is_cut_off and @trail.size / steps_per_search >= @searches_allowed { return none }

  // Those who come the other way are inside now, or will enter before this worker is through.
  exit = @trail[length]
  var has_oncoming = false
  for index in 1..=length {
    worker = @draft.holder(@schedule, 0, @trail[index]) else continue
    if @is_backed_up(worker, [entrance, exit]) { return none }

    // If the walker queued for one who's waiting to let it by, neither would ever move.
    if @agents[worker].is_letting_by(@agents[walker]) { return none }
    has_oncoming = has_oncoming or @wants_step(worker, @trail[index], @trail[index - 1])
  }

  // A worker only slips in ahead of one if it walks straight through, and if the other won't be too
  // near to stop by its next refresh.
  through = if cells.get(tick + length) == @trail[length + 1] { tick + length } else { horizon }
  soon = (u32.max_value() >> (horizon - max(through, 2 * refresh_period))) & ~u32(1)
  var ticks = if has_oncoming { 0 } else { @draft.ticks_held(@schedule, exit) & soon }
  while ticks != 0 and not has_oncoming {
    worker = @draft.holder(@schedule, ticks.trailing_zeros(), exit) else panic("it's held")
    has_oncoming = @wants_step(worker, exit, @trail[length - 1])
    ticks &= ticks - 1
  }

  leads_to_room = @is_in_open(@trail[length + 1])
  Corridor { entrance, exit, length, leads_to_room, is_cut_off, has_oncoming, entry: @now + tick }
}

fn Planner.wants_step(self, worker: Size, from: Cell, to: Cell) -> Bool {
  @agents[worker].target() is some(target) and @gain_toward(target, from, to) == 1
}

// Whether a worker in a corridor has been brought to a stop by the queue for another one. The room
// between them is full, and two queues may be waiting for each other, so it's left to rank.
fn Planner.is_backed_up(self, worker: Size, ends: [Cell]) -> Bool {
  @agents[worker].queue is some(queue)
    and not ends.has(queue.entrance)
    and @has_waited(worker, backed_up_after)
}

// Follows a corridor from a first step to a junction or a dead end, and leaves the cells in
// `trail`, including the start and the end. Returns none if it's a ring, or the allowance runs out.
fn Planner.end_of_corridor(edit self, start: Cell, first: Cell) -> Cell? {
  claim @trail.size <= steps_per_search * (1 + old @searches_left - @searches_left)

  @trail.clear()
  @trail.push(start)
  @trail.push(first)
  var paid_for = steps_per_search
  loop {
    @atlas.terrain.follow(edit @trail, paid_for)
    at = @trail[@trail.size - 1]
    if @exit_count(at) != 2 { return at }
    if at == start or not @take_search() { return none }
    paid_for += steps_per_search
  }
}

inline fn Planner.exit_count(self, at: Cell) -> Size { @atlas.terrain.at(at).exit_count() }

inline fn Planner.is_in_open(self, at: Cell) -> Bool { @atlas.terrain.at(at).is_in_open() }
