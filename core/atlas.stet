// What is known about the map: its floor, and a field for each goal that some worker has.
//
// Fields are measured as they're needed, within an allowance. When a wall changes, the fields near
// it stay in use until their replacements are ready, so that building doesn't bring everyone to a
// halt.
//
// A survey is the rule for what a field is and costs, but few are run. Most fields come by a
// shortcut, which is to mend the old one or else to flood the floor. That's billed as the survey
// that it stands in for, and takes effect on the same tick, so a caller can't tell which was done.
import ./backlog { Backlog, Need }
import ./bitboard { Bitboard }
import ./cell { Cell, Side }
import ./field { Distances, Field, Findings }
import ./flood { Flood }
import ./mending { Mender, Order }
import ./patterns { Block, Patterns }
import ./site { Site }
import ./survey { Bill, Sweep, Survey }
import ./terrain { Terrain }

// A field that has missed more changes than this is measured afresh.
const remembered_changes = 256

pub type Atlas {
  pub readonly floor: Bitboard,
  // The floor where nobody is working. Routes are found on this, and the terrain is its shape.
  pub readonly free: Bitboard,
  // How many times that has changed.
  pub readonly free_edition: Size = 0,
  pub readonly terrain: Terrain,
  survey: Survey,
  patterns: Patterns = Patterns(),
  // An entry with no users is vacant.
  entries: List<Entry> = [],
  vacancies: List<u32> = [],
  numbers: Map<Course, u32> = Map(),
  mender: Mender,
  flood: Flood,
  // The latest cells whose walls came or went, and how many there have ever been.
  changes: List<Cell> = [],
  pub readonly change_count: Size = 0,
  backlog: Backlog = Backlog(),
  in_hand: InHand = :nothing,
  // Scratch space.
  mended_blocks: List<Block> = [],
}

// A goal that has been acquired, with the number that finds its field without a lookup. Where the
// field leads to several places, the cell is the one that its holder is making for.
pub type Goal { pub cell: Cell, pub readonly number: u32 }

Goal is Equal

// What a field is measured for: the way to a site, as it would be if some cells were walls.
data Course { site: Site, avoided: List<Cell> }

// One field is measured at a time.
type InHand = nothing | survey(Surveying) | shortcut(Shortcut)

// If the walls have changed since the sweep began, it has how many changes there had been by then.
data Surveying { sweep: Sweep, stale_since: Size? = none }

// A field that's waiting until its bill is paid. One that was mended is still in the mender.
data Shortcut {
  need: Need,
  findings: Findings,
  bill: Bill,
  flooded: Field?,
  // The allowances that it has used up.
  payments: List<Size> = [],
}

data Entry {
  field: Field,
  avoided: List<Cell>,
  // How many changes there had been when the field was measured.
  measured_at: Size = 0,
  edition: Size = 0,
  users: Size = 0,
  radius: Size = 0,
  is_exhaustive: Bool = false,
  // If it's out of date, how many changes there had been before the first that it missed.
  stale_since: Size? = none,
}

pub fn Atlas.new(width: Side, height: Side) -> Atlas {
  claim result.floor.tiling.spans(width, height)

  var floor = Bitboard(width, height)
  for y in 0..height {
    for x in 0..width { floor.add(Cell(x, y)) }
  }

  terrain = Terrain(floor, width, height)
  flood = Flood(floor)
  Atlas {
    floor,
    free: floor,
    terrain,
    flood,
    survey: Survey(width, height),
    mender: Mender(width, height),
  }
}

pub fn Atlas.set_wall(edit self, cell: Cell, is_wall: Bool) {
  claim every other: Cell {
    if @floor.tiling.covers(cell) and @floor.tiling.covers(other) {
      @floor.holds(other) == if other == cell { not is_wall } else { (old @floor).holds(other) }
    }
  } by {
    bitboard.each_cell_has_its_own_bit(@floor.tiling, cell, other)
  }

  if @floor.has(cell) != is_wall { return }
  @abandon_shortcut()
  if @changes.size == 2 * remembered_changes { @changes.remove_range(0, remembered_changes) }
  @changes.push(cell)
  if is_wall { @floor.remove(cell) } else { @floor.add(cell) }
  @set_free(cell, not is_wall)
  @survey.set_wall(cell, is_wall)
  if edit @in_hand is :survey(surveying) {
    surveying.stale_since = surveying.stale_since else @change_count
  }

  for edit entry in @entries {
    if entry.stale_since is none and entry.field.area.has(cell) {
      entry.stale_since = @change_count
    }
  }

  @change_count += 1
}

pub fn Atlas.set_worked(edit self, cell: Cell, is_worked: Bool) { @set_free(cell, not is_worked) }

pub inline fn Atlas.is_worked(self, cell: Cell) -> Bool { not @free.has(cell) and @floor.has(cell) }

fn Atlas.set_free(edit self, cell: Cell, is_free: Bool) {
  if is_free { @free.add(cell) } else { @free.remove(cell) }
  @terrain.update_around(@free, cell)
  @free_edition += 1
}

// Runs a search on the free floor, as it would be without some of its cells.
pub fn Atlas.search_without(edit self, barred: [Cell], search: fn(Bitboard) -> Bool) -> Bool {
  claim @floor == old @floor and @free == old @free

  if not barred.all(cell => @free.has(cell)) { panic("putting a barred wall back would open it") }
  @free.remove_all(barred)
  is_found = search(@free)
  @free.add_all(barred)
  proof bitboard.same_bits_make_the_same_board(@free, old @free)
  is_found
}

// Workers with the same goal share a field, which is kept until the last of them releases it.
pub fn Atlas.acquire(edit self, site: Site, avoided: [Cell] = []) -> Goal {
  course = Course { site, avoided }
  number = @numbers.get(course) else @add_entry(course)
  @entries[number].users += 1
  open = site.places().filter(place => @floor.has(place) and not avoided.has(place))
  Goal { cell: open.first() else site.cell, number }
}

fn Atlas.add_entry(edit self, course: Course) -> u32 {
  number = @vacancies.pop() else u32(@entries.size)
  entry = Entry { field: Field.empty(course.site), avoided: course.avoided }
  if number < @entries.size { @entries[number] = entry } else { @entries.push(entry) }
  @numbers[course] = number
  number
}

pub fn Atlas.release(edit self, goal: Goal) {
  @entry(goal).users -= 1
  if @entry(goal).users > 0 { return }
  if @in_hand is :shortcut(shortcut) and shortcut.need.goal.number == goal.number {
    @abandon_shortcut()
  }

  @backlog.withdraw(goal)
  site = @site_of(goal)
  replace(edit @entries[goal.number].field, Field.empty(site)).release(edit @patterns)
  _ = @numbers.swap_remove(Course { site, avoided: replace(edit @entry(goal).avoided, []) })
  @vacancies.push(goal.number)
}

pub fn Atlas.field_count(self) -> Size { @numbers.size }

pub fn Atlas.site_of(self, goal: Goal) -> Site { @entry(goal).field.goal }

pub fn Atlas.avoided_by(self, goal: Goal) -> [Cell] { @entry(goal).avoided }

pub inline fn Atlas.field_to(self, goal: Goal) -> Distances {
  Distances { field: @entry(goal).field, patterns: @patterns }
}

// How many times a goal's field has been measured.
pub inline fn Atlas.edition(self, goal: Goal) -> Size { @entry(goal).edition }

pub spec fn Atlas.reading(self, goal: Goal, cell: Cell) -> Int? {
  if goal.number < @entries.size { @field_to(goal).reading(cell) } else { none }
}

inline fn Atlas.entry(self, goal: Goal) -> edit Entry { @entries[goal.number] }

// Whether a goal's field covers a cell, or shows that there's no way from there.
pub inline fn Atlas.is_measured(self, goal: Goal, from: Cell) -> Bool {
  @entry(goal).is_exhaustive or @field_to(goal).covers(from)
}

// Whether a goal's field takes in the first so many changes to the walls.
pub fn Atlas.knows_of(self, goal: Goal, changes: Size) -> Bool {
  (@entry(goal).stale_since else changes) >= changes
}

// Notes the need for an up-to-date field that covers a cell, unless there's no way from there to
// the goal.
pub fn Atlas.add_need(edit self, goal: Goal, from: Cell) {
  is_usable = @is_measured(goal, from)
  if is_usable and @entry(goal).stale_since is none { return }
  @backlog.add(Need { goal, from }, if is_usable { :renewal } else { :new_trip })
}

// Works on the needs, and returns how much of the allowance that took. If it leaves any, all the
// needs have been met.
pub fn Atlas.measure(edit self, allowance: Size) -> Size {
  claim result <= allowance

  // These are about the work that's really done, and not what it's billed as.
  claim survey.looks() <= 4 * result
  claim flood.spread_tile.calls.size <= max(allowance, 256)
  claim Mender.set.calls.size <= allowance / 8 + 21

  @mender.begin_tick(allowance)
  @flood.begin_tick(allowance)
  var left = allowance
  while left > 0 {
    invariant survey.looks() <= 4 * (allowance - left)
    invariant flood.spread_tile.calls.size + @flood.tick_budget <= max(allowance, 256)
    invariant Mender.set.calls.size + @mender.changes_left() <= allowance / 8 + 21

    before = left
    match edit @in_hand {
      :nothing => @begin(@next_need() else break, allowance)
      :survey(surveying) => if @survey.work(edit surveying.sweep, edit @patterns, edit left) {
        @finish()
      }
      :shortcut(shortcut) => if shortcut.bill.pay(edit left) {
        @finish()
      } else {
        shortcut.payments.push(before)
      }
    }

    @backlog.charge(before - left)
  }

  @backlog.forget_latest()
  allowance - left
}

fn Atlas.next_need(edit self) -> Need? {
  // A field that was measured for one worker may stop short of others who need it. The last
  // goes first, or a file that came in order would be measured to one worker after another.
  if @backlog.is_empty() {
    var unmet = @backlog.take_latest()
    while unmet.pop_back() is some(need) { @add_need(need.goal, need.from) }
  }

  @backlog.take_next()
}

fn Atlas.begin(edit self, need: Need, allowance: Size) {
  claim @floor == old @floor

  avoided = @avoided_by(need.goal).filter(cell => @floor.has(cell))
  @floor.remove_all(avoided)
  found = @find_shortcut(need, allowance)
  @floor.add_all(avoided)
  proof bitboard.same_bits_make_the_same_board(@floor, old @floor)
  @in_hand = match take found {
    some(shortcut) => :shortcut(shortcut)
    none => :survey(Surveying { sweep: @begin_survey(need) })
  }
}

fn Atlas.begin_survey(edit self, need: Need) -> Sweep {
  entry = @entries[need.goal.number]
  @survey.begin(entry.field.goal, need.from, entry.radius, entry.avoided)
}

// A shortcut is taken all at once, and may have to be redone as a survey all at once. So it's only
// for a field that one tick's allowance could pay for.
fn Atlas.find_shortcut(edit self, need: Need, allowance: Size) -> Shortcut? {
  claim flood.spread_tile.calls.size <= old @flood.tick_budget - @flood.tick_budget
  claim Mender.set.calls.size <= (old @mender).changes_left() - @mender.changes_left()

  (goal, radius) = (@site_of(need.goal), @entry(need.goal).radius)
  if @entry(need.goal).field.census is some(census) and census.covered > allowance { return none }

  mended = @mend(need)
  findings = mended else try @flood.run(@floor, goal, need.from, radius, allowance)
  bill = @survey.bill(goal, findings)
  if bill.total() > allowance { return none }
  if mended is not none { return Shortcut { need, findings, bill, flooded: none } }
  flooded = @flood.field(@floor, goal, findings.census, bill.area, edit @patterns)
  Shortcut { need, findings, bill, flooded }
}

fn Atlas.mend(edit self, need: Need) -> Findings? {
  entry = @entry(need.goal)
  missed = @change_count - entry.measured_at
  if missed > remembered_changes { return none }
  order = Order { wanted: need.from, radius: entry.radius, was_exhaustive: entry.is_exhaustive }
  stale = Distances { field: entry.field, patterns: @patterns }
  for cell in @changes.last_items(missed) { stale.prefetch(cell) }
  @mender.mend(stale, @floor, @changes.last_items(missed), order)
}

// A shortcut can't outlast its goal, or the floor that it was found on. So the survey that it stood
// in for is run after all, as far as it has been paid for.
fn Atlas.abandon_shortcut(edit self) {
  :shortcut(shortcut) = edit @in_hand else return
  if shortcut.flooded.take() is some(field) { field.release(edit @patterns) }
  (need, payments) = (shortcut.need, replace(edit shortcut.payments, []))
  var sweep = @begin_survey(need)
  for payment in payments {
    var left = payment
    if @survey.work(edit sweep, edit @patterns, edit left) { panic("its bill isn't paid yet") }
  }

  @in_hand = :survey(Surveying { sweep })
}

fn Atlas.finish(edit self) {
  match replace(edit @in_hand, :nothing) {
    :nothing => panic("there's something to finish")
    :survey(surveying) => @finish_survey(surveying)
    :shortcut(shortcut) => @finish_shortcut(shortcut)
  }
}

fn Atlas.finish_shortcut(edit self, take shortcut: Shortcut) {
  Shortcut { need, findings, bill, flooded, .. } = take shortcut
  @mark_measured(need.goal.number, findings.radius, findings.is_exhaustive, stale_since: none)
  edit entry = @entries[need.goal.number]
  if take flooded is some(field) {
    return replace(edit entry.field, field).release(edit @patterns)
  }

  @mended_blocks.clear()
  is_exact = @patterns.pack(@mender.sheets, edit @mended_blocks)
  entry.field.census = if is_exact { findings.census } else { none }
  entry.field.set_area(bill.area, edit @patterns)
  for index, block in @mended_blocks {
    @patterns.release(entry.field.replace_block(@mender.anchors[index], block))
    if not is_exact {
      entry.field.add_milestones(@mender.anchors[index], @mender.sheets[index])
    }
  }
}

fn Atlas.finish_survey(edit self, take surveying: Surveying) {
  var Surveying { sweep, stale_since } = take surveying

  // Everyone may have given up on this goal since the sweep began.
  course = Course { site: sweep.field.goal, avoided: sweep.avoided }
  number = @numbers.get(course) else return sweep.field.release(edit @patterns)
  @mark_measured(number, sweep.radius, sweep.is_exhaustive(), stale_since)
  if stale_since is not none { sweep.field.census = none }
  replace(edit @entries[number].field, take sweep.field).release(edit @patterns)
}

fn Atlas.mark_measured(
  edit self,
  number: u32,
  radius: Size,
  is_exhaustive: Bool,
  stale_since: Size?,
) {
  edit entry = @entries[number]
  (entry.radius, entry.is_exhaustive, entry.stale_since) = (radius, is_exhaustive, stale_since)
  entry.measured_at = @change_count
  entry.edition += 1
  @backlog.finish(number)
}
