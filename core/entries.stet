// Stores a field for each goal. When a wall changes, the fields near it stay in use until their
// replacements are ready, so that building doesn't bring everyone to a halt.
part of atlas

// A goal that has been acquired, with the number that finds its field without a lookup. Where the
// field leads to several places, the cell is the one that its holder is making for.
pub type Goal { pub cell: Cell, pub readonly number: u32 }

Goal is Equal

// What a field is measured for: the way to a site, as it would be if some cells were walls.
data Course { site: Site, avoided: List<Cell> }

data Entry {
  field: Field,
  avoided: List<Cell>,
  // How many changes there had been when the field was measured.
  measured_at: Size = 0,
  edition: Size = 0,
  users: Size = 0,
  radius: Size = 0,
  is_exhaustive: Bool = false,
  // If it's out of date, how many changes there had been before the first that it missed.
  stale_since: Size? = none,
}

// Workers with the same goal share a field, which is kept until the last of them releases it.
pub fn Atlas.acquire(edit self, site: Site, avoided: [Cell] = []) -> Goal {
  course = Course { site, avoided }
  number = @numbers.get(course) else @add_entry(course)
  @entries[number].users += 1
  open = site.places().filter(place => @floor.has(place) and not avoided.has(place))
  Goal { cell: open.first() else site.cell, number }
}

fn Atlas.add_entry(edit self, course: Course) -> u32 {
  number = @vacancies.pop() else u32(@entries.size)
  entry = Entry { field: Field.empty(course.site), avoided: course.avoided }
  if number < @entries.size {
    @entries[number] = entry
  } else {
    @entries.push(entry)
    @backlog.add_number()
  }

  @numbers[course] = number
  number
}

pub fn Atlas.release(edit self, goal: Goal) {
  @entry(goal).users -= 1
  if @entry(goal).users > 0 { return }
  if @in_hand is :shortcut(shortcut) and shortcut.need.goal.number == goal.number {
    @abandon_shortcut()
  }

  @backlog.withdraw(goal)
  site = @site_of(goal)
  replace(edit @entries[goal.number].field, Field.empty(site)).release(edit @patterns)
  _ = @numbers.swap_remove(Course { site, avoided: replace(edit @entry(goal).avoided, []) })
  @vacancies.push(goal.number)
}

pub fn Atlas.field_count(self) -> Size { @numbers.size }

pub fn Atlas.site_of(self, goal: Goal) -> Site { @entry(goal).field.goal }

pub fn Atlas.avoided_by(self, goal: Goal) -> [Cell] { @entry(goal).avoided }

pub inline fn Atlas.field_to(self, goal: Goal) -> Distances {
  Distances { field: @entry(goal).field, patterns: @patterns }
}

// How many times a goal's field has been measured.
pub inline fn Atlas.edition(self, goal: Goal) -> Size { @entry(goal).edition }

pub spec fn Atlas.reading(self, goal: Goal, cell: Cell) -> Int? {
  if goal.number < @entries.size { @field_to(goal).reading(cell) } else { none }
}

inline fn Atlas.entry(self, goal: Goal) -> edit Entry { @entries[goal.number] }

// Whether a goal's field covers a cell, or shows that there's no way from there.
pub inline fn Atlas.is_measured(self, goal: Goal, from: Cell) -> Bool {
  @entry(goal).is_exhaustive or @field_to(goal).covers(from)
}

// Whether a goal's field takes in the first so many changes to the walls.
pub fn Atlas.knows_of(self, goal: Goal, changes: Size) -> Bool {
  (@entry(goal).stale_since else changes) >= changes
}

fn Atlas.mark_measured(
  edit self,
  number: u32,
  radius: Size,
  is_exhaustive: Bool,
  stale_since: Size?,
) {
  edit entry = @entries[number]
  (entry.radius, entry.is_exhaustive, entry.stale_since) = (radius, is_exhaustive, stale_since)
  entry.measured_at = @change_count
  entry.edition += 1
  @backlog.finish(number)
}

// Comes before a change to the walls is counted.
fn Atlas.mark_stale_around(edit self, cell: Cell) {
  for edit entry in @entries {
    if entry.stale_since is none and entry.field.area.has(cell) {
      entry.stale_since = @change_count
    }
  }
}
