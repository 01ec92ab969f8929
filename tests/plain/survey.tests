// Measures a field by breadth-first search from its goal. The work can stop after any cell and go
// on in the next tick, and it goes no farther out than it's asked to.
import ./cell { Cell, Side }
import ./field { Area, Field, modulus, padding }
import ./route { horizon }

const unmeasured: u8 = 128
const wall: u8 = 255

// Copying this many marks takes about as long as measuring one cell.
const copies_per_cell = 16

pub type Survey {
  width: Side,
  height: Side,
  // The whole map, with a wall around it. Between surveys, every floor cell is unmeasured.
  marks: List<u8>,
  // Changes to the walls, which wait for the end of the job.
  held_back: Map<Cell, Bool> = Map(),
  has_job: Bool = false,
  // These hold positions in `marks`, and only grow. The job says how much of each is in use.
  frontier: List<u32> = [],
  next: List<u32> = [],
}

// A survey has one job at a time, which has to be finished before the next is begun.
pub type Job {
  pub field: Field,
  wanted: Cell?,
  // The job measures one horizon farther than this, so a worker that's pushed back stays covered.
  pub readonly radius: Size,
  distance: Size = 0,
  frontier_size: Size = 0,
  next_size: Size = 0,
  // It's none until the measuring is done.
  rows_copied: Size? = none,
}

// Whether a finished job measured every cell that the goal can be reached from.
pub fn Job.is_exhaustive(self) -> Bool { @next_size == 0 }

pub fn Survey.new(width: Side, height: Side) -> Survey {
  var survey = Survey { width, height, marks: List.filled((width + 1) * (height + 2), wall) }
  for y in 0..height {
    at = survey.index_of(Cell(0, y))
    survey.marks[at..at + width].fill(unmeasured)
  }

  survey
}

inline fn Survey.index_of(self, cell: Cell) -> Int { (cell.y() + 1) * (@width + 1) + cell.x() }

pub fn Survey.set_wall(edit self, cell: Cell, is_wall: Bool) {
  if @has_job {
    @held_back[cell] = is_wall
  } else {
    @marks[@index_of(cell)] = if is_wall { wall } else { unmeasured }
  }
}

// Begins a field that reaches the wanted cell, and goes out to at least the given radius.
pub fn Survey.begin(edit self, goal: Cell, wanted: Cell, radius: Size) -> Job {
  @has_job = true
  var job = Job { field: Field.empty(goal), wanted, radius }
  job.field.steps = List.filled(@marks.size, u32(0))
  job.field.stride = @width + 1
  at = @index_of(goal)
  if @marks[at] == unmeasured {
    @marks[at] = 0
    @next.grow_to(1, 0)
    @next[0] = u32(at)
    job.next_size = 1
  }

  job
}

// Works until the allowance, which is in cells, is used up. Returns true once the job is finished.
pub fn Survey.work(edit self, edit job: Job, edit allowance: Size) -> Bool {
  while allowance > 0 {
    if job.rows_copied is some(row) {
      @copy_row(edit job.field, row)
      job.rows_copied = row + 1
      allowance -= min(job.field.area.width.ceil_div(copies_per_cell), allowance)
      if row + 1 == job.field.area.height {
        job.field.marks.grow_by(padding, wall)
        @has_job = false
        for cell, is_wall in replace(edit @held_back, Map()) { @set_wall(cell, is_wall) }
        return true
      }
    } else if job.frontier_size > 0 {
      count = min(job.frontier_size, allowance)
      batch = @frontier[job.frontier_size - count..job.frontier_size]
      mark = u8(job.distance % modulus)
      job.next_size += expand(edit @marks, @width + 1, batch, mark, edit @next[job.next_size..])
      job.frontier_size -= count
      allowance -= count
    } else {
      @end_ring(edit job)
    }
  }

  false
}

// Marks the unmeasured neighbors of some cells, lists them in `next`, and returns their number.
fn expand(edit marks: [u8], stride: Size, cells: [u32], mark: u8, edit next: [u32]) -> Size {
  var count: Size = 0
  for cell in cells {
    at = Int(cell)
    for neighbor in [at - stride, at - 1, at + 1, at + stride] {
      if marks[neighbor] == unmeasured {
        marks[neighbor] = mark
        next[count] = u32(neighbor)
        count += 1
      }
    }
  }

  count
}

// Every cell at the job's distance has been marked, so it either goes one farther or starts to
// copy.
fn Survey.end_ring(edit self, edit job: Job) {
  for at in @next[..job.next_size] { job.field.steps[at] = u32(job.distance) }
  if job.wanted is some(cell) and @marks[@index_of(cell)] < modulus {
    job.wanted = none
    job.radius = max(job.radius, job.distance)
  }

  if job.next_size == 0 or (job.wanted is none and job.distance >= job.radius + horizon) {
    // The area takes in the walls that border the field too, since opening one would change it.
    area = @area_around(job.field.goal, job.distance + 1)
    job.field.area = area
    job.field.marks.reserve_exact(area.width * area.height + 2 * padding)
    job.field.marks.grow_by(padding, wall)
    job.rows_copied = 0
    return
  }

  swap(edit @frontier, edit @next)
  @next.grow_to(4 * job.next_size, 0)
  (job.frontier_size, job.next_size) = (job.next_size, 0)
  job.distance += 1
}

fn Survey.area_around(self, center: Cell, radius: Size) -> Area {
  (left, top) = (max(center.x() - radius, 0), max(center.y() - radius, 0))
  width = min(center.x() + radius + 1, @width) - left
  height = min(center.y() + radius + 1, @height) - top
  Area { left, top, width, height }
}

// Moves one row of distances into the field, and leaves that row ready for the next job.
simd fn Survey.copy_row(edit self, edit to: Field, row: Size) {
  at = @index_of(Cell(to.area.left, to.area.top + row))
  edit marks = @marks[at..at + to.area.width]
  to.marks.extend(marks)
  for edit mark in marks { mark = max(mark, unmeasured) }
}
