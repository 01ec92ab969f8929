// Where one worker will be at each of the coming ticks.
import ./cell { Cell }

// This is as far as a worker can walk from the center of a bitboard's window without leaving it.
pub const horizon = 31

// A number of ticks from now.
pub type Tick = Int where 0 <= it <= horizon

// It starts with the worker's present cell. The worker keeps the last cell for good, so every route
// ends in a safe place to wait.
pub type Route = [Cell; horizon + 1]

pub fn standing_at(cell: Cell) -> Route { [cell; horizon + 1] }

pub fn step_count(cells: Route) -> Size {
  var steps: Size = 0
  for tick in 0..horizon { steps += Int(cells[tick] != cells[tick + 1]) }
  steps
}
