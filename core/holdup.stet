// What's kept for a trip once a job has got in its way.
import ./atlas { Goal }
import ./cell { Cell }
import ./way { Way }

// A field that's being measured, in case it has a better way. The first try keeps off every job.
pub data Scout { goal: Goal, is_first_try: Bool }

pub data Holdup {
  // It may go through jobs, but not through walls.
  way: Way? = none,
  scout: Scout? = none,
  next_scouting: Int = 0,
  // The jobs that the worker has turned away from, whose ends may bring it back.
  shunned: List<Cell>,
  // The cell on its way that it has found no way round, and the free floor's edition at the time.
  awaited: Cell? = none,
  scouted_edition: Size = 0,
}
