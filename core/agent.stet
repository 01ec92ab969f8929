// What one worker wants, and how it has been getting on.
import ./cell { Cell }
import ./progress { Progress }
import ./route { Tick, horizon }

// How many steps a worker tries to push through. A shorter push moves fewer others, so in a crush
// it may work where a long one jammed.
const strides: [Tick; 3] = [horizon, 4, 1]

pub data Agent {
  goal: Cell? = none,
  progress: Progress = Progress(),
  // The tick from which its route should be refreshed.
  due: Int = 0,
  // It takes a ticket when it's first held up, and keeps it for the rest of its trip. If rank rose
  // and fell on the way, two workers could take turns at driving each other down a long corridor.
  ticket: Size? = none,
  // How many of its pushes have jammed since it last got through.
  jams: Size = 0,
}

pub fn Agent.stride(self) -> Tick { strides[@jams % strides.size] }

// The worker that has waited longer goes first.
pub fn Agent.outranks(self, other: Agent) -> Bool {
  own = @ticket else return false
  theirs = other.ticket else return true
  own < theirs
}
