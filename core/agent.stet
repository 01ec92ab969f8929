// What one worker wants, and how it has been getting on.
import ./cell { Cell }

pub data Agent {
  goal: Cell? = none,
  // The tick from which its route should be refreshed.
  due: Int = 0,
}
