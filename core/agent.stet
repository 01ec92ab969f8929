// What one worker wants, and how it has been getting on.
import ./cell { Cell }
import ./progress { Progress }

pub data Agent {
  goal: Cell? = none,
  progress: Progress = Progress(),
  // The tick from which its route should be refreshed.
  due: Int = 0,
}
