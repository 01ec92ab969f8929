// A worker's job, and how far it has got.
import ./site { Site }

pub type Length = Int where it >= 1

// A job is only starting during the tick that brings its worker to its place.
pub type Stage = on_the_way | starting | working

// A job with no end has no length.
pub data Assignment { site: Site, ticks: Length?, ticks_left: Length?, stage: Stage = :on_the_way }

// Returns what's left of a job that's being worked at after one more tick, or none if it's done.
pub fn Assignment.after_tick(self) -> Assignment? {
  left = @ticks_left else return self
  Assignment { ..self, ticks_left: try Length.of(left - 1) }
}

// Whether this is what a tick makes of a job. One that's being worked at has a tick less to go, and
// ends just if that was its last. Any other can only start.
pub spec fn is_tick_later(after: Assignment?, before: Assignment?) -> Bool {
  earlier = before else return after is none
  later = after else return is_last_tick(earlier)
  if later.site != earlier.site or later.ticks != earlier.ticks { return false }
  if earlier.stage is not :working { return later.ticks_left == earlier.ticks_left }
  later.stage is :working
    and if earlier.ticks_left is some(left) {
      later.ticks_left is some(rest) and rest == left - 1
    } else {
      later.ticks_left is none
    }
}

pub spec fn is_last_tick(job: Assignment?) -> Bool {
  job is some(given) and given.stage is :working and given.ticks_left == 1
}

pub spec fn is_working(job: Assignment?) -> Bool { job is some(given) and given.stage is :working }
