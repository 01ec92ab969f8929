// A worker's job, and how far it has got.
import ./site { Site }

pub type Length = Int where it >= 1

// A job is only starting during the tick that brings its worker to its place.
pub type Stage = on_the_way | starting | working

// A job with no end has no length.
pub data Assignment { site: Site, ticks: Length?, ticks_left: Length?, stage: Stage = :on_the_way }

// Returns what's left of a job that's being worked at after one more tick, or none if it's done.
pub fn Assignment.after_tick(self) -> Assignment? {
  left = @ticks_left else return self
  Assignment { ..self, ticks_left: try Length.of(left - 1) }
}
