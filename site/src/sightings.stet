// A trace, with what the log says of when and where it was seen.
import ./log_time { LogTime }
import ./traces { Trace }

pub data Sighting { trace: Trace, time: LogTime? = none, service: Text? = none }

// A time that has no year can't be compared with one that has, so then they all do without.
pub fn align_years(edit sightings: List<Sighting>) {
  if not sightings.any(one => one.time is some(time) and time.year is none) { return }
  for edit one in sightings {
    if edit one.time is some(time) { time.year = none }
  }
}
