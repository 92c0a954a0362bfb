// The workshop's weeks, which run from Monday to Sunday in its own time zone.
import time
import tzdata

// A week goes by the date of its Monday.
pub type Week = time.Date

pub fn is_time_zone(name: Str) -> Bool { tzdata.load(name) is not none }

pub fn week_of(moment: Moment, time_zone: Str) -> Week {
  zone = tzdata.load(time_zone) else panic("a time zone is checked before it's saved")
  zone.to_local(moment).date.monday()
}
