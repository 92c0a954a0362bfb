// The workshop's weeks, which run from Monday to Sunday in its own time zone.
import time
import tzdata

// A week goes by the date of its Monday.
pub type Week = time.Date

pub fn is_time_zone(name: Str) -> Bool { tzdata.load(name) is not none }

pub fn week_of(moment: Moment, time_zone: Str) -> Week {
  // It's the last Monday on or before the date in that zone. Dates begin partway through a week, in
  // the year 0.
  claim if tzdata.load(time_zone)?.to_local(moment).date is some(today) and today.year > 0 {
    result.weekday() == 1 and 0 <= time.epoch_day(today) - time.epoch_day(result) < 7
  }

  zone = tzdata.load(time_zone) else panic("a time zone is checked before it's saved")
  zone.to_local(moment).date.monday()
}
