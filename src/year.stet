// The site's year. It has no leap day, and starts on 1 January at the tides' time 0.
import time

pub const days_per_year = 365
pub const seconds_per_day = 86_400

// The year's tide is taken at moments that are this far apart.
pub const seconds_per_moment = 360
pub const moments_per_day = seconds_per_day / seconds_per_moment
pub const moments_per_year = days_per_year * moments_per_day

// This year has no leap day, so its days are those that every year has.
pub const common_year = 2001

// Returns the date that's this many days after 1 January, in a year with no leap day.
pub fn common_date(day: Int) -> time.Date {
  require 0 <= day < 365

  time.Date { year: common_year, month: 1, day: 1 }.plus_days(day) else panic("it's in that year")
}
