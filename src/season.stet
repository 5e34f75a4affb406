// The seasons of a site's year.
import json { Json }
import time
import ./sea
import ./year { common_year }

// A day that every year has, which is written as "11-01".
pub data Start { month: time.Month, day: time.Day }
  where day <= time.days_in_month(common_year, month)

pub Start is Shown {
  fn text(self) -> Text { "{@month.zero_pad(2)}-{@day.zero_pad(2)}" }
}

pub Start is FromText {
  misfit = `must be a day that every year has, such as "11-01"`

  fn read(text: Str) -> Start? {
    date = try time.Date.parse("{common_year}-{text}")
    Start { month: date.month, day: date.day }
  }
}

// A season runs until the next one starts, round the new year.
pub data Season {
  name: Text,
  starts: Start,
  clogging: Text,                  // the name of one of the site's rates
  swell: List<sea.Swell>? = none,  // if it isn't the site's own
}

Season is Json { null_is_none = false }

// Returns a number that orders the days of any year, such as 1101 for 1 November.
fn place_in_year(month: time.Month, day: time.Day) -> Int { 100 * month + day }

// Whether a season has started by this date, in the date's own year.
spec fn has_started(start: Start, date: time.Date) -> Bool {
  start.month < date.month or start.month == date.month and start.day <= date.day
}

// Returns the position of the season that started most recently, which may be last year.
pub fn find_running(seasons: [Season], date: time.Date) -> Int? {
  claim (result is none) == seasons.is_empty()
  claim if result is some(at) {
    0 <= at < seasons.size and every other in seasons {
      running = seasons[at]
      if has_started(other.starts, date) == has_started(running.starts, date) {
        (other.starts.month, other.starts.day) <= (running.starts.month, running.starts.day)
      } else {
        has_started(running.starts, date)
      }
    }
  }

  today = place_in_year(date.month, date.day)
  seasons.find_max_by(season => {
    start = place_in_year(season.starts.month, season.starts.day)
    (start <= today, start)
  })
}
