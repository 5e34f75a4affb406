// The seasons of a site's year.
import json { Json }
import time
import ./sea

// This year has no leap day, so its days are those that every year has.
const common_year = 2001

// A day that every year has, which is written as "11-01".
pub data Start { month: time.Month, day: time.Day }
  where day <= time.days_in_month(common_year, month)

pub Start is Shown {
  fn text(self) -> Text { "{@month.zero_pad(2)}-{@day.zero_pad(2)}" }
}

pub Start is FromText {
  misfit = `must be a day that every year has, such as "11-01"`

  fn read(text: Str) -> Start? {
    date = try time.Date.parse("{common_year}-{text}")
    Start { month: date.month, day: date.day }
  }
}

// A season runs until the next one starts, round the new year.
pub data Season {
  name: Text,
  starts: Start,
  clogging: Text,                  // the name of one of the site's rates
  swell: List<sea.Swell>? = none,  // if it isn't the site's own
}

Season is Json { null_is_none = false }
