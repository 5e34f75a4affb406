import ./advice
import ./helpers { lagoon, season_from, site_of }
import ./logger { Logger }
import ./sea { Swell }
import ./site { Clogging }
import ./surge
import ./trials

fn on(text: Str) -> time.Date { time.Date.parse(text) else panic("that's a date") }

fn request(
  inlet: Diameter,
  cleaned: Str,
  spare_days: SpareDays = 0,
  boat_days: BoatDays? = none,
) -> Request {
  Request { inlet, cleaned: on(cleaned), spare_days, boat_days }
}

// A calm site that's quick to simulate. Its rates take 0, 0.1 and 0.2 mm a day off the opening.
fn quiet() -> Site {
  Site {
    ..site_of(lagoon()),
    clogging: [
      Clogging { name: "none", mm_per_month: 0.0 },
      Clogging { name: "fast", mm_per_month: 3.0 },
      Clogging { name: "slow", mm_per_month: 1.5 },
    ],
    logger: Logger { sample_every_s: 1, samples_per_value: 2, log_every_s: 60 },
  }
}

const storm: List<Swell> = [Swell { height_m: 1.0, period_s: 60.0 }]

fn cleanings_of(plan: Plan) -> List<Cleaning> {
  :complete(cleanings) = plan else panic("there should be a plan")
  cleanings
}

test "an opening loses each earlier day's growth, at that day's rate" {
  site = Site { ..quiet(), seasons: [season_from("03-01", "fast"), season_from("11-01", "slow")] }
  expect daily_openings(site, 20, on("2027-02-27").day_number(), 5) == [20, 19.9, 19.8, 19.6, 19.4]
  expect daily_openings(site, 20, on("2028-02-27").day_number(), 5) == [20, 19.9, 19.8, 19.7, 19.5]
  expect daily_openings(site, 20, on("2100-02-27").day_number(), 5) == [20, 19.9, 19.8, 19.6, 19.4]
  expect daily_openings(site, 0.3, on("2027-06-01").day_number(), 4) == [0.3, 0.1, 0, 0]
}

test "without seasons, each interval is the one that compare proposes" {
  set_time_limit(120s)
  site = Site { ..quiet(), inlets_mm: [20] }
  expect advice.advise(site).pick?.cleaning_days == 65
  cleanings = cleanings_of(make(site, request(20, "2027-06-01")))
  expect cleanings.map(cleaning => cleaning.interval()) == List.filled(6, 65)
  expect cleanings.all(cleaning => cleaning.opening == 7)
}

test "the spare days come off the interval, down to the shortest and no further" {
  cleaned = on("2027-06-01").day_number()
  var known = Known()
  unsound = Unsound { day: cleaned + 66, fault: :hides_surge }
  expect next_cleaning(quiet(), edit known, request(20, "2027-06-01", 35), cleaned)
    == :due(Cleaning { previous: cleaned, day: cleaned + 30, opening: 14, if_missed: unsound })
  expect next_cleaning(quiet(), edit known, request(20, "2027-06-01", 36), cleaned)
    == :too_soon(unsound)
}

test "the longest interval has no fault beside it, even if the very next day would have one" {
  var site = quiet(), known = Known()
  (longest, interval) = each((59, 59), (60, 60), (61, 60))
  site.limits.max_cleaning_days = longest
  :due(cleaning) =
    next_cleaning(site, edit known, request(20, "2027-06-01", 5), 0) else panic("it's sound")
  expect cleaning.interval() == interval and (cleaning.if_missed is none) == (interval == longest)
}

test "a plan ends with its first cleaning that's 365 days on or more" {
  set_time_limit(120s)
  (longest, count) = each((365, 1), (364, 2))
  site = Site {
    ..quiet(),
    seasons: [season_from("01-01", "none")],
    limits: Limits { max_cleaning_days: longest },
  }

  expect cleanings_of(make(site, request(20, "2199-12-31"))).size == count
}

test "one stormy day isn't stepped over, and an earlier cleaning isn't moved for it" {
  set_time_limit(120s)
  seasons: List<Season> = [season_from("08-15", "fast", storm), season_from("08-16", "fast")]
  site = Site { ..quiet(), seasons, limits: Limits { max_lag_s: 3600 } }

  // Even when it's clean, this inlet hides the surge in the storm.
  unsound = Unsound { day: on("2027-08-15").day_number(), fault: :hides_surge }
  expect make(site, request(9, "2027-08-15")) == :stuck([], unsound)

  var short = copy site
  short.limits.min_cleaning_days = 5
  :stuck(cleanings, found) = make(short, request(9, "2027-07-30")) else panic("there's no plan")
  expect cleanings.map(cleaning => "{date(cleaning.day)}") == ["2027-08-09", "2027-08-14"]
  expect found == unsound
}

test "a cleaning never moves to a later call, however close that is" {
  // This inlet is sound for 65 days, and loses 0.2 mm on each.
  var known = Known()
  unsound = Unsound { day: 66, fault: :hides_surge }
  rows: List<(BoatDays, SpareDays, Int, Opening)> = [
    (13, 0, 65, 7),     // It's on a call already.
    (7, 0, 63, 7.4),    // The earlier call is closer.
    (10, 0, 60, 8),     // They're equally close.
    (11, 0, 55, 9),     // The call on day 66 is closer, but the surge is hidden by then.
    (7, 10, 49, 10.2),  // The call on day 56 is closer, but would leave only nine spare days.
  ]

  for (boat_days, spare_days, day, opening) in rows {
    expect next_cleaning(quiet(), edit known, request(20, "1970-01-01", spare_days, boat_days), 0)
      == :due(Cleaning { previous: 0, day, opening, if_missed: unsound })
  }
}

test "a move keeps within the longest interval, and keeps the reason for the unmoved date" {
  var site = quiet(), known = Known()
  asked = request(20, "1970-01-01", boat_days: 11)
  site.limits.max_cleaning_days = 54
  expect next_cleaning(site, edit known, asked, 0)
    == :due(Cleaning { previous: 0, day: 44, opening: 11.2, if_missed: none })

  // No call lies between day 55 and this limit, but it's the fault that set the unmoved date.
  site.limits.max_cleaning_days = 70
  unsound = Unsound { day: 66, fault: :hides_surge }
  expect next_cleaning(site, edit known, request(20, "1970-01-01", boat_days: 55), 0)
    == :due(Cleaning { previous: 0, day: 55, opening: 9, if_missed: unsound })
}

test "there's no cleaning if one call is too soon and the next too late" {
  var site = quiet(), known = Known()
  unsound = Unsound { day: 66, fault: :hides_surge }
  asked = request(20, "1970-01-01", boat_days: 33)
  site.limits.min_cleaning_days = 33
  expect next_cleaning(site, edit known, asked, 0) is :due(Cleaning { day: 33, .. })
  site.limits.min_cleaning_days = 34
  expect next_cleaning(site, edit known, asked, 0) == :too_soon(unsound)

  // The boat doesn't call at all while the inlet is sound.
  expect next_cleaning(quiet(), edit known, request(20, "1970-01-01", boat_days: 66), 0)
    == :too_soon(unsound)
}

test "a plan goes on if a cleaning is moved back into the year" {
  set_time_limit(120s)
  site = Site { ..quiet(), seasons: [season_from("01-01", "none")] }
  (boat_days, days) = each((BoatDays(365), "365"), (BoatDays(7), "364 728"))
  cleanings = cleanings_of(make(site, request(20, "1970-01-01", boat_days: boat_days)))
  expect cleanings.map(cleaning => "{cleaning.day}").join(" ") == days
}

test "an inlet that's too dry gets no plan" {
  var site = quiet()
  site.well.inlet_height_m = 2.75
  expect make(site, request(1, "2027-06-01")) == :too_dry(33)
}

// Walks the calendar a date at a time, and returns each cleaning's date, with the first unsound
// date after it. The seasons are written out here: storms from 15 December, and calm from 1 March.
fn plain_plan(site: Site, asked: Request) -> List<Text> {
  var rows = List<Text>(), cleaned = asked.cleaned
  while time.days_between(asked.cleaned, cleaned) < 365 {
    var today = cleaned, tenths = asked.inlet.units / 10, sound = List<time.Date>(), why = "longest"
    while sound.size <= site.limits.max_cleaning_days + asked.spare_days {
      is_stormy = today.month < 3 or today.month == 12 and today.day >= 15
      var setup = site.in_own_swell()
      setup.sea.swell = if is_stormy { storm } else { [] }
      opening = F64(tenths) / 10.0
      if surge.percent_shown(setup, opening) < site.limits.min_surge_percent {
        why = "hides_surge {today}"
        break
      }

      if not (trials.lag_seconds(setup, opening) is some(lag)
          and lag.abs() <= site.limits.max_lag_s) {
        why = "lags {today}"
        break
      }

      sound.push(today)
      tenths -= if is_stormy { 1 } else { 2 }
      today = today.plus_days(1) else panic("that's a date")
    }

    interval = sound.size - 1 - asked.spare_days
    if interval < site.limits.min_cleaning_days { return rows + ["no plan {why}"] }
    due = sound[interval]

    // Of the calls that are within the limits and leave the spare days sound, take the closest.
    calls = sound[site.limits.min_cleaning_days..=interval].filter(day => {
      asked.boat_days.map(days => time.days_between(asked.cleaned, day) % days == 0) else true
    })

    cleaned = calls.min_by(call => (time.days_between(call, due).abs(), call))
      else return rows + ["no plan {why}"]

    rows.push("{cleaned} {why}")
  }

  rows
}

fn reason(unsound: Unsound?) -> Text {
  unsound.map(found => "{found.fault.name} {date(found.day)}") else "longest"
}

fn row(cleaning: Cleaning) -> Text { "{date(cleaning.day)} {reason(cleaning.if_missed)}" }

test "a plan is the same as a walk through the calendar" {
  set_time_limit(120s)
  (asked, limits) = each(
    (request(30, "2027-06-01"), Limits {}),
    (
      request(25, "2027-12-31", 10),
      Limits { max_lag_s: 3600, min_cleaning_days: 5, max_cleaning_days: 85 },
    ),
    (request(20, "2099-09-01", 3), Limits {}),
    (request(30, "2027-06-01", boat_days: 28), Limits {}),
    (
      request(25, "2027-12-31", 10, boat_days: 7),
      Limits { max_lag_s: 3600, min_cleaning_days: 5, max_cleaning_days: 83 },
    ),
    (request(25, "2099-09-01", 3, boat_days: 60), Limits {}),
  )

  seasons: List<Season> = [season_from("12-15", "slow", storm), season_from("03-01", "fast")]
  site = Site { ..quiet(), seasons, limits }
  rows = match make(site, asked) {
    :complete(cleanings) => cleanings.map(row)
    :stuck(cleanings, unsound) => cleanings.map(row) + ["no plan {reason(unsound)}"]
    :too_dry(_) => panic("the inlet is always wet")
  }

  expect rows == plain_plan(site, asked)
}

test "an opening that's sound in one season is tried again in the next" {
  seasons: List<Season> = [season_from("01-01", "none"), season_from("07-01", "none", storm)]
  site = Site { ..quiet(), seasons }
  var known = Known()
  cleaned = on("2027-01-01").day_number()
  found = first_unsound(site, edit known, 9, cleaned, cleaned + 364)
  expect found == Unsound { day: on("2027-07-01").day_number(), fault: :hides_surge }
  expect known.size == 2
}
