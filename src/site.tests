import ./helpers { wharf, wharf_text }

// Returns what's said about the example, once a part of it has been replaced.
fn mistake(right: Str, wrong: Str) -> Text {
  _ = parse(wharf_text().replace(right, wrong)) catch e { return e.message }
  "no mistake"
}

test "the example is read" {
  site = wharf()
  expect site.inlets_mm.size == 7 and site.sea.tides[1].phase_deg == 20.0
  expect site.logger.samples_per_value == 181 and site.surge.metres() == 0.5
}

test "a wrong field is named" {
  expect mistake("top_m", "top") == `"well": line 4: top isn't allowed here. Did you mean top_m?`
  expect mistake(`"tides"`, `"days_on": 1, "tides"`)
    == `"sea": line 12: the name at column 5 isn't allowed here`
  expect mistake("13.3", "-13.3") == `"sea.swell[0].period_s": must be from 2 to 600`
  expect mistake("0.56", "1e999") == `"sea.tides[0].amplitude_m": is out of range`
  expect mistake("181", "0") == `"logger.samples_per_value": must be 1 to 36000`
  expect mistake("181", "361") == `"logger": the samples of one value must fit in log_every_s`
  expect mistake(`"sample_every_s": 1`, `"sample_every_s": 1.1`)
    == `"logger": log_every_s must be a multiple of sample_every_s`
  expect mistake("365", "29") == `"limits": min_cleaning_days must be from 1 to max_cleaning_days`
  expect mistake("10, 15", "10 15") == `must be JSON, but has a syntax error at line 9, column 20`
  expect mistake("10, 15", "0, 15") == `"inlets_mm[0]": must be from 0.1 to 10000`
  expect mistake("10, 15", "10.123, 15")
    == `"inlets_mm[0]": must have at most 2 digits after the point`
}

test "fields that don't fit together are refused" {
  expect mistake("40, 60", "40, 300.5") == "an inlet of 300.5 mm is wider than the well"
  expect mistake("10, 15, 20, 25, 30, 40, 60", "") == "inlets_mm needs at least one size"
  expect mistake("cool", "warm") == "each rate of clogging needs its own name"
  expect mistake("1.9", "6") == "well.inlet_height_m must be below well.top_m"
  expect mistake("6.0", "4.7")
    == "tide, swell and surge can reach 4.760 m, which is over well.top_m"
}

test "a site needs a tide and a rate of clogging" {
  site = wharf()
  expect Site { ..site, clogging: [] }.check() fails Mistake {
    message: "clogging needs at least one rate",
  }

  expect Site { ..site, sea: sea.Conditions { ..site.sea, tides: [] } }.check() fails Mistake {
    message: "sea.tides needs at least one component",
  }
}

test "a damaged file is read or refused, without a panic" (position: u16, new_byte: u8?) {
  var bytes = wharf_text().into_bytes()
  at = Int(position) % bytes.size
  if new_byte is some(byte) { bytes[at] = byte } else { bytes.truncate(at) }
  _ = parse(bytes.utf8_lossy()) catch e {
    expect not e.message.is_empty()
    return
  }
}

// Every field that has a default is left out.
const bare = """
  \{
    "well": \{ "diameter_mm": 300, "top_m": 5, "inlet_height_m": 2 },
    "inlets_mm": [30],
    "sea": \{ "mean_depth_m": 3, "tides": [\{ "amplitude_m": 0.5, "period_h": 12 }] },
    "clogging": [\{ "name": "slow", "mm_per_month": 1 }],
    "logger": \{ "sample_every_s": 1, "samples_per_value": 2, "log_every_s": 60 },
    "surge": \{ "height_m": 0.5, "duration_s": 600 }
  }
  """

test "the defaults are those in the README" {
  site = parse(bare)
  expect site.well.discharge_coefficient == 0.6 and site.well.drawdown_coefficient == 0.5
  expect site.sea.swell.is_empty() and site.sea.tides[0].phase_deg == 0.0
  expect site.sea.current == sea.Current { steady_m_s: 0.0, tidal_m_s: 0.0 }
  expect site.trial_hours == 25
  expect site.limits == Limits {
    min_surge_percent: 80,
    max_lag_s: 120,
    min_cleaning_days: 30,
    max_cleaning_days: 365,
    max_dry_percent: 5,
  }
}

test "a number that's just out of range is refused, with its field's name" {
  (field, right, too_low, too_high) = each(
    ("diameter_mm", "300", "0.09", "10000.01"),
    ("top_m", "6.0", "-0.1", "200.1"),
    ("inlet_height_m", "1.9", "-0.1", "200.1"),
    ("discharge_coefficient", "0.6", "0.009", "1.01"),
    ("drawdown_coefficient", "0.5", "-0.01", "5.01"),
    ("mean_depth_m", "3.0", "0.09", "100.1"),
    ("amplitude_m", "0.56", "0", "20.1"),
    ("period_h", "12.4206", "0.99", "200001"),
    ("phase_deg", "20", "-361", "361"),
    ("height_m", "0.2", "0", "20.1"),
    ("period_s", "13.3", "1.99", "601"),
    ("steady_m_s", "0.2", "-10.1", "10.1"),
    ("tidal_m_s", "0.6", "-10.1", "10.1"),
    ("mm_per_month", "0.8", "-0.01", "1001"),
    ("sample_every_s", "1", "0.09", "3601"),
    ("samples_per_value", "181", "0", "36001"),
    ("log_every_s", "360", "0", "3601"),
    ("duration_s", "600", "9", "86401"),
    ("min_surge_percent", "80", "0", "101"),
    ("max_lag_s", "120", "-1", "3601"),
    ("min_cleaning_days", "30", "-1", "3651"),
    ("max_cleaning_days", "365", "-1", "3651"),
    ("max_dry_percent", "5", "-1", "101"),
    ("trial_hours", "25", "12", "8785"),
  )

  wrong = each(too_low, too_high)
  expect mistake("\"{field}\": {right}", "\"{field}\": {wrong}").contains("{field}\": must be ")
}

test "a surge needs a height" {
  expect mistake(`0.5, "duration_s"`, each(`0.009, "duration_s"`, `50.001, "duration_s"`))
    == `"surge.height_m": must be from 0.01 to 50`
}

test "a limit that's misspelled, doubled or null doesn't fall back to its default" {
  expect mistake("max_lag_s", "max_lag").contains("max_lag isn't allowed here")
  expect mistake("120", `120, "max_lag_s": 3000`) == `"limits.max_lag_s": appears twice`
  expect mistake("120", "null") == `"limits.max_lag_s": is null`
}

test "the limit on dry time is a whole number from 0 to 100" {
  given = `"max_dry_percent": 5`
  for right in [0, 100] {
    site = parse(wharf_text().replace(given, "\"max_dry_percent\": {right}"))
    expect site.limits.max_dry_percent == right
  }

  wrong = each("5.5", `"5"`, "null", "true", "[5]")
  expect mistake(given, "\"max_dry_percent\": {wrong}").starts_with(`"limits.max_dry_percent": `)
}

test "a sea that just reaches the top of the well isn't over it" {
  var site = wharf()
  site.sea = sea.Conditions {
    mean_depth_m: 1.1,
    tides: [
      sea.Tide { amplitude_m: 0.1, period_h: 12.0 },
      sea.Tide { amplitude_m: 0.2, period_h: 12.4 },
    ],
  }

  site.well = Well { ..site.well, top_m: 1.9, inlet_height_m: 0.2 }
  site.check()
}

type Millimetres = Int where 1 <= it <= 20_000

test "a well is refused just when the sea comes over it, to the millimetre" (
  depth: Millimetres,
  tide: Millimetres,
  swell: Millimetres,
) {
  var site = wharf()
  site.sea = sea.Conditions {
    mean_depth_m: F64(2000 + depth) / 1000.0,
    tides: [sea.Tide { amplitude_m: F64(tide) / 1000.0, period_h: 12.0 }],
    swell: [sea.Swell { height_m: F64(swell) / 1000.0, period_s: 12.0 }],
  }

  // The swell's crest is half of its height up, and the surge is 500 mm.
  highest = F64(2 * (2000 + depth + tide + 500) + swell) / 2.0
  site.well.top_m = highest / 1000.0
  if tide <= 2000 + depth and 100 * swell <= 78 * (2000 + depth) {
    site.check()
  } else {
    expect complaint(site) is some(message) and message.contains("sea.mean_depth_m allows")
  }

  // This comes first, even if the sea is too big for its depth as well.
  site.well.top_m = (highest - 1.0) / 1000.0
  expect complaint(site) is some(said) and said.ends_with("which is over well.top_m")
}

// Returns what's said about a site, or none if it's accepted.
fn complaint(site: Site) -> Text? {
  site.check() catch e { return e.message }
  none
}

// Cuts a height in micrometres into this many unequal parts, which are in metres.
fn parts(micrometres: Int, count: Int) -> List<F64> {
  found = List.filled_by(count - 1, at => micrometres / (at + 3))
  (found + [micrometres - found.sum()]).map(part => F64(part) / 1e6)
}

type DepthMillimetres = Int where 100 <= it <= 20_000
type PartCount = Int where 1 <= it <= 4

test "a tide or a swell is refused just when it's too big for the depth, to the micrometre" (
  depth: DepthMillimetres,
  count: PartCount,
) {
  var site = wharf()
  site.well.top_m = 200.0
  site.sea.mean_depth_m = F64(depth) / 1000.0
  for (tide_excess, swell_excess) in [(-1, -1), (0, 0), (0, 1), (1, 0), (1, 1)] {
    site.sea.tides = parts(1000 * depth + tide_excess, count + 1)
      .map(amplitude_m => sea.Tide { amplitude_m, period_h: 12.0 })
    site.sea.swell = parts(780 * depth + swell_excess, count)
      .map(height_m => sea.Swell { height_m, period_s: 12.0 })

    said = complaint(site)
    if tide_excess > 0 {
      expect said is some(message) and message.starts_with("the tide can fall below the seabed")
    } else if swell_excess > 0 {
      expect said is some(message) and message.starts_with("the swell would break")
    } else {
      expect said is none
    }
  }
}

test "a sum that's only just too big isn't printed as equal to its limit" {
  expect mistake(`0.5, "period_s"`, `2.140001, "period_s"`)
    == "the swell would break: its heights add up to 2.340001 m, "
      + "and sea.mean_depth_m allows at most 2.34 m"
}

const two_seasons = `
  "seasons": [
    { "name": "cyclones", "starts": "11-01", "clogging": "warm season",
      "swell": [{ "height_m": 1.6, "period_s": 15 }] },
    { "name": "trades", "starts": "05-01", "clogging": "cool season" }
  ],
  "trial_hours"
  `

// Returns what's said about the example with two seasons, once a part of those has been replaced.
fn season_mistake(right: Str, wrong: Str) -> Text {
  mistake(`"trial_hours"`, two_seasons.replace(right, wrong))
}

test "a season has its own swell, or else the site's" {
  calm = two_seasons.replace(`{ "height_m": 1.6, "period_s": 15 }`, "")
  rough: List<sea.Swell> = [sea.Swell { height_m: 1.6, period_s: 15.0 }]
  (seasons, swell) = each((two_seasons, rough), (calm, List<sea.Swell>()))
  site = parse(wharf_text().replace(`"trial_hours"`, seasons))
  some([cyclones, trades]) = site.seasons else panic("there are two seasons")
  expect cyclones.starts == season.Start { month: 11, day: 1 }
  expect site.in_season(cyclones).sea == sea.Conditions { ..wharf().sea, swell }
  expect site.in_season(trades) == wharf().in_own_swell()
}

test "seasons that don't fit together are refused" {
  expect mistake(`"trial_hours"`, `"seasons": [], "trial_hours"`)
    == "seasons needs at least one season, or to be left out"
  expect season_mistake("trades", "cyclones") == "each season needs its own name"
  expect season_mistake("05-01", "11-01") == "each season needs its own start"
  expect season_mistake("cool season", "cool")
    == `in the season "trades", no rate of clogging is named "cool", `
      + `only "cool season", "warm season"`
}

test "a season starts on a day that every year has" {
  for right in ["01-01", "02-28", "12-31"] { expect season_mistake("05-01", right) == "no mistake" }
  wrong =
    each("02-29", "04-31", "13-01", "00-10", "05-00", "5-1", "+5-01", "05-01 ", "2027-05-01", "")
  expect season_mistake("05-01", wrong)
    == `"seasons[1].starts": must be a day that every year has, such as "11-01"`
}

test "null isn't taken for no seasons, or for the site's own swell" {
  expect mistake(`"trial_hours"`, `"seasons": null, "trial_hours"`) == `"seasons": is null`
  expect season_mistake(`"cool season"`, `"cool season", "swell": null`)
    == `"seasons[1].swell": is null`
}

test "a season's swell that would break or come over the top is refused, with its name" {
  expect season_mistake("1.6", "2.34") == "no mistake"
  expect season_mistake("1.6", "2.340001")
    == `in the season "cyclones", the swell would break: its heights add up to 2.340001 m, `
      + "and sea.mean_depth_m allows at most 2.34 m"

  var site = parse(wharf_text().replace(`"trial_hours"`, two_seasons))
  site.well.top_m = 5.21
  expect complaint(site) is none
  site.well.top_m = 5.209
  expect complaint(site)
    == `in the season "cyclones", tide, swell and surge can reach 5.210 m, which is over well.top_m`
}
