import json
import server/scenarios { CommandResult, run_command, write_file }
import ../helpers { named_season }
import ../main { run_on, too_dry, with_tool }
import ../sea { Swell }
import ../site { Site }
import ./sites { harbour, quick_wharf, reef, watched_reef }

fn compare(site: Site) -> CommandResult { run_on(site, "compare site.json") }

// What `compare` prints under the default limits and with no seasons, given all but its heading.
fn comparison(exit_code: u8, body: Str) -> CommandResult {
  CommandResult {
    exit_code,
    stdout: "An inlet must show 80% of the surge and lag at most 120 s, for 30 days of the fastest clogging.\n"
      + "These figures are for clean inlets.\n\n{body}\n",
  }
}

// Verdicts and advice

test "compare gives each inlet a verdict, and recommends one" with scenarios {
  with_tool(() => {
    // By Torricelli's law, a calm well needs 6.89 mm to be 80% full for a whole minute, from 41 s
    // before the surge ends until 19 s after. The fast growth takes 0.2 mm a day.
    result = compare(watched_reef([3, 8, 14.4, 20]))
    lines = result.stdout.lines()
    expect result.exit_code == 0
    expect lines[4].starts_with("   3 mm") and lines[4].ends_with(" never  hides the surge")
    expect lines[5].ends_with(" 5 days  clogs too soon")
    expect lines[6].ends_with(" 37 days  acceptable")
    expect lines[7].ends_with(" 65 days  RECOMMENDED")
    expect lines.has("Fit the 20 mm inlet, and clean it every 65 days.")
    expect lines.has("  slow  0 mm a month  365+ days")
  })
}

test "compare says so when a life in its table is an estimate" with scenarios {
  with_tool(() => {
    warning = "Past 30 days, an acceptable inlet's life is an estimate, which can be too long."
    expect compare(watched_reef([14.4, 20])).stdout.lines().has(warning)
    expect not compare(watched_reef([8, 20])).stdout.contains("estimate")
  })
}

test "compare counts the invalid values, and gives each rate its own life" with scenarios {
  with_tool(() => {
    // Two low tides each uncover the inlet for 240 minutes.
    lines = compare(watched_reef([20])).stdout.lines().map(line => "{line}")
    expect lines.has(
      "The inlet was above water for 480 of 1500 logged values, which are invalid and left out."
    )
    expect lines.last_items(2)
      == ["  slow  0 mm a month  365+ days", "  fast  3 mm a month    65 days"]
  })
}

test "an inlet that lasts just long enough is recommended" with scenarios {
  with_tool(() => {
    var site = watched_reef([14.4])
    site.limits.min_cleaning_days = 37
    enough = compare(site)
    expect enough.exit_code == 0 and enough.stdout.contains(" 37 days  RECOMMENDED\n")

    site.limits.min_cleaning_days = 38
    short = compare(site)
    expect short.exit_code == 1 and short.stdout.contains(" 37 days  clogs too soon\n")
  })
}

test "of inlets with the same ripple, the widest is recommended, wherever it's listed"
    with scenarios {
  with_tool(() => {
    var site = Site { ..harbour(), inlets_mm: [25, 40, 30], seasons: none }
    site.sea.swell = []
    site.limits.max_cleaning_days = 60
    expected = """
      inlet  ripple  tidal lag  surge shown  mean error  rms error  good for  verdict
      25 mm  0.0 mm        0 s          99%      0.0 mm     0.0 mm  60+ days  acceptable
      40 mm  0.0 mm        0 s         100%      0.0 mm     0.0 mm  60+ days  RECOMMENDED
      30 mm  0.0 mm        0 s         100%      0.0 mm     0.0 mm  60+ days  acceptable

      The inlet was above water for 0 of 130 logged values.
      Over a year the inlet is dry for 0% of the time, and the limit is 5%.
      Past 30 days, an acceptable inlet's life is an estimate, which can be too long.
      To have it tried on every day, list that inlet alone.

      Fit the 40 mm inlet, and clean it every 60 days.
      At each rate of clogging, it's good for:
        cool  0.8 mm a month  60+ days
        warm  1.6 mm a month  60+ days
      """
    expect compare(site) == comparison(0, expected)
  })
}

// When no inlet will do

test "when every inlet hides the surge, none is recommended" with scenarios {
  with_tool(() => {
    result = compare(watched_reef([0.1, 3]))
    expect result.exit_code == 1 and result.stdout.ends_with("\nNo inlet is recommended.\n")
    expect result.stdout.count("hides the surge") == 2 and result.stdout.contains("A dash means")
  })
}

test "a logger that would miss the surge gets the blame" with scenarios {
  with_tool(() => {
    result = compare(reef())
    expect result.exit_code == 1 and not result.stdout.contains("RECOMMENDED")
    expect result.stdout.contains("as wide as the well would log only 0% of the surge")
  })
}

test "a surge that fits between the logger's bursts is hidden by every inlet" with scenarios {
  with_tool(() => {
    var site = Site { ..harbour(), inlets_mm: [25, 60], seasons: none }
    site.surge.duration_s = 120
    expected = """
      inlet   ripple  tidal lag  surge shown  mean error  rms error  good for  verdict
      25 mm  13.2 mm       29 s           1%     -1.1 mm     2.4 mm     never  hides the surge
      60 mm  69.5 mm        5 s           0%     -1.2 mm     1.3 mm     never  hides the surge

      The inlet was above water for 0 of 130 logged values.
      Over a year the inlet is dry for 0% of the time, and the limit is 5%.

      No inlet is recommended. Even one as wide as the well would log only 0% of the surge,
      so look at the logger's timing and the inlet's height.
      """
    expect compare(site) == comparison(1, expected)
  })
}

test "an inlet as wide as the well is tried in each season too" with scenarios {
  with_tool(() => {
    // This swell's troughs uncover the inlet even at high water, so no value is valid.
    storm: List<Swell> = [Swell { height_m: 1.9, period_s: 30.0 }]
    var site = watched_reef()
    site.seasons = [named_season("storms", "01-01", "slow", storm)]
    site.logger.samples_per_value = 60
    site.limits.max_dry_percent = 100
    result = compare(site)
    expect result.exit_code == 1
    expect result.stdout.lines()[2] == "Ripple, surge and lag are the worst in any season."
    expect result.stdout.contains("as wide as the well would log only 0% of the surge")
  })
}

test "an inlet that lags is refused, and the logger isn't blamed" with scenarios {
  with_tool(() => {
    var site = watched_reef([12])
    site.limits.max_lag_s = 0
    site.limits.min_surge_percent = 100
    result = compare(site)
    expect result.exit_code == 1 and result.stdout.contains(" never  fails the lag limit\n")
    expect result.stdout.ends_with("\nNo inlet is recommended.\n")
  })
}

test "an inlet whose lag can't be measured at springs fails the lag limit" with scenarios {
  with_tool(() => {
    // Without the higher limit, it would be refused as too dry, and its lag would never be tried.
    var site = quick_wharf()
    site.well.inlet_height_m = 3.5
    site.limits.max_dry_percent = 100
    expected = """
      inlet   ripple  tidal lag  surge shown  mean error  rms error  good for  verdict
      25 mm  15.8 mm          -          98%     -3.7 mm     4.0 mm     never  fails the lag limit

      The inlet was above water for 235 of 250 logged values, which are invalid and left out.
      Over a year the inlet is dry for 100% of the time, and the limit is 100%.
      A dash means too few valid readings, or a well that hardly follows the tide.

      No inlet is recommended.
      """
    expect compare(site) == comparison(1, expected)
  })
}

// The dry share

// An inlet that spring tides uncover, at a site whose time 0 is at neaps.
fn wet_at_neaps() -> Site {
  var site = quick_wharf()
  site.well.inlet_height_m = 2.1
  site.sea.tides[1].phase_deg = 180.0
  site
}

test "an inlet that's mostly dry gets no advice" with scenarios {
  with_tool(() => {
    var site = quick_wharf()
    site.well.inlet_height_m = 3.0
    expect compare(site) == too_dry(75, 5)
  })
}

test "an inlet that's too dry gets no advice, even if the trial never uncovers it" with scenarios {
  with_tool(() => { expect compare(wet_at_neaps()) == too_dry(12, 5) })
}

test "a season's swell counts toward the dry share" with scenarios {
  with_tool(() => {
    var site = harbour()
    site.well.inlet_height_m = 1.8
    expect compare(site) == too_dry(16, 5)
  })
}

test "a dry share that's at the limit gets advice, and one that's over doesn't" with scenarios {
  set_time_limit(120s)
  with_tool(() => {
    var site = wet_at_neaps()
    site.limits.max_dry_percent = 11
    expect compare(site) == too_dry(12, 11)

    site.limits.max_dry_percent = 12
    expected = """
      inlet   ripple  tidal lag  surge shown  mean error  rms error  good for  verdict
      25 mm  15.6 mm       31 s          98%     -3.7 mm     4.8 mm  30+ days  RECOMMENDED

      The inlet was above water for 0 of 250 logged values.
      Over a year the inlet is dry for 12% of the time, and the limit is 12%.

      Fit the 25 mm inlet, and clean it every 30 days.
      At each rate of clogging, it's good for:
        cool season  0.8 mm a month  30+ days
        warm season  1.6 mm a month  30+ days
      """
    expect compare(site) == comparison(0, expected)
  })
}

test "the dry share follows the count of invalid values" with scenarios {
  set_time_limit(120s)
  with_tool(() => {
    // The file leaves the limit to its default.
    var file = json.parse(json.encode(Site { ..quick_wharf(), inlets_mm: [15, 20] })).tree()
    expect file.remove_at(["limits", "max_dry_percent"]) is not none
    write_file("site.json", file.json())
    expected = """
      inlet   ripple  tidal lag  surge shown  mean error  rms error  good for  verdict
      15 mm   5.6 mm       88 s          89%     -6.9 mm    13.5 mm   20 days  clogs too soon
      20 mm  10.0 mm       49 s          95%     -7.0 mm    11.1 mm  30+ days  RECOMMENDED

      The inlet was above water for 21 of 250 logged values, which are invalid and left out.
      Over a year the inlet is dry for 3% of the time, and the limit is 5%.

      Fit the 20 mm inlet, and clean it every 30 days.
      At each rate of clogging, it's good for:
        cool season  0.8 mm a month  30+ days
        warm season  1.6 mm a month  30+ days
      """
    expect run_command("compare site.json") == comparison(0, expected)
  })
}
