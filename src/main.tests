// These tests run the real main on a simulated machine. They're about what several commands have in
// common, and commands/ has each command's own.
import json
import server/scenarios { CommandResult, run_command, write_file }
import ./commands/sites { site_files }
import ./helpers { wharf_text }

const reef_bytes: [u8] = embed "../test/reef.json"
const reef: Text = reef_bytes.utf8_lossy()

pub fn with_tool(scene: fn()) {
  texts = site_files()
  files = texts.map(((name, text)) => (name[..], text.bytes))
  scenarios.run(main, autostart: false, files: files, scene)
}

// Writes the site to site.json, and runs a command that names that file.
pub fn run_on(site: Site, command: Str) -> CommandResult {
  write_file("site.json", json.encode(site))
  run_command(command)
}

pub fn refusal(message: Str) -> CommandResult {
  CommandResult { exit_code: 2, stderr: "tidewell: {message}\n" }
}

test "bad input exits with 2, and prints no result" with scenarios {
  with_tool(() => {
    expect run_command("record x.json --inlet 30") == refusal("x.json: no such file or folder")
    expect run_command("record empty.json --inlet 30") == refusal(`empty.json: "well": is needed`)
    expect run_command("record reef.json --inlet 301")
      == refusal("an inlet of 301 mm is wider than the well")
    expect run_command("record reef.json --inlet 30 --clogging x")
      == refusal(`no rate of clogging is named "x", only "slow", "fast"`)
    expect run_command("record reef.json --inlet 30 --days 0").exit_code == 2
    expect run_command("record reef.json").exit_code == 2
  })
}

// Runs `compare` on the reef, with two parts of its file replaced.
fn compare_reef(log_every_s: Str, inlets: Str) -> CommandResult {
  write_file("site.json", reef.replace("3600", log_every_s).replace("[30]", inlets))
  run_command("compare site.json")
}

test "compare gives each inlet a verdict, and recommends one" with scenarios {
  with_tool(() => {
    // By Torricelli's law, a calm well needs 6.89 mm to be 80% full for a whole minute, from 41 s
    // before the surge ends until 19 s after. The fast growth takes 0.2 mm a day.
    result = compare_reef("60", "[3, 8, 14.4, 20]")
    lines = result.stdout.lines()
    expect result.exit_code == 0
    expect lines[4].starts_with("   3 mm") and lines[4].ends_with(" never  hides the surge")
    expect lines[5].ends_with(" 5 days  clogs too soon")
    expect lines[6].ends_with(" 37 days  acceptable")
    expect lines[7].ends_with(" 65 days  RECOMMENDED")
    expect lines.has("Fit the 20 mm inlet, and clean it every 65 days.")
    expect lines.has("  slow  0 mm a month  365+ days")
  })
}

test "compare says so when a life in its table is an estimate" with scenarios {
  with_tool(() => {
    warning = "Past 30 days, an acceptable inlet's life is an estimate, which can be too long."
    expect compare_reef("60", "[14.4, 20]").stdout.lines().has(warning)
    expect not compare_reef("60", "[8, 20]").stdout.contains("estimate")
  })
}

test "when every inlet hides the surge, none is recommended" with scenarios {
  with_tool(() => {
    result = compare_reef("60", "[0.1, 3]")
    expect result.exit_code == 1 and result.stdout.ends_with("\nNo inlet is recommended.\n")
    expect result.stdout.count("hides the surge") == 2 and result.stdout.contains("A dash means")
  })
}

test "a logger that would miss the surge gets the blame" with scenarios {
  with_tool(() => {
    result = compare_reef("3600", "[30]")
    expect result.exit_code == 1 and not result.stdout.contains("RECOMMENDED")
    expect result.stdout.contains("as wide as the well would log only 0% of the surge")
  })
}

// Runs `compare` on the reef with a value every minute, under these limits.
fn compare_within(limits: Str, inlets: Str) -> CommandResult {
  site = reef.replace("3600", "60").replace("[30]", inlets)
  write_file("site.json", site.replace(`"max_dry_percent"`, "{limits}, \"max_dry_percent\""))
  run_command("compare site.json")
}

test "an inlet that lasts just long enough is recommended" with scenarios {
  with_tool(() => {
    enough = compare_within(`"min_cleaning_days": 37`, "[14.4]")
    expect enough.exit_code == 0 and enough.stdout.contains(" 37 days  RECOMMENDED\n")
    short = compare_within(`"min_cleaning_days": 38`, "[14.4]")
    expect short.exit_code == 1 and short.stdout.contains(" 37 days  clogs too soon\n")
  })
}

test "an inlet that lags is refused, and the logger isn't blamed" with scenarios {
  with_tool(() => {
    result = compare_within(`"max_lag_s": 0, "min_surge_percent": 100`, "[12]")
    expect result.exit_code == 1 and result.stdout.contains(" never  fails the lag limit\n")
    expect result.stdout.ends_with("\nNo inlet is recommended.\n")
  })
}

test "compare counts the invalid values, and gives each rate its own life" with scenarios {
  with_tool(() => {
    // Two low tides each uncover the inlet for 240 minutes.
    lines = compare_reef("60", "[20]").stdout.lines().map(line => "{line}")
    expect lines.has(
      "The inlet was above water for 480 of 1500 logged values, which are invalid and left out."
    )
    expect lines.last_items(2)
      == ["  slow  0 mm a month  365+ days", "  fast  3 mm a month    65 days"]
  })
}

test "a mistake in the site file is never turned into advice" with scenarios {
  with_tool(() => {
    write_file("site.json", reef.replace(`"top_m": 5`, `"top_m": 3.9`))
    command = each(
      "compare site.json",
      "explain site.json --inlet 30",
      "record site.json --inlet 30",
      "plan site.json --inlet 30 --cleaned 2027-06-01",
    )
    expect run_command(command)
      == refusal("site.json: tide, swell and surge can reach 4.000 m, which is over well.top_m")
  })
}

// Writes site.json: the example with a 25 mm inlet, cleaned within 30 days, and with these edits.
fn write_wharf(edits: [(Str, Str)]) {
  var site = wharf_text().replace("10, 15, 20, 25, 30, 40, 60", "25").replace("365", "30")
  for (from, to) in edits {
    if site.count(from) != 1 { panic("an edit names one place in the site") }
    site = site.replace(from, to)
  }

  write_file("site.json", site)
}

fn inlet_at(height_m: Str) -> (Str, Str) { ("1.9", height_m) }
const from_neaps = (`"phase_deg": 20`, `"phase_deg": 180`)

fn too_dry(percent: Int, limit: Int) -> CommandResult {
  CommandResult {
    exit_code: 1,
    stdout: "Over a year the inlet is dry for {percent}% of the time, and the limit is {limit}%.\n"
      + "No inlet is recommended. Set it lower, or raise limits.max_dry_percent.\n",
  }
}

test "an inlet that's mostly dry gets no advice" with scenarios {
  with_tool(() => {
    write_wharf([inlet_at("3.0")])
    expect run_command("compare site.json") == too_dry(75, 5)
  })
}

test "an inlet that's too dry gets no advice, even if the trial never uncovers it" with scenarios {
  with_tool(() => {
    write_wharf([inlet_at("2.1"), from_neaps])
    expect run_command("compare site.json") == too_dry(12, 5)
  })
}

// What `compare` prints for a site from `write_wharf`, given all but its heading.
fn comparison(exit_code: u8, body: Str) -> CommandResult {
  CommandResult {
    exit_code,
    stdout: "An inlet must show 80% of the surge and lag at most 120 s, for 30 days of the fastest clogging.\n"
      + "These figures are for clean inlets.\n\n{body}\n",
  }
}

test "the dry share follows the count of invalid values" with scenarios {
  set_time_limit(120s)
  with_tool(() => {
    write_wharf([("[25]", "[15, 20]"), (",\n    \"max_dry_percent\": 5", "")])
    expected = """
      inlet   ripple  tidal lag  surge shown  mean error  rms error  good for  verdict
      15 mm   5.6 mm       88 s          89%     -6.9 mm    13.5 mm   20 days  clogs too soon
      20 mm  10.0 mm       49 s          95%     -7.0 mm    11.1 mm  30+ days  RECOMMENDED

      The inlet was above water for 21 of 250 logged values, which are invalid and left out.
      Over a year the inlet is dry for 3% of the time, and the limit is 5%.

      Fit the 20 mm inlet, and clean it every 30 days.
      At each rate of clogging, it's good for:
        cool season  0.8 mm a month  30+ days
        warm season  1.6 mm a month  30+ days
      """
    expect run_command("compare site.json") == comparison(0, expected)
  })
}

test "a dry share that's at the limit gets advice, and one that's over doesn't" with scenarios {
  set_time_limit(120s)
  with_tool(() => {
    write_wharf([inlet_at("2.1"), from_neaps, (`dry_percent": 5`, `dry_percent": 11`)])
    expect run_command("compare site.json") == too_dry(12, 11)

    write_wharf([inlet_at("2.1"), from_neaps, (`dry_percent": 5`, `dry_percent": 12`)])
    expected = """
      inlet   ripple  tidal lag  surge shown  mean error  rms error  good for  verdict
      25 mm  15.6 mm       31 s          98%     -3.7 mm     4.8 mm  30+ days  RECOMMENDED

      The inlet was above water for 0 of 250 logged values.
      Over a year the inlet is dry for 12% of the time, and the limit is 12%.

      Fit the 25 mm inlet, and clean it every 30 days.
      At each rate of clogging, it's good for:
        cool season  0.8 mm a month  30+ days
        warm season  1.6 mm a month  30+ days
      """
    expect run_command("compare site.json") == comparison(0, expected)
  })
}

test "explain and record take no notice of the limit on dry time" with scenarios {
  with_tool(() => {
    command = each("explain", "record")
    write_file("site.json", reef.replace(`dry_percent": 40`, `dry_percent": 0`))
    result = run_command("{command} site.json --inlet 30")
    expect result == run_command("{command} reef.json --inlet 30")
    expect result.exit_code == 0 and not result.stdout.contains("Over a year")
  })
}

fn any_command() -> Str {
  each(
    "record site.json --inlet 25",
    "explain site.json --inlet 25",
    "compare site.json",
    "plan site.json --inlet 25 --cleaned 2027-06-01",
  )
}

test "a tide that can fall below the seabed is refused" with scenarios {
  with_tool(() => {
    write_wharf([("6.0", "12"), ("0.56", "5.6")])
    expect run_command(any_command()) == refusal(
      "site.json: the tide can fall below the seabed: its amplitudes add up to 5.95 m, "
        + "and sea.mean_depth_m allows at most 3 m"
    )
  })
}

test "a swell that would break is refused" with scenarios {
  with_tool(() => {
    (long, short, sum) = each(("4.8", "0.2", "5"), ("2.0", "0.341", "2.341"))
    (first, second) = ("{long}, \"period_s\"", "{short}, \"period_s\"")
    write_wharf([("6.0", "9"), (`0.5, "period_s"`, first), (`0.2, "period_s"`, second)])
    expect run_command(any_command()) == refusal(
      "site.json: the swell would break: its heights add up to {sum} m, "
        + "and sea.mean_depth_m allows at most 2.34 m"
    )
  })
}

test "an inlet whose lag can't be measured at springs fails the lag limit" with scenarios {
  with_tool(() => {
    // Without the higher limit, it would be refused as too dry, and its lag would never be tried.
    write_wharf([inlet_at("3.5"), (`dry_percent": 5`, `dry_percent": 100`)])
    expected = """
      inlet   ripple  tidal lag  surge shown  mean error  rms error  good for  verdict
      25 mm  15.8 mm          -          98%     -3.7 mm     4.0 mm     never  fails the lag limit

      The inlet was above water for 235 of 250 logged values, which are invalid and left out.
      Over a year the inlet is dry for 100% of the time, and the limit is 100%.
      A dash means too few valid readings, or a well that hardly follows the tide.

      No inlet is recommended.
      """
    expect run_command("compare site.json") == comparison(1, expected)
  })
}

// A site with two seasons, which aren't listed in the year's order.
const harbour_bytes: [u8] = embed "../test/harbour.json"
const harbour: Text = harbour_bytes.utf8_lossy()

// Returns the harbour with no seasons, and this swell as its own.
fn harbour_without_seasons(swell: Str) -> Text {
  (before, _) = harbour.cut_text(`"seasons"`)
  before.replace(`0.4, "period_s": 13`, swell) + `"trial_hours": 13 }`
}

test "a season is the same as its swell and rate, and none is the site's own" with scenarios {
  with_tool(() => {
    command = each("explain site.json --inlet 25 --age 60", "record site.json --inlet 25 --age 60")
    (options, swell, rate) = each(
      ("", `0.4, "period_s": 13`, "warm"),
      (" --season trades", `0.4, "period_s": 13`, "cool"),
      (" --season trades --clogging warm", `0.4, "period_s": 13`, "warm"),
      (" --season cyclones", `1.8, "period_s": 15`, "warm"),
    )

    write_file("site.json", harbour)
    result = run_command("{command}{options}")
    write_file("site.json", harbour_without_seasons(swell))
    expect result.exit_code == 0 and result == run_command("{command} --clogging {rate}")
  })
}

test "an unknown season is bad input" with scenarios {
  with_tool(() => {
    command = each("explain", "record")
    write_file("site.json", harbour)
    expect run_command("{command} site.json --inlet 25 --season warm")
      == refusal(`no season is named "warm", only "cyclones", "trades"`)
    expect run_command("{command} reef.json --inlet 25 --season trades")
      == refusal(`no season is named "trades", and the site has none`)
  })
}

test "a season's swell that would break is refused, whichever season is asked for" with scenarios {
  with_tool(() => {
    write_file("site.json", harbour.replace("1.8", "2.4"))
    expected = refusal(
      `site.json: in the season "cyclones", the swell would break: its heights add up to 2.4 m, `
        + "and sea.mean_depth_m allows at most 2.34 m"
    )

    expect run_command(any_command()) == expected
    expect run_command("record site.json --inlet 25 --season trades") == expected
  })
}

test "a season's swell counts toward the dry share" with scenarios {
  with_tool(() => {
    write_file("site.json", harbour.replace("1.4", "1.8"))
    expect run_command("compare site.json") == too_dry(16, 5)
  })
}

test "an inlet as wide as the well is tried in each season too" with scenarios {
  with_tool(() => {
    // This swell's troughs uncover the inlet even at high water, so no value is valid.
    storm = `"seasons": [{ "name": "storms", "starts": "01-01", "clogging": "slow", `
      + `"swell": [{ "height_m": 1.9, "period_s": 30 }] }], "limits": { "max_dry_percent": 100`
    site = reef.replace("3600", "60").replace(`_value": 2`, `_value": 60`)
    write_file("site.json", site.replace(`"limits": { "max_dry_percent": 40`, storm))
    result = run_command("compare site.json")
    expect result.exit_code == 1
    expect result.stdout.lines()[2] == "Ripple, surge and lag are the worst in any season."
    expect result.stdout.contains("as wide as the well would log only 0% of the surge")
  })
}

// Runs `plan` on the reef with a value every minute, and with these fields before its limits.
fn plan_reef(fields: Str, options: Str) -> CommandResult {
  write_file("site.json", reef.replace("3600", "60").replace(`"limits"`, "{fields} \"limits\""))
  run_command("plan site.json {options}")
}

test "plan prints a row for each cleaning" with scenarios {
  set_time_limit(120s)
  with_tool(() => {
    // As in `compare`, this inlet is good for 65 days of the fast growth.
    seasons = `"seasons": [{ "name": "warm", "starts": "12-01", "clogging": "fast" }, `
      + `{ "name": "cold", "starts": "03-01", "clogging": "slow" }],`
    expected = """
      Cleanings of the 20 mm inlet, last cleaned on 2199-12-31:

      clean by       after  opening  if it's missed
      2200-12-04  338 days   7.4 mm  hides the surge on 2200-12-07 (warm)
      2201-02-05   63 days   7.4 mm  hides the surge on 2201-02-08 (warm)
      """
    expect plan_reef(seasons, "--inlet 20 --cleaned 2199-12-31 --spare 2")
      == CommandResult { stdout: "{expected}\n" }
  })
}

test "with no plan, there's one line, about the cleaning that can't be followed" with scenarios {
  set_time_limit(120s)
  with_tool(() => {
    expect plan_reef("", "--inlet 3 --cleaned 2000-02-29 --spare 365") == CommandResult {
      exit_code: 1,
      stdout: "No plan: the 3 mm inlet hides the surge on 2000-02-29 (all year), "
        + "too soon after a cleaning on 2000-02-29.\n",
    }

    // It lasts five days of the fast growth, so the first cleaning is on 6 March.
    seasons = `"seasons": [{ "name": "warm\nand wet", "starts": "03-01", "clogging": "fast" }, `
      + `{ "name": "cold", "starts": "01-01", "clogging": "slow" }],`
    expect plan_reef(seasons, "--inlet 8 --cleaned 2027-01-01") == CommandResult {
      exit_code: 1,
      stdout: "No plan: the 8 mm inlet hides the surge on 2027-03-12 (warm\u{FFFD}and wet), "
        + "too soon after a cleaning on 2027-03-06.\n",
    }
  })
}

test "plan refuses a wrong date, number of spare days or inlet" with scenarios {
  with_tool(() => {
    (options, named) = each(
      ("--inlet 20", "--cleaned"),
      ("--inlet 20 --cleaned 1999-12-31", "--cleaned"),
      ("--inlet 20 --cleaned 2200-01-01", "--cleaned"),
      ("--inlet 20 --cleaned 2100-02-29", "--cleaned"),
      ("--inlet 20 --cleaned 2027-6-1", "--cleaned"),
      ("--inlet 20 --cleaned 2027-06-01 --spare -1", "--spare"),
      ("--inlet 20 --cleaned 2027-06-01 --spare 366", "--spare"),
      ("--inlet 301 --cleaned 2027-06-01", "wider than the well"),
    )

    result = plan_reef("", options)
    expect result.exit_code == 2
      and result.stdout == ""
      and result.stderr.lines()[0].contains(named)
  })
}

test "plan refuses a boat's days that aren't a whole number from 2 to 365" with scenarios {
  with_tool(() => {
    days = each("1", "0", "-7", "366", "7.5", "weekly")
    result = plan_reef("", "--inlet 20 --cleaned 2027-06-01 --boat {days}")
    expect result.exit_code == 2 and result.stdout == ""
    expect result.stderr.lines()[0].contains("--boat")
  })
}

// Runs `plan` with a boat on the harbour, whose inlet is set too high, and cleaned in 30 to 55
// days.
fn plan_dry_harbour(inlet: Int, boat_days: Int) -> CommandResult {
  limits = `"limits": { "max_cleaning_days": 55 }, "trial_hours"`
  write_file("site.json", harbour.replace("1.4", "1.8").replace(`"trial_hours"`, limits))
  run_command("plan site.json --inlet {inlet} --cleaned 2027-06-01 --boat {boat_days}")
}

test "a boat that can't meet the limits is refused, after the inlet and before the dry share"
    with scenarios {
  with_tool(() => {
    days = each(28, 29, 56, 365)
    expect plan_dry_harbour(25, days) == refusal(
      "a boat every {days} days allows no interval from min_cleaning_days (30) to max_cleaning_days (55)"
    )
    expect plan_dry_harbour(301, days) == refusal("an inlet of 301 mm is wider than the well")
  })
}

test "a mistake in the site is reported before a boat that can't meet its limits" with scenarios {
  with_tool(() => {
    write_wharf([("0.56", "5.6"), ("6.0", "12")])
    result = run_command("plan site.json --inlet 25 --cleaned 2027-06-01 --boat 7")
    expect result.exit_code == 2 and result.stderr.contains("the tide can fall below the seabed")
  })
}

test "a boat that can meet the limits, if only just, gets as far as the dry share" with scenarios {
  with_tool(() => {
    expect plan_dry_harbour(25, each(2, 27, 30, 55)) == too_dry(16, 5)
  })
}

test "with a boat, there's no plan if the first call within the limits is a day too late"
    with scenarios {
  with_tool(() => {
    // This inlet is good for 37 days.
    expect plan_reef("", "--inlet 14.4 --cleaned 2027-01-01 --boat 19") == CommandResult {
      exit_code: 1,
      stdout: "No plan: the 14.4 mm inlet hides the surge on 2027-02-08 (all year), "
        + "too soon after a cleaning on 2027-01-01.\n",
    }
  })
}

// Runs `plan` on the example with its inlet at 1 m, this swell, and these edits.
fn plan_wharf(inlet: Int, swell: Str, edits: [(Str, Str)]) -> CommandResult {
  var site =
    wharf_text().replace("1.9", "1.0").replace(`{ "height_m": 0.5, "period_s": 13.3 },`, "")
  for (from, to) in edits { site = site.replace(from, to) }
  write_file("site.json", site.replace(`{ "height_m": 0.2, "period_s": 7.7 }`, swell))
  run_command("plan site.json --inlet {inlet} --cleaned 2027-06-01")
}

const no_growth: List<(Str, Str)> = [(`month": 0.8`, `month": 0`), (`month": 1.6`, `month": 0`)]

fn unfit_when_clean(inlet: Int, fault: Str) -> CommandResult {
  CommandResult {
    exit_code: 1,
    stdout: "No plan: the {inlet} mm inlet {fault} on 2027-06-01 (all year), "
      + "too soon after a cleaning on 2027-06-01.\n",
  }
}

fn cleaned_yearly(inlet: Int) -> CommandResult {
  CommandResult {
    stdout: "Cleanings of the {inlet} mm inlet, last cleaned on 2027-06-01:\n\n"
      + "clean by       after  opening  if it's missed\n"
      + "2028-05-31  365 days  {inlet}.0 mm  longest interval\n",
  }
}

test "a plan in three swells doesn't hang on their timing" with scenarios {
  set_time_limit(120s)
  with_tool(() => {
    swell = `{ "height_m": 0.5, "period_s": 15.3 }, { "height_m": 0.3, "period_s": 12.9 }, `
      + "\{ \"height_m\": 0.2, \"period_s\": 7.0, \"phase_deg\": {each(270, 90)} }"
    expect plan_wharf(15, swell, no_growth + [("120", "70")])
      == unfit_when_clean(15, "fails the lag limit")
    expect plan_wharf(20, swell, no_growth + [("120", "60")]) == cleaned_yearly(20)
  })
}

test "an inlet that hides the surge at two swells' worst moment has no plan" with scenarios {
  set_time_limit(120s)
  with_tool(() => {
    twice = `{ "height_m": 1.0, "period_s": 15.9 }, { "height_m": 0.6, "period_s": 8 }`
    thrice = `{ "height_m": 1.0, "period_s": 15.1 }, `
      + `{ "height_m": 0.6, "period_s": 5, "phase_deg": 90 }`
    brief: List<(Str, Str)> = [
      ("181", "60"),
      ("360", "60"),
      (`0.5, "duration_s": 600`, `0.3, "duration_s": 180`),
    ]
    expect plan_wharf(20, twice, brief) == unfit_when_clean(20, "hides the surge")
    expect plan_wharf(20, thrice, brief) == unfit_when_clean(20, "hides the surge")
    expect plan_wharf(25, twice, brief + no_growth + [("80", "85")]) == cleaned_yearly(25)
  })
}
