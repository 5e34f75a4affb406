// These tests run the real main on a simulated machine. They're about what several commands have in
// common, and commands/ has each command's own.
import json
import server/scenarios { CommandResult, run_command, write_file }
import ./commands/sites { site_files }
import ./helpers { wharf_text }

const reef_bytes: [u8] = embed "../test/reef.json"
const reef: Text = reef_bytes.utf8_lossy()

pub fn with_tool(scene: fn()) {
  texts = site_files()
  files = texts.map(((name, text)) => (name[..], text.bytes))
  scenarios.run(main, autostart: false, files: files, scene)
}

// Writes the site to site.json, and runs a command that names that file.
pub fn run_on(site: Site, command: Str) -> CommandResult {
  write_file("site.json", json.encode(site))
  run_command(command)
}

pub fn refusal(message: Str) -> CommandResult {
  CommandResult { exit_code: 2, stderr: "tidewell: {message}\n" }
}

test "bad input exits with 2, and prints no result" with scenarios {
  with_tool(() => {
    expect run_command("record x.json --inlet 30") == refusal("x.json: no such file or folder")
    expect run_command("record empty.json --inlet 30") == refusal(`empty.json: "well": is needed`)
    expect run_command("record reef.json --inlet 301")
      == refusal("an inlet of 301 mm is wider than the well")
    expect run_command("record reef.json --inlet 30 --clogging x")
      == refusal(`no rate of clogging is named "x", only "slow", "fast"`)
    expect run_command("record reef.json --inlet 30 --days 0").exit_code == 2
    expect run_command("record reef.json").exit_code == 2
  })
}

test "a mistake in the site file is never turned into advice" with scenarios {
  with_tool(() => {
    write_file("site.json", reef.replace(`"top_m": 5`, `"top_m": 3.9`))
    command = each(
      "compare site.json",
      "explain site.json --inlet 30",
      "record site.json --inlet 30",
      "plan site.json --inlet 30 --cleaned 2027-06-01",
    )
    expect run_command(command)
      == refusal("site.json: tide, swell and surge can reach 4.000 m, which is over well.top_m")
  })
}

// Writes site.json: the example with a 25 mm inlet, cleaned within 30 days, and with these edits.
fn write_wharf(edits: [(Str, Str)]) {
  var site = wharf_text().replace("10, 15, 20, 25, 30, 40, 60", "25").replace("365", "30")
  for (from, to) in edits {
    if site.count(from) != 1 { panic("an edit names one place in the site") }
    site = site.replace(from, to)
  }

  write_file("site.json", site)
}

pub fn too_dry(percent: Int, limit: Int) -> CommandResult {
  CommandResult {
    exit_code: 1,
    stdout: "Over a year the inlet is dry for {percent}% of the time, and the limit is {limit}%.\n"
      + "No inlet is recommended. Set it lower, or raise limits.max_dry_percent.\n",
  }
}

test "explain and record take no notice of the limit on dry time" with scenarios {
  with_tool(() => {
    command = each("explain", "record")
    write_file("site.json", reef.replace(`dry_percent": 40`, `dry_percent": 0`))
    result = run_command("{command} site.json --inlet 30")
    expect result == run_command("{command} reef.json --inlet 30")
    expect result.exit_code == 0 and not result.stdout.contains("Over a year")
  })
}

fn any_command() -> Str {
  each(
    "record site.json --inlet 25",
    "explain site.json --inlet 25",
    "compare site.json",
    "plan site.json --inlet 25 --cleaned 2027-06-01",
  )
}

test "a tide that can fall below the seabed is refused" with scenarios {
  with_tool(() => {
    write_wharf([("6.0", "12"), ("0.56", "5.6")])
    expect run_command(any_command()) == refusal(
      "site.json: the tide can fall below the seabed: its amplitudes add up to 5.95 m, "
        + "and sea.mean_depth_m allows at most 3 m"
    )
  })
}

test "a swell that would break is refused" with scenarios {
  with_tool(() => {
    (long, short, sum) = each(("4.8", "0.2", "5"), ("2.0", "0.341", "2.341"))
    (first, second) = ("{long}, \"period_s\"", "{short}, \"period_s\"")
    write_wharf([("6.0", "9"), (`0.5, "period_s"`, first), (`0.2, "period_s"`, second)])
    expect run_command(any_command()) == refusal(
      "site.json: the swell would break: its heights add up to {sum} m, "
        + "and sea.mean_depth_m allows at most 2.34 m"
    )
  })
}

// A site with two seasons, which aren't listed in the year's order.
const harbour_bytes: [u8] = embed "../test/harbour.json"
const harbour: Text = harbour_bytes.utf8_lossy()

// Returns the harbour with no seasons, and this swell as its own.
fn harbour_without_seasons(swell: Str) -> Text {
  (before, _) = harbour.cut_text(`"seasons"`)
  before.replace(`0.4, "period_s": 13`, swell) + `"trial_hours": 13 }`
}

test "a season is the same as its swell and rate, and none is the site's own" with scenarios {
  with_tool(() => {
    command = each("explain site.json --inlet 25 --age 60", "record site.json --inlet 25 --age 60")
    (options, swell, rate) = each(
      ("", `0.4, "period_s": 13`, "warm"),
      (" --season trades", `0.4, "period_s": 13`, "cool"),
      (" --season trades --clogging warm", `0.4, "period_s": 13`, "warm"),
      (" --season cyclones", `1.8, "period_s": 15`, "warm"),
    )

    write_file("site.json", harbour)
    result = run_command("{command}{options}")
    write_file("site.json", harbour_without_seasons(swell))
    expect result.exit_code == 0 and result == run_command("{command} --clogging {rate}")
  })
}

test "an unknown season is bad input" with scenarios {
  with_tool(() => {
    command = each("explain", "record")
    write_file("site.json", harbour)
    expect run_command("{command} site.json --inlet 25 --season warm")
      == refusal(`no season is named "warm", only "cyclones", "trades"`)
    expect run_command("{command} reef.json --inlet 25 --season trades")
      == refusal(`no season is named "trades", and the site has none`)
  })
}

test "a season's swell that would break is refused, whichever season is asked for" with scenarios {
  with_tool(() => {
    write_file("site.json", harbour.replace("1.8", "2.4"))
    expected = refusal(
      `site.json: in the season "cyclones", the swell would break: its heights add up to 2.4 m, `
        + "and sea.mean_depth_m allows at most 2.34 m"
    )

    expect run_command(any_command()) == expected
    expect run_command("record site.json --inlet 25 --season trades") == expected
  })
}

// Runs `plan` on the reef with a value every minute, and with these fields before its limits.
fn plan_reef(fields: Str, options: Str) -> CommandResult {
  write_file("site.json", reef.replace("3600", "60").replace(`"limits"`, "{fields} \"limits\""))
  run_command("plan site.json {options}")
}

test "plan prints a row for each cleaning" with scenarios {
  set_time_limit(120s)
  with_tool(() => {
    // As in `compare`, this inlet is good for 65 days of the fast growth.
    seasons = `"seasons": [{ "name": "warm", "starts": "12-01", "clogging": "fast" }, `
      + `{ "name": "cold", "starts": "03-01", "clogging": "slow" }],`
    expected = """
      Cleanings of the 20 mm inlet, last cleaned on 2199-12-31:

      clean by       after  opening  if it's missed
      2200-12-04  338 days   7.4 mm  hides the surge on 2200-12-07 (warm)
      2201-02-05   63 days   7.4 mm  hides the surge on 2201-02-08 (warm)
      """
    expect plan_reef(seasons, "--inlet 20 --cleaned 2199-12-31 --spare 2")
      == CommandResult { stdout: "{expected}\n" }
  })
}

test "with no plan, there's one line, about the cleaning that can't be followed" with scenarios {
  set_time_limit(120s)
  with_tool(() => {
    expect plan_reef("", "--inlet 3 --cleaned 2000-02-29 --spare 365") == CommandResult {
      exit_code: 1,
      stdout: "No plan: the 3 mm inlet hides the surge on 2000-02-29 (all year), "
        + "too soon after a cleaning on 2000-02-29.\n",
    }

    // It lasts five days of the fast growth, so the first cleaning is on 6 March.
    seasons = `"seasons": [{ "name": "warm\nand wet", "starts": "03-01", "clogging": "fast" }, `
      + `{ "name": "cold", "starts": "01-01", "clogging": "slow" }],`
    expect plan_reef(seasons, "--inlet 8 --cleaned 2027-01-01") == CommandResult {
      exit_code: 1,
      stdout: "No plan: the 8 mm inlet hides the surge on 2027-03-12 (warm\u{FFFD}and wet), "
        + "too soon after a cleaning on 2027-03-06.\n",
    }
  })
}

test "plan refuses a wrong date, number of spare days or inlet" with scenarios {
  with_tool(() => {
    (options, named) = each(
      ("--inlet 20", "--cleaned"),
      ("--inlet 20 --cleaned 1999-12-31", "--cleaned"),
      ("--inlet 20 --cleaned 2200-01-01", "--cleaned"),
      ("--inlet 20 --cleaned 2100-02-29", "--cleaned"),
      ("--inlet 20 --cleaned 2027-6-1", "--cleaned"),
      ("--inlet 20 --cleaned 2027-06-01 --spare -1", "--spare"),
      ("--inlet 20 --cleaned 2027-06-01 --spare 366", "--spare"),
      ("--inlet 301 --cleaned 2027-06-01", "wider than the well"),
    )

    result = plan_reef("", options)
    expect result.exit_code == 2
      and result.stdout == ""
      and result.stderr.lines()[0].contains(named)
  })
}

test "plan refuses a boat's days that aren't a whole number from 2 to 365" with scenarios {
  with_tool(() => {
    days = each("1", "0", "-7", "366", "7.5", "weekly")
    result = plan_reef("", "--inlet 20 --cleaned 2027-06-01 --boat {days}")
    expect result.exit_code == 2 and result.stdout == ""
    expect result.stderr.lines()[0].contains("--boat")
  })
}

// Runs `plan` with a boat on the harbour, whose inlet is set too high, and cleaned in 30 to 55
// days.
fn plan_dry_harbour(inlet: Int, boat_days: Int) -> CommandResult {
  limits = `"limits": { "max_cleaning_days": 55 }, "trial_hours"`
  write_file("site.json", harbour.replace("1.4", "1.8").replace(`"trial_hours"`, limits))
  run_command("plan site.json --inlet {inlet} --cleaned 2027-06-01 --boat {boat_days}")
}

test "a boat that can't meet the limits is refused, after the inlet and before the dry share"
    with scenarios {
  with_tool(() => {
    days = each(28, 29, 56, 365)
    expect plan_dry_harbour(25, days) == refusal(
      "a boat every {days} days allows no interval from min_cleaning_days (30) to max_cleaning_days (55)"
    )
    expect plan_dry_harbour(301, days) == refusal("an inlet of 301 mm is wider than the well")
  })
}

test "a mistake in the site is reported before a boat that can't meet its limits" with scenarios {
  with_tool(() => {
    write_wharf([("0.56", "5.6"), ("6.0", "12")])
    result = run_command("plan site.json --inlet 25 --cleaned 2027-06-01 --boat 7")
    expect result.exit_code == 2 and result.stderr.contains("the tide can fall below the seabed")
  })
}

test "a boat that can meet the limits, if only just, gets as far as the dry share" with scenarios {
  with_tool(() => {
    expect plan_dry_harbour(25, each(2, 27, 30, 55)) == too_dry(16, 5)
  })
}

test "with a boat, there's no plan if the first call within the limits is a day too late"
    with scenarios {
  with_tool(() => {
    // This inlet is good for 37 days.
    expect plan_reef("", "--inlet 14.4 --cleaned 2027-01-01 --boat 19") == CommandResult {
      exit_code: 1,
      stdout: "No plan: the 14.4 mm inlet hides the surge on 2027-02-08 (all year), "
        + "too soon after a cleaning on 2027-01-01.\n",
    }
  })
}

// Runs `plan` on the example with its inlet at 1 m, this swell, and these edits.
fn plan_wharf(inlet: Int, swell: Str, edits: [(Str, Str)]) -> CommandResult {
  var site =
    wharf_text().replace("1.9", "1.0").replace(`{ "height_m": 0.5, "period_s": 13.3 },`, "")
  for (from, to) in edits { site = site.replace(from, to) }
  write_file("site.json", site.replace(`{ "height_m": 0.2, "period_s": 7.7 }`, swell))
  run_command("plan site.json --inlet {inlet} --cleaned 2027-06-01")
}

const no_growth: List<(Str, Str)> = [(`month": 0.8`, `month": 0`), (`month": 1.6`, `month": 0`)]

fn unfit_when_clean(inlet: Int, fault: Str) -> CommandResult {
  CommandResult {
    exit_code: 1,
    stdout: "No plan: the {inlet} mm inlet {fault} on 2027-06-01 (all year), "
      + "too soon after a cleaning on 2027-06-01.\n",
  }
}

fn cleaned_yearly(inlet: Int) -> CommandResult {
  CommandResult {
    stdout: "Cleanings of the {inlet} mm inlet, last cleaned on 2027-06-01:\n\n"
      + "clean by       after  opening  if it's missed\n"
      + "2028-05-31  365 days  {inlet}.0 mm  longest interval\n",
  }
}

test "a plan in three swells doesn't hang on their timing" with scenarios {
  set_time_limit(120s)
  with_tool(() => {
    swell = `{ "height_m": 0.5, "period_s": 15.3 }, { "height_m": 0.3, "period_s": 12.9 }, `
      + "\{ \"height_m\": 0.2, \"period_s\": 7.0, \"phase_deg\": {each(270, 90)} }"
    expect plan_wharf(15, swell, no_growth + [("120", "70")])
      == unfit_when_clean(15, "fails the lag limit")
    expect plan_wharf(20, swell, no_growth + [("120", "60")]) == cleaned_yearly(20)
  })
}

test "an inlet that hides the surge at two swells' worst moment has no plan" with scenarios {
  set_time_limit(120s)
  with_tool(() => {
    twice = `{ "height_m": 1.0, "period_s": 15.9 }, { "height_m": 0.6, "period_s": 8 }`
    thrice = `{ "height_m": 1.0, "period_s": 15.1 }, `
      + `{ "height_m": 0.6, "period_s": 5, "phase_deg": 90 }`
    brief: List<(Str, Str)> = [
      ("181", "60"),
      ("360", "60"),
      (`0.5, "duration_s": 600`, `0.3, "duration_s": 180`),
    ]
    expect plan_wharf(20, twice, brief) == unfit_when_clean(20, "hides the surge")
    expect plan_wharf(20, thrice, brief) == unfit_when_clean(20, "hides the surge")
    expect plan_wharf(25, twice, brief + no_growth + [("80", "85")]) == cleaned_yearly(25)
  })
}
