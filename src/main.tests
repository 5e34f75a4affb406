// These tests run the real main on a simulated machine. They're about what several commands have in
// common, and commands/ has each command's own.
import json
import server/scenarios { CommandResult, run_command, write_file }
import ./commands/sites { harbour, quick_wharf, reef, site_files }
import ./sea { Swell }

pub fn with_tool(scene: fn()) {
  texts = site_files()
  files = texts.map(((name, text)) => (name[..], text.bytes))
  scenarios.run(main, autostart: false, files: files, scene)
}

// Writes the site to site.json, and runs a command that names that file.
pub fn run_on(site: Site, command: Str) -> CommandResult {
  write_file("site.json", json.encode(site))
  run_command(command)
}

pub fn refusal(message: Str) -> CommandResult {
  CommandResult { exit_code: 2, stderr: "tidewell: {message}\n" }
}

pub fn too_dry(percent: Int, limit: Int) -> CommandResult {
  CommandResult {
    exit_code: 1,
    stdout: "Over a year the inlet is dry for {percent}% of the time, and the limit is {limit}%.\n"
      + "No inlet is recommended. Set it lower, or raise limits.max_dry_percent.\n",
  }
}

// Bad input

fn any_command() -> Str {
  each(
    "record site.json --inlet 25",
    "explain site.json --inlet 25",
    "compare site.json",
    "plan site.json --inlet 25 --cleaned 2027-06-01",
  )
}

test "bad input exits with 2, and prints no result" with scenarios {
  with_tool(() => {
    expect run_command("record x.json --inlet 30") == refusal("x.json: no such file or folder")
    expect run_command("record empty.json --inlet 30") == refusal(`empty.json: "well": is needed`)
    expect run_command("record reef.json --inlet 301")
      == refusal("an inlet of 301 mm is wider than the well")
    expect run_command("record reef.json --inlet 30 --clogging x")
      == refusal(`no rate of clogging is named "x", only "slow", "fast"`)
    expect run_command("record reef.json --inlet 30 --days 0").exit_code == 2
    expect run_command("record reef.json").exit_code == 2
  })
}

test "a mistake in the site file is never turned into advice" with scenarios {
  with_tool(() => {
    var site = reef()
    site.well.top_m = 3.9
    expect run_on(site, any_command())
      == refusal("site.json: tide, swell and surge can reach 4.000 m, which is over well.top_m")
  })
}

test "a tide that can fall below the seabed is refused" with scenarios {
  with_tool(() => {
    var site = quick_wharf()
    site.well.top_m = 12.0
    site.sea.tides[0].amplitude_m = 5.6
    expect run_on(site, any_command()) == refusal(
      "site.json: the tide can fall below the seabed: its amplitudes add up to 5.95 m, "
        + "and sea.mean_depth_m allows at most 3 m"
    )
  })
}

test "a swell that would break is refused" with scenarios {
  with_tool(() => {
    (long, short, sum) = each((4.8, 0.2, "5"), (2.0, 0.341, "2.341"))
    var site = quick_wharf()
    site.well.top_m = 9.0
    site.sea.swell[0].height_m = long
    site.sea.swell[1].height_m = short
    expect run_on(site, any_command()) == refusal(
      "site.json: the swell would break: its heights add up to {sum} m, "
        + "and sea.mean_depth_m allows at most 2.34 m"
    )
  })
}

test "a season's swell that would break is refused, whichever season is asked for" with scenarios {
  with_tool(() => {
    var site = harbour()
    edit seasons = site.seasons else panic("the harbour has seasons")
    seasons[0].swell = [Swell { height_m: 2.4, period_s: 15.0 }]
    expected = refusal(
      `site.json: in the season "cyclones", the swell would break: its heights add up to 2.4 m, `
        + "and sea.mean_depth_m allows at most 2.34 m"
    )

    expect run_on(site, any_command()) == expected
    expect run_on(site, "record site.json --inlet 25 --season trades") == expected
  })
}

// What explain and record share

test "explain and record take no notice of the limit on dry time" with scenarios {
  with_tool(() => {
    command = each("explain", "record")
    var site = reef()
    site.limits.max_dry_percent = 0
    result = run_on(site, "{command} site.json --inlet 30")
    expect result == run_command("{command} reef.json --inlet 30")
    expect result.exit_code == 0 and not result.stdout.contains("Over a year")
  })
}

test "a season is the same as its swell and rate, and none is the site's own" with scenarios {
  with_tool(() => {
    command = each("explain", "record")
    (options, height_m, period_s, rate) = each(
      ("", 0.4, 13.0, "warm"),
      (" --season trades", 0.4, 13.0, "cool"),
      (" --season trades --clogging warm", 0.4, 13.0, "warm"),
      (" --season cyclones", 1.8, 15.0, "warm"),
    )

    result = run_command("{command} harbour.json --inlet 25 --age 60{options}")
    var all_year = Site { ..harbour(), seasons: none }
    all_year.sea.swell = [Swell { height_m, period_s }]
    expect result.exit_code == 0
    expect result == run_on(all_year, "{command} site.json --inlet 25 --age 60 --clogging {rate}")
  })
}

test "an unknown season is bad input" with scenarios {
  with_tool(() => {
    command = each("explain", "record")
    expect run_command("{command} harbour.json --inlet 25 --season warm")
      == refusal(`no season is named "warm", only "cyclones", "trades"`)
    expect run_command("{command} reef.json --inlet 25 --season trades")
      == refusal(`no season is named "trades", and the site has none`)
  })
}

test "an unknown season is reported before an unknown rate of clogging" with scenarios {
  with_tool(() => {
    command = each("explain", "record")
    expect run_command("{command} harbour.json --inlet 25 --clogging tepid --season monsoon")
      == refusal(`no season is named "monsoon", only "cyclones", "trades"`)
  })
}
