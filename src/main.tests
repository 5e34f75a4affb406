// These tests run the real main on a simulated machine. They're about what several commands have in
// common, and commands/ has each command's own.
import json
import server/scenarios { CommandResult, run_command, write_file }
import ./commands/sites { site_files }
import ./helpers { wharf_text }

const reef_bytes: [u8] = embed "../test/reef.json"
const reef: Text = reef_bytes.utf8_lossy()

pub fn with_tool(scene: fn()) {
  texts = site_files()
  files = texts.map(((name, text)) => (name[..], text.bytes))
  scenarios.run(main, autostart: false, files: files, scene)
}

// Writes the site to site.json, and runs a command that names that file.
pub fn run_on(site: Site, command: Str) -> CommandResult {
  write_file("site.json", json.encode(site))
  run_command(command)
}

pub fn refusal(message: Str) -> CommandResult {
  CommandResult { exit_code: 2, stderr: "tidewell: {message}\n" }
}

test "bad input exits with 2, and prints no result" with scenarios {
  with_tool(() => {
    expect run_command("record x.json --inlet 30") == refusal("x.json: no such file or folder")
    expect run_command("record empty.json --inlet 30") == refusal(`empty.json: "well": is needed`)
    expect run_command("record reef.json --inlet 301")
      == refusal("an inlet of 301 mm is wider than the well")
    expect run_command("record reef.json --inlet 30 --clogging x")
      == refusal(`no rate of clogging is named "x", only "slow", "fast"`)
    expect run_command("record reef.json --inlet 30 --days 0").exit_code == 2
    expect run_command("record reef.json").exit_code == 2
  })
}

test "a mistake in the site file is never turned into advice" with scenarios {
  with_tool(() => {
    write_file("site.json", reef.replace(`"top_m": 5`, `"top_m": 3.9`))
    command = each(
      "compare site.json",
      "explain site.json --inlet 30",
      "record site.json --inlet 30",
      "plan site.json --inlet 30 --cleaned 2027-06-01",
    )
    expect run_command(command)
      == refusal("site.json: tide, swell and surge can reach 4.000 m, which is over well.top_m")
  })
}

// Writes site.json: the example with a 25 mm inlet, cleaned within 30 days, and with these edits.
fn write_wharf(edits: [(Str, Str)]) {
  var site = wharf_text().replace("10, 15, 20, 25, 30, 40, 60", "25").replace("365", "30")
  for (from, to) in edits {
    if site.count(from) != 1 { panic("an edit names one place in the site") }
    site = site.replace(from, to)
  }

  write_file("site.json", site)
}

pub fn too_dry(percent: Int, limit: Int) -> CommandResult {
  CommandResult {
    exit_code: 1,
    stdout: "Over a year the inlet is dry for {percent}% of the time, and the limit is {limit}%.\n"
      + "No inlet is recommended. Set it lower, or raise limits.max_dry_percent.\n",
  }
}

test "explain and record take no notice of the limit on dry time" with scenarios {
  with_tool(() => {
    command = each("explain", "record")
    write_file("site.json", reef.replace(`dry_percent": 40`, `dry_percent": 0`))
    result = run_command("{command} site.json --inlet 30")
    expect result == run_command("{command} reef.json --inlet 30")
    expect result.exit_code == 0 and not result.stdout.contains("Over a year")
  })
}

fn any_command() -> Str {
  each(
    "record site.json --inlet 25",
    "explain site.json --inlet 25",
    "compare site.json",
    "plan site.json --inlet 25 --cleaned 2027-06-01",
  )
}

test "a tide that can fall below the seabed is refused" with scenarios {
  with_tool(() => {
    write_wharf([("6.0", "12"), ("0.56", "5.6")])
    expect run_command(any_command()) == refusal(
      "site.json: the tide can fall below the seabed: its amplitudes add up to 5.95 m, "
        + "and sea.mean_depth_m allows at most 3 m"
    )
  })
}

test "a swell that would break is refused" with scenarios {
  with_tool(() => {
    (long, short, sum) = each(("4.8", "0.2", "5"), ("2.0", "0.341", "2.341"))
    (first, second) = ("{long}, \"period_s\"", "{short}, \"period_s\"")
    write_wharf([("6.0", "9"), (`0.5, "period_s"`, first), (`0.2, "period_s"`, second)])
    expect run_command(any_command()) == refusal(
      "site.json: the swell would break: its heights add up to {sum} m, "
        + "and sea.mean_depth_m allows at most 2.34 m"
    )
  })
}

// A site with two seasons, which aren't listed in the year's order.
const harbour_bytes: [u8] = embed "../test/harbour.json"
const harbour: Text = harbour_bytes.utf8_lossy()

// Returns the harbour with no seasons, and this swell as its own.
fn harbour_without_seasons(swell: Str) -> Text {
  (before, _) = harbour.cut_text(`"seasons"`)
  before.replace(`0.4, "period_s": 13`, swell) + `"trial_hours": 13 }`
}

test "a season is the same as its swell and rate, and none is the site's own" with scenarios {
  with_tool(() => {
    command = each("explain site.json --inlet 25 --age 60", "record site.json --inlet 25 --age 60")
    (options, swell, rate) = each(
      ("", `0.4, "period_s": 13`, "warm"),
      (" --season trades", `0.4, "period_s": 13`, "cool"),
      (" --season trades --clogging warm", `0.4, "period_s": 13`, "warm"),
      (" --season cyclones", `1.8, "period_s": 15`, "warm"),
    )

    write_file("site.json", harbour)
    result = run_command("{command}{options}")
    write_file("site.json", harbour_without_seasons(swell))
    expect result.exit_code == 0 and result == run_command("{command} --clogging {rate}")
  })
}

test "an unknown season is bad input" with scenarios {
  with_tool(() => {
    command = each("explain", "record")
    write_file("site.json", harbour)
    expect run_command("{command} site.json --inlet 25 --season warm")
      == refusal(`no season is named "warm", only "cyclones", "trades"`)
    expect run_command("{command} reef.json --inlet 25 --season trades")
      == refusal(`no season is named "trades", and the site has none`)
  })
}

test "a season's swell that would break is refused, whichever season is asked for" with scenarios {
  with_tool(() => {
    write_file("site.json", harbour.replace("1.8", "2.4"))
    expected = refusal(
      `site.json: in the season "cyclones", the swell would break: its heights add up to 2.4 m, `
        + "and sea.mean_depth_m allows at most 2.34 m"
    )

    expect run_command(any_command()) == expected
    expect run_command("record site.json --inlet 25 --season trades") == expected
  })
}
