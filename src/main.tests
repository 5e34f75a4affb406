// These tests run the real main on a simulated machine.
import server/scenarios { CommandResult, run_command, start_command }
import ./helpers { wharf_text }

// A tide of 0.5 m, which is below the inlet from hour 4 to hour 8, and a value every hour.
const reef = """
  \{
    "well": \{ "diameter_mm": 300, "top_m": 5, "inlet_height_m": 2.75 },
    "inlets_mm": [30],
    "sea": \{ "mean_depth_m": 3, "tides": [\{ "amplitude_m": 0.5, "period_h": 12 }] },
    "clogging": [\{ "name": "slow", "mm_per_month": 0 }, \{ "name": "fast", "mm_per_month": 3 }],
    "logger": \{ "sample_every_s": 1, "samples_per_value": 2, "log_every_s": 3600 },
    "surge": \{ "height_m": 0.5, "duration_s": 600 }
  }
  """

fn with_tool(scene: fn()) {
  wharf = wharf_text()
  files = [("reef.json", reef.bytes), ("wharf.json", wharf.bytes), ("empty.json", "\{}".bytes)]
  scenarios.run(main, autostart: false, files: files, scene)
}

fn refusal(message: Str) -> CommandResult {
  CommandResult { exit_code: 2, stderr: "tidewell: {message}\n" }
}

test "a record has a row for each interval, and no level while the inlet is dry" with scenarios {
  with_tool(() => {
    result = run_command("record reef.json --inlet 30")
    rows = result.stdout.lines()
    expect result.exit_code == 0 and rows.size == 25
    expect rows[0] == "time_s,opening_mm,tide_m,logged_m,error_mm,status"
    expect rows[1] == "0.5,30.00,3.5000,3.5000,0.0,valid"
    expect rows[7] == "21600.5,29.95,2.5000,,,invalid"
    expect rows[11] == "36000.5,29.92,3.2500,3.2500,0.0,valid"
  })
}

test "a shut inlet records a flat line, unless the chosen rate leaves it open" with scenarios {
  with_tool(() => {
    shut = run_command("record reef.json --inlet 30 --age 150")
    expect shut.stdout.lines()[4] == "10800.5,0.00,3.0000,3.4330,433.0,valid"
    open = run_command("record reef.json --inlet 30 --age 150 --clogging slow --days 2")
    expect open.stdout.lines()[28] == "97200.5,30.00,3.0000,3.0000,0.0,valid"
  })
}

test "bad input exits with 2, and prints no result" with scenarios {
  with_tool(() => {
    expect run_command("record x.json --inlet 30") == refusal("x.json: no such file or folder")
    expect run_command("record empty.json --inlet 30") == refusal(`empty.json: "well": is needed`)
    expect run_command("record reef.json --inlet 301")
      == refusal("an inlet of 301 mm is wider than the well")
    expect run_command("record reef.json --inlet 30 --clogging x")
      == refusal(`no rate of clogging is named "x", only "slow", "fast"`)
    expect run_command("record reef.json --inlet 30 --days 0").exit_code == 2
    expect run_command("record reef.json").exit_code == 2
  })
}

test "a reader that goes away ends the tool with 141" with scenarios {
  with_tool(() => {
    process = start_command("record reef.json --inlet 30")
    process.close_output()
    expect process.wait_for_exit(1m) == 141
  })
}
