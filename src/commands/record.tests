import server/scenarios { CommandResult, run_command, start_command, write_file }
import ../main { with_tool }

test "a record has a row for each interval, and no level while the inlet is dry" with scenarios {
  with_tool(() => {
    result = run_command("record reef.json --inlet 30")
    rows = result.stdout.lines()
    expect result.exit_code == 0 and rows.size == 25
    expect rows[0] == "time_s,opening_mm,tide_m,logged_m,error_mm,status"
    expect rows[1] == "0.5,30.00,3.5000,3.5000,0.0,valid"
    expect rows[7] == "21600.5,29.95,2.5000,,,invalid"
    expect rows[11] == "36000.5,29.92,3.2500,3.2500,0.0,valid"
  })
}

test "a shut inlet records a flat line, unless the chosen rate leaves it open" with scenarios {
  with_tool(() => {
    shut = run_command("record reef.json --inlet 30 --age 150")
    expect shut.stdout.lines()[4] == "10800.5,0.00,3.0000,3.4330,433.0,valid"
    open = run_command("record reef.json --inlet 30 --age 150 --clogging slow --days 2")
    expect open.stdout.lines()[28] == "97200.5,30.00,3.0000,3.0000,0.0,valid"
  })
}

test "an inlet that shuts during a record holds its level from then on" with scenarios {
  with_tool(() => {
    fresh = run_command("record reef.json --inlet 0.3 --days 3")
    levels = fresh.stdout.lines()[1..].map(row => "{row.split(',').get(3) else ""}")

    // Growth shuts 0.3 mm in a day and a half.
    expect Set.of(levels[..36].filter(level => level != "")).size > 1
    expect Set.of(levels[37..].filter(level => level != "")).size == 1
  })
}

test "a tide and a swell that are exactly at their limits are recorded" with scenarios {
  with_tool(() => {
    // In floating point, these amplitudes add up to more than the depth.
    site = """
      \{
        "well": \{ "diameter_mm": 300, "top_m": 9, "inlet_height_m": 0.5 },
        "inlets_mm": [25],
        "sea": \{
          "mean_depth_m": 3.3,
          "tides": [\{ "amplitude_m": 1.1, "period_h": 24 }, \{ "amplitude_m": 2.2, "period_h": 12 }],
          "swell": [\{ "height_m": 2.474, "period_s": 13.3 }, \{ "height_m": 0.1, "period_s": 7.7 }],
          "current": \{ "steady_m_s": 0.2, "tidal_m_s": 0.6 }
        },
        "clogging": [\{ "name": "warm season", "mm_per_month": 1.6 }],
        "logger": \{ "sample_every_s": 1, "samples_per_value": 181, "log_every_s": 3600 },
        "surge": \{ "height_m": 0.5, "duration_s": 600 }
      }
      """
    expected = """
      time_s,opening_mm,tide_m,logged_m,error_mm,status
      90,25.00,6.5998,6.5629,-36.9,valid
      3690,25.00,6.2513,6.2268,-24.6,valid
      7290,24.99,5.3240,5.3066,-17.4,valid
      10890,24.99,4.0439,4.0312,-12.7,valid
      14490,24.98,2.7189,2.7040,-15.0,valid
      18090,24.98,1.6582,,,invalid
      21690,24.97,1.0930,,,invalid
      25290,24.97,1.1177,,,invalid
      28890,24.96,1.6688,,,invalid
      32490,24.96,2.5459,2.4819,-64.0,valid
      36090,24.96,3.4686,3.4072,-61.5,valid
      39690,24.95,4.1551,4.1030,-52.1,valid
      43290,24.95,4.3998,4.3624,-37.5,valid
      46890,24.94,4.1301,4.1036,-26.5,valid
      50490,24.94,3.4260,3.4042,-21.7,valid
      54090,24.93,2.4985,2.4799,-18.6,valid
      57690,24.93,1.6314,,,invalid
      61290,24.92,1.1028,,,invalid
      64890,24.92,1.1074,,,invalid
      68490,24.92,1.7010,,,invalid
      72090,24.91,2.7813,2.7053,-76.0,valid
      75690,24.91,4.1117,4.0328,-78.9,valid
      79290,24.90,5.3811,5.3104,-70.7,valid
      82890,24.90,6.2839,6.2274,-56.5,valid
      """
    write_file("site.json", site)
    expect run_command("record site.json --inlet 25") == CommandResult { stdout: "{expected}\n" }
  })
}

test "a reader that goes away ends the tool with 141" with scenarios {
  with_tool(() => {
    process = start_command("record reef.json --inlet 30")
    process.close_output()
    expect process.wait_for_exit(1m) == 141
  })
}
