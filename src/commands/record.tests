import server/scenarios { CommandResult, run_command, start_command, write_file }
import ../main { run_on, with_tool }
import ../sea { Current, Tide }
import ./sites { harbour }

test "a record has a row for each interval, and no level while the inlet is dry" with scenarios {
  with_tool(() => {
    result = run_command("record reef.json --inlet 30")
    rows = result.stdout.lines()
    expect result.exit_code == 0 and rows.size == 25
    expect rows[0] == "time_s,opening_mm,tide_m,logged_m,error_mm,status"
    expect rows[1] == "0.5,30.00,3.5000,3.5000,0.0,valid"
    expect rows[7] == "21600.5,29.95,2.5000,,,invalid"
    expect rows[11] == "36000.5,29.92,3.2500,3.2500,0.0,valid"
  })
}

test "a shut inlet records a flat line, unless the chosen rate leaves it open" with scenarios {
  with_tool(() => {
    shut = run_command("record reef.json --inlet 30 --age 150")
    expect shut.stdout.lines()[4] == "10800.5,0.00,3.0000,3.4330,433.0,valid"
    open = run_command("record reef.json --inlet 30 --age 150 --clogging slow --days 2")
    expect open.stdout.lines()[28] == "97200.5,30.00,3.0000,3.0000,0.0,valid"
  })
}

test "an inlet that shuts during a record holds its level from then on" with scenarios {
  with_tool(() => {
    fresh = run_command("record reef.json --inlet 0.3 --days 3")
    levels = fresh.stdout.lines()[1..].map(row => "{row.split(',').get(3) else ""}")

    // Growth shuts 0.3 mm in a day and a half.
    expect Set.of(levels[..36].filter(level => level != "")).size > 1
    expect Set.of(levels[37..].filter(level => level != "")).size == 1
  })
}

test "a tide and a swell that are exactly at their limits are recorded" with scenarios {
  with_tool(() => {
    // In floating point, these amplitudes add up to more than the depth.
    site = """
      \{
        "well": \{ "diameter_mm": 300, "top_m": 9, "inlet_height_m": 0.5 },
        "inlets_mm": [25],
        "sea": \{
          "mean_depth_m": 3.3,
          "tides": [\{ "amplitude_m": 1.1, "period_h": 24 }, \{ "amplitude_m": 2.2, "period_h": 12 }],
          "swell": [\{ "height_m": 2.474, "period_s": 13.3 }, \{ "height_m": 0.1, "period_s": 7.7 }],
          "current": \{ "steady_m_s": 0.2, "tidal_m_s": 0.6 }
        },
        "clogging": [\{ "name": "warm season", "mm_per_month": 1.6 }],
        "logger": \{ "sample_every_s": 1, "samples_per_value": 181, "log_every_s": 3600 },
        "surge": \{ "height_m": 0.5, "duration_s": 600 }
      }
      """
    expected = """
      time_s,opening_mm,tide_m,logged_m,error_mm,status
      90,25.00,6.5998,6.5629,-36.9,valid
      3690,25.00,6.2513,6.2268,-24.6,valid
      7290,24.99,5.3240,5.3066,-17.4,valid
      10890,24.99,4.0439,4.0312,-12.7,valid
      14490,24.98,2.7189,2.7040,-15.0,valid
      18090,24.98,1.6582,,,invalid
      21690,24.97,1.0930,,,invalid
      25290,24.97,1.1177,,,invalid
      28890,24.96,1.6688,,,invalid
      32490,24.96,2.5459,2.4819,-64.0,valid
      36090,24.96,3.4686,3.4072,-61.5,valid
      39690,24.95,4.1551,4.1030,-52.1,valid
      43290,24.95,4.3998,4.3624,-37.5,valid
      46890,24.94,4.1301,4.1036,-26.5,valid
      50490,24.94,3.4260,3.4042,-21.7,valid
      54090,24.93,2.4985,2.4799,-18.6,valid
      57690,24.93,1.6314,,,invalid
      61290,24.92,1.1028,,,invalid
      64890,24.92,1.1074,,,invalid
      68490,24.92,1.7010,,,invalid
      72090,24.91,2.7813,2.7053,-76.0,valid
      75690,24.91,4.1117,4.0328,-78.9,valid
      79290,24.90,5.3811,5.3104,-70.7,valid
      82890,24.90,6.2839,6.2274,-56.5,valid
      """
    write_file("site.json", site)
    expect run_command("record site.json --inlet 25") == CommandResult { stdout: "{expected}\n" }
  })
}

test "a season's record has its swell and its rate of clogging" with scenarios {
  with_tool(() => {
    var site = harbour()
    site.well.inlet_height_m = 1.9
    site.logger.log_every_s = 3600
    expected = """
      time_s,opening_mm,tide_m,logged_m,error_mm,status
      90,21.80,3.7677,3.7445,-23.1,valid
      3690,21.80,3.7025,3.6838,-18.8,valid
      7290,21.79,3.4577,3.4424,-15.2,valid
      10890,21.79,3.0952,3.0817,-13.5,valid
      14490,21.78,2.7077,,,invalid
      18090,21.78,2.3941,,,invalid
      21690,21.77,2.2348,,,invalid
      25290,21.77,2.2708,,,invalid
      28890,21.76,2.4932,,,invalid
      32490,21.76,2.8455,2.8149,-30.5,valid
      36090,21.76,3.2378,3.2070,-30.7,valid
      39690,21.75,3.5698,3.5413,-28.4,valid
      43290,21.75,3.7565,3.7320,-24.5,valid
      46890,21.74,3.7502,3.7302,-20.0,valid
      50490,21.74,3.5521,3.5361,-16.1,valid
      54090,21.73,3.2129,3.1992,-13.7,valid
      57690,21.73,2.8190,2.8062,-12.8,valid
      61290,21.72,2.4712,,,invalid
      64890,21.72,2.2584,,,invalid
      68490,21.72,2.2350,,,invalid
      72090,21.71,2.4069,,,invalid
      75690,21.71,2.7304,,,invalid
      79290,21.70,3.1226,3.0915,-31.1,valid
      82890,21.70,3.4834,3.4541,-29.4,valid
      """
    expect run_on(site, "record site.json --inlet 25 --season cyclones --age 30")
      == CommandResult { stdout: "{expected}\n" }
  })
}

test "a tide that hardly rises drives only a slight current" with scenarios {
  with_tool(() => {
    var site = harbour()
    site.seasons = none
    site.logger.log_every_s = 3600
    site.sea.swell = []
    site.sea.current = Current { steady_m_s: 0.5, tidal_m_s: 2.0 }
    site.sea.tides = [
      Tide { amplitude_m: 0.5, period_h: 12.0 },
      Tide { amplitude_m: 0.48, period_h: 12.0, phase_deg: 180.0 },
    ]

    expected = """
      time_s,opening_mm,tide_m,logged_m,error_mm,status
      90,60.00,3.0200,3.0136,-6.4,valid
      3690,60.00,3.0172,3.0113,-5.9,valid
      7290,59.99,3.0098,3.0043,-5.5,valid
      10890,59.99,2.9997,2.9944,-5.4,valid
      14490,59.98,2.9898,2.9843,-5.5,valid
      18090,59.98,2.9826,2.9767,-5.9,valid
      21690,59.97,2.9800,2.9736,-6.4,valid
      25290,59.97,2.9828,2.9759,-6.9,valid
      28890,59.96,2.9902,2.9829,-7.3,valid
      32490,59.96,3.0003,2.9928,-7.5,valid
      36090,59.96,3.0102,3.0029,-7.3,valid
      39690,59.95,3.0174,3.0106,-6.9,valid
      43290,59.95,3.0200,3.0136,-6.4,valid
      46890,59.94,3.0172,3.0113,-5.9,valid
      50490,59.94,3.0098,3.0043,-5.5,valid
      54090,59.93,2.9997,2.9944,-5.4,valid
      57690,59.93,2.9898,2.9843,-5.5,valid
      61290,59.92,2.9826,2.9767,-5.9,valid
      64890,59.92,2.9800,2.9736,-6.4,valid
      68490,59.92,2.9828,2.9759,-6.9,valid
      72090,59.91,2.9902,2.9829,-7.3,valid
      75690,59.91,3.0003,2.9928,-7.5,valid
      79290,59.90,3.0102,3.0029,-7.3,valid
      82890,59.90,3.0174,3.0106,-6.9,valid
      """
    expect run_on(site, "record site.json --inlet 60") == CommandResult { stdout: "{expected}\n" }
  })
}

test "a reader that goes away ends the tool with 141" with scenarios {
  with_tool(() => {
    process = start_command("record reef.json --inlet 30")
    process.close_output()
    expect process.wait_for_exit(1m) == 141
  })
}
