import server/scenarios { CommandResult, run_command }
import ../helpers { wharf }
import ../main { refusal, run_on, with_tool }
import ../sea { Current, Swell, Tide }
import ./sites { harbour }

test "explain adds the causes one at a time" with scenarios {
  with_tool(() => {
    result = run_command("explain wharf.json --inlet 20 --age 67 --age 200")
    rows = result.stdout.lines()[3..8].map(line => line.words().list().join(" "))
    expect result.exit_code == 0
    expect rows[0] == "tide alone 20.0 mm 0.0 mm 1 s 98% 0.0 mm 0.1 mm"
    expect rows[1] == "+ current 20.0 mm 0.0 mm 1 s 98% -4.9 mm 7.0 mm"
    expect rows[2] == "+ swell 20.0 mm 10.0 mm 49 s 95% -7.0 mm 11.1 mm"
    expect rows[3] == "+ growth, day 67 12.9 mm 4.1 mm 119 s 84% -6.9 mm 15.6 mm"
    expect rows[4].starts_with("+ growth, day 200 0.0 mm 0.0 mm - 0% ")
    expect run_command("explain wharf.json --inlet 301")
      == refusal("an inlet of 301 mm is wider than the well")
  })
}

test "explain uses the rate of clogging that's named" with scenarios {
  with_tool(() => {
    slow = run_command("explain reef.json --inlet 30 --age 100 --clogging slow")
    expect slow.stdout.contains("+ growth, day 100  30.0 mm")
    fastest = run_command("explain reef.json --inlet 30 --age 100")
    expect fastest.stdout.contains("+ growth, day 100  10.0 mm")
  })
}

test "explain uses a season's swell, with the rate that's named" with scenarios {
  with_tool(() => {
    expected = """
      What distorts the record of the 25 mm inlet, with growth of 0.8 mm a month:

                        opening   ripple  tidal lag  surge shown  mean error  rms error
      tide alone        25.0 mm   0.0 mm        0 s          99%      0.0 mm     0.0 mm
      + current         25.0 mm   0.0 mm        0 s          99%      0.0 mm     0.0 mm
      + swell           25.0 mm  32.5 mm       61 s          93%    -22.0 mm    22.5 mm
      + growth, day 60  21.8 mm  24.7 mm       80 s          90%    -22.0 mm    22.9 mm

      The inlet was above water for 15 of 130 logged values, which are invalid and left out.
      """
    expect run_command("explain harbour.json --inlet 25 --age 60 --season cyclones --clogging cool")
      == CommandResult { stdout: "{expected}\n" }
  })
}

test "with an overtide, the flood reaches its given speed, and the ebb may pass it" with scenarios {
  with_tool(() => {
    (phase_deg, errors) = each((90.0, "-64.3 mm    86.5 mm"), (270.0, "-17.5 mm    23.5 mm"))
    var site = wharf()
    site.well.inlet_height_m = 1.0
    site.sea.swell = []
    site.sea.current = Current { steady_m_s: 0.0, tidal_m_s: 1.5 }
    site.sea.tides = [
      Tide { amplitude_m: 0.56, period_h: 12.4206 },
      Tide { amplitude_m: 0.1, period_h: 6.2103, phase_deg },
    ]

    expected = """
      What distorts the record of the 60 mm inlet, with growth of 1.6 mm a month:

                        opening  ripple  tidal lag  surge shown  mean error  rms error
      tide alone        60.0 mm  0.0 mm        0 s         100%      0.0 mm     0.0 mm
      + current         60.0 mm  0.0 mm        0 s         100%    {errors}
      + swell           60.0 mm  0.0 mm        0 s         100%    {errors}
      + growth, day 30  56.8 mm  0.0 mm        0 s         100%    {errors}

      The inlet was above water for 0 of 250 logged values.
      """
    expect run_on(site, "explain site.json --inlet 60 --age 30")
      == CommandResult { stdout: "{expected}\n" }
  })
}

test "swells in an exact ratio keep their given phases" with scenarios {
  with_tool(() => {
    var site = harbour()
    site.well.inlet_height_m = 1.0
    site.seasons = none
    site.sea.swell = [
      Swell { height_m: 1.0, period_s: 14.0 },
      Swell { height_m: 0.6, period_s: 7.0 },
    ]
    expected = """
      What distorts the record of the 20 mm inlet, with growth of 1.6 mm a month:

                        opening   ripple  tidal lag  surge shown  mean error  rms error
      tide alone        20.0 mm   0.0 mm        1 s          98%      0.0 mm     0.1 mm
      + current         20.0 mm   0.0 mm        1 s          98%      0.0 mm     0.1 mm
      + swell           20.0 mm  13.9 mm       75 s          93%    -82.8 mm    82.9 mm
      + growth, day 30  16.8 mm   9.8 mm      106 s          90%    -82.8 mm    83.2 mm

      The inlet was above water for 0 of 130 logged values.
      """
    expect run_on(site, "explain site.json --inlet 20 --age 30")
      == CommandResult { stdout: "{expected}\n" }
  })
}
