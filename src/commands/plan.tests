import server/scenarios { CommandResult }
import ../helpers { named_season, site_of, wharf_in, with_brief_surge }
import ../main { refusal, run_on, too_dry, with_tool }
import ../site { Site }
import ./sites { harbour, quick_wharf, watched_reef }

fn plan(site: Site, options: Str) -> CommandResult { run_on(site, "plan site.json {options}") }

test "plan prints a row for each cleaning" with scenarios {
  set_time_limit(120s)
  with_tool(() => {
    // As in `compare`, this inlet is good for 65 days of the fast growth.
    var site = watched_reef()
    site.seasons = [named_season("warm", "12-01", "fast"), named_season("cold", "03-01", "slow")]
    expected = """
      Cleanings of the 20 mm inlet, last cleaned on 2199-12-31:

      clean by       after  opening  if it's missed
      2200-12-04  338 days   7.4 mm  hides the surge on 2200-12-07 (warm)
      2201-02-05   63 days   7.4 mm  hides the surge on 2201-02-08 (warm)
      """
    expect plan(site, "--inlet 20 --cleaned 2199-12-31 --spare 2")
      == CommandResult { stdout: "{expected}\n" }
  })
}

test "with no plan, there's one line, about the cleaning that can't be followed" with scenarios {
  set_time_limit(120s)
  with_tool(() => {
    var site = watched_reef()
    expect plan(site, "--inlet 3 --cleaned 2000-02-29 --spare 365") == CommandResult {
      exit_code: 1,
      stdout: "No plan: the 3 mm inlet hides the surge on 2000-02-29 (all year), "
        + "too soon after a cleaning on 2000-02-29.\n",
    }

    // It lasts five days of the fast growth, so the first cleaning is on 6 March.
    site.seasons = [
      named_season("warm\nand wet", "03-01", "fast"),
      named_season("cold", "01-01", "slow"),
    ]
    expect plan(site, "--inlet 8 --cleaned 2027-01-01") == CommandResult {
      exit_code: 1,
      stdout: "No plan: the 8 mm inlet hides the surge on 2027-03-12 (warm\u{FFFD}and wet), "
        + "too soon after a cleaning on 2027-03-06.\n",
    }
  })
}

test "plan refuses a wrong date, number of spare days or inlet" with scenarios {
  with_tool(() => {
    (options, named) = each(
      ("--inlet 20", "--cleaned"),
      ("--inlet 20 --cleaned 1999-12-31", "--cleaned"),
      ("--inlet 20 --cleaned 2200-01-01", "--cleaned"),
      ("--inlet 20 --cleaned 2100-02-29", "--cleaned"),
      ("--inlet 20 --cleaned 2027-6-1", "--cleaned"),
      ("--inlet 20 --cleaned 2027-06-01 --spare -1", "--spare"),
      ("--inlet 20 --cleaned 2027-06-01 --spare 366", "--spare"),
      ("--inlet 301 --cleaned 2027-06-01", "wider than the well"),
    )

    result = plan(watched_reef(), options)
    expect result.exit_code == 2
      and result.stdout == ""
      and result.stderr.lines()[0].contains(named)
  })
}

// With a boat

test "plan refuses a boat's days that aren't a whole number from 2 to 365" with scenarios {
  with_tool(() => {
    days = each("1", "0", "-7", "366", "7.5", "weekly")
    result = plan(watched_reef(), "--inlet 20 --cleaned 2027-06-01 --boat {days}")
    expect result.exit_code == 2 and result.stdout == ""
    expect result.stderr.lines()[0].contains("--boat")
  })
}

// Runs `plan` with a boat on the harbour, whose inlet is set too high, and cleaned in 30 to 55
// days.
fn plan_dry_harbour(inlet: Int, boat_days: Int) -> CommandResult {
  var site = harbour()
  site.well.inlet_height_m = 1.8
  site.limits.max_cleaning_days = 55
  plan(site, "--inlet {inlet} --cleaned 2027-06-01 --boat {boat_days}")
}

test "a boat that can't meet the limits is refused, after the inlet and before the dry share"
    with scenarios {
  with_tool(() => {
    days = each(28, 29, 56, 365)
    expect plan_dry_harbour(25, days) == refusal(
      "a boat every {days} days allows no interval from min_cleaning_days (30) to max_cleaning_days (55)"
    )
    expect plan_dry_harbour(301, days) == refusal("an inlet of 301 mm is wider than the well")
  })
}

test "a mistake in the site is reported before a boat that can't meet its limits" with scenarios {
  with_tool(() => {
    var site = quick_wharf()
    site.well.top_m = 12.0
    site.sea.tides[0].amplitude_m = 5.6
    result = plan(site, "--inlet 25 --cleaned 2027-06-01 --boat 7")
    expect result.exit_code == 2 and result.stderr.contains("the tide can fall below the seabed")
  })
}

test "a boat that can meet the limits, if only just, gets as far as the dry share" with scenarios {
  with_tool(() => {
    expect plan_dry_harbour(25, each(2, 27, 30, 55)) == too_dry(16, 5)
  })
}

test "with a boat, there's no plan if the first call within the limits is a day too late"
    with scenarios {
  with_tool(() => {
    // This inlet is good for 37 days.
    expect plan(watched_reef(), "--inlet 14.4 --cleaned 2027-01-01 --boat 19") == CommandResult {
      exit_code: 1,
      stdout: "No plan: the 14.4 mm inlet hides the surge on 2027-02-08 (all year), "
        + "too soon after a cleaning on 2027-01-01.\n",
    }
  })
}

// In several swells

fn without_growth(take site: Site) -> Site {
  for edit rate in site.clogging { rate.mm_per_month = 0.0 }
  site
}

fn unfit_when_clean(inlet: Int, fault: Str) -> CommandResult {
  CommandResult {
    exit_code: 1,
    stdout: "No plan: the {inlet} mm inlet {fault} on 2027-06-01 (all year), "
      + "too soon after a cleaning on 2027-06-01.\n",
  }
}

fn cleaned_yearly(inlet: Int) -> CommandResult {
  CommandResult {
    stdout: "Cleanings of the {inlet} mm inlet, last cleaned on 2027-06-01:\n\n"
      + "clean by       after  opening  if it's missed\n"
      + "2028-05-31  365 days  {inlet}.0 mm  longest interval\n",
  }
}

test "a plan in three swells doesn't hang on their timing" with scenarios {
  set_time_limit(120s)
  with_tool(() => {
    swells = [(0.5, 15.3, 0.0), (0.3, 12.9, 0.0), (0.2, 7.0, each(270.0, 90.0))]
    var site = without_growth(site_of(wharf_in(swells)))
    site.limits.max_lag_s = 70
    expect plan(site, "--inlet 15 --cleaned 2027-06-01")
      == unfit_when_clean(15, "fails the lag limit")
    site.limits.max_lag_s = 60
    expect plan(site, "--inlet 20 --cleaned 2027-06-01") == cleaned_yearly(20)
  })
}

test "an inlet that hides the surge at two swells' worst moment has no plan" with scenarios {
  set_time_limit(120s)
  with_tool(() => {
    twice = with_brief_surge(wharf_in([(1.0, 15.9, 0.0), (0.6, 8.0, 0.0)]))
    thrice = with_brief_surge(wharf_in([(1.0, 15.1, 0.0), (0.6, 5.0, 90.0)]))
    for setup in [twice, thrice] {
      expect plan(site_of(setup), "--inlet 20 --cleaned 2027-06-01")
        == unfit_when_clean(20, "hides the surge")
    }

    var strict = without_growth(site_of(twice))
    strict.limits.min_surge_percent = 85
    expect plan(strict, "--inlet 25 --cleaned 2027-06-01") == cleaned_yearly(25)
  })
}
