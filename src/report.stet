// The tables and sentences that the keepers read.
import parallel
import printf
import unicode
import ./advice { Advice, Candidate, Pick }
import ./fit
import ./life { Life }
import ./plan { Plan }
import ./rounding { fixed }
import ./sea
import ./site { Clogging, Days, Diameter, Setup, Site, millimetres, size_text }
import ./soundness
import ./surge
import ./trials
import ./worst

// The results of all the trials of one opening.
type Figures {
  ripple: trials.Millimetres?,
  lag_seconds: Int?,
  surge_percent: Int,
  errors: fit.Errors,
}

fn Figures.in_one_swell(setup: Setup, opening_mm: F64) -> Figures {
  Figures {
    ripple: trials.ripple(setup, opening_mm),
    lag_seconds: trials.lag_seconds(setup, opening_mm),
    surge_percent: surge.percent_shown(setup, opening_mm),
    errors: trials.log_errors(setup, opening_mm),
  }
}

// Only the errors leave out the seasons.
fn Figures.at_worst(site: Site, opening_mm: F64) -> Figures {
  Figures {
    ripple: worst.largest_ripple(site, opening_mm),
    lag_seconds: worst.longest_lag_seconds(site, opening_mm),
    surge_percent: worst.least_percent_shown(site, opening_mm),
    errors: trials.log_errors(site.in_own_swell(), opening_mm),
  }
}

const figure_titles: List<Text> = ["ripple", "tidal lag", "surge shown", "mean error", "rms error"]
const unmeasured = "-"

fn in_millimetres(metres: F64?) -> Text {
  metres.map(length => "{fixed(length * 1000.0, 1)} mm") else unmeasured
}

fn Figures.cells(self) -> List<Text> {
  [
    @ripple.map(ripple => "{ripple} mm") else unmeasured,
    @lag_seconds.map(lag => "{lag} s") else unmeasured,
    "{@surge_percent}%",
    in_millimetres(@errors.mean_m()),
    in_millimetres(@errors.root_mean_square_m()),
  ]
}

// Says what the table's figures leave out. The count is from the last row, which has the site's
// whole sea, and that uncovers every size of inlet at the same times.
fn invalid_footnote(rows: [Figures]) -> Text {
  errors = (rows.last() else panic("a table has a row")).errors
  "The inlet was above water for {errors.invalid} of {errors.valid + errors.invalid} logged values"
    + if errors.invalid > 0 { ", which are invalid and left out.\n" } else { ".\n" }
}

fn dash_footnote(rows: [Figures]) -> Text {
  if not rows.any(figures => figures.cells().has(unmeasured)) { return "" }
  "A dash means too few valid readings, or a well that hardly follows the tide.\n"
}

fn days(count: Int) -> Text { count.with_noun("day", "days") }

fn life_cell(site: Site, life: Life) -> Text {
  match life {
    :unfit(_) => "never"
    :lasts(count) if count == site.limits.max_cleaning_days => "{count}+ days"
    :lasts(count) => days(count)
  }
}

table fault_words(fault: soundness.Fault) -> Str {
  :hides_surge => "hides the surge"
  :lags        => "fails the lag limit"
}

fn verdict(site: Site, candidate: Candidate, pick: Pick?) -> Str {
  claim if result == "RECOMMENDED" { pick?.inlet == candidate.inlet }
  claim (result == "RECOMMENDED" or result == "acceptable")
    == (candidate.life is :lasts(count) and count >= site.limits.min_cleaning_days)

  match candidate.life {
    :unfit(fault) => fault_words(fault)
    :lasts(count) if count < site.limits.min_cleaning_days => "clogs too soon"
    :lasts(_) => if pick?.inlet == candidate.inlet { "RECOMMENDED" } else { "acceptable" }
  }
}

// Only the recommended inlet is always tried on every day of its life.
fn estimate_footnote(site: Site, found: Advice) -> Text {
  if not found.candidates.any(candidate => verdict(site, candidate, found.pick) == "acceptable") {
    return ""
  }

  "Past {days(site.limits.min_cleaning_days)}, an acceptable inlet's life is an estimate, which can be too long.\n"
    + "To have it tried on every day, list that inlet alone.\n"
}

fn recommendation(site: Site, pick: Pick) -> Text {
  lives = parallel.map(site.clogging, clogging => advice.life_at_rate(site, pick, clogging))
  var rows = List<List<Text>>()
  for at, clogging in site.clogging {
    rows.push([
      "  {clogging.name}",
      "{clogging.mm_per_month} mm a month",
      life_cell(site, lives[at]),
    ])
  }

  "Fit the {size_text(pick.inlet)} inlet, and clean it every {days(pick.cleaning_days)}.\n"
    + "At each rate of clogging, it's good for:\n"
    + unicode.format_table(rows, [:left, :right, :right])
}

// A wider inlet won't help if a pipe with no bottom would hide the surge too.
fn refusal(site: Site) -> Text {
  best = worst.least_percent_shown(site, millimetres(site.well.diameter_mm))
  if best >= site.limits.min_surge_percent { return "No inlet is recommended.\n" }
  "No inlet is recommended. Even one as wide as the well would log only {best}% of the surge,\n"
    + "so look at the logger's timing and the inlet's height.\n"
}

fn dry_share(site: Site, percent: Int) -> Text {
  "Over a year the inlet is dry for {percent}% of the time, "
    + "and the limit is {site.limits.max_dry_percent}%.\n"
}

fn too_dry(site: Site, percent: Int) -> Text {
  dry_share(site, percent)
    + "No inlet is recommended. Set it lower, or raise limits.max_dry_percent.\n"
}

pub fn comparison(site: Site, found: Advice) -> Text {
  if not site.limits.allows_dry(found.dry_percent) { return too_dry(site, found.dry_percent) }

  figures = parallel.map(
    found.candidates,
    candidate => Figures.at_worst(site, millimetres(candidate.inlet)),
  )
  var rows: List<List<Text>> = [["inlet"] + figure_titles + ["good for", "verdict"]]
  for at, candidate in found.candidates {
    rows.push(
      [size_text(candidate.inlet)]
        + figures[at].cells()
        + [life_cell(site, candidate.life), "{verdict(site, candidate, found.pick)}"]
    )
  }

  limits = site.limits
  "An inlet must show {limits.min_surge_percent}% of the surge and lag at most {limits.max_lag_s} s, "
    + "for {days(limits.min_cleaning_days)} of the fastest clogging.\n"
    + "These figures are for clean inlets.\n"
    + (if site.seasons is none {
      ""
    } else {
      "Ripple, surge and lag are the worst in any season.\n"
    })
    + "\n"
    + unicode.format_table(rows, [:right; 7])
    + "\n"
    + invalid_footnote(figures)
    + dry_share(site, found.dry_percent)
    + dash_footnote(figures)
    + estimate_footnote(site, found)
    + "\n"
    + if found.pick is some(pick) { recommendation(site, pick) } else { refusal(site) }
}

// One row of `distortions`.
type Stage { name: Text, setup: Setup, opening_mm: F64 }

// Shows what spoils one inlet's record, by adding the causes one at a time.
pub fn distortions(setup: Setup, inlet: Diameter, clogging: Clogging, ages: [Days]) -> Text {
  no_swell = setup.with_swell([])
  tide_alone = Setup { ..no_swell, sea: sea.Conditions { ..no_swell.sea, current: sea.Current {} } }
  clean = millimetres(inlet)
  var stages: List<Stage> = [
    Stage { name: "tide alone", setup: tide_alone, opening_mm: clean },
    Stage { name: "+ current", setup: no_swell, opening_mm: clean },
    Stage { name: "+ swell", setup, opening_mm: clean },
  ]

  for age in ages {
    opening_mm = life.opening_mm(inlet, clogging, age)
    stages.push(Stage { name: "+ growth, day {age}", setup, opening_mm })
  }

  figures = parallel.map(stages, stage => Figures.in_one_swell(stage.setup, stage.opening_mm))
  var rows: List<List<Text>> = [["", "opening"] + figure_titles]
  for at, stage in stages {
    rows.push([stage.name, "{fixed(stage.opening_mm, 1)} mm"] + figures[at].cells())
  }

  "What distorts the record of the {size_text(inlet)} inlet, with growth of {clogging.mm_per_month} mm a month:\n\n"
    + unicode.format_table(rows, [:left, :right, :right, :right, :right, :right, :right])
    + "\n"
    + invalid_footnote(figures)
    + dash_footnote(figures)
}

fn unsound_words(site: Site, unsound: plan.Unsound) -> Text {
  season = printf.replace_control_chars(plan.season_on(site, unsound.day).name)
  "{fault_words(unsound.fault)} on {plan.date(unsound.day)} ({season})"
}

fn cleaning_table(site: Site, cleanings: [plan.Cleaning]) -> Text {
  var rows: List<List<Text>> = [["clean by", "after", "opening", "if it's missed"]]
  for cleaning in cleanings {
    rows.push([
      "{plan.date(cleaning.day)}",
      days(cleaning.interval()),
      "{fixed(plan.millimetres(cleaning.opening), 1)} mm",
      cleaning.if_missed.map(unsound => unsound_words(site, unsound)) else "longest interval",
    ])
  }

  unicode.format_table(rows, [:left, :right, :right])
}

fn calendar_heading(request: plan.Request) -> Text {
  boat = request.boat_days.map(count => ", with a boat every {days(count)}") else ""
  "Cleanings of the {size_text(request.inlet)} inlet, last cleaned on {request.cleaned}{boat}:\n\n"
}

pub fn calendar(site: Site, request: plan.Request, found: Plan) -> Text {
  match found {
    :too_dry(percent) => too_dry(site, percent)
    :complete(cleanings) => calendar_heading(request) + cleaning_table(site, cleanings)
    :stuck(cleanings, unsound) =>
      "No plan: the {size_text(request.inlet)} inlet {unsound_words(site, unsound)}, "
        + "too soon after a cleaning on {plan.date(request.last_cleaned(cleanings))}.\n"
  }
}
