// A calendar of cleanings for one inlet, through the seasons. Days are numbered from 1970.
import parallel
import time
import ./advice { Fault }
import ./dry
import ./season { Season }
import ./site { Diameter, Site }
import ./well

// A plan runs until its first cleaning that's at least this many days on.
const planned_days = 365

// This many days are tried side by side. Any that come after a fault are wasted.
const days_per_batch = 32

pub type SpareDays = Int where 0 <= it <= 365

// In millimetres. Rounding takes out the drift of a long sum, so that equal growth is seen as
// equal.
pub type Opening = Decimal(9)

pub data Request { inlet: Diameter, cleaned: time.Date, spare_days: SpareDays }

// A day on which the inlet would break a limit.
pub data Unsound { day: Int, fault: Fault }

pub data Cleaning {
  day: Int,
  interval: Int,        // in days since the one before
  opening: Opening,     // just before it
  if_missed: Unsound?,  // none if the interval is the longest that's allowed
}

pub type Plan =
  | too_dry(percent: Int)
  | complete(List<Cleaning>)
  | stuck(List<Cleaning>, Unsound)  // that day is too soon after the last of these cleanings

pub fn date(day: Int) -> time.Date { time.Date.from_day_number(day) }
pub fn season_on(site: Site, day: Int) -> Season { site.season_on(date(day)) }
pub fn millimetres(opening: Opening) -> F64 { F64(opening.units) / 1e9 }

fn rate_on(site: Site, day: Int) -> F64 {
  name = season_on(site, day).clogging
  rate = site.clogging.first_where(rate => rate.name == name) else panic("a season names a rate")
  rate.mm_per_month
}

// Several days' growth is that of one day at the sum of their rates.
fn narrowed(inlet: Diameter, sum_of_rates: F64) -> Opening {
  Opening.from_float(well.opening_mm(site.millimetres(inlet), sum_of_rates, 1.0), :half_even)
    else panic("an opening is no wider than its inlet")
}

// This counts the day of the cleaning, and not the day itself.
spec fn sum_of_rates(site: Site, cleaned: Int, day: Int) -> F64 {
  if day <= cleaned {
    0.0
  } else {
    sum_of_rates(site, cleaned, day - 1) + rate_on(site, day - 1)
  }
}

spec fn opening_on(site: Site, inlet: Diameter, cleaned: Int, day: Int) -> Opening {
  narrowed(inlet, sum_of_rates(site, cleaned, day))
}

// Returns the opening on each of this many days, from the day of a cleaning.
fn daily_openings(site: Site, inlet: Diameter, cleaned: Int, count: Size) -> List<Opening> {
  claim result.size == count
  claim every age in 0..count {
    result[age] == opening_on(site, inlet, cleaned, cleaned + age)
  }

  var openings = List<Opening>(), sum = 0.0
  for age in 0..count {
    invariant identical(sum, sum_of_rates(site, cleaned, cleaned + age))

    openings.push(narrowed(inlet, sum))
    sum += rate_on(site, cleaned + age)
  }

  openings
}

// All that a day's fault depends on: its season's position in the site's list, and its opening.
type Trial { season: Int?, opening: Opening }

fn Trial.new(site: Site, day: Int, opening: Opening) -> Trial {
  Trial { season: season.find_running(site.listed_seasons(), date(day)), opening }
}

fn Trial.fault(self, site: Site) -> Fault? {
  advice.fault(site.in_season(site.season_at(@season)), millimetres(@opening))
}

// The trials that have been run. They're slow, and each cleaning's days repeat many of the last's.
type Known = Map<Trial, Fault?>

fn run_trials(site: Site, edit known: Known, trials: [Trial]) {
  untried = Set.of(trials.filter(trial => not known.has(trial))).keys()
  faults = parallel.map(untried, trial => trial.fault(site))
  for at, trial in untried { known[trial] = faults[at] }
}

// Returns the first day with a fault, given the opening on each day from `cleaned`. Every day is
// tried, since a fault can come and go.
fn first_unsound(site: Site, edit known: Known, cleaned: Int, openings: [Opening]) -> Unsound? {
  trials = List.filled_by(openings.size, age => Trial(site, cleaned + age, openings[age]))
  for age, trial in trials {
    if not known.has(trial) {
      run_trials(site, edit known, trials[age..].first_items(days_per_batch))
    }

    outcome = known.get(trial) else panic("a batch has its first day's trial")
    if outcome is some(fault) { return Unsound { day: cleaned + age, fault } }
  }

  none
}

type Next = due(Cleaning) | too_soon(Unsound)

fn next_cleaning(site: Site, edit known: Known, request: Request, cleaned: Int) -> Next {
  longest = site.limits.max_cleaning_days
  openings = daily_openings(site, request.inlet, cleaned, longest + request.spare_days + 1)
  unsound = first_unsound(site, edit known, cleaned, openings) else return :due(Cleaning {
    day: cleaned + longest,
    interval: longest,
    opening: openings[longest],
    if_missed: none,
  })

  day = unsound.day - 1 - request.spare_days
  interval = day - cleaned
  if interval < site.limits.min_cleaning_days { return :too_soon(unsound) }
  :due(Cleaning { day, interval, opening: openings[interval], if_missed: unsound })
}

// Returns the day of the last of these cleanings, or of the one that the plan starts from.
pub fn Request.last_cleaned(self, cleanings: [Cleaning]) -> Int {
  cleanings.last()?.day else @cleaned.day_number()
}

pub fn make(site: Site, request: Request) -> Plan {
  dry_percent = dry.percent(site)
  if not site.limits.allows_dry(dry_percent) { return :too_dry(dry_percent) }

  var cleanings = List<Cleaning>(), known = Known()
  while request.last_cleaned(cleanings) < request.cleaned.day_number() + planned_days {
    match next_cleaning(site, edit known, request, request.last_cleaned(cleanings)) {
      :due(cleaning) => cleanings.push(cleaning)
      :too_soon(unsound) => return :stuck(cleanings, unsound)
    }
  }

  :complete(cleanings)
}
