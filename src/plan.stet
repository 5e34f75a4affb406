// A calendar of cleanings for one inlet, through the seasons. Days are numbered from 1970.
import parallel
import time
import ./dry
import ./season { Season }
import ./site { Diameter, Limits, Site }
import ./soundness { Fault, keeps_up, shows_surge }
import ./well

// A plan runs until its first cleaning that's at least this many days on.
const planned_days = 365

// This many days are tried side by side. Any that come after a fault are wasted.
const days_per_batch = 32

pub type SpareDays = Int where 0 <= it <= 365
pub type BoatDays = Int where 2 <= it <= 365

// In millimetres. Rounding takes out the drift of a long sum, so that equal growth is seen as
// equal.
pub type Opening = Decimal(9)

pub data Request {
  inlet: Diameter,
  cleaned: time.Date,
  spare_days: SpareDays,
  boat_days: BoatDays? = none,  // between the boat's calls, one of which was on `cleaned`
}

// Every interval is a multiple of this. Without a boat, the divers can come on any day.
fn Request.step_days(self) -> Int { @boat_days else 1 }

// A day on which the inlet would break a limit.
pub data Unsound { day: Int, fault: Fault }

pub data Cleaning {
  previous: Int,  // the day of the one before
  day: Int,
  opening: Opening,     // just before it
  if_missed: Unsound?,  // none if the longest interval that's allowed would be sound
}

pub fn Cleaning.interval(self) -> Int { @day - @previous }

pub type Plan =
  | too_dry(percent: Int)
  | complete(List<Cleaning>)
  | stuck(List<Cleaning>, Unsound)  // that day is too soon after the last of these cleanings

pub fn date(day: Int) -> time.Date { time.Date.from_day_number(day) }
pub fn season_on(site: Site, day: Int) -> Season { site.season_on(date(day)) }
pub fn millimetres(opening: Opening) -> F64 { F64(opening.units) / 1e9 }

fn rate_on(site: Site, day: Int) -> F64? {
  site.find_clogging(season_on(site, day).clogging)?.mm_per_month
}

// Several days' growth is that of one day at the sum of their rates.
fn narrowed(inlet: Diameter, sum_of_rates: F64) -> Opening {
  Opening.from_float(well.opening_mm(site.millimetres(inlet), sum_of_rates, 1.0), :half_even)
    else panic("an opening is no wider than its inlet")
}

// This counts the day of the cleaning, and not the day itself.
spec fn sum_of_rates(site: Site, cleaned: Int, day: Int) -> F64 {
  range_list(cleaned, day).sum(earlier => rate_on(site, earlier) else 0.0)
}

spec fn opening_on(site: Site, inlet: Diameter, cleaned: Int, day: Int) -> Opening {
  narrowed(inlet, sum_of_rates(site, cleaned, day))
}

// Returns the opening on each of this many days, from the day of a cleaning.
fn daily_openings(site: Site, inlet: Diameter, cleaned: Int, count: Size) -> List<Opening> {
  claim result.size == count
  claim every age in 0..count {
    result[age] == opening_on(site, inlet, cleaned, cleaned + age)
  }

  var openings = List<Opening>(), sum = 0.0
  for age in 0..count {
    invariant identical(sum, sum_of_rates(site, cleaned, cleaned + age))

    openings.push(narrowed(inlet, sum))
    sum += rate_on(site, cleaned + age) else panic("a season names one of the site's rates")
  }

  openings
}

// All that a day's fault depends on: its season's position in the site's list, and its opening.
type Trial { season: Int?, opening: Opening }

fn Trial.new(site: Site, day: Int, opening: Opening) -> Trial {
  Trial { season: season.find_running(site.listed_seasons(), date(day)), opening }
}

// Whether this is the opening's fault in the season's swell. It's the surge's if there are both.
spec fn Trial.has_outcome(self, site: Site, fault: Fault?) -> Bool {
  opaque
  seasonal = site.in_season(site.season_at(@season))
  opening = millimetres(@opening)
  (fault is none)
      == (shows_surge(seasonal, site.limits, opening) and keeps_up(seasonal, site.limits, opening))
    and (fault == :hides_surge) == not shows_surge(seasonal, site.limits, opening)
}

fn Trial.fault(self, site: Site) -> Fault? {
  claim @has_outcome(site, result)

  soundness.fault_in_season(site, site.season_at(@season), millimetres(@opening))
}

// This day's season, and its opening if there's no cleaning after the one on `cleaned`.
spec fn trial_on(site: Site, inlet: Diameter, cleaned: Int, day: Int) -> Trial {
  Trial(site, day, opening_on(site, inlet, cleaned, day))
}

spec fn is_sound_on(site: Site, inlet: Diameter, cleaned: Int, day: Int) -> Bool {
  trial_on(site, inlet, cleaned, day).has_outcome(site, none)
}

spec fn is_sound_until(site: Site, inlet: Diameter, cleaned: Int, last: Int) -> Bool {
  opaque
  every day in cleaned..=last { is_sound_on(site, inlet, cleaned, day) }
}

spec fn is_first_unsound(site: Site, inlet: Diameter, cleaned: Int, unsound: Unsound) -> Bool {
  opaque
  unsound.day >= cleaned and every day in cleaned..=unsound.day {
    fault: Fault? = if day == unsound.day { unsound.fault } else { none }
    trial_on(site, inlet, cleaned, day).has_outcome(site, fault)
  }
}

// The trials that have been run. They're slow, and each cleaning's days repeat many of the last's.
type Known = Map<Trial, Fault?>

spec fn is_true_of(known: Known, site: Site) -> Bool {
  every trial, fault in known { trial.has_outcome(site, fault) }
}

fn run_trials(site: Site, edit known: Known, trials: [Trial]) {
  proved require is_true_of(known, site)
  claim is_true_of(known, site)

  untried = Set.of(trials.filter(trial => not known.has(trial))).keys()
  faults = parallel.map(untried, trial => trial.fault(site))
  for at, trial in untried { known[trial] = faults[at] }
}

// Returns the first day with a fault, from that of a cleaning to `last`. Every day is tried, since
// a fault can come and go.
fn first_unsound(
  site: Site,
  edit known: Known,
  inlet: Diameter,
  cleaned: Int,
  last: Int,
) -> Unsound? {
  proved require is_true_of(known, site)
  claim is_true_of(known, site)
  claim match result {
    some(unsound) => unsound.day <= last and is_first_unsound(site, inlet, cleaned, unsound)
    none => is_sound_until(site, inlet, cleaned, last)
  }

  openings = daily_openings(site, inlet, cleaned, last - cleaned + 1)
  trials = List.filled_by(openings.size, age => Trial(site, cleaned + age, openings[age]))
  for age, trial in trials {
    invariant is_true_of(known, site) and is_sound_until(site, inlet, cleaned, cleaned + age - 1)

    if not known.has(trial) {
      run_trials(site, edit known, trials[age..].first_items(days_per_batch))
    }

    outcome = known.get(trial) else panic("a batch has its first day's trial")
    prove trial == trial_on(site, inlet, cleaned, cleaned + age)
    prove trial.has_outcome(site, outcome)
    if outcome is some(fault) { return Unsound { day: cleaned + age, fault } }
  }

  none
}

// Whether the inlet is sound from the cleaning before until the spare days after this one.
spec fn is_safe(site: Site, request: Request, cleaning: Cleaning) -> Bool {
  is_sound_until(site, request.inlet, cleaning.previous, cleaning.day + request.spare_days)
}

// Whether the divers can come this many days after a day on which they came.
spec fn Request.can_return_after(self, days: Int) -> Bool {
  @boat_days is none or @boat_days is some(boat_days) and days % boat_days == 0
}

// Whether the divers can keep to the limits on the interval.
pub spec fn Request.suits(self, limits: Limits) -> Bool {
  any days in limits.min_cleaning_days..=limits.max_cleaning_days { @can_return_after(days) }
}

// Whether its interval is within the limits, the divers' next chance would be too late, and its row
// is true.
spec fn is_latest(site: Site, request: Request, cleaning: Cleaning) -> Bool {
  opaque
  interval = cleaning.day - cleaning.previous
  next_chance = cleaning.day + (request.boat_days else 1)
  last_allowed = cleaning.previous + site.limits.max_cleaning_days
  spare = request.spare_days
  site.limits.min_cleaning_days <= interval <= site.limits.max_cleaning_days
    and cleaning.opening == opening_on(site, request.inlet, cleaning.previous, cleaning.day)
    and if cleaning.if_missed is some(unsound) {
      cleaning.day + spare < unsound.day <= min(next_chance, last_allowed) + spare
        and is_first_unsound(site, request.inlet, cleaning.previous, unsound)
    } else {
      next_chance > last_allowed
        and is_sound_until(site, request.inlet, cleaning.previous, last_allowed + spare)
    }
}

// Whether this day rules out even the shortest interval that the divers can keep after a cleaning.
spec fn is_too_soon(site: Site, request: Request, cleaned: Int, unsound: Unsound) -> Bool {
  is_first_unsound(site, request.inlet, cleaned, unsound)
    and every days in site.limits.min_cleaning_days..=site.limits.max_cleaning_days {
      if request.can_return_after(days) { unsound.day <= cleaned + days + request.spare_days }
    }
}

type Next = due(Cleaning) | too_soon(Unsound)

fn next_cleaning(site: Site, edit known: Known, request: Request, cleaned: Int) -> Next {
  proved require is_true_of(known, site) and request.suits(site.limits)
  claim is_true_of(known, site)
  claim if result is :due(next) { request.can_return_after(next.day - cleaned) }
  claim match result {
    :due(next) =>
      next.previous == cleaned and is_safe(site, request, next) and is_latest(site, request, next)
    :too_soon(unsound) => is_too_soon(site, request, cleaned, unsound)
  }

  step = request.step_days()
  var longest: Int = site.limits.max_cleaning_days
  last = cleaned + longest + request.spare_days
  if_missed = first_unsound(site, edit known, request.inlet, cleaned, last)
  if if_missed is some(unsound) {
    longest = unsound.day - 1 - request.spare_days - cleaned
    if longest < site.limits.min_cleaning_days.round_up(step) { return :too_soon(unsound) }
  }

  // The boat's next call may be closer, but even one day more would be unsound or over the limit.
  interval = longest - longest % step
  opening = daily_openings(site, request.inlet, cleaned, interval + 1)[interval]
  :due(Cleaning { previous: cleaned, day: cleaned + interval, opening, if_missed })
}

// Returns the day of the last of these cleanings, or of the one that the plan starts from.
pub fn Request.last_cleaned(self, cleanings: [Cleaning]) -> Int {
  cleanings.last()?.day else @cleaned.day_number()
}

// Whether each cleaning is counted from the one before, and that one was within the year.
spec fn is_chain(start: Int, cleanings: [Cleaning]) -> Bool {
  every at in 0..cleanings.size {
    cleanings[at].previous == (if at == 0 { start } else { cleanings[at - 1].day })
      and cleanings[at].previous < start + 365
  }
}

pub fn make(site: Site, request: Request) -> Plan {
  proved require request.suits(site.limits)

  // From each cleaning until the spare days after the next, the inlet shows the surge and keeps up
  // with the tide every day, in that day's season.
  spec start = request.cleaned.day_number()
  claim if result is :complete(cleanings) {
    is_chain(start, cleanings) and every cleaning in cleanings { is_safe(site, request, cleaning) }
  }

  // With a boat, every cleaning is on a day that it calls.
  claim if request.boat_days is some(days)
      and result is :complete(cleanings) | :stuck(cleanings, _) {
    every cleaning in cleanings { (cleaning.day - start) % days == 0 }
  }

  // Each cleaning is as late as it can be.
  claim if result is :complete(cleanings) | :stuck(cleanings, _) {
    every cleaning in cleanings { is_latest(site, request, cleaning) }
  }

  // An inlet that's too dry gets no plan, and no other is called too dry.
  claim (result is :too_dry(_)) == not dry.is_wet_enough(site)

  // A plan covers the year, and is only given up at a cleaning that no other can follow.
  claim match result {
    :too_dry(percent) => percent == dry.percent(site)
    :complete(cleanings) => request.last_cleaned(cleanings) >= start + 365
    :stuck(cleanings, unsound) => is_chain(start, cleanings)
      and request.last_cleaned(cleanings) < start + 365
      and is_too_soon(site, request, request.last_cleaned(cleanings), unsound)
  }

  dry_percent = dry.percent(site)
  if not site.limits.allows_dry(dry_percent) { return :too_dry(dry_percent) }

  var cleanings = List<Cleaning>(), known = Known()
  while request.last_cleaned(cleanings) < request.cleaned.day_number() + planned_days {
    invariant is_true_of(known, site) and is_chain(start, cleanings)
    invariant every cleaning in cleanings { is_safe(site, request, cleaning) }
    invariant every cleaning in cleanings { is_latest(site, request, cleaning) }
    invariant every cleaning in cleanings { request.can_return_after(cleaning.day - start) }

    match next_cleaning(site, edit known, request, request.last_cleaned(cleanings)) {
      :due(cleaning) => {
        prove is_latest(site, request, cleaning)
        prove request.can_return_after(cleaning.previous - start)
        prove request.can_return_after(cleaning.day - start)
        cleanings.push(cleaning)
      }
      :too_soon(unsound) => return :stuck(cleanings, unsound)
    }
  }

  :complete(cleanings)
}
