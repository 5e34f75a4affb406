// How long an inlet stays sound as it clogs.
//
// Each day's trials are slow, so there are three ways to find a life, from the quickest to the
// surest:
// - `life_by_halves` tries a few days, so it can step over a fault and be too long.
// - `life_tried_daily_until` also tries every day up to a given one, and is exact that far.
// - `life_tried_daily` tries every day, and is exact.
import parallel
import ./site { Clogging, Days, Diameter, Site, millimetres }
import ./soundness { Fault, always_keeps_up, always_shows_surge, fault_in_any_season }
import ./well

pub type Life =
  | unfit(Fault)  // even when clean
  | lasts(Days)   // without a fault, up to the longest time between cleanings

pub fn opening_mm(inlet: Diameter, clogging: Clogging, day: Int) -> F64 {
  well.opening_mm(millimetres(inlet), clogging.mm_per_month, F64(day))
}

pub spec fn is_sound(site: Site, inlet: Diameter, clogging: Clogging, day: Int) -> Bool {
  always_shows_surge(site, opening_mm(inlet, clogging, day))
    and always_keeps_up(site, opening_mm(inlet, clogging, day))
}

// Whether the inlet is sound on this day, and the next one has a fault or is past the limit.
pub spec fn is_edge(site: Site, inlet: Diameter, clogging: Clogging, day: Int) -> Bool {
  0 <= day <= site.limits.max_cleaning_days
    and is_sound(site, inlet, clogging, day)
    and (day == site.limits.max_cleaning_days or not is_sound(site, inlet, clogging, day + 1))
}

// Whether it's also sound on every day before.
pub spec fn is_life(site: Site, inlet: Diameter, clogging: Clogging, days: Int) -> Bool {
  is_edge(site, inlet, clogging, days)
    and every day in 0..days { is_sound(site, inlet, clogging, day) }
}

// Finds a day on which a clogging inlet has no fault, and has one the day after. It searches by
// halves, since growth usually only makes the surge and the lag worse. But a fault can come and go,
// most of all in the lag of an inlet that's often dry, so the true life may be shorter.
pub fn life_by_halves(site: Site, inlet: Diameter, clogging: Clogging) -> Life {
  claim (result is :lasts(_)) == is_sound(site, inlet, clogging, 0)
  claim if result is :lasts(days) { is_edge(site, inlet, clogging, days) }

  if fault_in_any_season(site, opening_mm(inlet, clogging, 0)) is some(found) {
    return :unfit(found)
  }

  var good = 0, bad = site.limits.max_cleaning_days + 1
  while bad - good > 1 {
    invariant 0 <= good < bad <= site.limits.max_cleaning_days + 1

    // The inlet is sound on the good day, and the bad day has a fault or is past the limit.
    invariant is_sound(site, inlet, clogging, good)
    invariant bad > site.limits.max_cleaning_days or not is_sound(site, inlet, clogging, bad)

    day = (good + bad) / 2
    if fault_in_any_season(site, opening_mm(inlet, clogging, day)) is none {
      good = day
    } else {
      bad = day
    }
  }

  :lasts(good)
}

// Tries every day before `end`, and returns the first that has a fault.
pub fn first_faulty_day(site: Site, inlet: Diameter, clogging: Clogging, end: Days) -> Int? {
  claim every day in 0..(result else end) { is_sound(site, inlet, clogging, day) }
  claim if result is some(day) { 0 <= day < end and not is_sound(site, inlet, clogging, day) }

  // With no growth, each day's trials would be the clean inlet's again.
  clean = opening_mm(inlet, clogging, 0)
  has_fault = parallel.filled_by(end, day => {
    opening = opening_mm(inlet, clogging, day)
    (day == 0 or opening != clean) and fault_in_any_season(site, opening) is not none
  })

  has_fault.find(true)
}

// Finds a life by halves, and cuts it short if any day up to `last_day` has a fault.
pub fn life_tried_daily_until(
  site: Site,
  inlet: Diameter,
  clogging: Clogging,
  last_day: Days,
) -> Life {
  claim (result is :lasts(_)) == is_sound(site, inlet, clogging, 0)
  claim if result is :lasts(days) {
    is_edge(site, inlet, clogging, days)
      and every day in 0..=min(days, last_day) { is_sound(site, inlet, clogging, day) }
  }

  estimate = life_by_halves(site, inlet, clogging)
  :lasts(days) = estimate else return estimate
  if first_faulty_day(site, inlet, clogging, min(days, last_day + 1)) is some(day) {
    :lasts(day - 1)
  } else {
    estimate
  }
}

// Finds the last day before a clogging inlet's first fault.
pub fn life_tried_daily(site: Site, inlet: Diameter, clogging: Clogging) -> Life {
  claim (result is :lasts(_)) == is_sound(site, inlet, clogging, 0)
  claim if result is :lasts(days) { is_life(site, inlet, clogging, days) }

  life_tried_daily_until(site, inlet, clogging, site.limits.max_cleaning_days)
}
