// The site file, in which the keepers describe their gauge and what they need of it. The ranges are
// far wider than any real gauge's. They catch a wrong unit, and keep the arithmetic finite.
import json { Json }
import time
import ./logger { Logger }
import ./rounding { is_over, to_micrometre }
import ./sea
import ./season { Season }

// A swell breaks when its height passes this share of the depth.
const breaking_share = 0.78

pub type Diameter = Decimal(2) where 0.1 <= it <= 10_000, "must be from 0.1 to 10000"
pub type Days = Int where 0 <= it <= 3650
type Discharge = F64 where 0.01 <= it <= 1.0, "must be from 0.01 to 1"
type Drawdown = F64 where 0.0 <= it <= 5.0, "must be from 0 to 5"
type GrowthRate = F64 where 0.0 <= it <= 1000.0, "must be from 0 to 1000"
pub type SurgeHeight = Decimal(3) where 0.01 <= it <= 50, "must be from 0.01 to 50"
type SurgeSeconds = Int where 10 <= it <= 86_400
type Percent = Int where 1 <= it <= 100
type DryPercent = Int where 0 <= it <= 100
type LagSeconds = Int where 0 <= it <= 3600
type TrialHours = Int where 13 <= it <= 8784

pub data Well {
  diameter_mm: Diameter,
  top_m: sea.Height,
  inlet_height_m: sea.Height,
  discharge_coefficient: Discharge = 0.6,
  drawdown_coefficient: Drawdown = 0.5,
}

// How fast growth thickens on the inlet's rim, in one season or with one coating.
pub data Clogging { name: Text, mm_per_month: GrowthRate }

// The sea jumps by this height, stays there for the duration, and drops back.
pub data Surge { height_m: SurgeHeight, duration_s: SurgeSeconds }

pub data Limits {
  min_surge_percent: Percent = 80,
  max_lag_s: LagSeconds = 120,
  min_cleaning_days: Days = 30,
  max_cleaning_days: Days = 365,
  max_dry_percent: DryPercent = 5,
}
  where 1 <= min_cleaning_days <= max_cleaning_days,
    "min_cleaning_days must be from 1 to max_cleaning_days"

pub data Site {
  well: Well,
  inlets_mm: List<Diameter>,
  sea: sea.Conditions,
  clogging: List<Clogging>,
  logger: Logger,
  surge: Surge,
  limits: Limits = Limits {},
  trial_hours: TrialHours = 25,
  seasons: List<Season>? = none,
}

Site is Json { null_is_none = false }

// A site's gauge in just one swell, which is its own or a season's. Every simulation takes one of
// these, and a function that takes a whole Site has its seasons to think of.
pub data Setup {
  well: Well,
  sea: sea.Conditions,
  logger: Logger,
  surge: Surge,
  trial_hours: TrialHours,
}

pub data Mistake { message: Text }

pub fn millimetres(diameter: Diameter) -> F64 { F64(diameter.units) / 100.0 }
pub fn size_text(diameter: Diameter) -> Text { "{diameter.text().without_trailing_zeros()} mm" }
pub fn Surge.metres(self) -> F64 { F64(@height_m.units) / 1000.0 }

pub fn Limits.allows_dry(self, percent: Int) -> Bool { percent <= @max_dry_percent }

// Whether this interval is within the limits, and runs from one of a boat's calls to another.
spec fn Limits.allows_with_boat(self, boat_days: Int, interval: Int) -> Bool {
  @min_cleaning_days <= interval <= @max_cleaning_days
    and boat_days > 0
    and interval % boat_days == 0
}

// Refuses a boat that calls every this many days, if no two calls could be a cleaning interval.
pub fn Limits.check_boat(self, days: Int) {
  require days > 0
  claim succeeds == any interval: Int { @allows_with_boat(days, interval) }

  shortest = @min_cleaning_days.round_up(days)
  prove @allows_with_boat(days, shortest) == (shortest <= @max_cleaning_days)
  if shortest > @max_cleaning_days {
    fail Mistake {
      message: "a boat every {days} days allows no interval from min_cleaning_days "
        + "({@min_cleaning_days}) to max_cleaning_days ({@max_cleaning_days})",
    }
  }
}

pub fn Well.check_inlet(self, inlet: Diameter) {
  if inlet > @diameter_mm {
    fail Mistake { message: "an inlet of {size_text(inlet)} is wider than the well" }
  }
}

pub fn Site.fastest_clogging(self) -> Clogging {
  claim every rate in @clogging { rate.mm_per_month <= result.mm_per_month }
  claim @clogging.has(result)

  @clogging.max_by(rate => rate.mm_per_month) else panic("a site has a rate of clogging")
}

pub fn Site.find_clogging(self, name: Str) -> read Clogging? {
  @clogging.first_where(rate => rate.name == name)
}

// Returns the rate with this name, or the fastest if there's no name.
pub fn Site.clogging_named(self, name: Text?) -> Clogging {
  wanted = name else return @fastest_clogging()
  @find_clogging(wanted) else {
    names = @clogging.map(rate => "\"{rate.name}\"").join(", ")
    fail Mistake { message: "no rate of clogging is named \"{wanted}\", only {names}" }
  }
}

pub fn Site.listed_seasons(self) -> [Season] {
  if @seasons is some(seasons) { seasons } else { [] }
}

pub fn Site.season_named(self, name: Str) -> Season {
  claim if succeeds { result.name == name }

  seasons = @listed_seasons()
  seasons.first_where(season => season.name == name) else {
    names = seasons.map(season => "\"{season.name}\"").join(", ")
    others = if seasons.is_empty() { "and the site has none" } else { "only {names}" }
    fail Mistake { message: "no season is named \"{name}\", {others}" }
  }
}

// A site that lists no seasons has one with no position, which has its own swell and fastest rate.
pub fn Site.season_at(self, position: Int?) -> Season {
  if position is some(at) { return @listed_seasons()[at] }
  Season {
    name: "all year",
    starts: season.Start { month: 1, day: 1 },
    clogging: @fastest_clogging().name,
  }
}

pub fn Site.season_on(self, date: time.Date) -> Season {
  @season_at(season.find_running(@listed_seasons(), date))
}

pub fn Site.in_own_swell(self) -> Setup {
  Setup { well: @well, sea: @sea, logger: @logger, surge: @surge, trial_hours: @trial_hours }
}

pub fn Site.in_season(self, season: Season) -> Setup {
  @in_own_swell().with_swell(season.swell else @sea.swell)
}

pub fn Setup.with_swell(self, swell: [sea.Swell]) -> Setup {
  Setup { ..self, sea: sea.Conditions { ..@sea, swell } }
}

// Keeps the tide as it is, and moves the swell on by this many seconds.
pub fn Setup.with_swell_later(self, seconds: F64) -> Setup {
  @with_swell(@sea.swell.map(swell => swell.seconds_later(seconds)))
}

fn Setup.highest_water(self) -> F64 { to_micrometre(@sea.highest_crest() + @surge.metres()) }

// Whether the fields make a gauge that can be simulated, and leave something to advise on.
pub spec fn Site.fits_together(self) -> Bool {
  not @inlets_mm.is_empty()
    and not @sea.tides.is_empty()
    and not @clogging.is_empty()
    and Set.of(@clogging.map(rate => rate.name)).size == @clogging.size
    and (every inlet in @inlets_mm { inlet <= @well.diameter_mm })
    and @well.inlet_height_m < @well.top_m
    and @in_own_swell().has_room_for_sea()
    and (if @seasons is some(seasons) { @fits_seasons(seasons) })
}

spec fn Setup.has_room_for_sea(self) -> Bool {
  not (@highest_water() > @well.top_m)
    and not is_over(@sea.tides.sum(tide => tide.amplitude_m), @sea.mean_depth_m)
    and not is_over(@sea.swell.sum(swell => swell.height_m), 0.78 * @sea.mean_depth_m)
}

// Whether this inlet can be simulated in the setup.
pub spec fn Setup.fits_with(self, inlet: Diameter) -> Bool {
  not @sea.tides.is_empty()
    and inlet <= @well.diameter_mm
    and @well.inlet_height_m < @well.top_m
    and @has_room_for_sea()
}

spec fn Site.fits_seasons(self, seasons: [Season]) -> Bool {
  not seasons.is_empty()
    and Set.of(seasons.map(season => season.name)).size == seasons.size
    and Set.of(seasons.map(season => season.starts)).size == seasons.size
    and every season in seasons {
      @clogging.any(rate => rate.name == season.clogging) and @in_season(season).has_room_for_sea()
    }
}

// Refuses heights whose sum is over the most that the depth allows.
fn check_against_depth(sum_m: F64, most_m: F64, problem: Str) {
  if is_over(sum_m, most_m) {
    (sum, most) = (height_text(sum_m), height_text(most_m))
    fail Mistake {
      message: "{problem} add up to {sum} m, and sea.mean_depth_m allows at most {most} m",
    }
  }
}

fn height_text(metres: F64) -> Text { to_micrometre(metres).to_fixed(6).without_trailing_zeros() }

// Checks what no single field can show.
fn Site.check(self) {
  claim succeeds == @fits_together()

  if @inlets_mm.is_empty() {
    fail Mistake { message: "inlets_mm needs at least one size" }
  }

  if @sea.tides.is_empty() {
    fail Mistake { message: "sea.tides needs at least one component" }
  }

  if @clogging.is_empty() { fail Mistake { message: "clogging needs at least one rate" } }
  if Set.of(@clogging.map(rate => rate.name)).size < @clogging.size {
    fail Mistake { message: "each rate of clogging needs its own name" }
  }

  for inlet in @inlets_mm { @well.check_inlet(inlet) }
  if @well.inlet_height_m >= @well.top_m {
    fail Mistake { message: "well.inlet_height_m must be below well.top_m" }
  }

  @in_own_swell().check_sea()
  if @seasons is some(seasons) { @check_seasons(seasons) }
}

fn Setup.check_sea(self) {
  claim succeeds == @has_room_for_sea()

  // The model has no water coming in over the top.
  highest = @highest_water()
  if highest > @well.top_m {
    fail Mistake {
      message: "tide, swell and surge can reach {highest.to_fixed(3)} m, which is over well.top_m",
    }
  }

  check_against_depth(
    @sea.tides.sum(tide => tide.amplitude_m),
    @sea.mean_depth_m,
    "the tide can fall below the seabed: its amplitudes",
  )

  check_against_depth(
    @sea.swell.sum(swell => swell.height_m),
    breaking_share * @sea.mean_depth_m,
    "the swell would break: its heights",
  )
}

fn Site.check_seasons(self, seasons: [Season]) {
  claim succeeds == @fits_seasons(seasons)

  if seasons.is_empty() {
    fail Mistake { message: "seasons needs at least one season, or to be left out" }
  }

  if Set.of(seasons.map(season => season.name)).size < seasons.size {
    fail Mistake { message: "each season needs its own name" }
  }

  if Set.of(seasons.map(season => season.starts)).size < seasons.size {
    fail Mistake { message: "each season needs its own start" }
  }

  for season in seasons {
    {
      _ = @clogging_named(season.clogging)
      @in_season(season).check_sea()
    } catch e {
      fail Mistake { message: "in the season \"{season.name}\", {e.message}" }
    }
  }
}

pub fn parse(text: Str) -> Site {
  claim if succeeds { result.fits_together() }

  site = json.decode_strict<Site>(text, accepts_non_finite: false) catch e {
    fail Mistake { message: "{e}" }
  }

  site.check()
  site
}
