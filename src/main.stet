// The command line. This is the only module that reads or prints anything.
import cli
import io
import system
import time
import ./advice
import ./plan
import ./record
import ./report
import ./site { Setup, Site }

// Simulates a tide gauge's stilling well, as a JSON site file describes it.
data Options { command: Command }

type Command =
  | compare(site: cli.File)  // compare the inlets, and propose one and a cleaning interval
  | explain(site: cli.File, ExplainOptions)  // show how current, swell and growth distort one inlet
  | record(site: cli.File, RecordOptions)  // print the logger's record for one inlet, as CSV
  | plan(site: cli.File, PlanOptions)  // list a year's cleanings of one inlet

data ExplainOptions {
  inlet: site.Diameter,  // the inlet's diameter when clean
  ages: List<site.Days> = [30, 90, 180],  // days since cleaning, if not 30, 90 and 180
  season: Text?,  // which season's swell and rate of clogging to use
  clogging: Text?,  // which rate of clogging to use, if not the season's or the fastest
}

data RecordOptions {
  inlet: site.Diameter,  // the inlet's diameter when clean
  days: RecordDays = 1,  // how long to record
  age: site.Days = 0,    // days since the last cleaning, when the record starts
  season: Text?,         // which season's swell and rate of clogging to use
  clogging: Text?,       // which rate of clogging to use, if not the season's or the fastest
}

data PlanOptions {
  inlet: site.Diameter,       // the inlet's diameter when clean
  cleaned: CleaningDate,      // when it was last cleaned, such as 2027-06-01
  spare: plan.SpareDays = 0,  // days to allow for a late boat
  boat: plan.BoatDays?,       // days between the boat's calls, if cleanings must fall on them
}

type RecordDays = Int where 1 <= it <= 3650
type CleaningDate = time.Date where 2000 <= it.year <= 2199, "must be from 2000 to 2199"

Options is cli.Cli { command as "COMMAND" }

ExplainOptions is cli.Cli {
  inlet as "--inlet MM",
  ages as "--age DAYS",
  season as "--season NAME",
  clogging as "--clogging NAME"
}

RecordOptions is cli.Cli {
  inlet as "--inlet MM",
  age as "--age DAYS",
  season as "--season NAME",
  clogging as "--clogging NAME"
}

PlanOptions is cli.Cli {
  inlet as "--inlet MM", cleaned as "--cleaned DATE", spare as "--spare DAYS", boat as "--boat DAYS"
}

const no_advice: u8 = 1
const bad_input: u8 = 2
const output_lost: u8 = 3

fn load(file: cli.File) -> Site {
  text = io.read_text(file.path()) catch e { fail site.Mistake { message: "{e.unquoted()}" } }
  site.parse(text) catch e { fail site.Mistake { message: "{file.text()}: {e.message}" } }
}

fn print_comparison(site: Site) -> u8 {
  found = advice.advise(site)
  io.write_stdout(report.comparison(site, found))
  if found.pick is none { no_advice } else { 0 }
}

// Returns the swell and the rate of clogging that `--season` and `--clogging` ask for.
fn apply_options(site: Site, season_name: Text?, rate_name: Text?) -> (Setup, site.Clogging) {
  name = season_name else return (site.in_own_swell(), site.clogging_named(rate_name))
  season = site.season_named(name)
  (site.in_season(season), site.clogging_named(rate_name else season.clogging))
}

fn print_distortions(site: Site, options: ExplainOptions) {
  site.well.check_inlet(options.inlet)
  (setup, clogging) = apply_options(site, options.season, options.clogging)
  io.write_stdout(report.distortions(setup, options.inlet, clogging, options.ages))
}

fn print_record(site: Site, options: RecordOptions) {
  site.well.check_inlet(options.inlet)
  (setup, clogging) = apply_options(site, options.season, options.clogging)
  request = record.Request { inlet: options.inlet, clogging, age: options.age, days: options.days }
  io.with_stdout(add => record.write(setup, request, add))
}

fn print_plan(site: Site, options: PlanOptions) -> u8 {
  site.well.check_inlet(options.inlet)
  if options.boat is some(days) { site.limits.check_boat(days) }
  request = plan.Request {
    inlet: options.inlet,
    cleaned: options.cleaned,
    spare_days: options.spare,
    boat_days: options.boat,
  }

  found = plan.make(site, request)
  io.write_stdout(report.calendar(site, request, found))
  if found is :complete(_) { 0 } else { no_advice }
}

fn run(command: Command) -> u8 {
  // A site with a mistake is never simulated.
  claim before advice.advise(given) { given.fits_together() }
  claim before print_distortions(given, _) { given.fits_together() }
  claim before print_record(given, _) { given.fits_together() }
  claim before report.distortions(setup, inlet, _, _) { setup.fits_with(inlet) }
  claim before record.write(setup, request, _) { setup.fits_with(request.inlet) }
  claim before plan.make(given, request) {
    given.fits_together() and request.inlet <= given.well.diameter_mm
  }

  match command {
    :compare(file) => return print_comparison(load(file))
    :explain(file, options) => print_distortions(load(file), options)
    :record(file, options) => print_record(load(file), options)
    :plan(file, options) => return print_plan(load(file), options)
  }

  0
}

fn main() -> u8 {
  options = cli.read<Options>("tidewell") catch e { return cli.report(e) }
  run(options.command) catch failure {
    match failure {
      site.Mistake(e) => io.report(bad_input, "tidewell: {system.unquoted_line(e.message)}")
      io.Error(e) => io.report(output_lost, "tidewell: the output is incomplete: {e}")
    }
  }
}
