// The logger's record as CSV, while growth slowly closes the inlet.
import ./gauge { Gauge }
import ./logger
import ./rounding { fixed }
import ./site { Setup }
import ./well
import ./year { seconds_per_day }

pub data Request { inlet: site.Diameter, clogging: site.Clogging, age: site.Days, days: site.Days }

fn row(time: F64, opening_mm: F64, tide: F64, value: logger.Reading) -> Text {
  logged = match value {
    :valid(level) => {
      metres = logger.metres(level)
      "{fixed(metres, 4)},{fixed((metres - tide) * 1000.0, 1)},valid"
    }
    :invalid => ",,invalid"
  }

  "{fixed(time, 3).without_trailing_zeros()},{fixed(opening_mm, 2)},{fixed(tide, 4)},{logged}\n"
}

pub fn write<E>(setup: Setup, request: Request, add: fn([u8]) fails E) {
  add("time_s,opening_mm,tide_m,logged_m,error_mm,status\n")
  var gauge = Gauge.running(setup, request.opening_mm(0.0))
  for index in 0..setup.logger.values_in(request.days * seconds_per_day) {
    time = setup.logger.value_time(index)
    opening_mm = request.opening_mm(time)
    gauge.set_opening(opening_mm)
    add(row(time, opening_mm, setup.sea.tide_at(time), gauge.log_value(setup.logger, index)))
  }
}

fn Request.opening_mm(self, time: F64) -> F64 {
  days = F64(@age) + time / F64(seconds_per_day)
  well.opening_mm(site.millimetres(@inlet), @clogging.mm_per_month, days)
}
