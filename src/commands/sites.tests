// The sites that the tests of whole commands share.
import ../helpers { wharf, wharf_text }
import ../site { Diameter, Site }

// A tide of 0.5 m, which is below the inlet from hour 4 to hour 8, and a value every hour.
// That's dry for a third of the time, so the site allows it.
const reef_bytes: [u8] = embed "../../test/reef.json"

// A site with two seasons, which aren't listed in the year's order.
const harbour_bytes: [u8] = embed "../../test/harbour.json"

// Returns the names and the texts of the files that each test starts with.
pub fn site_files() -> List<(Text, Text)> {
  [
    ("reef.json", reef_bytes.utf8_lossy()),
    ("harbour.json", harbour_bytes.utf8_lossy()),
    ("wharf.json", wharf_text()),
    ("empty.json", "\{}"),
  ]
}

pub fn reef() -> Site { site.parse(reef_bytes.utf8_lossy()) }
pub fn harbour() -> Site { site.parse(harbour_bytes.utf8_lossy()) }

// The reef with these inlets, and a value every minute so that its logger can see the surge.
pub fn watched_reef(inlets_mm: [Diameter] = [30]) -> Site {
  var site = Site { ..reef(), inlets_mm }
  site.logger.log_every_s = 60
  site
}

// The wharf with just a 25 mm inlet, which is cleaned within 30 days.
pub fn quick_wharf() -> Site {
  var site = Site { ..wharf(), inlets_mm: [25] }
  site.limits.max_cleaning_days = 30
  site
}
