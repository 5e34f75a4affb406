// The sites that the tests of whole commands share.
import ../helpers { wharf_text }

// A tide of 0.5 m, which is below the inlet from hour 4 to hour 8, and a value every hour.
// That's dry for a third of the time, so the site allows it.
const reef_bytes: [u8] = embed "../../test/reef.json"

// A site with two seasons, which aren't listed in the year's order.
const harbour_bytes: [u8] = embed "../../test/harbour.json"

// Returns the names and the texts of the files that each test starts with.
pub fn site_files() -> List<(Text, Text)> {
  [
    ("reef.json", reef_bytes.utf8_lossy()),
    ("harbour.json", harbour_bytes.utf8_lossy()),
    ("wharf.json", wharf_text()),
    ("empty.json", "\{}"),
  ]
}
