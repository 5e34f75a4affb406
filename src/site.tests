import ./helpers { wharf, wharf_text }

// Returns what's said about the example, once a part of it has been replaced.
fn mistake(right: Str, wrong: Str) -> Text {
  _ = parse(wharf_text().replace(right, wrong)) catch e { return e.message }
  "no mistake"
}

test "the example is read" {
  site = wharf()
  expect site.inlets_mm.size == 7 and site.sea.tides[1].phase_deg == 20.0
  expect site.logger.samples_per_value == 181 and site.surge.metres() == 0.5
}

test "a wrong field is named" {
  expect mistake("top_m", "top") == `"well": line 4: top isn't allowed here. Did you mean top_m?`
  expect mistake("13.3", "-13.3") == `"sea.swell[0].period_s": must be from 2 to 600`
  expect mistake("0.56", "1e999") == `"sea.tides[0].amplitude_m": is out of range`
  expect mistake("181", "0") == `"logger.samples_per_value": must be 1 to 36000`
  expect mistake("181", "361") == `"logger": the samples of one value must fit in log_every_s`
  expect mistake(`"sample_every_s": 1`, `"sample_every_s": 1.1`)
    == `"logger": log_every_s must be a multiple of sample_every_s`
  expect mistake("365", "29") == `"limits": min_cleaning_days must be from 1 to max_cleaning_days`
  expect mistake("10, 15", "10 15") == `must be JSON, but has a syntax error at line 9, column 20`
  expect mistake("10, 15", "0, 15") == `"inlets_mm[0]": must be from 0.1 to 10000`
  expect mistake("10, 15", "10.123, 15")
    == `"inlets_mm[0]": must have at most 2 digits after the point`
}

test "fields that don't fit together are refused" {
  expect mistake("40, 60", "40, 300.5") == "an inlet of 300.5 mm is wider than the well"
  expect mistake("10, 15, 20, 25, 30, 40, 60", "") == "inlets_mm needs at least one size"
  expect mistake("cool", "warm") == "each rate of clogging needs its own name"
  expect mistake("1.9", "6") == "well.inlet_height_m must be below well.top_m"
  expect mistake("6.0", "4.7")
    == "tide, swell and surge can reach 4.760 m, which is over well.top_m"
}

test "a site needs a tide and a rate of clogging" {
  site = wharf()
  expect Site { ..site, clogging: [] }.check() fails Mistake {
    message: "clogging needs at least one rate",
  }

  expect Site { ..site, sea: sea.Conditions { ..site.sea, tides: [] } }.check() fails Mistake {
    message: "sea.tides needs at least one component",
  }
}

test "a damaged file is read or refused, without a panic" (position: u16, new_byte: u8?) {
  var bytes = wharf_text().into_bytes()
  at = Int(position) % bytes.size
  if new_byte is some(byte) { bytes[at] = byte } else { bytes.truncate(at) }
  _ = parse(bytes.utf8_lossy()) catch e {
    expect not e.message.is_empty()
    return
  }
}
