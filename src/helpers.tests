// The sites that the tests share.
import ./site { Site }

const wharf_bytes: [u8] = embed "../examples/wharf.json"

pub fn wharf_text() -> Text { wharf_bytes.utf8_lossy() }

pub fn wharf() -> Site {
  site.parse(wharf_text()) catch e { panic("{e.message}") }
}
