// Counts the lines that are too wide for a card of 8 pixels.

import lineheights { Catalog, Component, InkBox, Limits, Overflows, Setting, Slot, Verdict }

const design = Setting { font_size: 16, baseline: 15, line_height: 20 }
const greek = Slot("el", "card")

const card = Component {
  name: "card",
  design,
  min_font_size: 14,
  max_line_height: 40,
  max_width: 8,
}

fn across(left: i32, right: i32) -> InkBox { InkBox { left, bottom: -200, right, top: 750 } }

// Each glyph is a line, under a key of its own.
fn catalog_of(component: Component, glyphs: [InkBox]) -> Catalog {
  var catalog = Catalog(["el"], [component])
  for number, glyph in glyphs { catalog.add_line(greek, "label {number}", 1000, [glyph]) }
  catalog
}

fn verdict_of(catalog: Catalog) -> Verdict? { catalog.recommend().get(greek)?.verdict }

test "a candidate that cuts off the end of a line isn't counted as clean" {
  catalog = catalog_of(card, [across(0, 5000)])
  expect verdict_of(catalog) == Verdict.needs(Limits { line_height: 14, width: 70 })
  expect catalog.count_overflows(greek, [design]) != [Overflows { lines: 0, glyphs: 0 }]
}
