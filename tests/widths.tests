// Counts the lines that are too wide for a card of 8 pixels.

import lineheights { Catalog, Component, InkBox, Limits, Overflows, Setting, Slot, Verdict }

const design = Setting { font_size: 16, baseline: 15, line_height: 20 }
const largest = Setting { font_size: 65_535, baseline: 65_535, line_height: 65_535 }
const greek = Slot("el", "card")

const card = Component {
  name: "card",
  design,
  min_font_size: 14,
  max_line_height: 40,
  max_width: 8,
}

fn across(left: i32, right: i32) -> InkBox { InkBox { left, bottom: -200, right, top: 750 } }

fn flat(left: i32, right: i32) -> InkBox { InkBox { left, bottom: 0, right, top: 0 } }

// Each glyph is a line, under a key of its own.
fn catalog_of(component: Component, glyphs: [InkBox]) -> Catalog {
  var catalog = Catalog(["el"], [component])
  for number, glyph in glyphs { catalog.add_line(greek, "label {number}", 1000, [glyph]) }
  catalog
}

// Returns the clipped lines, clipped glyphs, tall strings and wide lines.
fn counts_of(catalog: Catalog, candidate: Setting = design) -> (Int, Int, Int, Int) {
  counts = catalog.count_overflows(greek, [candidate])[0]
  (counts.lines, counts.glyphs, counts.tall_strings, counts.wide_lines)
}

fn verdict_of(catalog: Catalog) -> Verdict? { catalog.recommend().get(greek)?.verdict }

test "a candidate that cuts off the end of a line isn't counted as clean" {
  catalog = catalog_of(card, [across(0, 5000)])
  expect verdict_of(catalog) == Verdict.needs(Limits { line_height: 14, width: 70 })
  expect counts_of(catalog) == (0, 0, 0, 1)
}

test "no line is too wide for a component with no greatest width" {
  catalog = catalog_of(Component { ..card, max_width: none }, [across(0, 5000)])
  expect counts_of(catalog) == (0, 0, 0, 0)
}

test "any font size is counted as given, even above the design's or below the smallest" {
  catalog = catalog_of(card, [across(0, 500), across(0, 501), across(0, 571), across(0, 572)])
  candidates = [17, 16, 14, 13].map(font_size => Setting { ..design, font_size })
  expect catalog.count_overflows(greek, candidates)
    == [4, 3, 1, 0].map(wide_lines => Overflows { lines: 0, glyphs: 0, wide_lines })
}

test "a line's width covers its own ink and its start" {
  expect counts_of(catalog_of(card, [across(-125, 375), across(0, 500)])) == (0, 0, 0, 0)

  glyph = each(across(-125, 376), across(400, 501), across(-501, -400))
  expect counts_of(catalog_of(card, [glyph])) == (0, 0, 0, 1)
}

test "each line is measured in its own units, and a blank one is never too wide" {
  var catalog = catalog_of(card, [])
  catalog.add_line(greek, "exact", 2048, [across(0, 1024)])
  catalog.add_line(greek, "fine", 2048, [across(0, 1025)])
  catalog.add_line(greek, "coarse", 1000, [across(0, 501)])
  catalog.add_line(greek, "blank", 1000, [flat(9000, 9000)])
  expect counts_of(catalog) == (0, 0, 0, 2)
}

test "each line of a wrapped string counts, even if it's also clipped at the top" {
  marked = InkBox { left: 0, bottom: -350, right: 600, top: 1000 }
  var catalog = catalog_of(Component { ..card, max_height: 40 }, [])
  for _ in 0..3 { catalog.add_line(greek, "note", 1000, [marked]) }
  expect counts_of(catalog) == (3, 3, 1, 3)
  expect counts_of(catalog, Setting { font_size: 9, baseline: 9, line_height: 13 }) == (0, 0, 0, 0)
}

test "a greatest width of 0 holds only a line with no width" {
  catalog = catalog_of(Component { ..card, max_width: 0 }, [across(0, 0), across(0, 1)])
  expect counts_of(catalog) == (0, 0, 0, 1)
  expect counts_of(catalog, Setting { ..largest, baseline: 50_000 }) == (0, 0, 0, 1)
}

test "the count is exact at the largest width, font size and coordinates" {
  (low, high) = (i32.min_value(), i32.max_value())
  var catalog = catalog_of(Component { ..card, max_width: 65_535 }, [])
  catalog.add_line(greek, "exact", 1, [InkBox { left: 0, bottom: 0, right: 1, top: 1 }])
  catalog.add_line(greek, "huge", 1, [InkBox { left: low, bottom: 0, right: high, top: 1 }])
  expect counts_of(catalog, largest) == (0, 0, 0, 1)
}

// The package can't tell these three mistakes from good input, so README.md warns of them.

test "a space that's given its advance as a width is taken for ink" {
  (space, counts, verdict) = each(
    (flat(750, 750), (0, 0, 0, 0), Verdict.fits(design)),
    (flat(500, 750), (0, 0, 0, 1), Verdict.needs(Limits { line_height: 14, width: 11 })),
  )

  var catalog = catalog_of(card, [])
  catalog.add_line(greek, "label", 1000, [across(0, 500), space])
  expect counts_of(catalog) == counts
  expect verdict_of(catalog) == verdict
}

test "a string that's added twice counts as twice as long" {
  var catalog = catalog_of(Component { ..card, max_height: 60 }, [])
  for _ in 0..2 { catalog.add_line(greek, "note", 1000, [across(0, 500)]) }
  expect verdict_of(catalog) == Verdict.fits(design)

  for _ in 0..2 { catalog.add_line(greek, "note", 1000, [across(0, 500)]) }
  expect counts_of(catalog) == (0, 0, 1, 0)
  expect verdict_of(catalog) == Verdict.needs(Limits { line_height: 14, width: 7, height: 80 })
}

test "a box that's upside down is accepted, and gets a baseline that clips the real marks" {
  (bottom, top, baseline) = each((-350, 1000, 16), (-1000, 350, 6))
  glyph = InkBox.from_edges(0, i32(bottom), 500, i32(top)) else panic("the edges are in order")
  expect verdict_of(catalog_of(card, [glyph]))
    == Verdict.fits(Setting { font_size: 16, baseline, line_height: 22 })
}
