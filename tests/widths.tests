// Counts the lines that are too wide for a card of 8 pixels.

import lineheights { Catalog, Component, InkBox, Overflows, Setting, Slot }
import ./helpers {
  add_lines, card, counts_of, culprits_of, design, marked, needs, plain, verdict_of,
}

const largest = Setting { font_size: 65_535, baseline: 65_535, line_height: 65_535 }
const greek = Slot("el", "card")

const narrow_card = Component { ..card, max_width: 8 }

fn across(left: i32, right: i32) -> InkBox { InkBox { ..plain, left, right } }

// Each glyph is a line, under a key of its own.
fn with_labels(component: Component, glyphs: [InkBox]) -> Catalog {
  var catalog = Catalog(["el"], [component])
  for number, glyph in glyphs { catalog.add_line(greek, "label {number}", 1000, [glyph]) }
  catalog
}

test "a candidate that cuts off the end of a line isn't counted as clean" {
  catalog = with_labels(narrow_card, [across(0, 5000)])
  expect verdict_of(catalog, greek) == needs(14, 70)
  expect counts_of(catalog, greek) == (0, 0, 0, 1)
}

test "no line is too wide for a component with no greatest width" {
  catalog = with_labels(card, [across(0, 5000)])
  expect counts_of(catalog, greek) == (0, 0, 0, 0)
}

test "any font size is counted as given, even above the design's or below the smallest" {
  catalog =
    with_labels(narrow_card, [across(0, 500), across(0, 501), across(0, 571), across(0, 572)])
  candidates = [17, 16, 14, 13].map(font_size => Setting { ..design, font_size })
  expect catalog.count_overflows(greek, candidates)
    == [4, 3, 1, 0].map(wide_lines => Overflows { lines: 0, glyphs: 0, wide_lines })
}

test "a line's width covers its own ink and its start" {
  catalog = with_labels(narrow_card, [across(-125, 375), across(0, 500)])
  expect counts_of(catalog, greek) == (0, 0, 0, 0)

  glyph = each(across(-125, 376), across(400, 501), across(-501, -400))
  expect counts_of(with_labels(narrow_card, [glyph]), greek) == (0, 0, 0, 1)
}

test "each line is measured in its own units, and a blank one is never too wide" {
  var catalog = with_labels(narrow_card, [])
  catalog.add_line(greek, "exact", 2048, [across(0, 1024)])
  catalog.add_line(greek, "fine", 2048, [across(0, 1025)])
  catalog.add_line(greek, "coarse", 1000, [across(0, 501)])
  catalog.add_line(greek, "blank", 1000, [InkBox { left: 9000, bottom: 0, right: 9000, top: 0 }])
  expect counts_of(catalog, greek) == (0, 0, 0, 2)
}

test "each line of a wrapped string counts, even if it's also clipped at the top" {
  var catalog = with_labels(Component { ..narrow_card, max_height: 40 }, [])
  add_lines(edit catalog, greek, "note", [InkBox { ..marked, right: 600 }; 3])
  expect counts_of(catalog, greek) == (3, 3, 1, 3)
  expect counts_of(catalog, greek, Setting { font_size: 9, baseline: 9, line_height: 13 })
    == (0, 0, 0, 0)
}

test "a greatest width of 0 holds only a line with no width" {
  catalog = with_labels(Component { ..card, max_width: 0 }, [across(0, 0), across(0, 1)])
  expect counts_of(catalog, greek) == (0, 0, 0, 1)
  expect counts_of(catalog, greek, Setting { ..largest, baseline: 50_000 }) == (0, 0, 0, 1)
}

test "the count is exact at the largest width, font size and coordinates" {
  (low, high) = (i32.min_value(), i32.max_value())
  var catalog = with_labels(Component { ..card, max_width: 65_535 }, [])
  catalog.add_line(greek, "exact", 1, [InkBox { left: 0, bottom: 0, right: 1, top: 1 }])
  catalog.add_line(greek, "huge", 1, [InkBox { left: low, bottom: 0, right: high, top: 1 }])
  expect counts_of(catalog, greek, largest) == (0, 0, 0, 1)
}

test "a line's excess width is exact on both sides of what a packed record holds" {
  var catalog = with_labels(narrow_card, [])
  add_lines(edit catalog, greek, "a", [across(0, 128_437)])
  add_lines(edit catalog, greek, "b", [across(0, 128_438)])
  expect counts_of(catalog, greek) == (0, 0, 0, 2)
  expect verdict_of(catalog, greek) == needs(14, 1799)
  expect culprits_of(catalog, greek) == ["el b 0 0 2048 0", "el a 0 0 2047 0"]
}
