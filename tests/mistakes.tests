// The package can't tell these three mistakes from good input, so README.md warns of them.

import lineheights { Catalog, Component, InkBox }
import ./helpers { add_lines, card, counts_of, fits, hindi, needs, plain, verdict_of }

fn flat(left: i32, right: i32) -> InkBox { InkBox { left, bottom: 0, right, top: 0 } }

test "a space that's given its advance as a width is taken for ink" {
  (space, counts, verdict) = each(
    (flat(750, 750), (0, 0, 0, 0), fits(16, 15, 20)),
    (flat(500, 750), (0, 0, 0, 1), needs(14, 11)),
  )

  var catalog = Catalog(["hi"], [Component { ..card, max_width: 8 }])
  catalog.add_line(hindi, "label", 1000, [plain, space])
  expect counts_of(catalog, hindi) == counts
  expect verdict_of(catalog, hindi) == verdict
}

test "a string that's added twice counts as twice as long" {
  var catalog = Catalog(["hi"], [Component { ..card, max_width: 8, max_height: 60 }])
  add_lines(edit catalog, hindi, "note", [plain; 2])
  expect verdict_of(catalog, hindi) == fits(16, 15, 20)

  add_lines(edit catalog, hindi, "note", [plain; 2])
  expect counts_of(catalog, hindi) == (0, 0, 1, 0)
  expect verdict_of(catalog, hindi) == needs(14, 7, 80)
}

test "a box that's upside down is accepted, and gets a baseline that clips the real marks" {
  (bottom, top, baseline) = each((-350, 1000, 16), (-1000, 350, 6))
  glyph = InkBox.from_edges(0, i32(bottom), 500, i32(top)) else panic("the edges are in order")
  var catalog = Catalog(["hi"], [Component { ..card, max_width: 8 }])
  catalog.add_line(hindi, "label", 1000, [glyph])
  expect verdict_of(catalog, hindi) == fits(16, baseline, 22)
}
