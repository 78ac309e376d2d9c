// Measures lines whose ink or fonts are unusual.

import lineheights { Catalog, Component, InkBox }
import ./helpers {
  add_lines, card, counts_of, culprits_of, fits, hindi, marked, plain, tamil, verdict_of,
}

test "a box with height but no width is ink" {
  hairline = InkBox { ..marked, left: 300, right: 300 }
  var catalog = Catalog(["hi"], [card])
  add_lines(edit catalog, hindi, "note", [hairline])
  expect catalog.ink_bounds(hindi).values() == [hairline]
  expect counts_of(catalog, hindi) == (1, 1, 0, 0)
  expect verdict_of(catalog, hindi) == fits(16, 16, 22)
}

test "the baseline stays in the line box when all the ink is on one side of it" {
  var catalog = Catalog(["hi", "ta"], [card])
  add_lines(edit catalog, hindi, "high", [InkBox { ..plain, bottom: 1300, top: 1400 }])
  add_lines(edit catalog, tamil, "low", [InkBox { ..plain, bottom: -1400, top: -1300 }])
  expect verdict_of(catalog, hindi) == fits(16, 23, 23)
  expect culprits_of(catalog, hindi) == ["hi high 8 0 0 0"]
  expect verdict_of(catalog, tamil) == fits(16, 0, 23)
  expect culprits_of(catalog, tamil) == ["ta low 0 18 0 0"]
}

fn scaled(box: InkBox, n: i32) -> InkBox {
  InkBox { left: box.left * n, bottom: box.bottom * n, right: box.right * n, top: box.top * n }
}

test "a slot may have more fonts than a packed record can number" {
  var catalog = Catalog(["hi"], [Component { ..card, max_width: 8 }])
  for n in 1..=9 {
    var glyph = scaled(if n <= 6 { plain } else { marked }, i32(n))
    if n == 9 { glyph.right = 4501 }
    catalog.add_line(hindi, "line{n}", 1000 * n, [glyph])
  }

  expect counts_of(catalog, hindi) == (3, 3, 0, 1)
  expect catalog.ink_bounds(hindi).size == 9
  expect verdict_of(catalog, hindi) == fits(15, 15, 21)
  expect culprits_of(catalog, hindi) == ["hi line9 1 1 1 0", "hi line7 1 1 0 0", "hi line8 1 1 0 0"]
}
