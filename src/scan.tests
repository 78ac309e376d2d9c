fn expect_plain_scan(glyphs: [InkBox]) {
  var spans = List<Span>.filled(glyphs.size + slack, 0)
  found = measure(glyphs, edit spans)
  inked = glyphs.filter(glyph => glyph.left < glyph.right or glyph.bottom < glyph.top)
  expect (found is none) == inked.is_empty()

  (bounds, count) = found else return
  expect bounds.left == inked.map(glyph => glyph.left).min()
  expect bounds.bottom == inked.map(glyph => glyph.bottom).min()
  expect bounds.right == inked.map(glyph => glyph.right).max()
  expect bounds.top == inked.map(glyph => glyph.top).max()
  expect count == inked.size

  if bounds.top > 65_535 or bounds.bottom < -65_535 { return }
  for index, glyph in inked {
    expect spans[index] == max(Int(glyph.top), 0) + 65_536 * max(-Int(glyph.bottom), 0)
  }
}

test "any boxes give a plain scan's bounds and spans" (glyphs: List<InkBox>) {
  expect_plain_scan(glyphs)
}

test "spaces are left out wherever they are, in a full group or the last" {
  for size in 0..18 {
    for spaces in 0..256 {
      expect_plain_scan(List.filled_by(size, index => {
        n = i32(index)
        if (spaces >> (index % 8)) & 1 == 1 {
          far = 90_000 - n % 2 * 180_000
          return InkBox { left: far, bottom: far, right: far, top: far }
        }

        InkBox { left: n + 1, bottom: n - 9, right: n + 2, top: n - 3 }
      }))
    }
  }
}

test "edges at the ends of their range are exact" {
  ends = [i32.min_value(), -65_535, 0, 65_535, i32.max_value()]
  glyph = InkBox.from_edges(each(ends), each(ends), each(ends), each(ends)) else return
  expect_plain_scan([glyph])
  expect_plain_scan([glyph; 9])
}
