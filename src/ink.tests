fn plain_bounds(glyphs: [InkBox]) -> InkBox? {
  inked = glyphs.filter(glyph => glyph.left < glyph.right or glyph.bottom < glyph.top)
  InkBox {
    left: try inked.map(glyph => glyph.left).min(),
    bottom: try inked.map(glyph => glyph.bottom).min(),
    right: try inked.map(glyph => glyph.right).max(),
    top: try inked.map(glyph => glyph.top).max(),
  }
}

const letter = InkBox { left: 20, bottom: 5, right: 600, top: 640 }
const space = InkBox { left: 900, bottom: 0, right: 900, top: 0 }

test "the bounds of any boxes match a plain scan" (glyphs: List<InkBox>) {
  expect bounds(glyphs) == plain_bounds(glyphs)
}

test "a mark is found at every position of a line of every length" {
  mark = InkBox { left: -30, bottom: -410, right: 700, top: 980 }
  for size in 1..40 {
    for at in 0..size {
      var glyphs = List.filled_by(size, i => if i % 3 == 0 { space } else { letter })
      glyphs[at] = mark
      expect bounds(glyphs) == mark
    }
  }
}

test "spaces have no ink, but a hairline does" {
  hairline = InkBox { left: 0, bottom: -90, right: 500, top: -90 }
  expect bounds([]) is none
  expect bounds([space, space, space]) is none
  expect bounds([letter, space]) == letter
  expect bounds([space, hairline]) == hairline
}

test "edges at the ends of their range are exact" {
  ends = [i32.min_value(), -1, 0, i32.max_value()]
  glyph = InkBox.from_edges(each(ends), each(ends), each(ends), each(ends)) else return
  expect bounds([glyph]) == plain_bounds([glyph])
  expect bounds([glyph, letter]) == plain_bounds([glyph, letter])
}

test "a box that's inside out is refused" {
  expect InkBox.from_edges(0, 700, 500, 0) is none
  expect InkBox.from_edges(500, 0, 0, 700) is none
}
