// Finds the box that holds all the ink of a line's glyphs.

// A box in whole font units. The line starts at x = 0, its baseline is y = 0, and y grows upward.
pub data InkBox { left: i32, bottom: i32, right: i32, top: i32 }
  where left <= right and bottom <= top

// Makes a box from outside data. Returns none if it's inside out, as when y grows downward.
pub fn InkBox.from_edges(left: i32, bottom: i32, right: i32, top: i32) -> InkBox? {
  if left <= right and bottom <= top { InkBox { left, bottom, right, top } } else { none }
}

// A shaper reports a space as a box with neither width nor height.
pub inline fn InkBox.is_blank(self) -> Bool { (@left == @right) & (@bottom == @top) }

pub fn InkBox.union(self, other: InkBox) -> InkBox {
  InkBox {
    left: min(@left, other.left),
    bottom: min(@bottom, other.bottom),
    right: max(@right, other.right),
    top: max(@top, other.top),
  }
}

// A vector of two boxes' edges, in the order of InkBox's fields.
type EdgePair = [i32; 8]

// Flipping a number's bits reverses its order, and unlike negation it can't overflow. With the left
// and bottom edges flipped, one maximum finds all four extremes.
const flips: EdgePair = [-1, -1, 0, 0, -1, -1, 0, 0]
const no_ink = i32.min_value()

// Returns the smallest box that holds every glyph that isn't blank, or none if they all are.
pub simd fn bounds(glyphs: [InkBox]) -> InkBox? {
  // Most lines are short, so taking two boxes at a time beats transposing eight.
  var extremes: EdgePair = [no_ink; 8]
  for pair in 0..glyphs.size / 2 { widen(edit extremes, glyphs[2 * pair], glyphs[2 * pair + 1]) }

  // This covers an odd box at the end. Seeing a box twice does no harm.
  last = try glyphs.last()
  widen(edit extremes, last, last)

  // With no ink, the edges are still inside out.
  InkBox.from_edges(
    ~max(extremes[0], extremes[4]),
    ~max(extremes[1], extremes[5]),
    max(extremes[2], extremes[6]),
    max(extremes[3], extremes[7]),
  )
}

inline fn widen(edit extremes: EdgePair, a: InkBox, b: InkBox) {
  edges = [a.left, a.bottom, a.right, a.top, b.left, b.bottom, b.right, b.top]

  // Lane k ^ 2 holds the opposite edge, and lane k ^ 1 the other axis. So has_ink is zero in all
  // four lanes of a blank box, and in no others.
  var differs: EdgePair = [0; 8], has_ink: EdgePair = [0; 8]
  for k in 0..8 { differs[k] = edges[k] ^ edges[k ^ 2] }
  for k in 0..8 { has_ink[k] = differs[k] | differs[k ^ 1] }
  for k in 0..8 {
    extremes[k] = max(extremes[k], if has_ink[k] == 0 { no_ink } else { edges[k] ^ flips[k] })
  }
}
