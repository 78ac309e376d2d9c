// Finds the box that holds all the ink of a line's glyphs.

// A box in whole font units. The line starts at x = 0, its baseline is y = 0, and y grows upward.
pub data InkBox { left: i32, bottom: i32, right: i32, top: i32 }
  where left <= right and bottom <= top

// A box takes 16 bytes, and a processor fetches 64 at a time.
pub const boxes_per_cache_line = 4

// Makes a box from outside data. Returns none if its edges are out of order, but can't tell which
// way y grows. If yours grows downward, top is minus the least y, and bottom is minus the greatest.
pub fn InkBox.from_edges(left: i32, bottom: i32, right: i32, top: i32) -> InkBox? {
  claim (result is none) == (right < left or top < bottom)
  claim if result is some(box) {
    (box.left, box.bottom, box.right, box.top) == (left, bottom, right, top)
  }

  if left <= right and bottom <= top { InkBox { left, bottom, right, top } } else { none }
}

// Only a box with neither width nor height is a space. One that has either is ink.
pub inline fn InkBox.is_blank(self) -> Bool { (@left == @right) & (@bottom == @top) }

pub spec fn InkBox.has_ink(self) -> Bool { @left < @right or @bottom < @top }

pub spec fn InkBox.holds(self, other: InkBox) -> Bool {
  @left <= other.left and @bottom <= other.bottom and other.right <= @right and other.top <= @top
}

// What a plain scan finds: the box holds every inked glyph, and each of its edges touches one.
pub spec fn InkBox.is_bounds_of(self, glyphs: [InkBox]) -> Bool {
  (every glyph in glyphs {
    if glyph.has_ink() { @holds(glyph) }
  })
    and (any glyph in glyphs { glyph.has_ink() and glyph.left == @left })
    and (any glyph in glyphs { glyph.has_ink() and glyph.bottom == @bottom })
    and (any glyph in glyphs { glyph.has_ink() and glyph.right == @right })
    and (any glyph in glyphs { glyph.has_ink() and glyph.top == @top })
}

pub spec fn has_ink(glyphs: [InkBox]) -> Bool {
  any glyph in glyphs { glyph.has_ink() }
}

pub fn InkBox.union(self, other: InkBox) -> InkBox {
  InkBox {
    left: min(@left, other.left),
    bottom: min(@bottom, other.bottom),
    right: max(@right, other.right),
    top: max(@top, other.top),
  }
}

// A vector of two boxes' edges, in the order of InkBox's fields.
type EdgePair = [i32; 8]

// Flipping a number's bits reverses its order, and unlike negation it can't overflow. With the left
// and bottom edges flipped, one maximum finds all four extremes.
const flips: EdgePair = [-1, -1, 0, 0, -1, -1, 0, 0]
const no_ink = i32.min_value()

// Returns the smallest box that holds every glyph that isn't blank, or none if they all are.
pub simd fn bounds(glyphs: [InkBox]) -> InkBox? {
  claim (result is not none) == has_ink(glyphs)
  claim if result is some(box) { box.is_bounds_of(glyphs) }

  // Most lines are short, so taking two boxes at a time beats transposing eight.
  var extremes: EdgePair = [no_ink; 8]
  for pair in 0..glyphs.size / 2 {
    invariant every side in 0..4 { is_farthest(extremes, side, glyphs, 2 * pair) }

    widen(edit extremes, glyphs[2 * pair], glyphs[2 * pair + 1])
  }

  // This covers an odd box at the end. Seeing a box twice does no harm.
  last = try glyphs.last()
  widen(edit extremes, last, last)

  // With no ink, the edges are still inside out.
  InkBox.from_edges(
    ~max(extremes[0], extremes[4]),
    ~max(extremes[1], extremes[5]),
    max(extremes[2], extremes[6]),
    max(extremes[3], extremes[7]),
  )
}

// How far out a glyph's ink goes on one side, with the left and bottom edges flipped.
spec fn extent(glyph: InkBox, side: Int) -> Int {
  if not glyph.has_ink() { return no_ink }
  match side {
    0 => -1 - glyph.left
    1 => -1 - glyph.bottom
    2 => glyph.right
    else => glyph.top
  }
}

// Whether a side's two lanes have the greatest extent of the first `seen` glyphs.
spec fn is_farthest(extremes: EdgePair, side: Int, glyphs: [InkBox], seen: Int) -> Bool {
  require 0 <= side < 4, 0 <= seen <= glyphs.size

  farthest = max(extremes[side], extremes[side + 4])
  (every i in 0..seen { extent(glyphs[i], side) <= farthest })
    and (farthest == no_ink or any i in 0..seen { extent(glyphs[i], side) == farthest })
}

inline fn widen(edit extremes: EdgePair, a: InkBox, b: InkBox) {
  claim every side in 0..4 {
    extremes[side] == max((old extremes)[side], extent(a, side))
      and extremes[side + 4] == max((old extremes)[side + 4], extent(b, side))
  }

  edges = [a.left, a.bottom, a.right, a.top, b.left, b.bottom, b.right, b.top]

  // Lane k ^ 2 holds the opposite edge, and lane k ^ 1 the other axis. So has_ink is zero in all
  // four lanes of a blank box, and in no others.
  var differs: EdgePair = [0; 8], has_ink: EdgePair = [0; 8]
  for k in 0..8 { differs[k] = edges[k] ^ edges[k ^ 2] }
  for k in 0..8 { has_ink[k] = differs[k] | differs[k ^ 1] }
  for k in 0..8 {
    extremes[k] = max(extremes[k], if has_ink[k] == 0 { no_ink } else { edges[k] ^ flips[k] })
  }
}
