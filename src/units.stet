// Converts between font units and pixels exactly, in whole numbers.

import ./ink { InkBox }

// Sixteen bits of pixels keep every product of pixels and font units inside an Int.
pub const max_pixels = 65_535

pub type Pixels = Int where 0 <= it <= max_pixels

// The size of the em, in pixels.
pub type FontSize = Int where 1 <= it <= max_pixels

// The distance between the heights of a spacing scale, in pixels.
pub type Step = Int where 1 <= it <= max_pixels

// A font's header stores this in 16 bits.
pub type UnitsPerEm = Int where 1 <= it <= 65_535

// A distance between two 32-bit coordinates.
pub type FontUnits = Int where 0 <= it < 1 << 32

// A length as a fraction of the em, so that lengths from different fonts can be compared.
pub data Length { units: FontUnits = 0, units_per_em: UnitsPerEm = 1 }

// Whether the length, at a font size, is at most so many pixels. Nothing is rounded.
pub spec fn Length.is_within(self, room: Int, size: Int) -> Bool {
  @units * size <= room * @units_per_em
}

// Returns the fewest whole pixels that hold the length at a font size.
pub fn Length.pixels(self, size: FontSize) -> Int {
  claim 0 <= result < 1 << 48
  claim every room: Int { @is_within(room, size) == (result <= room) }

  (@units * size).ceil_div(@units_per_em)
}

// Returns the largest font size, up to `limit`, at which the length fits the room. It may be 0.
pub fn Length.largest_size(self, room: Pixels, limit: FontSize) -> Int {
  claim 0 <= result <= limit
  claim every size in 0..=limit { @is_within(room, size) == (size <= result) }

  if @units == 0 { limit } else { min(limit, room * @units_per_em / @units) }
}

pub spec fn Length.covers(self, other: Length) -> Bool {
  @units * other.units_per_em >= other.units * @units_per_em
}

fn longer(a: Length, b: Length) -> Length {
  if a.units * b.units_per_em >= b.units * a.units_per_em { a } else { b }
}

// How far some text's ink goes above and below its baseline, and how wide its widest line is.
pub data Reach { above: Length = Length {}, below: Length = Length {}, width: Length = Length {} }

// Measures a line by its bounds. A line box always holds the baseline and the start of the line, so
// they count even if the ink doesn't touch them.
pub fn Reach.of_line(bounds: InkBox, units_per_em: UnitsPerEm) -> Reach {
  Reach {
    above: Length { units: max(Int(bounds.top), 0), units_per_em },
    below: Length { units: max(-Int(bounds.bottom), 0), units_per_em },
    width: Length { units: max(Int(bounds.right), 0) - min(Int(bounds.left), 0), units_per_em },
  }
}

pub spec fn Reach.covers(self, other: Reach) -> Bool {
  @above.covers(other.above) and @below.covers(other.below) and @width.covers(other.width)
}

pub fn Reach.union(self, other: Reach) -> Reach {
  claim result.covers(other)
  claim every smaller: Reach {
    if @covers(smaller) { result.covers(smaller) }
  }

  claim result.above == @above or result.above == other.above
  claim result.below == @below or result.below == other.below
  claim result.width == @width or result.width == other.width

  Reach {
    above: longer(@above, other.above),
    below: longer(@below, other.below),
    width: longer(@width, other.width),
  }
}
