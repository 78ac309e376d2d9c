// One translated line, after its glyphs have been measured.

import ./cell { Setting }
import ./ink { InkBox }
import ./units { Pixels, Reach, UnitsPerEm }

// The key is its number among the catalog's keys. Only claims see the glyphs.
pub type Line {
  pub readonly key: Size,
  pub readonly bounds: InkBox,
  pub readonly units_per_em: UnitsPerEm,
  pub readonly glyphs: ProofOnly<List<InkBox>>,
}
  claim @bounds.is_bounds_of(@glyphs)

pub inline fn Line.new(
  key: Size,
  bounds: InkBox,
  units_per_em: UnitsPerEm,
  glyphs: [InkBox],
) -> Line {
  proved require bounds.is_bounds_of(glyphs)

  Line { key, bounds, units_per_em, glyphs: proof_only(glyphs) }
}

// The whole pixels by which ink passes the top, the bottom and the width of a line box, and by
// which all of a string's lines pass the greatest height.
pub data Excess { above: Size, below: Size, width: Size, height: Size = 0 }

pub fn Excess.total(self) -> Int { @above + @below + @width + @height }

pub fn Excess.union(self, other: Excess) -> Excess {
  Excess {
    above: max(@above, other.above),
    below: max(@below, other.below),
    width: max(@width, other.width),
    height: max(@height, other.height),
  }
}

pub inline fn Line.reach(self) -> Reach { Reach.of_line(@bounds, @units_per_em) }

// Returns the largest font size at which so many pixels hold the line's width, or 0 if none does.
pub inline fn Line.largest_size(self, room: Pixels) -> u16 {
  u16(@reach().width.largest_size(room, units.max_pixels))
}

// What it means for none of a line's glyphs to be clipped.
pub spec fn Line.is_inside(self, setting: Setting, max_width: Pixels?) -> Bool {
  @fits_above(setting.baseline, setting.font_size)
    and @fits_below(setting.line_height - setting.baseline, setting.font_size)
    and if max_width is some(room) { @fits_across(room, setting.font_size) }
}

// These three say that so many pixels hold the ink at a font size. Both sides of each comparison
// are multiplied by units_per_em, so nothing is rounded.
pub spec fn Line.fits_above(self, room: Int, size: Int) -> Bool {
  every glyph in @glyphs {
    if glyph.has_ink() { glyph.top * size <= room * @units_per_em }
  }
}

pub spec fn Line.fits_below(self, room: Int, size: Int) -> Bool {
  every glyph in @glyphs {
    if glyph.has_ink() { -glyph.bottom * size <= room * @units_per_em }
  }
}

// The width runs between any two glyphs' far edges, and takes in the start of the line.
pub spec fn Line.fits_across(self, room: Int, size: Int) -> Bool {
  every first in @glyphs {
    every last in @glyphs {
      if first.has_ink() and last.has_ink() {
        (max(last.right, 0) - min(first.left, 0)) * size <= room * @units_per_em
      }
    }
  }
}

// How many of the line's glyphs cross the top or the bottom of a setting's line box.
pub spec fn Line.overflowing_glyphs(self, setting: Setting) -> Int {
  @glyphs.count(glyph => {
    glyph.has_ink()
      and (glyph.top * setting.font_size > setting.baseline * @units_per_em
        or -glyph.bottom * setting.font_size
          > (setting.line_height - setting.baseline) * @units_per_em)
  })
}

// A line's reach says all that its glyphs do about whether it fits.
pub proof fn reach_is_exact(line: Line, room: Int, size: Int) {
  require room >= 0, size >= 0
  claim line.fits_above(room, size) == line.reach().above.is_within(room, size)
  claim line.fits_below(room, size) == line.reach().below.is_within(room, size)
  claim line.fits_across(room, size) == line.reach().width.is_within(room, size)
}
