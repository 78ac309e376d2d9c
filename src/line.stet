// One translated line, after its glyphs have been measured.

import ./cell { Setting }
import ./ink { InkBox }
import ./units { FontSize, FontUnits, Length, Pixels, Reach, UnitsPerEm }

// The key is its number among the catalog's keys. Only claims see the glyphs.
pub type Line {
  pub readonly key: Size,
  pub readonly bounds: InkBox,
  pub readonly units_per_em: UnitsPerEm,
  pub readonly glyphs: ProofOnly<List<InkBox>>,
}
  claim @bounds.is_bounds_of(@glyphs)

pub inline fn Line.new(
  key: Size,
  bounds: InkBox,
  units_per_em: UnitsPerEm,
  glyphs: [InkBox],
) -> Line {
  proved require bounds.is_bounds_of(glyphs)

  Line { key, bounds, units_per_em, glyphs: proof_only(glyphs) }
}

// The whole pixels by which ink passes the top, the bottom and the width of a line box, and by
// which all of a string's lines pass the greatest height.
pub data Excess { above: Size, below: Size, width: Size, height: Size = 0 }

pub fn Excess.total(self) -> Int { @above + @below + @width + @height }

pub fn Excess.union(self, other: Excess) -> Excess {
  Excess {
    above: max(@above, other.above),
    below: max(@below, other.below),
    width: max(@width, other.width),
    height: max(@height, other.height),
  }
}

pub inline fn Line.reach(self) -> Reach { Reach.of_line(@bounds, @units_per_em) }

// Returns the largest font size at which so many pixels hold the line's width, or 0 if none does.
pub inline fn Line.largest_size(self, room: Pixels) -> u16 {
  u16(@reach().width.largest_size(room, units.max_pixels))
}

// What it means for none of a line's glyphs to be clipped.
pub spec fn Line.is_inside(self, setting: Setting, max_width: Pixels?) -> Bool {
  @fits_above(setting.baseline, setting.font_size)
    and @fits_below(setting.line_height - setting.baseline, setting.font_size)
    and if max_width is some(room) { @fits_across(room, setting.font_size) }
}

// These three say that so many pixels hold the ink at a font size. Both sides of each comparison
// are multiplied by units_per_em, so nothing is rounded.
pub spec fn Line.fits_above(self, room: Int, size: Int) -> Bool {
  every glyph in @glyphs {
    if glyph.has_ink() { glyph.top * size <= room * @units_per_em }
  }
}

pub spec fn Line.fits_below(self, room: Int, size: Int) -> Bool {
  every glyph in @glyphs {
    if glyph.has_ink() { -glyph.bottom * size <= room * @units_per_em }
  }
}

// The width runs between any two glyphs' far edges, and takes in the start of the line.
pub spec fn Line.fits_across(self, room: Int, size: Int) -> Bool {
  every first in @glyphs {
    every last in @glyphs {
      if first.has_ink() and last.has_ink() {
        (max(last.right, 0) - min(first.left, 0)) * size <= room * @units_per_em
      }
    }
  }
}

// How many of the line's glyphs cross the top or the bottom of a setting's line box.
pub spec fn Line.overflowing_glyphs(self, setting: Setting) -> Int {
  @glyphs.count(glyph => {
    glyph.has_ink()
      and (glyph.top * setting.font_size > setting.baseline * @units_per_em
        or -glyph.bottom * setting.font_size
          > (setting.line_height - setting.baseline) * @units_per_em)
  })
}

// A line's reach says all that its glyphs do about whether it fits.
pub proof fn reach_is_exact(line: Line, room: Int, size: Int) {
  require room >= 0, size >= 0
  claim line.fits_above(room, size) == line.reach().above.is_within(room, size)
  claim line.fits_below(room, size) == line.reach().below.is_within(room, size)
  claim line.fits_across(room, size) == line.reach().width.is_within(room, size)
}

// What's kept of a line: how far its ink goes above and below the baseline, and the pixels by which
// it's too wide at the design's size. The font is its number among the slot's fonts.
pub data Record { key: Size, font: Size, above: FontUnits, below: FontUnits, excess_width: Size }

pub inline fn Line.record(self, font: Size, size: FontSize, max_width: Pixels?) -> Record {
  reach = @reach()
  var excess_width = 0

  // Few lines are too wide, so the rest skip the division.
  room = max_width else 0
  if (max_width is not none) & (reach.width.units * size > room * @units_per_em) {
    excess_width = reach.width.pixels(size) - room
  }

  Record { key: @key, font, above: reach.above.units, below: reach.below.units, excess_width }
}

// Whether the line crosses the top or the bottom of a setting's line box.
pub inline fn Record.overflows(self, setting: Setting, units_per_em: UnitsPerEm) -> Bool {
  (@above * setting.font_size > setting.baseline * units_per_em)
    | (@below * setting.font_size > (setting.line_height - setting.baseline) * units_per_em)
}

// Returns how much more room the line needs than a setting of the design's size gives it.
pub inline fn Record.excess(self, setting: Setting, units_per_em: UnitsPerEm) -> Excess {
  above = Length { units: @above, units_per_em }.pixels(setting.font_size)
  below = Length { units: @below, units_per_em }.pixels(setting.font_size)
  Excess {
    above: max(above - setting.baseline, 0),
    below: max(below - (setting.line_height - setting.baseline), 0),
    width: @excess_width,
  }
}

// A line has an excess exactly when it would be clipped.
pub proof fn excess_means_clipped(line: Line, font: Size, setting: Setting, max_width: Pixels?) {
  spec record = line.record(font, setting.font_size, max_width)

  claim (record.excess(setting, line.units_per_em).total() == 0)
    == line.is_inside(setting, max_width)

  reach_is_exact(line, setting.baseline, setting.font_size)
  reach_is_exact(line, setting.line_height - setting.baseline, setting.font_size)
  reach_is_exact(line, max_width else 0, setting.font_size)
}
